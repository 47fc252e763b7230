// Changing your own password, and having a master set it.
import json
import tasks
import unicode
import server/scenarios { Reply, anonymous, as_user, kill, power_loss, start, wait }
import ./steps {
  change_password, hire, join, log_in, order_json, path_of, race, report, set_password, try_login,
  weave, with_server,
}

with scenarios

fn try_join(name: Str, password: Str) -> Reply {
  anonymous().post("/join", json.object().put("name", name).put("password", password).finish())
}

const long_name = "Ɛsi Kwéssi"

// Joining refuses each of these from someone called `long_name`.
fn bad_passwords() -> List<Text> {
  spellings: List<Text> = [long_name, " ɛSI KWÉSSI ", unicode.nfd(long_name), "Ɛsı Kwéßİ"]
  spellings + ["", "short", "iloveyou", "ɛ".repeat(2049)]
}

test "changing a password takes the old one, and ends it and every earlier token" {
  with_server(() => {
    (first, second) = (hire(log_in("nana"), "ama", ["a"]), log_in("ama"))
    shown = first.get("/me").body
    expect change_password(first, "a wrong one", "a second long one").status() == 403
    expect change_password(first, "ama password", "short").status() == 400
    expect change_password(anonymous(), "ama password", "a second long one").status() == 401
    for earlier in [first, second] { expect earlier.get("/me").status() == 200 }

    changed = change_password(first, "ama password", "a second long one")
    expect changed.status() == 200
    for earlier in [first, second] { expect earlier.get("/me").status() == 401 }
    expect as_user("ama").with_login(changed).get("/me").body == shown
    expect try_login("ama", "ama password").status() == 401
    expect try_login("ama", "a second long one").status() == 200
  })
}

test "only a master sets a password, and not their own" {
  with_server(() => {
    master = log_in("nana")
    (ama, kofi) = (hire(master, "ama", ["a"]), hire(master, "kofi", ["a"]))
    for (setter, owner) in [(kofi, ama), (kofi, kofi), (kofi, join("yaw")), (master, master)] {
      expect set_password(setter, path_of(owner), "a third long one").status() == 403
      expect owner.get("/me").status() == 200
      expect try_login(owner.name, "{owner.name} password").status() == 200
    }

    expect set_password(master, "/people/nobody", "a third long one").status() == 404
  })
}

test "a weaver who forgot her password gets a new one, and finishes her strip" {
  with_server(() => {
    master = log_in("nana")
    ama = hire(master, "ama", ["a"])
    design = order_json(["aa", "aa"]).replace(`"min":90,"max":110`, `"min":95,"max":105`)
    strip = weave(ama, "/orders/{master.post("/orders", design).text_at("id")}", 1, [107])
    shown = ama.get("/me").body
    expect set_password(master, path_of(ama), "a third long one").status() == 204
    kill()
    start([])
    expect ama.get("/me").status() == 401
    expect try_login("ama", "ama password").status() == 401

    back = as_user("ama").with_login(try_login("ama", "a third long one"))
    expect back.get("/me").body == shown
    sheet = back.get(strip)
    expect sheet.text_at("strip.weaver") == "ama"
    expect sheet.int_at("blocks.0.measured_mm") == 107 and sheet.int_at("blocks.1.target_mm") == 95
    finished = report(back, strip, 2, 95)
    expect finished.text_at("strip.status") == "woven" and finished.int_at("strip.drift_mm") == 2
  })
}

test "someone who was dismissed stays dismissed with a new password" {
  with_server(() => {
    master = log_in("nana")
    path = path_of(hire(master, "kofi", ["a"]))
    expect master.delete(path).status() == 204
    expect set_password(master, path, "a second long one").status() == 204
    kofi = as_user("kofi").with_login(try_login("kofi", "a second long one"))
    shown = kofi.get("/me")
    expect shown.text_at("role") == "newcomer" and shown.json_at("patterns") == "[]"
    expect kofi.get("/orders").status() == 403

    changed = change_password(kofi, "a second long one", "a third long one")
    expect as_user("kofi").with_login(changed).get("/me").body == shown.body
  })
}

test "a password that joining refuses is refused as a new one, and nothing changes" {
  with_server(() => {
    for password in bad_passwords() { expect try_join(long_name, password).status() == 400 }
    master = log_in("nana")
    esi = as_user("esi").with_login(try_join(long_name, "her first one"))
    for password in bad_passwords() {
      expect change_password(esi, "her first one", password).status() == 400
      expect set_password(master, path_of(esi), password).status() == 400
    }

    expect esi.get("/me").status() == 200
    expect try_login(long_name, "her first one").status() == 200
  })
}

test "repeated guesses at the old password are slowed" {
  with_server(() => {
    (thief, began) = (join("ama"), Clock.monotonic())
    for guess in 0..10 {
      expect change_password(thief, "guess {guess}", "the thief's own").status() == 403
    }

    // The last five came 1.5 s apart, and from now on there's one try every 30 s.
    expect Clock.monotonic() - began >= 7.5s
    expect change_password(thief, "ama password", "the thief's own").status() == 429
    wait(30s)
    expect change_password(thief, "one more guess", "the thief's own").status() == 403
  })
}

test "when a password is changed twice at once, just one change is made" {
  set_time_limit(5m)
  with_server(() => {
    (first, second) = (join("ama"), log_in("ama"))
    (one, other) = race(
      () => change_password(first, "ama password", "new password 0"),
      () => change_password(second, "ama password", "new password 1"),
    )

    statuses = [one.status(), other.status()]

    // The loser finds either that their token has ended, or that their old password is now wrong.
    expect statuses.sorted() is [200, 401] | [200, 403]
    winner = statuses.find(200) else panic("one change succeeded")
    expect try_login("ama", "new password {winner}").status() == 200
    expect try_login("ama", "new password {1 - winner}").status() == 401
  })
}

test "whatever fails, a new password shuts out a thief, even one who is logging in just then" {
  set_time_limit(5m)
  with_server(() => {
    (master, ama) = (log_in("nana"), join("ama"))
    (path, is_set_by_master) = (path_of(ama), each(false, true))
    (change, theft) = simulate(
      () => tasks.all(
        () => if is_set_by_master {
          set_password(master, path, "a second long one")
        } else {
          change_password(ama, "ama password", "a second long one")
        },
        () => try_login("ama", "ama password"),
      )
    )

    power_loss()
    start([])

    // A change whose reply was lost is saved either whole or not at all.
    is_changed = try_login("ama", "a second long one").status() == 200
    if change.end is :status(200 | 204) { expect is_changed }
    expected = if is_changed { 401 } else { 200 }
    expect try_login("ama", "ama password").status() == expected
    expect ama.get("/me").status() == expected
    if theft.end is :status(200) {
      expect as_user("thief").with_login(theft).get("/me").status() == expected
    }
  })
}
