// Adding masters, and what their ranks let them do to each other.
import server/scenarios { as_user, start }
import ./steps {
  add_master, admit, change_password, enter, expect_not_to_outrank, hire, log_in, path_of, race,
  set_aside, set_password, try_login, weave, with_server,
}

with scenarios

test "masters of every rank are shown alike, and can do the same work" {
  with_server(() => {
    (nana, kwaku) = (log_in("nana"), add_master("kwaku"))
    for (master, other) in [(nana, kwaku), (kwaku, nana)] {
      expect try_login(master.name, "{master.name} password").int_at("role") == 2
      expect admit(master, other, ["a"]).text_at("role") == "master"
      order = enter(master, ["a"])
      strip = weave(other, order, 1, [100])
      expect other.post("{order}/plan", "").status() == 201
      expect master.delete("{order}/plan").status() == 204
      set_aside(master, strip)
    }

    expect_not_to_outrank(nana, kwaku)
  })
}

test "a later master sets an earlier one's password" {
  with_server(() => {
    (nana, kwaku) = (log_in("nana"), add_master("kwaku"))
    expect set_password(kwaku, path_of(nana), "a second long one").status() == 204
    expect nana.get("/me").status() == 401
    back = as_user("nana").with_login(try_login("nana", "a second long one"))
    expect back.get("/me").text_at("role") == "master"
    expect_not_to_outrank(back, kwaku)
  })
}

test "a dismissed master's orders and plans stay, and she can come back only as a worker" {
  with_server(() => {
    nana = log_in("nana")
    expect admit(nana, nana, ["a"]).status() == 200
    order = enter(nana, ["a"])
    _ = weave(nana, order, 1, [100])
    issued = nana.post("{order}/plan", "")

    kwaku = add_master("kwaku")
    expect kwaku.delete(path_of(nana)).status() == 204
    expect nana.get("/orders").status() == 403
    expect "/orders/{kwaku.get("/orders").text_at("orders.0.id")}" == order
    expect kwaku.get("{order}/plan").body == issued.body
    expect_not_to_outrank(kwaku, kwaku)

    start(["MASTER_NAME={each("nana", "Nana")}", "MASTER_PASSWORD=a fresh long one"])
    expect try_login("nana", "a fresh long one").status() == 401
    shown = log_in("nana").get("/me")
    expect shown.text_at("role") == "newcomer" and shown.json_at("patterns") == "[]"
    expect admit(kwaku, nana, []).text_at("role") == "worker"
  })
}

test "each new master outranks all earlier ones, and a name that's been used changes nothing" {
  with_server(() => {
    masters = [log_in("nana"), add_master("kwaku"), add_master("yaa")]
    _ = hire(masters[0], "ama", ["a"])
    people = masters[0].get("/people").body
    for name in ["kwaku", "nana", "ama"] {
      start(["MASTER_NAME={name}", "MASTER_PASSWORD=a fresh long one"])
      expect try_login(name, "a fresh long one").status() == 401
      expect try_login(name, "{name} password").status() == 200
    }

    expect masters[0].get("/people").body == people
    for at, master in masters {
      for other in masters[at..] { expect_not_to_outrank(master, other) }
    }

    (later, earlier) = each((1, 0), (2, 0), (2, 1))
    expect masters[later].delete(path_of(masters[earlier])).status() == 204
  })
}

test "when two masters dismiss each other at once, the later one stays" {
  set_time_limit(5m)
  with_server(() => {
    (nana, kwaku) = (log_in("nana"), add_master("kwaku"))
    (nanas_path, kwakus_path) = (path_of(nana), path_of(kwaku))
    (by_nana, by_kwaku) = race(() => nana.delete(kwakus_path), () => kwaku.delete(nanas_path))

    expect by_nana.status() == 403 and by_kwaku.status() == 204
    expect [nana, kwaku].map(master => master.get("/me").text_at("role")) == ["newcomer", "master"]
  })
}

test "a thief can't keep a master's account by changing its password just as it's being set" {
  set_time_limit(5m)
  with_server(() => {
    (thief, kwaku) = (log_in("nana"), add_master("kwaku"))
    path = path_of(thief)
    (rescue, theft) = race(
      () => set_password(kwaku, path, "a second long one"),
      () => change_password(thief, "nana password", "the thief's own"),
    )

    expect rescue.status() == 204
    if theft.status() == 200 {
      expect as_user("thief").with_login(theft).get("/me").status() == 401
    }

    expect try_login("nana", "the thief's own").status() == 401
    expect try_login("nana", "a second long one").status() == 200
  })
}
