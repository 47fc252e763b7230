// Who is in the workshop, and what those outside it can see.
import json
import server/scenarios { Reply, anonymous, kill, start }
import server/two_worlds
import ../samples { design_of }
import ./steps {
  admit, enter, hire, join, log_in, new_stole, path_of, set_closed, set_stagger, weave, with_server,
}

with scenarios

fn names_in(page: Reply) -> List<Text> {
  List.filled_by(page.int_at("people.size"), at => page.text_at("people.{at}.name"))
}

test "someone sees the orders only while the master has them in the workshop" {
  with_server(() => {
    (master, ama) = (log_in("nana"), join("ama"))
    order = enter(master, ["ab", "ba"])
    expect ama.get("/me").text_at("role") == "newcomer"
    expect ama.get(order).status() == 403
    expect admit(ama, ama, ["a"]).status() == 403

    expect master.get("/people").text_at("people.1.name") == "ama"
    expect admit(master, ama, ["a"]).text_at("role") == "worker"
    expect ama.get("/me").json_at("patterns") == `["a"]`
    expect ama.get(order).json_at("design") == json.encode(design_of(["ab", "ba"]))

    expect master.delete(path_of(ama)).status() == 204
    expect ama.get(order).status() == 403
    expect master.put("/people/nobody", `{"patterns":[]}`).status() == 404
    expect master.delete("/people/nobody").status() == 404
  })
}

test "someone outside the workshop can't tell what it's weaving, even from a refusal" {
  set_time_limit(5m)
  two_worlds.run(with_server, worlds => {
    master = log_in("nana")
    (leaver, newcomer) = (hire(master, "ama", ["a"]), join("kofi"))
    expect admit(master, master, ["a"]).status() == 200
    expect master.delete(path_of(leaver)).status() == 204
    _ = worlds.secretly(owner: master, outsiders: [leaver, newcomer, anonymous()], () => {
      order = enter(master, ["a"])
      _ = weave(master, order, 1, [100])
      _ = set_stagger(master, order, 5)
      _ = set_closed(master, order, true)
      master.post("{order}/plan", "")
    })
  })
}

test "the master can record their own patterns, and can't lose the workshop" {
  with_server(() => {
    master = log_in("nana")
    expect admit(master, master, ["a"]).text_at("role") == "master"
    expect master.delete(path_of(master)).status() == 403
  })
}

test "a weaver can know 500 patterns, even if the master's client escapes their Twi letters" {
  with_server(() => {
    master = log_in("nana")
    patterns = List.filled_by(500, number => "{"ɛ".repeat(30)} {number}")
    skills = json.object().put("patterns", patterns).finish().replace("ɛ", `\u025b`)
    reply = master.put(path_of(master), skills)
    expect reply.status() == 200 and reply.json_at("patterns") == json.encode(patterns)
  })
}

test "people are listed in pages of up to 100" {
  with_server(() => {
    master = new_stole().master
    first = master.get("/people?limit=2")
    expect names_in(first) == ["nana", "ama"]
    last = master.get("/people?limit=2&from={first.text_at("next")}")
    expect names_in(last) == ["kofi"] and last.json_at("next") == "null"
    for (limit, status) in [(0, 400), (101, 400), (100, 200)] {
      expect master.get("/people?limit={limit}").status() == status
    }
  })
}

test "logging out ends just that token, even after a kill" {
  with_server(() => {
    (first, second) = (new_stole().ama, log_in("ama"))
    expect second.post("/logout", "").status() == 204
    kill()
    start([])
    expect second.get("/me").status() == 401 and first.get("/me").status() == 200
  })
}
