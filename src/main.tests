// The tests that cover every route. Those of each feature are in scenes/.
import server/access_test { Customer }
import server/request_search
import server/scenarios { as_user }
import ./scenes/steps {
  bring_back, change_password, enter, hire, join, log_in, path_of, set_aside, set_closed,
  set_stagger, take_back, weave, with_server,
}

with scenarios

// Makes one person in each role, and work for them to act on. The next two tests find each route
// by themselves. If they can't make a request work, send that route one here.
fn set_up_workshop(name: Str) -> Customer {
  master = log_in("nana")
  hired = hire(master, "{name}-weaver", ["a", "b"])
  password = "{hired.name} password"  // It stays the same, so that the request can be replayed.
  weaver = as_user(hired.name).with_login(change_password(hired, password, password))
  leaver = hire(master, "{name}-leaver", ["a", "b"])
  newcomer = join("{name}-newcomer")
  order = enter(master, ["ab", "ab", "ab", "ab"], "Cloth for {name}")
  _ = set_stagger(master, order, 5)
  set_aside(master, weave(weaver, order, 1, [101]))
  _ = weave(weaver, order, 1, [104])
  _ = weave(leaver, order, 2, [99])
  _ = weave(hire(master, "{name}-fellow", ["a", "b"]), order, 3, [100])
  _ = bring_back(master, "{order}/strips/1", 1)
  mistaken = weave(weaver, order, 4, [100])
  _ = take_back(weaver, mistaken, 1)
  _ = weaver.delete("{mistaken}/claim")
  finished = enter(master, ["a", "a"], "Stole for {name}")
  for number in 1..=2 { _ = weave(weaver, finished, number, [100]) }
  _ = master.post("{finished}/plan", "")
  _ = weaver.get("{finished}/plan")
  _ = set_closed(master, finished, true)

  // `leavers` may still use what's shared, which here is everything. So this one is `refused`.
  expect master.delete(path_of(leaver)).status() == 204
  outside = "/* except /me /me/password /join /login /logout /healthz"
  Customer {
    people: [master, weaver],
    refused: [
      (newcomer, outside),
      (leaver, outside),
      (weaver, "/people/*"),
      (weaver, "POST /orders"),
      (weaver, "/orders/:id/stagger"),
      (weaver, "/orders/:id/closed"),
      (weaver, "/orders/:id/strips/:number/set-aside"),
      (weaver, "/orders/:id/strips/:number/bring-back"),
      (weaver, "POST DELETE /orders/:id/plan"),
    ],
  }
}

test "each route refuses those who may not use it" {
  set_time_limit(5m)
  access_test.run(with_server, set_up_workshop, [:shared("/*")])
}

test "no sequence of requests breaks a rule" (seed: request_search.Seed) {
  set_time_limit(5m)
  request_search.run(with_server, seed, set_up_workshop)
}
