// Entering, listing and closing orders.
import json
import server/scenarios { anonymous, kill, start }
import ./steps {
  admit, bring_back, enter, grid_json, hire, is_conflict, join, log_in, new_stole, order_json, race,
  report, set_aside, set_closed, set_stagger, Stole, weave, with_server, woven_stole,
}

with scenarios

test "the master enters a design" {
  with_server(() => {
    order = order_json(["ab", "ba", "ab"])
    expect anonymous().post("/orders", order).status() == 401
    entered = log_in("nana").post("/orders", order)
    expect entered.status() == 201 and entered.int_at("strips") == 3
  })
}

test "a design that can't be woven is refused, with the reason" {
  with_server(() => {
    master = log_in("nana")
    mistakes: [(Str, Str, Str)] = [
      (`["b","a"]`, `["b"]`, "same number of patterns"),
      (`["b","a"]`, `[]`, "patterns"),
      (`"a"`, `" "`, "must be a name"),
      (`"min":90`, `"min":101`, "min <= ideal <= max"),
      (`"max":110`, `"max":99`, "min <= ideal <= max"),
      (`"min":90`, `"min":0`, "min"),
      (`"ideal":100`, `"ideal":100.5`, "ideal"),
      (`"tolerance_mm":3`, `"tolerance_mm":-1`, "tolerance_mm"),
      ("Wedding cloth", "", "must be a title"),
    ]

    for (right, wrong, reason) in mistakes {
      reply = master.post("/orders", order_json(["ab", "ba"]).replace(right, wrong))
      expect reply.status() == 400 and reply.contains(reason)
    }

    empty = `{"title":"Nothing","design":{"tolerance_mm":3,"rows":[]}}`
    expect master.post("/orders", empty).status() == 400
  })
}

test "whatever is just past a limit is refused, and nothing is saved" {
  with_server(() => {
    Stole { master, ama, .. } = new_stole()
    (orders, person) = (master.get("/orders").body, ama.get("/me").body)
    (pattern, title) = ("ɛ".repeat(60), "ɛ".repeat(200))
    too_large: List<(Text, Str)> = [
      (grid_json(List.filled(2, List.filled(65, "a"))), "patterns"),
      (grid_json(List.filled(201, ["a", "b"])), "rows"),
      (grid_json(List.filled(2, [pattern + "a", "b"])), "120 bytes"),
      (order_json(["aa", "bb"], title + "a"), "400 bytes"),
    ]

    for (order, reason) in too_large {
      reply = master.post("/orders", order)
      expect reply.status() == 400 and reply.contains(reason)
    }

    patterns = List.filled_by(501, number => "pattern {number}")
    expect admit(master, ama, patterns).status() == 400
    expect master.get("/orders").body == orders and ama.get("/me").body == person
    expect master.post("/orders", grid_json(List.filled(2, [pattern, "b"]), title)).status() == 201
  })
}

test "orders are listed in pages, newest first" {
  with_server(() => {
    master = log_in("nana")
    for title in ["first", "second"] { _ = enter(master, ["a"], title) }
    page = master.get("/orders?limit=1")
    expect page.int_at("orders.size") == 1 and page.text_at("orders.0.title") == "second"
    expect master.get("/orders?from={page.text_at("next")}").text_at("orders.0.title") == "first"
  })
}

test "only a master closes an order, with true or false" {
  with_server(() => {
    master = log_in("nana")
    entered = master.post("/orders", order_json(["a"]))
    expect entered.json_at("closed") == "false"
    order = "/orders/{entered.text_at("id")}"
    expect set_closed(anonymous(), order, true).status() == 401
    expect set_closed(join("kofi"), order, true).status() == 403
    expect set_closed(master, "/orders/nothing", true).status() == 404
    for wrong in ["1", "0", `"true"`, "null", "[]"] {
      expect master.put("{order}/closed", `{"closed":` + wrong + `}`).status() == 400
    }

    for empty in ["", `{}`] { expect master.put("{order}/closed", empty).status() == 400 }
    expect master.get(order).json_at("closed") == "false"
  })
}

test "nobody claims a strip of a closed order, until the master reopens it" {
  with_server(() => {
    Stole { master, ama, kofi, order: other, .. } = new_stole()
    order = enter(master, ["aa", "bb"])
    begun = weave(ama, order, 1, [100])
    expect set_closed(ama, order, true).status() == 403
    expect master.put("{order}/closed", `{"closed":"yes"}`).status() == 400
    for _ in 0..2 { expect set_closed(master, order, true).status() == 204 }
    kill()
    start([])

    expect ama.get(order).json_at("closed") == "true"
      and ama.get(other).json_at("closed") == "false"
    listed = ama.get("/orders")
    expect listed.json_at("orders.0.closed") == "true"
      and listed.json_at("orders.1.closed") == "false"
    expect kofi.get("{order}/strips").json_at("claimable") == "[]"
    expect is_conflict(kofi.post("{order}/strips/2/claim", ""), "closed")
    expect report(ama, begun, 2, 100).status() == 200

    expect set_closed(master, order, false).status() == 204
    expect kofi.post("{order}/strips/2/claim", "").status() == 201
  })
}

test "every claim on a closed order is refused as closed, and all else works as before" {
  with_server(() => {
    Stole { master, ama, order, second, .. } = woven_stole()
    sewer = hire(master, "esi", [])
    expect master.post("{order}/plan", "").status() == 201
    expect set_closed(master, order, true).status() == 204
    expect is_conflict(ama.post("{second}/claim", ""), "closed")
    expect master.delete("{order}/plan").status() == 204
    expect is_conflict(ama.post("{second}/claim", ""), "closed")
    set_aside(master, second)
    expect is_conflict(sewer.post("{second}/claim", ""), "closed")
    expect ama.post("{order}/strips/3/claim", "").status() == 404

    expect bring_back(master, second, 1).status() == 204
    expect set_stagger(master, order, 10).status() == 204
    expect master.post("{order}/plan", "").status() == 201
  })
}

test "a claim that races with closing the order is either refused or kept" {
  with_server(() => {
    master = log_in("nana")
    (ama, order) = (hire(master, "ama", ["a"]), enter(master, ["a"]))
    (closing, claiming) =
      race(() => set_closed(master, order, true), () => ama.post("{order}/strips/1/claim", ""))

    expect closing.status() == 204 and (claiming.status() == 201 or is_conflict(claiming, "closed"))
    expect ama.get("{order}/strips/1").text_at("strip.status")
      == if claiming.status() == 201 { "weaving" } else { "unclaimed" }
  })
}
