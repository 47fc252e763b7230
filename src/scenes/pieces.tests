// Setting a piece aside, bringing it back, and working on it afterward.
import server/scenarios { Reply, TestClient, kill, power_loss, start }
import ./steps {
  admit, bring_back, enter, expect_woven, hire, is_conflict, join, log_in, new_stole, numbers_in,
  numbers_set_aside, path_of, race, report, set_aside, set_aside_in, set_closed, set_stagger,
  shifts_in, Stole, take_back, weave, with_server, woven_stole,
}

with scenarios

// Ama's second strip is set aside, and Kofi has woven a worse one.
fn woven_worse() -> Stole {
  stole = woven_stole()
  set_aside(stole.master, stole.second)
  _ = weave(stole.kofi, stole.order, 2, [108, 100])
  stole
}

// Ama's second strip is set aside, and so is Kofi's try at it.
fn twice_set_aside() -> Stole {
  stole = woven_worse()
  set_aside(stole.master, stole.second)
  stole
}

// The verdict and the worst offset of a plan's first seam.
fn seam_of(viewer: TestClient, order: Str) -> (Text, Int) {
  plan = viewer.get("{order}/plan")
  (plan.text_at("seams.0.fit.verdict"), plan.int_at("seams.0.fit.worst_offset_mm"))
}

fn weavers_in(plan: Reply) -> List<Text> {
  List.filled_by(plan.int_at("places.size"), at => plan.text_at("places.{at}.weaver.name"))
}

test "a strip whose weaver has left is set aside, still credited, and woven afresh" {
  with_server(() => {
    master = log_in("nana")
    (ama, kofi) = (hire(master, "ama", ["a"]), hire(master, "kofi", ["a"]))
    order = enter(master, ["aa"])
    strip = weave(ama, order, 1, [107])
    expect master.delete(path_of(ama)).status() == 204
    expect report(ama, strip, 2, 100).status() == 403

    set_aside(master, strip)
    expect kofi.post("{strip}/claim", "").int_at("blocks.0.target_mm") == 100
    piece = `{"number":1,"status":"weaving","piece":1,"weaver":"ama","blocks_measured":1,`
      + `"drift_mm":7,"measured_mm":[107]}`
    expect master.get("{order}/strips").json_at("set_aside") == "[{piece}]"
  })
}

test "pieces that look alike are told apart by their lengths and their lasting numbers" {
  with_server(() => {
    Stole { master, ama, kofi, order, second } = woven_stole([108, 92])
    set_aside(master, second)
    set_aside(master, weave(ama, order, 2, [104, 96]))
    listed = master.get("{order}/strips")
    expect numbers_in(listed, "set_aside") == [1, 2]
    expect listed.json_at("set_aside.0.measured_mm") == "[108,92]"
    expect listed.json_at("set_aside.1.measured_mm") == "[104,96]"

    for (number, worst_offset) in [(2, 4), (1, 8)] {
      expect bring_back(master, second, number).status() == 204
      draft = master.get("{order}/plan")
      expect numbers_in(draft, "places") == [1, number]
      expect draft.int_at("seams.0.fit.worst_offset_mm") == worst_offset
    }

    expect numbers_set_aside(master, order) == [2]
    set_aside(master, second)
    expect numbers_set_aside(master, order) == [2, 1]
    expect kofi.post("{second}/claim", "").int_at("strip.piece") == 3
  })
}

test "a piece that's brought back leaves the list, and the draft is as it was" {
  with_server(() => {
    Stole { master, order, second, .. } = woven_stole()
    draft = master.get("{order}/plan")
    expect draft.int_at("doubtful_seams") == 1 and draft.json_at("reweave") == "[2]"
    set_aside(master, second)
    expect is_conflict(master.get("{order}/plan"), "not_woven")

    expect bring_back(master, second, 1).status() == 204
    expect_woven(master, second, "ama", [105, 100])
    expect set_aside_in(master, order) == []
    expect master.get("{order}/plan").body == draft.body
    expect is_conflict(bring_back(master, second, 1), "in_cloth")
  })
}

test "the earlier of two pieces comes back, outlasts a kill, and can be slid" {
  with_server(() => {
    Stole { master, order, second, .. } = twice_set_aside()
    expect bring_back(master, second, 1).status() == 204
    for _ in 0..2 {
      expect_woven(master, second, "ama", [105, 100])
      expect set_aside_in(master, order) == [(2, "kofi", 8)]
      kill()
      start([])
    }

    expect set_stagger(master, order, 10).status() == 204
    draft = master.get("{order}/plan")
    expect shifts_in(draft) == [2, 0] and draft.text_at("seams.0.fit.verdict") == "approved"
    expect weavers_in(draft) == ["ama", "ama"]
  })
}

test "the later of two pieces comes back" {
  with_server(() => {
    Stole { master, order, second, .. } = twice_set_aside()
    expect bring_back(master, second, 2).status() == 204
    expect_woven(master, second, "kofi", [108, 100])
    expect set_aside_in(master, order) == [(2, "ama", 5)]
    expect seam_of(master, order) == ("doubtful", 8)
  })
}

test "only a master brings a piece back, by its number, and only to its own strip" {
  with_server(() => {
    Stole { master, ama, order, second, .. } = woven_stole()
    for number in 1..=2 { set_aside(master, "{order}/strips/{number}") }
    listed = master.get("{order}/strips").body
    for refused in [ama, join("yaw")] { expect bring_back(refused, second, 1).status() == 403 }
    for wrong in ["0", "-1", "1.5", `"1"`, "null", "true"] {
      expect master.post("{second}/bring-back", `{"piece":` + wrong + `}`).status() == 400
    }

    for empty in ["", `{}`] {
      expect master.post("{second}/bring-back", empty).status() == 400
    }

    for number in [2, Int.max_value()] { expect bring_back(master, second, number).status() == 404 }
    for unknown in ["{order}/strips/0", "{order}/strips/3", "/orders/nothing/strips/2"] {
      expect bring_back(master, unknown, 1).status() == 404
    }

    expect master.get("{order}/strips").body == listed
    expect bring_back(master, second, 1).status() == 204
    expect_woven(master, second, "ama", [105, 100])
    expect master.get("{order}/strips/1").text_at("strip.status") == "unclaimed"
    expect set_aside_in(master, order) == [(1, "ama", 0)]
  })
}

test "a displaced piece is set aside, and comes back in turn, but not by a repeated request" {
  with_server(() => {
    Stole { master, order, second, .. } = woven_worse()
    expect bring_back(master, second, 1).status() == 204
    for _ in 0..2 {
      expect_woven(master, second, "ama", [105, 100])
      expect set_aside_in(master, order) == [(2, "kofi", 8)]
      expect numbers_set_aside(master, order) == [2]
      expect is_conflict(bring_back(master, second, 1), "in_cloth")
    }

    expect bring_back(master, second, 3).status() == 404
    expect bring_back(master, second, 2).status() == 204
    expect_woven(master, second, "kofi", [108, 100])
    expect set_aside_in(master, order) == [(2, "ama", 5)]
  })
}

test "no piece comes back until an issued plan is withdrawn" {
  with_server(() => {
    Stole { master, order, second, .. } = woven_worse()
    issued = master.post("{order}/plan", "")
    expect is_conflict(bring_back(master, second, 1), "plan_issued")
    expect is_conflict(bring_back(master, second, 2), "in_cloth")
    expect bring_back(master, second, 3).status() == 404
    expect master.get("{order}/plan").body == issued.body
    expect set_aside_in(master, order) == [(2, "ama", 5)]

    expect master.delete("{order}/plan").status() == 204
    expect bring_back(master, second, 1).status() == 204
    expect weavers_in(master.post("{order}/plan", "")) == ["ama", "ama"]
  })
}

test "an unfinished piece displaces a claim, and its weaver carries on" {
  with_server(() => {
    Stole { master, ama, kofi, order, .. } = new_stole()
    strip = weave(ama, order, 1, [107])
    set_aside(master, strip)
    _ = weave(kofi, order, 1, [])
    if each(false, true) { expect admit(master, ama, []).status() == 200 }

    expect bring_back(master, strip, 1).status() == 204
    expect set_aside_in(master, order) == [(1, "kofi", 0)]

    sheet = ama.get(strip)
    expect sheet.text_at("strip.status") == "weaving" and sheet.text_at("strip.weaver") == "ama"
    expect sheet.int_at("blocks.1.target_mm") == 93
    expect report(kofi, strip, 2, 93).status() == 403
    finished = report(ama, strip, 2, 93, piece_number: 1)
    expect finished.text_at("strip.status") == "woven" and finished.int_at("strip.drift_mm") == 0
  })
}

test "a dismissed weaver's piece comes back in her name, but she can't change it" {
  with_server(() => {
    Stole { master, ama, order, second, .. } = woven_stole()
    set_aside(master, second)
    expect master.delete(path_of(ama)).status() == 204
    expect bring_back(master, second, 1).status() == 204
    expect report(ama, second, 1, 100).status() == 403
    expect_woven(master, second, "ama", [105, 100])
    expect weavers_in(master.get("{order}/plan")) == ["ama", "ama"]
  })
}

test "a dismissed weaver who's let in again finishes her piece, even in a closed order" {
  with_server(() => {
    Stole { master, ama, order, second, .. } = new_stole()
    set_aside(master, weave(ama, order, 2, [107]))
    expect set_closed(master, order, true).status() == 204
    expect master.delete(path_of(ama)).status() == 204
    expect bring_back(master, second, 1).status() == 204
    expect report(ama, second, 2, 93, piece_number: 1).status() == 403

    expect admit(master, ama, []).status() == 200
    expect is_conflict(report(ama, second, 2, 93), "wrong_piece")
    finished = report(ama, second, 2, 93, piece_number: 1)
    expect finished.text_at("strip.status") == "woven" and finished.int_at("strip.drift_mm") == 0
  })
}

test "a report on a second try doesn't land on the first, once that's brought back" {
  with_server(() => {
    Stole { master, ama, order, second, .. } = woven_stole([100, 106])
    set_aside(master, second)
    sheet = ama.post("{second}/claim", "")
    expect sheet.int_at("strip.piece") == 2 and report(ama, second, 1, 101).status() == 200
    expect bring_back(master, second, 1).status() == 204
    kill()
    start([])

    for number in [none, some(2)] {
      refusal = report(ama, second, 2, 99, number)
      expect is_conflict(refusal, "wrong_piece")
      expect refusal.text_at("message").starts_with("Piece 1 is in the cloth.")
    }

    expect report(ama, second, 2, 99, piece_number: 0).status() == 400
    expect_woven(master, second, "ama", [100, 106])
    expect seam_of(master, order) == ("doubtful", 6)
    expect report(ama, second, 2, 102, piece_number: 1).status() == 200
    expect seam_of(master, order) == ("approved", 2)
  })
}

test "a piece that's brought back has to be named, even if it's the strip's only one" {
  with_server(() => {
    Stole { master, ama, kofi, order, second } = woven_stole([107])
    set_aside(master, second)
    _ = weave(ama, order, 2, [])
    expect master.delete("{second}/claim").status() == 204
    expect bring_back(master, second, 1).status() == 204
    expect is_conflict(report(ama, second, 1, 100), "wrong_piece")
    expect is_conflict(take_back(ama, second, 1), "wrong_piece")
    expect report(kofi, second, 1, 100).status() == 403
    finished = report(ama, second, 2, 93, piece_number: 1)
    expect finished.text_at("strip.status") == "woven" and finished.int_at("strip.drift_mm") == 0
  })
}

test "a piece that's brought back, emptied and released is gone, and its number is used again" {
  with_server(() => {
    Stole { master, ama, kofi, order, second } = new_stole()
    for length in [105, 103] { set_aside(master, weave(ama, order, 2, [length])) }
    expect bring_back(master, second, 2).status() == 204
    expect take_back(ama, second, 1, piece_number: 2).status() == 200
    expect ama.delete("{second}/claim").status() == 204

    listed = master.get("{order}/strips")
    expect numbers_in(listed, "set_aside") == [1]
    expect listed.json_at("set_aside.0.measured_mm") == "[105]"
    expect bring_back(master, second, 2).status() == 404
    expect kofi.post("{second}/claim", "").int_at("strip.piece") == 2
    expect report(kofi, second, 1, 100).status() == 200
  })
}

test "when a piece is asked for twice at once, it comes back once" {
  with_server(() => {
    Stole { master, order, second, .. } = woven_worse()
    (one, other) = race(() => bring_back(master, second, 1), () => bring_back(master, second, 1))
    expect (one.status(), other.status()) is (204, 409) | (409, 204)
    expect_woven(master, second, "ama", [105, 100])
    expect numbers_set_aside(master, order) == [2]
  })
}

test "a report that races with bringing a piece back is either refused or kept on record" {
  with_server(() => {
    Stole { master, kofi, order, second, .. } = woven_worse()
    (brought, reported) =
      race(() => bring_back(master, second, 1), () => report(kofi, second, 2, 101))

    expect brought.status() == 204 and reported.status() is 200 | 403
    expect_woven(master, second, "ama", [105, 100])
    expect set_aside_in(master, order)
      == [(2, "kofi", if reported.status() == 200 { 9 } else { 8 })]
  })
}

test "a report that races with bringing back its weaver's first try never lands on that one" {
  with_server(() => {
    Stole { master, ama, order, second, .. } = woven_stole([100, 106])
    set_aside(master, second)
    _ = weave(ama, order, 2, [101])
    number = each(none, some(2))
    (brought, reported) =
      race(() => bring_back(master, second, 1), () => report(ama, second, 2, 99, number))

    expect brought.status() == 204
    expect reported.status() == 200 or is_conflict(reported, "wrong_piece")
    expect_woven(master, second, "ama", [100, 106])
    expect master.get("{order}/strips").json_at("set_aside.0.measured_mm")
      == if reported.status() == 200 { "[101,99]" } else { "[101]" }
  })
}

test "a piece that races with issuing the plan is either refused or in the plan" {
  with_server(() => {
    Stole { master, order, second, .. } = woven_worse()
    (issued, brought) =
      race(() => master.post("{order}/plan", ""), () => bring_back(master, second, 1))

    expect (issued.status(), brought.status()) is (201, 204) | (201, 409) | (409, 204)
    plan = master.get("{order}/plan")
    expect (plan.text_at("status") == "issued") == (issued.status() == 201)
    expect (weavers_in(plan)[1], plan.int_at("seams.0.fit.worst_offset_mm"))
      == if brought.status() == 204 { ("ama", 5) } else { ("kofi", 8) }
  })
}

test "whatever fails, both pieces are kept, and a retry with its key doesn't swap them back" {
  set_time_limit(5m)
  with_server(() => {
    Stole { master, order, second, .. } = woven_worse()
    keyed = master.with_header("idempotency-key", "bring back Ama's")
    reply = simulate(() => bring_back(keyed, second, 1))
    power_loss()
    start([])

    is_back = master.get(second).text_at("strip.weaver") == "ama"
    if reply.end is :status(204) { expect is_back }
    expect set_aside_in(master, order) == [if is_back { (2, "kofi", 8) } else { (2, "ama", 5) }]
    expect bring_back(keyed, second, 1).status() == 204
    expect_woven(master, second, "ama", [105, 100])
    expect set_aside_in(master, order) == [(2, "kofi", 8)]
  })
}
