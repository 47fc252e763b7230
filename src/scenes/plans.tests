// Drafting, issuing and withdrawing a plan, with and without a stagger.
import server/scenarios { kill, power_loss, start }
import ./steps {
  enter, five_out, hire, is_conflict, join, log_in, race, report, set_aside, set_stagger, shifts_in,
  Stole, weave, with_server, woven_stole,
}

with scenarios

test "once every strip is woven, the sewer gets their order, their weavers and the doubtful seams" {
  with_server(() => {
    master = log_in("nana")
    (ama, kofi) = (hire(master, "ama", ["a", "b"]), hire(master, "kofi", ["a", "b", "c"]))
    sewer = hire(master, "esi", [])
    order = enter(master, ["ab", "ba", "ab", "cc"])
    _ = weave(ama, order, 1, [103, 97])
    _ = weave(ama, order, 2, [100, 100])
    _ = weave(kofi, order, 4, [108, 92])
    expect sewer.get("{order}/plan").text_at("message") == "Strip 3 isn't woven yet."
    last = weave(kofi, order, 3, [98])
    expect is_conflict(sewer.get("{order}/plan"), "not_woven")

    _ = report(kofi, last, 2, 102)
    plan = sewer.get("{order}/plan")
    expect plan.int_at("places.size") == 4 and plan.int_at("doubtful_seams") == 1
    for at, (strip, weaver) in [(3, "kofi"), (2, "ama"), (1, "ama"), (4, "kofi")] {
      expect plan.int_at("places.{at}.strip") == strip
      expect plan.text_at("places.{at}.weaver.name") == weaver
    }

    expect plan.json_at("seams.1.fit")
      == `{"verdict":"approved","worst_offset_mm":3,"mismatches":[]}`
    expect plan.json_at("seams.2.fit")
      == `{"verdict":"doubtful","worst_offset_mm":5,"mismatches":[{"block":1,"offset_mm":5}]}`
  })
}

test "an issued plan holds its strips as they are, until the master withdraws it" {
  with_server(() => {
    master = log_in("nana")
    (ama, order) = (hire(master, "ama", ["a"]), enter(master, ["a", "a"]))
    (plan, strip) = ("{order}/plan", weave(ama, order, 1, [105]))
    expect is_conflict(master.post(plan, ""), "not_woven")
    _ = weave(ama, order, 2, [100])
    draft = ama.get(plan)
    expect draft.text_at("status") == "draft" and draft.int_at("doubtful_seams") == 1
    expect master.delete(plan).status() == 404

    issued = master.post(plan, "")
    expect issued.body == draft.body.replace("draft", "issued")
    expect is_conflict(report(ama, strip, 1, 100), "plan_issued")
    expect is_conflict(master.post("{strip}/set-aside", ""), "plan_issued")
    expect is_conflict(master.post(plan, ""), "plan_issued")
    power_loss()
    start([])
    expect ama.get(plan).body == issued.body

    expect master.delete(plan).status() == 204
    set_aside(master, strip)
    _ = weave(hire(master, "kofi", ["a"]), order, 1, [101])
    mended = master.post(plan, "")
    expect mended.int_at("doubtful_seams") == 0 and mended.text_at("places.0.weaver.name") == "kofi"
  })
}

test "issuing again with the same key gives the first reply, even once that plan is withdrawn" {
  with_server(() => {
    Stole { master, ama, order, second, .. } = woven_stole([100, 100])
    (plan, keyed) = ("{order}/plan", master.with_header("idempotency-key", "issue the stole"))
    issued = keyed.post(plan, "")
    expect issued.status() == 201 and issued.int_at("doubtful_seams") == 0
    expect master.delete(plan).status() == 204
    expect report(ama, second, 2, 109).status() == 200

    repeated = keyed.post(plan, "")
    expect repeated.status() == 201 and repeated.body == issued.body
    draft = master.get(plan)
    expect draft.text_at("status") == "draft" and draft.json_at("reweave") == "[2]"
    expect draft.int_at("seams.0.fit.worst_offset_mm") == 9
  })
}

test "the master has the strip that the plan names woven again" {
  with_server(() => {
    Stole { master, ama, order, second, .. } = woven_stole()
    expect ama.get("{order}/plan").json_at("reweave") == "[2]"
    set_aside(master, second)
    _ = weave(ama, order, 2, [101, 100])
    expect master.post("{order}/plan", "").json_at("reweave") == "[]"
  })
}

test "only a master sets a stagger, from 0 to 50, and not while the plan is issued" {
  with_server(() => {
    master = log_in("nana")
    (ama, order, other) = (hire(master, "ama", ["a"]), enter(master, ["a"]), enter(master, ["a"]))
    for refused in [ama, join("kofi")] { expect set_stagger(refused, order, 5).status() == 403 }
    expect set_stagger(master, "/orders/nothing", 5).status() == 404
    for wrong in ["51", "-1", "2.5", `"5"`, "null", "true"] {
      expect master.put("{order}/stagger", `{"stagger_mm":` + wrong + `}`).status() == 400
    }

    expect master.put("{order}/stagger", `{}`).status() == 400
    expect ama.get(order).int_at("stagger_mm") == 0
    expect set_stagger(master, order, 50).status() == 204
    expect ama.get(order).int_at("stagger_mm") == 50 and ama.get(other).int_at("stagger_mm") == 0

    _ = weave(ama, order, 1, [100])
    expect set_stagger(master, order, 7).status() == 204
    expect master.post("{order}/plan", "").int_at("stagger_mm") == 7
    expect is_conflict(set_stagger(master, order, 7), "plan_issued")
    expect master.delete("{order}/plan").status() == 204
    expect ama.get("{order}/plan").int_at("stagger_mm") == 7
  })
}

test "a stagger closes a seam, in the draft and in the issued plan, until it's taken away" {
  with_server(() => {
    Stole { master, ama, order, .. } = woven_stole()
    plan = "{order}/plan"
    level = ama.get(plan)
    expect level.int_at("stagger_mm") == 0 and shifts_in(level) == [0, 0]
    expect level.json_at("seams.0.fit") == five_out and level.json_at("reweave") == "[2]"
    expect set_stagger(master, order, 1).status() == 204
    expect ama.get(plan).body == level.body.replace(`"stagger_mm":0`, `"stagger_mm":1`)

    expect set_stagger(master, order, 10).status() == 204
    slid = ama.get(plan)
    expect shifts_in(slid) == [2, 0] and slid.json_at("reweave") == "[]"
    expect slid.json_at("seams.0.fit")
      == `{"verdict":"approved","worst_offset_mm":3,"mismatches":[]}`
    issued = master.post(plan, "")
    expect issued.body == slid.body.replace("draft", "issued")
    expect is_conflict(set_stagger(master, order, 0), "plan_issued")
    kill()
    start([])
    expect ama.get(plan).body == issued.body

    expect master.delete(plan).status() == 204
    expect set_stagger(master, order, 0).status() == 204
    expect ama.get(plan).body == level.body
  })
}

test "a correction that races with issuing the plan is either refused or in the plan" {
  with_server(() => {
    master = log_in("nana")
    (ama, order) = (hire(master, "ama", ["a"]), enter(master, ["a", "a"]))
    _ = weave(ama, order, 1, [100])
    strip = weave(ama, order, 2, [100])
    (issued, corrected) =
      race(() => master.post("{order}/plan", ""), () => report(ama, strip, 1, 109))

    expect (issued.status(), corrected.status()) is (201, 200) | (201, 409) | (409, 200)
    plan = ama.get("{order}/plan")
    expect (plan.text_at("status") == "issued") == (issued.status() == 201)
    expect (plan.int_at("doubtful_seams") == 1) == (corrected.status() == 200)
  })
}

test "a stagger that races with issuing the plan is either refused or in the plan" {
  with_server(() => {
    master = log_in("nana")
    (ama, order) = (hire(master, "ama", ["a", "b"]), enter(master, ["a", "b"]))
    for at, length in [100, 105] { _ = weave(ama, order, at + 1, [length]) }
    expect set_stagger(master, order, 10).status() == 204
    (issued, leveled) =
      race(() => master.post("{order}/plan", ""), () => set_stagger(master, order, 0))

    expect (issued.status(), leveled.status()) is (201, 204) | (201, 409) | (409, 204)
    plan = ama.get("{order}/plan")
    expect (plan.text_at("status") == "issued") == (issued.status() == 201)
    expect (plan.int_at("stagger_mm"), shifts_in(plan)[0])
      == if leveled.status() == 204 { (0, 0) } else { (10, 2) }
  })
}
