// These tests run the real server on a simulated network, disk and clock.
import json
import tasks
import unicode
import server/access_test { Customer }
import server/request_search
import server/scenarios { Reply, TestClient, anonymous, as_user, kill, power_loss, start, wait }
import server/two_worlds
import ./model { Action, Cloth, Person, Slot, Workshop }
import ./old_data
import ./samples { design_of }

with scenarios

fn with_server(scenario: fn()) {
  scenarios.run(main, settings: ["MASTER_NAME=nana", "MASTER_PASSWORD=nana password"], scenario)
}

fn log_in(name: Str) -> TestClient {
  as_user(name)
    .with_login(anonymous().post("/login", "name={name}&password={name}+password", :form))
}

fn join(name: Str) -> TestClient {
  as_user(name).with_login(anonymous().post("/join", "name={name}&password={name}+password", :form))
}

fn path_of(person: TestClient) -> Text { "/people/{person.get("/me").text_at("id")}" }

fn hire(master: TestClient, name: Str, patterns: List<Text>) -> TestClient {
  worker = join(name)
  skills = json.object().put("patterns", patterns).finish()
  expect master.put(path_of(worker), skills).status() == 200
  worker
}

fn order_json(strips: [Str], title: Str = "Wedding cloth") -> Text {
  json.object().put("title", title).put("design", design_of(strips)).finish()
}

// Returns the new order's path.
fn enter(master: TestClient, strips: [Str], title: Str = "Wedding cloth") -> Text {
  "/orders/{master.post("/orders", order_json(strips, title)).text_at("id")}"
}

test "the master enters a design" {
  with_server(() => {
    order = order_json(["ab", "ba", "ab"])
    expect anonymous().post("/orders", order).status() == 401
    entered = log_in("nana").post("/orders", order)
    expect entered.status() == 201 and entered.int_at("strips") == 3
  })
}

test "a design that can't be woven is refused, with the reason" {
  with_server(() => {
    master = log_in("nana")
    mistakes: [(Str, Str, Str)] = [
      (`["b","a"]`, `["b"]`, "same number of patterns"),
      (`["b","a"]`, `[]`, "patterns"),
      (`"a"`, `" "`, "must be a name"),
      (`"min":90`, `"min":101`, "min <= ideal <= max"),
      (`"max":110`, `"max":99`, "min <= ideal <= max"),
      (`"min":90`, `"min":0`, "min"),
      (`"ideal":100`, `"ideal":100.5`, "ideal"),
      (`"tolerance_mm":3`, `"tolerance_mm":-1`, "tolerance_mm"),
      ("Wedding cloth", "", "must be a title"),
    ]

    for (right, wrong, reason) in mistakes {
      reply = master.post("/orders", order_json(["ab", "ba"]).replace(right, wrong))
      expect reply.status() == 400 and reply.contains(reason)
    }

    empty = `{"title":"Nothing","design":{"tolerance_mm":3,"rows":[]}}`
    expect master.post("/orders", empty).status() == 400
  })
}

test "someone sees the orders only while the master has them in the workshop" {
  with_server(() => {
    (master, ama) = (log_in("nana"), join("ama"))
    order = enter(master, ["ab", "ba"])
    expect ama.get("/me").text_at("role") == "newcomer"
    expect ama.get(order).status() == 403
    expect ama.put(path_of(ama), `{"patterns":["a"]}`).status() == 403

    expect master.get("/people").text_at("people.1.name") == "ama"
    expect master.put(path_of(ama), `{"patterns":["a"]}`).text_at("role") == "worker"
    expect ama.get("/me").json_at("patterns") == `["a"]`
    expect ama.get(order).json_at("design") == json.encode(design_of(["ab", "ba"]))

    expect master.delete(path_of(ama)).status() == 204
    expect ama.get(order).status() == 403
    expect master.put("/people/nobody", `{"patterns":[]}`).status() == 404
    expect master.delete("/people/nobody").status() == 404
  })
}

test "someone outside the workshop can't tell what it's weaving, even from a refusal" {
  set_time_limit(5m)
  two_worlds.run(with_server, worlds => {
    master = log_in("nana")
    (leaver, newcomer) = (hire(master, "ama", ["a"]), join("kofi"))
    expect master.put(path_of(master), `{"patterns":["a"]}`).status() == 200
    expect master.delete(path_of(leaver)).status() == 204
    _ = worlds.secretly(owner: master, outsiders: [leaver, newcomer, anonymous()], () => {
      order = enter(master, ["a"])
      _ = weave(master, order, 1, [100])
      _ = set_stagger(master, order, 5)
      _ = set_closed(master, order, true)
      master.post("{order}/plan", "")
    })
  })
}

test "the master can record their own patterns, and can't lose the workshop" {
  with_server(() => {
    master = log_in("nana")
    expect master.put(path_of(master), `{"patterns":["a"]}`).text_at("role") == "master"
    expect master.delete(path_of(master)).status() == 403
  })
}

test "a weaver can know 500 patterns, even if the master's client escapes their Twi letters" {
  with_server(() => {
    master = log_in("nana")
    patterns = List.filled_by(500, number => "{"ɛ".repeat(30)} {number}")
    skills = json.object().put("patterns", patterns).finish().replace("ɛ", `\u025b`)
    reply = master.put(path_of(master), skills)
    expect reply.status() == 200 and reply.json_at("patterns") == json.encode(patterns)
  })
}

test "orders are listed in pages, newest first" {
  with_server(() => {
    master = log_in("nana")
    for title in ["first", "second"] { _ = enter(master, ["a"], title) }
    page = master.get("/orders?limit=1")
    expect page.int_at("orders.size") == 1 and page.text_at("orders.0.title") == "second"
    expect master.get("/orders?from={page.text_at("next")}").text_at("orders.0.title") == "first"
  })
}

test "a weaver claims a free strip whose patterns they know" {
  with_server(() => {
    master = log_in("nana")
    (ama, order) = (hire(master, "ama", ["a", "b"]), enter(master, ["ab", "ac", "ba"]))
    expect ama.get("{order}/strips").json_at("claimable") == "[1,3]"
    expect ama.post("{order}/strips/2/claim", "").text_at("error") == "unknown_pattern"
    for number in [0, 4] {
      expect ama.post("{order}/strips/{number}/claim", "").status() == 404
    }

    sheet = ama.post("{order}/strips/3/claim", "")
    expect sheet.json_at("blocks.0") == `{"number":1,"pattern":"b","target_mm":100}`
    expect ama.get("{order}/strips").json_at("claimable") == "[1]"
    expect master.get("{order}/strips/3").text_at("strip.weaver") == "ama"
    expect master.get("{order}/strips").text_at("strips.2.status") == "weaving"
    expect master.get("{order}/strips/1").text_at("strip.status") == "unclaimed"
  })
}

test "when several weavers claim a strip at once, just one of them gets it" {
  with_server(() => {
    (master, names) = (log_in("nana"), ["ama", "kofi", "yaw"])
    weavers = names.map(name => hire(master, name, ["a"]))
    strip = "{enter(master, ["a"])}/strips/1"
    statuses = simulate(only: [], () => {
      tasks.map_index(3, at => weavers[at].post("{strip}/claim", "").status())
    })

    expect statuses.sorted() == [201, 409, 409]
    winner = statuses.find(201) else panic("one claim succeeded")
    expect master.get(strip).text_at("strip.weaver") == names[winner]
  })
}

fn block_path(strip: Str, block: Int, piece: Int?) -> Text {
  named = piece else return "{strip}/blocks/{block}"
  "{strip}/blocks/{block}?piece={named}"
}

fn report(weaver: TestClient, strip: Str, block: Int, length: Int, piece: Int? = none) -> Reply {
  weaver.put(block_path(strip, block, piece), json.object().put("measured_mm", length).finish())
}

fn take_back(weaver: TestClient, strip: Str, block: Int, piece: Int? = none) -> Reply {
  weaver.delete(block_path(strip, block, piece))
}

// Claims a strip, reports these lengths, and returns the strip's path.
fn weave(weaver: TestClient, order: Str, number: Int, lengths: [Int]) -> Text {
  strip = "{order}/strips/{number}"
  expect weaver.post("{strip}/claim", "").status() == 201
  for at, length in lengths { expect report(weaver, strip, at + 1, length).status() == 200 }
  strip
}

test "each measurement or correction adjusts the remaining targets" {
  with_server(() => {
    master = log_in("nana")
    ama = hire(master, "ama", ["a"])
    strip = weave(ama, enter(master, ["aaa"]), 1, [])

    too_long = report(ama, strip, 1, 114)
    expect too_long.json_at("blocks.0") == `{"number":1,"pattern":"a","measured_mm":114}`
    expect too_long.int_at("strip.drift_mm") == 14
    expect too_long.int_at("blocks.1.target_mm") == 90
    expect too_long.int_at("blocks.2.target_mm") == 96

    expect report(ama, strip, 2, 91).int_at("blocks.2.target_mm") == 95
    expect report(ama, strip, 1, 104).int_at("blocks.2.target_mm") == 105
    expect report(ama, strip, 3, 105).text_at("strip.status") == "woven"
  })
}

test "only a strip's weaver reports its blocks, in order and in whole millimeters" {
  with_server(() => {
    master = log_in("nana")
    (ama, kofi) = (hire(master, "ama", ["a"]), hire(master, "kofi", ["a"]))
    order = enter(master, ["aa", "aa"])
    strip = weave(ama, order, 1, [])
    for other in [kofi, master] { expect report(other, strip, 1, 100).status() == 403 }
    expect report(ama, "{order}/strips/2", 1, 100).text_at("error") == "unclaimed"
    expect report(ama, strip, 2, 100).text_at("message") == "Report block 1 first."
    for block in [Int.min_value(), 0, 3] { expect report(ama, strip, block, 100).status() == 404 }
    for length in [-1, 0, 10_001] { expect report(ama, strip, 1, length).status() == 400 }
    expect ama.put("{strip}/blocks/1", `{"measured_mm":99.5}`).status() == 400
    expect ama.get(strip).int_at("strip.blocks_measured") == 0
  })
}

test "whatever fails, an acknowledged measurement is kept, and a retry doesn't add a block" {
  set_time_limit(5m)
  with_server(() => {
    master = log_in("nana")
    order = enter(master, ["aa", "aa"])
    weavers = [hire(master, "ama", ["a"]), hire(master, "kofi", ["a"])]
    strips = List.filled_by(2, at => weave(weavers[at], order, at + 1, []))
    replies = simulate(() => tasks.map_index(2, at => report(weavers[at], strips[at], 1, 101 + at)))
    power_loss()
    start([])

    for at, reply in replies {
      if reply.end is :status(200) {
        expect master.get(strips[at]).int_at("blocks.0.measured_mm") == 101 + at
      }

      expect report(weavers[at], strips[at], 1, 101 + at).int_at("strip.blocks_measured") == 1
    }
  })
}

test "a strip that isn't begun can be released by its weaver or the master" {
  with_server(() => {
    master = log_in("nana")
    (ama, kofi) = (hire(master, "ama", ["a"]), hire(master, "kofi", ["a"]))
    order = enter(master, ["aa"])
    for releaser in [ama, master] {
      strip = weave(ama, order, 1, [])
      expect kofi.delete("{strip}/claim").status() == 403
      expect releaser.delete("{strip}/claim").status() == 204
    }

    begun = weave(kofi, order, 1, [100])
    expect kofi.delete("{begun}/claim").text_at("error") == "begun"
  })
}

test "a strip whose weaver has left is set aside, still credited, and woven afresh" {
  with_server(() => {
    master = log_in("nana")
    (ama, kofi) = (hire(master, "ama", ["a"]), hire(master, "kofi", ["a"]))
    order = enter(master, ["aa"])
    strip = weave(ama, order, 1, [107])
    expect master.delete(path_of(ama)).status() == 204
    expect report(ama, strip, 2, 100).status() == 403

    expect master.post("{strip}/set-aside", "").status() == 204
    expect kofi.post("{strip}/claim", "").int_at("blocks.0.target_mm") == 100
    piece = `{"number":1,"status":"weaving","piece":1,"weaver":"ama","blocks_measured":1,`
      + `"drift_mm":7,"measured_mm":[107]}`
    expect master.get("{order}/strips").json_at("set_aside") == "[{piece}]"
  })
}

test "once every strip is woven, the sewer gets their order, their weavers and the doubtful seams" {
  with_server(() => {
    master = log_in("nana")
    (ama, kofi) = (hire(master, "ama", ["a", "b"]), hire(master, "kofi", ["a", "b", "c"]))
    sewer = hire(master, "esi", [])
    order = enter(master, ["ab", "ba", "ab", "cc"])
    _ = weave(ama, order, 1, [103, 97])
    _ = weave(ama, order, 2, [100, 100])
    _ = weave(kofi, order, 4, [108, 92])
    expect sewer.get("{order}/plan").text_at("message") == "Strip 3 isn't woven yet."
    last = weave(kofi, order, 3, [98])
    expect sewer.get("{order}/plan").text_at("error") == "not_woven"

    _ = report(kofi, last, 2, 102)
    plan = sewer.get("{order}/plan")
    expect plan.int_at("places.size") == 4 and plan.int_at("doubtful_seams") == 1
    for at, (strip, weaver) in [(3, "kofi"), (2, "ama"), (1, "ama"), (4, "kofi")] {
      expect plan.int_at("places.{at}.strip") == strip
      expect plan.text_at("places.{at}.weaver.name") == weaver
    }

    expect plan.json_at("seams.1.fit")
      == `{"verdict":"approved","worst_offset_mm":3,"mismatches":[]}`
    expect plan.json_at("seams.2.fit")
      == `{"verdict":"doubtful","worst_offset_mm":5,"mismatches":[{"block":1,"offset_mm":5}]}`
  })
}

test "an issued plan holds its strips as they are, until the master withdraws it" {
  with_server(() => {
    master = log_in("nana")
    (ama, order) = (hire(master, "ama", ["a"]), enter(master, ["a", "a"]))
    (plan, strip) = ("{order}/plan", weave(ama, order, 1, [105]))
    expect master.post(plan, "").text_at("error") == "not_woven"
    _ = weave(ama, order, 2, [100])
    draft = ama.get(plan)
    expect draft.text_at("status") == "draft" and draft.int_at("doubtful_seams") == 1
    expect master.delete(plan).status() == 404

    issued = master.post(plan, "")
    expect issued.body == draft.body.replace("draft", "issued")
    expect report(ama, strip, 1, 100).text_at("error") == "plan_issued"
    expect master.post("{strip}/set-aside", "").text_at("error") == "plan_issued"
    expect master.post(plan, "").text_at("error") == "plan_issued"
    power_loss()
    start([])
    expect ama.get(plan).body == issued.body

    expect master.delete(plan).status() == 204
    expect master.post("{strip}/set-aside", "").status() == 204
    _ = weave(hire(master, "kofi", ["a"]), order, 1, [101])
    mended = master.post(plan, "")
    expect mended.int_at("doubtful_seams") == 0 and mended.text_at("places.0.weaver.name") == "kofi"
  })
}

test "a correction that races with issuing the plan is either refused or in the plan" {
  with_server(() => {
    master = log_in("nana")
    (ama, order) = (hire(master, "ama", ["a"]), enter(master, ["a", "a"]))
    _ = weave(ama, order, 1, [100])
    strip = weave(ama, order, 2, [100])
    statuses = simulate(only: [], () => tasks.map_index(2, at => {
      reply = if at == 0 { master.post("{order}/plan", "") } else { report(ama, strip, 1, 109) }
      reply.status()
    }))

    expect (statuses[0], statuses[1]) is (201, 200) | (201, 409) | (409, 200)
    plan = ama.get("{order}/plan")
    expect (plan.text_at("status") == "issued") == (statuses[0] == 201)
    expect (plan.int_at("doubtful_seams") == 1) == (statuses[1] == 200)
  })
}

test "the master has the strip that the plan names woven again" {
  with_server(() => {
    master = log_in("nana")
    (ama, order) = (hire(master, "ama", ["a", "b"]), enter(master, ["aa", "bb"]))
    _ = weave(ama, order, 1, [100, 100])
    astray = weave(ama, order, 2, [105, 100])
    expect ama.get("{order}/plan").json_at("reweave") == "[2]"
    expect master.post("{astray}/set-aside", "").status() == 204
    _ = weave(ama, order, 2, [101, 100])
    expect master.post("{order}/plan", "").json_at("reweave") == "[]"
  })
}

fn set_stagger(master: TestClient, order: Str, stagger: Int) -> Reply {
  master.put("{order}/stagger", json.object().put("stagger_mm", stagger).finish())
}

test "only a master sets a stagger, from 0 to 50, and not while the plan is issued" {
  with_server(() => {
    master = log_in("nana")
    (ama, order, other) = (hire(master, "ama", ["a"]), enter(master, ["a"]), enter(master, ["a"]))
    for refused in [ama, join("kofi")] { expect set_stagger(refused, order, 5).status() == 403 }
    expect set_stagger(master, "/orders/nothing", 5).status() == 404
    for wrong in ["51", "-1", "2.5", `"5"`, "null", "true"] {
      expect master.put("{order}/stagger", `{"stagger_mm":` + wrong + `}`).status() == 400
    }

    expect master.put("{order}/stagger", `{}`).status() == 400
    expect ama.get(order).int_at("stagger_mm") == 0
    expect set_stagger(master, order, 50).status() == 204
    expect ama.get(order).int_at("stagger_mm") == 50 and ama.get(other).int_at("stagger_mm") == 0

    _ = weave(ama, order, 1, [100])
    expect set_stagger(master, order, 7).status() == 204
    expect master.post("{order}/plan", "").int_at("stagger_mm") == 7
    late = set_stagger(master, order, 7)
    expect late.status() == 409 and late.text_at("error") == "plan_issued"
    expect master.delete("{order}/plan").status() == 204
    expect ama.get("{order}/plan").int_at("stagger_mm") == 7
  })
}

fn shifts_in(plan: Reply) -> List<Int> {
  List.filled_by(plan.int_at("places.size"), at => plan.int_at("places.{at}.shift_mm"))
}

const five_out = `{"verdict":"doubtful","worst_offset_mm":5,"mismatches":`
  + `[{"block":1,"offset_mm":5},{"block":2,"offset_mm":5}]}`

test "a stagger closes a seam, in the draft and in the issued plan, until it's taken away" {
  with_server(() => {
    master = log_in("nana")
    (ama, order) = (hire(master, "ama", ["a", "b"]), enter(master, ["aa", "bb"]))
    for at, first in [100, 105] { _ = weave(ama, order, at + 1, [first, 100]) }
    plan = "{order}/plan"
    level = ama.get(plan)
    expect level.int_at("stagger_mm") == 0 and shifts_in(level) == [0, 0]
    expect level.json_at("seams.0.fit") == five_out and level.json_at("reweave") == "[2]"
    expect set_stagger(master, order, 1).status() == 204
    expect ama.get(plan).body == level.body.replace(`"stagger_mm":0`, `"stagger_mm":1`)

    expect set_stagger(master, order, 10).status() == 204
    slid = ama.get(plan)
    expect shifts_in(slid) == [2, 0] and slid.json_at("reweave") == "[]"
    expect slid.json_at("seams.0.fit")
      == `{"verdict":"approved","worst_offset_mm":3,"mismatches":[]}`
    issued = master.post(plan, "")
    expect issued.body == slid.body.replace("draft", "issued")
    expect set_stagger(master, order, 0).text_at("error") == "plan_issued"
    kill()
    start([])
    expect ama.get(plan).body == issued.body

    expect master.delete(plan).status() == 204
    expect set_stagger(master, order, 0).status() == 204
    expect ama.get(plan).body == level.body
  })
}

test "a stagger that races with issuing the plan is either refused or in the plan" {
  with_server(() => {
    master = log_in("nana")
    (ama, order) = (hire(master, "ama", ["a", "b"]), enter(master, ["a", "b"]))
    for at, length in [100, 105] { _ = weave(ama, order, at + 1, [length]) }
    expect set_stagger(master, order, 10).status() == 204
    statuses = simulate(only: [], () => tasks.map_index(2, at => {
      reply = if at == 0 { master.post("{order}/plan", "") } else { set_stagger(master, order, 0) }
      reply.status()
    }))

    expect (statuses[0], statuses[1]) is (201, 204) | (201, 409) | (409, 204)
    plan = ama.get("{order}/plan")
    expect (plan.text_at("status") == "issued") == (statuses[0] == 201)
    expect (plan.int_at("stagger_mm"), shifts_in(plan)[0])
      == if statuses[1] == 204 { (0, 0) } else { (10, 2) }
  })
}

fn set_aside(master: TestClient, strip: Str) {
  expect master.post("{strip}/set-aside", "").status() == 204
}

fn bring_back(master: TestClient, strip: Str, piece: Int) -> Reply {
  master.post("{strip}/bring-back", json.object().put("piece", piece).finish())
}

fn is_conflict(reply: Reply, code: Str) -> Bool {
  reply.status() == 409 and reply.text_at("error") == code
}

// An order of two strips whose patterns Ama and Kofi both know.
data Stole { master: TestClient, ama: TestClient, kofi: TestClient, order: Text, second: Text }

// Nobody has claimed either strip.
fn new_stole() -> Stole {
  master = log_in("nana")
  (ama, kofi) = (hire(master, "ama", ["a", "b"]), hire(master, "kofi", ["a", "b"]))
  order = enter(master, ["aa", "bb"])
  Stole { master, ama, kofi, order, second: "{order}/strips/2" }
}

// Ama has woven the first strip, and has reported these lengths for the second.
fn woven_stole(lengths: [Int] = [105, 100]) -> Stole {
  stole = new_stole()
  _ = weave(stole.ama, stole.order, 1, [100, 100])
  _ = weave(stole.ama, stole.order, 2, lengths)
  stole
}

fn expect_woven(viewer: TestClient, strip: Str, weaver: Str, lengths: [Int]) {
  sheet = viewer.get(strip)
  expect sheet.text_at("strip.status") == "woven" and sheet.text_at("strip.weaver") == weaver
  for at, length in lengths { expect sheet.int_at("blocks.{at}.measured_mm") == length }
}

// Each set-aside piece's strip, weaver and drift.
fn pieces_of(viewer: TestClient, order: Str) -> List<(Int, Text, Int)> {
  json.decode<model.Listing>(viewer.get("{order}/strips").body).set_aside
    .map(piece => (piece.number, piece.weaver else "nobody", piece.drift_mm))
}

// The verdict and the worst offset of a plan's first seam.
fn seam_of(viewer: TestClient, order: Str) -> (Text, Int) {
  plan = viewer.get("{order}/plan")
  (plan.text_at("seams.0.fit.verdict"), plan.int_at("seams.0.fit.worst_offset_mm"))
}

fn weavers_in(plan: Reply) -> List<Text> {
  List.filled_by(plan.int_at("places.size"), at => plan.text_at("places.{at}.weaver.name"))
}

test "a piece that's brought back leaves the list, and the draft is as it was" {
  with_server(() => {
    Stole { master, order, second, .. } = woven_stole()
    draft = master.get("{order}/plan")
    expect draft.int_at("doubtful_seams") == 1 and draft.json_at("reweave") == "[2]"
    set_aside(master, second)
    missing = master.get("{order}/plan")
    expect missing.status() == 409 and missing.text_at("error") == "not_woven"

    expect bring_back(master, second, 1).status() == 204
    expect_woven(master, second, "ama", [105, 100])
    expect pieces_of(master, order) == []
    expect master.get("{order}/plan").body == draft.body
    expect is_conflict(bring_back(master, second, 1), "in_cloth")
  })
}

// Ama's second strip is set aside, and so is Kofi's try at it.
fn twice_set_aside() -> Stole {
  stole = woven_stole()
  set_aside(stole.master, stole.second)
  set_aside(stole.master, weave(stole.kofi, stole.order, 2, [108, 100]))
  stole
}

test "the earlier of two pieces comes back, outlasts a kill, and can be slid" {
  with_server(() => {
    Stole { master, order, second, .. } = twice_set_aside()
    expect bring_back(master, second, 1).status() == 204
    for _ in 0..2 {
      expect_woven(master, second, "ama", [105, 100])
      expect pieces_of(master, order) == [(2, "kofi", 8)]
      kill()
      start([])
    }

    expect set_stagger(master, order, 10).status() == 204
    draft = master.get("{order}/plan")
    expect shifts_in(draft) == [2, 0] and draft.text_at("seams.0.fit.verdict") == "approved"
    expect weavers_in(draft) == ["ama", "ama"]
  })
}

test "the later of two pieces comes back" {
  with_server(() => {
    Stole { master, order, second, .. } = twice_set_aside()
    expect bring_back(master, second, 2).status() == 204
    expect_woven(master, second, "kofi", [108, 100])
    expect pieces_of(master, order) == [(2, "ama", 5)]
    draft = master.get("{order}/plan")
    expect draft.text_at("seams.0.fit.verdict") == "doubtful"
    expect draft.int_at("seams.0.fit.worst_offset_mm") == 8
  })
}

test "an unfinished piece displaces a claim, and its weaver carries on" {
  with_server(() => {
    master = log_in("nana")
    (ama, kofi) = (hire(master, "ama", ["a", "b"]), hire(master, "kofi", ["a", "b"]))
    order = enter(master, ["aa", "bb"])
    strip = weave(ama, order, 1, [107])
    set_aside(master, strip)
    _ = weave(kofi, order, 1, [])
    if each(false, true) {
      expect master.put(path_of(ama), `{"patterns":[]}`).status() == 200
    }

    expect bring_back(master, strip, 1).status() == 204
    expect pieces_of(master, order) == [(1, "kofi", 0)]

    sheet = ama.get(strip)
    expect sheet.text_at("strip.status") == "weaving" and sheet.text_at("strip.weaver") == "ama"
    expect sheet.int_at("blocks.1.target_mm") == 93
    expect report(kofi, strip, 2, 93).status() == 403
    finished = report(ama, strip, 2, 93, piece: 1)
    expect finished.text_at("strip.status") == "woven" and finished.int_at("strip.drift_mm") == 0
  })
}

test "only a master brings a piece back, and it's counted among its own strip's" {
  with_server(() => {
    Stole { master, ama, order, second, .. } = woven_stole()
    for number in 1..=2 { set_aside(master, "{order}/strips/{number}") }
    listed = master.get("{order}/strips").body
    for refused in [ama, join("yaw")] { expect bring_back(refused, second, 1).status() == 403 }
    for wrong in ["0", "-1", "1.5", `"1"`, "null", "true"] {
      expect master.post("{second}/bring-back", `{"piece":` + wrong + `}`).status() == 400
    }

    for empty in ["", `{}`] {
      expect master.post("{second}/bring-back", empty).status() == 400
    }

    for piece in [2, Int.max_value()] { expect bring_back(master, second, piece).status() == 404 }
    for unknown in ["{order}/strips/0", "{order}/strips/3", "/orders/nothing/strips/2"] {
      expect bring_back(master, unknown, 1).status() == 404
    }

    expect master.get("{order}/strips").body == listed
    expect bring_back(master, second, 1).status() == 204
    expect_woven(master, second, "ama", [105, 100])
    expect master.get("{order}/strips/1").text_at("strip.status") == "unclaimed"
    expect pieces_of(master, order) == [(1, "ama", 0)]
  })
}

test "a dismissed weaver's piece comes back in her name, but she can't change it" {
  with_server(() => {
    Stole { master, ama, order, second, .. } = woven_stole()
    set_aside(master, second)
    expect master.delete(path_of(ama)).status() == 204
    expect bring_back(master, second, 1).status() == 204
    expect report(ama, second, 1, 100).status() == 403
    expect_woven(master, second, "ama", [105, 100])
    expect weavers_in(master.get("{order}/plan")) == ["ama", "ama"]
  })
}

// Ama's second strip is set aside, and Kofi has woven a worse one.
fn woven_worse() -> Stole {
  stole = woven_stole()
  set_aside(stole.master, stole.second)
  _ = weave(stole.kofi, stole.order, 2, [108, 100])
  stole
}

test "the strip that a piece displaces is set aside, and can be brought back in turn" {
  with_server(() => {
    Stole { master, order, second, .. } = woven_worse()
    expect bring_back(master, second, 1).status() == 204
    expect_woven(master, second, "ama", [105, 100])
    expect pieces_of(master, order) == [(2, "kofi", 8)]
    expect bring_back(master, second, 2).status() == 204
    expect_woven(master, second, "kofi", [108, 100])
    expect pieces_of(master, order) == [(2, "ama", 5)]
  })
}

test "no piece comes back until an issued plan is withdrawn" {
  with_server(() => {
    Stole { master, order, second, .. } = woven_worse()
    issued = master.post("{order}/plan", "")
    refusal = bring_back(master, second, 1)
    expect refusal.status() == 409 and refusal.text_at("error") == "plan_issued"
    expect is_conflict(bring_back(master, second, 2), "in_cloth")
    expect bring_back(master, second, 3).status() == 404
    expect master.get("{order}/plan").body == issued.body
    expect pieces_of(master, order) == [(2, "ama", 5)]

    expect master.delete("{order}/plan").status() == 204
    expect bring_back(master, second, 1).status() == 204
    expect weavers_in(master.post("{order}/plan", "")) == ["ama", "ama"]
  })
}

test "a report that races with bringing a piece back is either refused or kept on record" {
  with_server(() => {
    Stole { master, kofi, order, second, .. } = woven_worse()
    (brought, reported) = simulate(
      only: [],
      () => tasks.all(() => bring_back(master, second, 1), () => report(kofi, second, 2, 101)),
    )

    expect brought.status() == 204 and reported.status() is 200 | 403
    expect_woven(master, second, "ama", [105, 100])
    expect pieces_of(master, order) == [(2, "kofi", if reported.status() == 200 { 9 } else { 8 })]
  })
}

test "a piece that races with issuing the plan is either refused or in the plan" {
  with_server(() => {
    Stole { master, order, second, .. } = woven_worse()
    (issued, brought) = simulate(
      only: [],
      () => tasks.all(() => master.post("{order}/plan", ""), () => bring_back(master, second, 1)),
    )

    expect (issued.status(), brought.status()) is (201, 204) | (201, 409) | (409, 204)
    plan = master.get("{order}/plan")
    expect (plan.text_at("status") == "issued") == (issued.status() == 201)
    expect (weavers_in(plan)[1], plan.int_at("seams.0.fit.worst_offset_mm"))
      == if brought.status() == 204 { ("ama", 5) } else { ("kofi", 8) }
  })
}

test "whatever fails, both pieces are kept, and a retry with its key doesn't swap them back" {
  set_time_limit(5m)
  with_server(() => {
    Stole { master, order, second, .. } = woven_worse()
    keyed = master.with_header("idempotency-key", "bring back Ama's")
    reply = simulate(() => bring_back(keyed, second, 1))
    power_loss()
    start([])

    is_back = master.get(second).text_at("strip.weaver") == "ama"
    if reply.end is :status(204) { expect is_back }
    expect pieces_of(master, order) == [if is_back { (2, "kofi", 8) } else { (2, "ama", 5) }]
    expect bring_back(keyed, second, 1).status() == 204
    expect_woven(master, second, "ama", [105, 100])
    expect pieces_of(master, order) == [(2, "kofi", 8)]
  })
}

// The `piece` of each item in one of a reply's lists.
fn numbers_in(reply: Reply, list: Str) -> List<Int> {
  List.filled_by(reply.int_at("{list}.size"), at => reply.int_at("{list}.{at}.piece"))
}

fn numbers_set_aside(viewer: TestClient, order: Str) -> List<Int> {
  numbers_in(viewer.get("{order}/strips"), "set_aside")
}

test "pieces that look alike are told apart by their lengths and their lasting numbers" {
  with_server(() => {
    Stole { master, ama, kofi, order, second } = woven_stole([108, 92])
    set_aside(master, second)
    set_aside(master, weave(ama, order, 2, [104, 96]))
    listed = master.get("{order}/strips")
    expect numbers_in(listed, "set_aside") == [1, 2]
    expect listed.json_at("set_aside.0.measured_mm") == "[108,92]"
    expect listed.json_at("set_aside.1.measured_mm") == "[104,96]"

    for (piece, worst_offset) in [(2, 4), (1, 8)] {
      expect bring_back(master, second, piece).status() == 204
      draft = master.get("{order}/plan")
      expect numbers_in(draft, "places") == [1, piece]
      expect draft.int_at("seams.0.fit.worst_offset_mm") == worst_offset
    }

    expect numbers_set_aside(master, order) == [2]
    set_aside(master, second)
    expect numbers_set_aside(master, order) == [2, 1]
    expect kofi.post("{second}/claim", "").int_at("strip.piece") == 3
  })
}

test "asking again for the piece that was brought back changes nothing" {
  with_server(() => {
    Stole { master, order, second, .. } = woven_worse()
    expect bring_back(master, second, 1).status() == 204
    expect is_conflict(bring_back(master, second, 1), "in_cloth")
    expect_woven(master, second, "ama", [105, 100])
    expect pieces_of(master, order) == [(2, "kofi", 8)] and numbers_set_aside(master, order) == [2]
    expect bring_back(master, second, 3).status() == 404
    expect bring_back(master, second, 2).status() == 204
    expect_woven(master, second, "kofi", [108, 100])
  })
}

test "when a piece is asked for twice at once, it comes back once" {
  with_server(() => {
    Stole { master, order, second, .. } = woven_worse()
    statuses =
      simulate(only: [], () => tasks.map_index(2, _ => bring_back(master, second, 1).status()))
    expect statuses.sorted() == [204, 409]
    expect_woven(master, second, "ama", [105, 100])
    expect numbers_set_aside(master, order) == [2]
  })
}

test "a report on a second try doesn't land on the first, once that's brought back" {
  with_server(() => {
    Stole { master, ama, order, second, .. } = woven_stole([100, 106])
    set_aside(master, second)
    sheet = ama.post("{second}/claim", "")
    expect sheet.int_at("strip.piece") == 2 and report(ama, second, 1, 101).status() == 200
    expect bring_back(master, second, 1).status() == 204
    kill()
    start([])

    for piece in [none, some(2)] {
      refusal = report(ama, second, 2, 99, piece)
      expect is_conflict(refusal, "wrong_piece")
      expect refusal.text_at("message").starts_with("Piece 1 is in the cloth.")
    }

    expect report(ama, second, 2, 99, piece: 0).status() == 400
    expect_woven(master, second, "ama", [100, 106])
    expect seam_of(master, order) == ("doubtful", 6)
    expect report(ama, second, 2, 102, piece: 1).status() == 200
    expect seam_of(master, order) == ("approved", 2)
  })
}

test "a piece that's brought back has to be named, even if it's the strip's only one" {
  with_server(() => {
    Stole { master, ama, kofi, order, second } = woven_stole([107])
    set_aside(master, second)
    _ = weave(ama, order, 2, [])
    expect master.delete("{second}/claim").status() == 204
    expect bring_back(master, second, 1).status() == 204
    expect is_conflict(report(ama, second, 1, 100), "wrong_piece")
    expect is_conflict(take_back(ama, second, 1), "wrong_piece")
    expect report(kofi, second, 1, 100).status() == 403
    finished = report(ama, second, 2, 93, piece: 1)
    expect finished.text_at("strip.status") == "woven" and finished.int_at("strip.drift_mm") == 0
  })
}

test "a report's piece is a whole number from 1 up, and is checked last but for a skipped block" {
  with_server(() => {
    Stole { master, ama, kofi, order, second } = woven_stole([])
    for wrong in ["0", "-1", "1.5", "one", "", "1,2", "1&piece=2", "9223372036854775808"] {
      expect ama.put("{second}/blocks/1?piece={wrong}", `{"measured_mm":100}`).status() == 400
    }

    expect report(ama, second, 1, 0, piece: 2).status() == 400
    expect report(ama, second, 3, 100, piece: 2).status() == 404
    expect report(kofi, second, 1, 100, piece: 2).text_at("error") == "not_your_strip"
    expect is_conflict(report(ama, second, 2, 100, piece: 2), "wrong_piece")
    expect is_conflict(report(ama, second, 2, 100, piece: 1), "block_skipped")
    for block in 1..=2 {
      expect report(ama, second, block, 100, piece: 1).status() == 200
    }

    expect master.post("{order}/plan", "").status() == 201
    expect is_conflict(report(ama, second, 1, 100, piece: 2), "plan_issued")
    expect master.delete("{order}/plan").status() == 204
    set_aside(master, second)
    expect is_conflict(report(ama, second, 1, 100, piece: 2), "unclaimed")
  })
}

test "a report that races with bringing back its weaver's first try never lands on that one" {
  with_server(() => {
    Stole { master, ama, order, second, .. } = woven_stole([100, 106])
    set_aside(master, second)
    _ = weave(ama, order, 2, [101])
    piece = each(none, some(2))
    (brought, reported) = simulate(
      only: [],
      () => tasks.all(() => bring_back(master, second, 1), () => report(ama, second, 2, 99, piece)),
    )

    expect brought.status() == 204
    expect reported.status() == 200 or is_conflict(reported, "wrong_piece")
    expect_woven(master, second, "ama", [100, 106])
    expect master.get("{order}/strips").json_at("set_aside.0.measured_mm")
      == if reported.status() == 200 { "[101,99]" } else { "[101]" }
  })
}

test "a weaver takes back her last measurement, until none is left" {
  with_server(() => {
    Stole { master, ama, kofi, order, second } = woven_stole([102, 100])
    expect is_conflict(take_back(ama, second, 1), "not_last")
    expect take_back(ama, second, 3).status() == 404
    for other in [kofi, master] { expect take_back(other, second, 2).status() == 403 }
    sheet = take_back(ama, second, 2)
    expect sheet.status() == 200 and sheet.text_at("strip.status") == "weaving"
    expect sheet.int_at("strip.drift_mm") == 2 and sheet.int_at("blocks.1.target_mm") == 98
    expect is_conflict(take_back(ama, second, 2), "not_last")
    expect is_conflict(master.get("{order}/plan"), "not_woven")
    kill()
    start([])
    expect ama.get(second).body == sheet.body

    blank = take_back(ama, second, 1)
    for at in 0..2 { expect blank.int_at("blocks.{at}.target_mm") == 100 }
    expect is_conflict(take_back(ama, second, 1), "not_last")
    expect ama.delete("{second}/claim").status() == 204
    expect kofi.post("{second}/claim", "").int_at("strip.piece") == 1
  })
}

test "no measurement is taken back until an issued plan is withdrawn" {
  with_server(() => {
    Stole { master, ama, order, second, .. } = woven_stole([102, 100])
    issued = master.post("{order}/plan", "")
    expect is_conflict(take_back(ama, second, 2), "plan_issued")
    expect_woven(master, second, "ama", [102, 100])
    expect master.get("{order}/plan").body == issued.body
    expect master.delete("{order}/plan").status() == 204
    expect take_back(ama, second, 2).status() == 200
  })
}

test "taking back races with issuing the plan, and just one of them succeeds" {
  with_server(() => {
    Stole { master, ama, order, second, .. } = woven_stole()
    (issued, taken) = simulate(
      only: [],
      () => tasks.all(() => master.post("{order}/plan", ""), () => take_back(ama, second, 2)),
    )

    expect (issued.status(), taken.status()) is (201, 409) | (409, 200)
    expect ama.get(second).int_at("strip.blocks_measured")
      == if taken.status() == 200 { 1 } else { 2 }
  })
}

test "whatever fails, a measurement that's taken back stays so, and a retry takes no other" {
  set_time_limit(5m)
  with_server(() => {
    Stole { ama, second, .. } = woven_stole()
    reply = simulate(() => take_back(ama, second, 2))
    power_loss()
    start([])

    is_gone = ama.get(second).int_at("strip.blocks_measured") == 1
    if reply.end is :status(200) { expect is_gone }
    expect take_back(ama, second, 2).status() == if is_gone { 409 } else { 200 }
    sheet = ama.get(second)
    expect sheet.int_at("strip.blocks_measured") == 1
      and sheet.int_at("blocks.0.measured_mm") == 105
  })
}

// While AMA_NAME is set, this stands for the earlier version.
fn main_on_old_pieces() -> u8 {
  if Env.get("AMA_NAME") != "ama" { return main() }
  old_data.save_issued_order_with_pieces("old") catch _ { return 1 }
  http.serve(
    "127.0.0.1",
    8090,
    http.Config {},
    auth.no_sign_in,
    http.coded_errors,
    _ => {},
  ) catch _ {
    return 1
  }

  0
}

test "whatever fails, an earlier version's pieces are numbered, even in an issued plan" {
  set_time_limit(5m)
  logins: List<Text> = [
    "AMA_NAME=ama",
    "AMA_PASSWORD=ama password",
    "MASTER_NAME=nana",
    "MASTER_PASSWORD=nana password",
  ]
  scenarios.run(main_on_old_pieces, settings: logins, () => {
    simulate(() => start(["AMA_NAME="]))
    (master, ama) = (log_in("nana"), log_in("ama"))
    (order, second) = ("/orders/old", "/orders/old/strips/2")
    expect pieces_of(master, order) == [(2, "ama", 5), (2, "kofi", 8)]
    expect master.get(order).json_at("closed") == "false"
    expect numbers_set_aside(master, order) == [1, 2]
    issued = master.get("{order}/plan")
    expect issued.text_at("status") == "issued" and numbers_in(issued, "places") == [1, 3]

    expect master.delete("{order}/plan").status() == 204
    expect report(ama, second, 1, 102).status() == 200
    expect bring_back(master, second, 2).status() == 204
    for _ in 0..2 {
      expect_woven(master, second, "kofi", [108, 100])
      expect numbers_set_aside(master, order) == [1, 3]
      kill()
      start([])
    }
  })
}

fn main_on_an_old_piece() -> u8 {
  old_data.save_order_with_a_piece("old") catch _ { return 1 }
  main()
}

test "a piece that an earlier version set aside can be brought back" {
  scenarios.run(
    main_on_an_old_piece,
    settings: ["MASTER_NAME=nana", "MASTER_PASSWORD=nana password"],
    () => {
      (master, second) = (log_in("nana"), "/orders/old/strips/2")
      expect bring_back(master, second, 1).status() == 204
      expect_woven(master, second, "ama", [105, 100])
      expect pieces_of(master, "/orders/old") == []
      draft = master.get("/orders/old/plan")
      expect draft.json_at("seams.0.fit") == five_out and draft.json_at("reweave") == "[2]"
    },
  )
}

fn main_on_an_old_plan() -> u8 {
  old_data.save_issued_order("old") catch _ { return 1 }
  main()
}

test "a plan from before there were staggers is level, and says what to weave again" {
  scenarios.run(
    main_on_an_old_plan,
    settings: ["MASTER_NAME=nana", "MASTER_PASSWORD=nana password"],
    () => {
      (master, plan) = (log_in("nana"), "/orders/old/plan")
      issued = master.get(plan)
      expect issued.text_at("status") == "issued" and issued.json_at("seams.0.fit") == five_out
      expect issued.int_at("stagger_mm") == 0 and shifts_in(issued) == [0, 0]
      expect issued.json_at("reweave") == "[2]"
      expect master.delete(plan).status() == 204
      expect set_stagger(master, "/orders/old", 10).status() == 204
      expect shifts_in(master.get(plan)) == [2, 0]
    },
  )
}

fn set_closed(master: TestClient, order: Str, closed: Bool) -> Reply {
  master.put("{order}/closed", json.object().put("closed", closed).finish())
}

test "nobody claims a strip of a closed order, until the master reopens it" {
  with_server(() => {
    master = log_in("nana")
    (ama, kofi) = (hire(master, "ama", ["a", "b"]), hire(master, "kofi", ["a", "b"]))
    (other, order) = (enter(master, ["aa", "bb"]), enter(master, ["aa", "bb"]))
    begun = weave(ama, order, 1, [100])
    expect set_closed(ama, order, true).status() == 403
    expect master.put("{order}/closed", `{"closed":"yes"}`).status() == 400
    for _ in 0..2 { expect set_closed(master, order, true).status() == 204 }
    kill()
    start([])

    expect ama.get(order).json_at("closed") == "true"
      and ama.get(other).json_at("closed") == "false"
    listed = ama.get("/orders")
    expect listed.json_at("orders.0.closed") == "true"
      and listed.json_at("orders.1.closed") == "false"
    expect kofi.get("{order}/strips").json_at("claimable") == "[]"
    expect is_conflict(kofi.post("{order}/strips/2/claim", ""), "closed")
    expect report(ama, begun, 2, 100).status() == 200

    expect set_closed(master, order, false).status() == 204
    expect kofi.post("{order}/strips/2/claim", "").status() == 201
  })
}

test "only a master closes an order, with true or false" {
  with_server(() => {
    master = log_in("nana")
    entered = master.post("/orders", order_json(["a"]))
    expect entered.json_at("closed") == "false"
    order = "/orders/{entered.text_at("id")}"
    expect set_closed(anonymous(), order, true).status() == 401
    expect set_closed(join("kofi"), order, true).status() == 403
    expect set_closed(master, "/orders/nothing", true).status() == 404
    for wrong in ["1", "0", `"true"`, "null", "[]"] {
      expect master.put("{order}/closed", `{"closed":` + wrong + `}`).status() == 400
    }

    for empty in ["", `{}`] { expect master.put("{order}/closed", empty).status() == 400 }
    expect master.get(order).json_at("closed") == "false"
  })
}

test "every claim on a closed order is refused as closed, and all else works as before" {
  with_server(() => {
    Stole { master, ama, order, second, .. } = woven_stole()
    sewer = hire(master, "esi", [])
    expect master.post("{order}/plan", "").status() == 201
    expect set_closed(master, order, true).status() == 204
    expect is_conflict(ama.post("{second}/claim", ""), "closed")
    expect master.delete("{order}/plan").status() == 204
    expect is_conflict(ama.post("{second}/claim", ""), "closed")
    set_aside(master, second)
    expect is_conflict(sewer.post("{second}/claim", ""), "closed")
    expect ama.post("{order}/strips/3/claim", "").status() == 404

    expect bring_back(master, second, 1).status() == 204
    expect set_stagger(master, order, 10).status() == 204
    expect master.post("{order}/plan", "").status() == 201
  })
}

test "a claim that races with closing the order is either refused or kept" {
  with_server(() => {
    master = log_in("nana")
    (ama, order) = (hire(master, "ama", ["a"]), enter(master, ["a"]))
    (closing, claiming) = simulate(
      only: [],
      () => tasks.all(
        () => set_closed(master, order, true),
        () => ama.post("{order}/strips/1/claim", ""),
      ),
    )

    expect closing.status() == 204 and (claiming.status() == 201 or is_conflict(claiming, "closed"))
    expect ama.get("{order}/strips/1").text_at("strip.status")
      == if claiming.status() == 201 { "weaving" } else { "unclaimed" }
  })
}

fn try_login(name: Str, password: Str) -> Reply {
  anonymous().post("/login", json.object().put("name", name).put("password", password).finish())
}

fn try_join(name: Str, password: Str) -> Reply {
  anonymous().post("/join", json.object().put("name", name).put("password", password).finish())
}

fn change_password(person: TestClient, old_password: Str, new_password: Str) -> Reply {
  change = json.object().put("old_password", old_password).put("new_password", new_password)
  person.post("/me/password", change.finish())
}

test "changing a password takes the old one, and ends it and every earlier token" {
  with_server(() => {
    (first, second) = (hire(log_in("nana"), "ama", ["a"]), log_in("ama"))
    shown = first.get("/me").body
    expect change_password(first, "a wrong one", "a second long one").status() == 403
    expect change_password(first, "ama password", "short").status() == 400
    expect change_password(anonymous(), "ama password", "a second long one").status() == 401
    for earlier in [first, second] { expect earlier.get("/me").status() == 200 }

    changed = change_password(first, "ama password", "a second long one")
    expect changed.status() == 200
    for earlier in [first, second] { expect earlier.get("/me").status() == 401 }
    expect as_user("ama").with_login(changed).get("/me").body == shown
    expect try_login("ama", "ama password").status() == 401
    expect try_login("ama", "a second long one").status() == 200
  })
}

fn set_password(master: TestClient, person_path: Str, password: Str) -> Reply {
  master.put("{person_path}/password", json.object().put("password", password).finish())
}

test "only a master sets a password, and not their own" {
  with_server(() => {
    master = log_in("nana")
    (ama, kofi) = (hire(master, "ama", ["a"]), hire(master, "kofi", ["a"]))
    for (setter, owner) in [(kofi, ama), (kofi, kofi), (kofi, join("yaw")), (master, master)] {
      expect set_password(setter, path_of(owner), "a third long one").status() == 403
      expect owner.get("/me").status() == 200
      expect try_login(owner.name, "{owner.name} password").status() == 200
    }

    expect set_password(master, "/people/nobody", "a third long one").status() == 404
  })
}

test "a weaver who forgot her password gets a new one, and finishes her strip" {
  with_server(() => {
    master = log_in("nana")
    ama = hire(master, "ama", ["a"])
    design = order_json(["aa", "aa"]).replace(`"min":90,"max":110`, `"min":95,"max":105`)
    strip = weave(ama, "/orders/{master.post("/orders", design).text_at("id")}", 1, [107])
    shown = ama.get("/me").body
    expect set_password(master, path_of(ama), "a third long one").status() == 204
    kill()
    start([])
    expect ama.get("/me").status() == 401
    expect try_login("ama", "ama password").status() == 401

    back = as_user("ama").with_login(try_login("ama", "a third long one"))
    expect back.get("/me").body == shown
    sheet = back.get(strip)
    expect sheet.text_at("strip.weaver") == "ama"
    expect sheet.int_at("blocks.0.measured_mm") == 107 and sheet.int_at("blocks.1.target_mm") == 95
    finished = report(back, strip, 2, 95)
    expect finished.text_at("strip.status") == "woven" and finished.int_at("strip.drift_mm") == 2
  })
}

test "someone who was dismissed stays dismissed with a new password" {
  with_server(() => {
    master = log_in("nana")
    path = path_of(hire(master, "kofi", ["a"]))
    expect master.delete(path).status() == 204
    expect set_password(master, path, "a second long one").status() == 204
    kofi = as_user("kofi").with_login(try_login("kofi", "a second long one"))
    shown = kofi.get("/me")
    expect shown.text_at("role") == "newcomer" and shown.json_at("patterns") == "[]"
    expect kofi.get("/orders").status() == 403

    changed = change_password(kofi, "a second long one", "a third long one")
    expect as_user("kofi").with_login(changed).get("/me").body == shown.body
  })
}

const long_name = "Ɛsi Kwéssi"

// Joining refuses each of these from someone called `long_name`.
fn bad_passwords() -> List<Text> {
  spellings: List<Text> = [long_name, " ɛSI KWÉSSI ", unicode.nfd(long_name), "Ɛsı Kwéßİ"]
  spellings + ["", "short", "iloveyou", "ɛ".repeat(2049)]
}

test "a password that joining refuses is refused as a new one, and nothing changes" {
  with_server(() => {
    for password in bad_passwords() { expect try_join(long_name, password).status() == 400 }
    master = log_in("nana")
    esi = as_user("esi").with_login(try_join(long_name, "her first one"))
    for password in bad_passwords() {
      expect change_password(esi, "her first one", password).status() == 400
      expect set_password(master, path_of(esi), password).status() == 400
    }

    expect esi.get("/me").status() == 200
    expect try_login(long_name, "her first one").status() == 200
  })
}

test "repeated guesses at the old password are slowed" {
  with_server(() => {
    (thief, began) = (join("ama"), Clock.monotonic())
    for guess in 0..10 {
      expect change_password(thief, "guess {guess}", "the thief's own").status() == 403
    }

    // The last five came 1.5 s apart, and from now on there's one try every 30 s.
    expect Clock.monotonic() - began >= 7.5s
    expect change_password(thief, "ama password", "the thief's own").status() == 429
    wait(30s)
    expect change_password(thief, "one more guess", "the thief's own").status() == 403
  })
}

test "when a password is changed twice at once, just one change is made" {
  set_time_limit(5m)
  with_server(() => {
    clients = [join("ama"), log_in("ama")]
    statuses = simulate(only: [], () => tasks.map_index(2, at => {
      change_password(clients[at], "ama password", "new password {at}").status()
    }))

    // The loser finds either that their token has ended, or that their old password is now wrong.
    expect statuses.sorted() is [200, 401] | [200, 403]
    winner = statuses.find(200) else panic("one change succeeded")
    expect try_login("ama", "new password {winner}").status() == 200
    expect try_login("ama", "new password {1 - winner}").status() == 401
  })
}

test "whatever fails, a new password shuts out a thief, even one who is logging in just then" {
  set_time_limit(5m)
  with_server(() => {
    (master, ama) = (log_in("nana"), join("ama"))
    (path, is_set_by_master) = (path_of(ama), each(false, true))
    (change, theft) = simulate(
      () => tasks.all(
        () => if is_set_by_master {
          set_password(master, path, "a second long one")
        } else {
          change_password(ama, "ama password", "a second long one")
        },
        () => try_login("ama", "ama password"),
      )
    )

    power_loss()
    start([])

    // A change whose reply was lost is saved either whole or not at all.
    is_changed = try_login("ama", "a second long one").status() == 200
    if change.end is :status(200 | 204) { expect is_changed }
    expected = if is_changed { 401 } else { 200 }
    expect try_login("ama", "ama password").status() == expected
    expect ama.get("/me").status() == expected
    if theft.end is :status(200) {
      expect as_user("thief").with_login(theft).get("/me").status() == expected
    }
  })
}

fn add_master(name: Str) -> TestClient {
  start(["MASTER_NAME={name}", "MASTER_PASSWORD={name} password"])
  log_in(name)
}

fn expect_not_to_outrank(master: TestClient, other: TestClient) {
  expect master.delete(path_of(other)).status() == 403
  expect set_password(master, path_of(other), "a usurper's choice").status() == 403
  expect other.get("/me").text_at("role") == "master"
}

test "masters of every rank are shown alike, and can do the same work" {
  with_server(() => {
    (nana, kwaku) = (log_in("nana"), add_master("kwaku"))
    for (master, other) in [(nana, kwaku), (kwaku, nana)] {
      expect try_login(master.name, "{master.name} password").int_at("role") == 2
      expect master.put(path_of(other), `{"patterns":["a"]}`).text_at("role") == "master"
      order = enter(master, ["a"])
      strip = weave(other, order, 1, [100])
      expect other.post("{order}/plan", "").status() == 201
      expect master.delete("{order}/plan").status() == 204
      expect master.post("{strip}/set-aside", "").status() == 204
    }

    expect_not_to_outrank(nana, kwaku)
  })
}

test "a later master sets an earlier one's password" {
  with_server(() => {
    (nana, kwaku) = (log_in("nana"), add_master("kwaku"))
    expect set_password(kwaku, path_of(nana), "a second long one").status() == 204
    expect nana.get("/me").status() == 401
    back = as_user("nana").with_login(try_login("nana", "a second long one"))
    expect back.get("/me").text_at("role") == "master"
    expect_not_to_outrank(back, kwaku)
  })
}

test "a dismissed master's orders and plans stay, and she can come back only as a worker" {
  with_server(() => {
    nana = log_in("nana")
    expect nana.put(path_of(nana), `{"patterns":["a"]}`).status() == 200
    order = enter(nana, ["a"])
    _ = weave(nana, order, 1, [100])
    issued = nana.post("{order}/plan", "")

    kwaku = add_master("kwaku")
    expect kwaku.delete(path_of(nana)).status() == 204
    expect nana.get("/orders").status() == 403
    expect "/orders/{kwaku.get("/orders").text_at("orders.0.id")}" == order
    expect kwaku.get("{order}/plan").body == issued.body
    expect_not_to_outrank(kwaku, kwaku)

    start(["MASTER_NAME={each("nana", "Nana")}", "MASTER_PASSWORD=a fresh long one"])
    expect try_login("nana", "a fresh long one").status() == 401
    shown = log_in("nana").get("/me")
    expect shown.text_at("role") == "newcomer" and shown.json_at("patterns") == "[]"
    expect kwaku.put(path_of(nana), `{"patterns":[]}`).text_at("role") == "worker"
  })
}

test "each new master outranks all earlier ones, and a name that's been used changes nothing" {
  with_server(() => {
    masters = [log_in("nana"), add_master("kwaku"), add_master("yaa")]
    _ = hire(masters[0], "ama", ["a"])
    people = masters[0].get("/people").body
    for name in ["kwaku", "nana", "ama"] {
      start(["MASTER_NAME={name}", "MASTER_PASSWORD=a fresh long one"])
      expect try_login(name, "a fresh long one").status() == 401
      expect try_login(name, "{name} password").status() == 200
    }

    expect masters[0].get("/people").body == people
    for at, master in masters {
      for other in masters[at..] { expect_not_to_outrank(master, other) }
    }

    (later, earlier) = each((1, 0), (2, 0), (2, 1))
    expect masters[later].delete(path_of(masters[earlier])).status() == 204
  })
}

// This is what the server did before there were ranks.
fn save_unranked_master() {
  with saved_state.Store = database.open() {
    members.add_admin_from_env("MASTER_NAME", "MASTER_PASSWORD", database, 2)
  }
}

fn main_on_old_data() -> u8 {
  if Env.get("RANKS") is none {
    save_unranked_master() catch _ { return 1 }
  }

  main()
}

test "masters from before there were ranks are equals, and a new one outranks them all" {
  scenarios.run(main_on_old_data, () => {
    (nana, kwaku) = (add_master("nana"), add_master("kwaku"))
    start(["RANKS=yes"])
    expect_not_to_outrank(nana, kwaku)
    expect_not_to_outrank(kwaku, nana)
    yaa = add_master("yaa")
    for earlier in [nana, kwaku] { expect yaa.delete(path_of(earlier)).status() == 204 }
  })
}

test "when two masters dismiss each other at once, the later one stays" {
  set_time_limit(5m)
  with_server(() => {
    masters = [log_in("nana"), add_master("kwaku")]
    paths = masters.map(master => path_of(master))
    statuses = simulate(only: [], () => {
      tasks.map_index(2, at => masters[at].delete(paths[1 - at]).status())
    })

    expect statuses == [403, 204]
    expect masters.map(master => master.get("/me").text_at("role")) == ["newcomer", "master"]
  })
}

test "a thief can't keep a master's account by changing its password just as it's being set" {
  set_time_limit(5m)
  with_server(() => {
    (thief, kwaku) = (log_in("nana"), add_master("kwaku"))
    path = path_of(thief)
    (rescue, theft) = simulate(
      only: [],
      () => tasks.all(
        () => set_password(kwaku, path, "a second long one"),
        () => change_password(thief, "nana password", "the thief's own"),
      ),
    )

    expect rescue.status() == 204
    if theft.status() == 200 {
      expect as_user("thief").with_login(theft).get("/me").status() == 401
    }

    expect try_login("nana", "the thief's own").status() == 401
    expect try_login("nana", "a second long one").status() == 200
  })
}

fn names_in(page: Reply) -> List<Text> {
  List.filled_by(page.int_at("people.size"), at => page.text_at("people.{at}.name"))
}

test "people are listed in pages of up to 100" {
  with_server(() => {
    master = new_stole().master
    first = master.get("/people?limit=2")
    expect names_in(first) == ["nana", "ama"]
    last = master.get("/people?limit=2&from={first.text_at("next")}")
    expect names_in(last) == ["kofi"] and last.json_at("next") == "null"
    for (limit, status) in [(0, 400), (101, 400), (100, 200)] {
      expect master.get("/people?limit={limit}").status() == status
    }
  })
}

test "logging out ends just that token, even after a kill" {
  with_server(() => {
    (first, second) = (new_stole().ama, log_in("ama"))
    expect second.post("/logout", "").status() == 204
    kill()
    start([])
    expect second.get("/me").status() == 401 and first.get("/me").status() == 200
  })
}

// Like `order_json`, but with each row's patterns spelled out, and with no limit on its size.
fn grid_json(rows: [List<Text>], title: Str = "Wedding cloth") -> Text {
  start = `{"length_mm":{"ideal":100,"min":90,"max":110},"patterns":`
  grid = rows.map(patterns => start + json.encode(patterns) + `}`).join(",")
  `{"title":` + json.quote(title) + `,"design":{"tolerance_mm":3,"rows":[` + grid + `]}}`
}

test "a pattern is the same however its accent was typed, and is shown as it was typed" {
  with_server(() => {
    Stole { master, kofi, .. } = new_stole()
    (composed, decomposed) = ("Oyok\u{F3}", " OYOKO\u{301}")
    design = grid_json(List.filled(2, [composed, decomposed, "Oyoko"]))
    order = "/orders/{master.post("/orders", design).text_at("id")}"
    expect master.put(path_of(kofi), json.object().put("patterns", [composed]).finish()).status()
      == 200

    expect kofi.get("{order}/strips").json_at("claimable") == "[1,2]"
    expect kofi.post("{order}/strips/2/claim", "").text_at("blocks.0.pattern") == decomposed
    refusal = kofi.post("{order}/strips/3/claim", "")
    expect refusal.status() == 403 and refusal.text_at("error") == "unknown_pattern"
  })
}

test "whatever is just past a limit is refused, and nothing is saved" {
  with_server(() => {
    Stole { master, ama, .. } = new_stole()
    (orders, person) = (master.get("/orders").body, ama.get("/me").body)
    (pattern, title) = ("ɛ".repeat(60), "ɛ".repeat(200))
    too_large: List<(Text, Str)> = [
      (grid_json(List.filled(2, List.filled(65, "a"))), "patterns"),
      (grid_json(List.filled(201, ["a", "b"])), "rows"),
      (grid_json(List.filled(2, [pattern + "a", "b"])), "120 bytes"),
      (order_json(["aa", "bb"], title + "a"), "400 bytes"),
    ]

    for (order, reason) in too_large {
      reply = master.post("/orders", order)
      expect reply.status() == 400 and reply.contains(reason)
    }

    patterns = List.filled_by(501, number => "pattern {number}")
    expect master.put(path_of(ama), json.object().put("patterns", patterns).finish()).status()
      == 400
    expect master.get("/orders").body == orders and ama.get("/me").body == person
    expect master.post("/orders", grid_json(List.filled(2, [pattern, "b"]), title)).status() == 201
  })
}

test "a piece that's brought back, emptied and released is gone, and its number is used again" {
  with_server(() => {
    Stole { master, ama, kofi, order, second } = new_stole()
    for length in [105, 103] { set_aside(master, weave(ama, order, 2, [length])) }
    expect bring_back(master, second, 2).status() == 204
    expect take_back(ama, second, 1, piece: 2).status() == 200
    expect ama.delete("{second}/claim").status() == 204

    listed = master.get("{order}/strips")
    expect numbers_in(listed, "set_aside") == [1]
    expect listed.json_at("set_aside.0.measured_mm") == "[105]"
    expect bring_back(master, second, 2).status() == 404
    expect kofi.post("{second}/claim", "").int_at("strip.piece") == 2
    expect report(kofi, second, 1, 100).status() == 200
  })
}

test "a dismissed weaver who's let in again finishes her piece, even in a closed order" {
  with_server(() => {
    Stole { master, ama, order, second, .. } = new_stole()
    set_aside(master, weave(ama, order, 2, [107]))
    expect set_closed(master, order, true).status() == 204
    expect master.delete(path_of(ama)).status() == 204
    expect bring_back(master, second, 1).status() == 204
    expect report(ama, second, 2, 93, piece: 1).status() == 403

    expect master.put(path_of(ama), `{"patterns":[]}`).status() == 200
    expect is_conflict(report(ama, second, 2, 93), "wrong_piece")
    finished = report(ama, second, 2, 93, piece: 1)
    expect finished.text_at("strip.status") == "woven" and finished.int_at("strip.drift_mm") == 0
  })
}

test "issuing again with the same key gives the first reply, even once that plan is withdrawn" {
  with_server(() => {
    Stole { master, ama, order, second, .. } = woven_stole([100, 100])
    (plan, keyed) = ("{order}/plan", master.with_header("idempotency-key", "issue the stole"))
    issued = keyed.post(plan, "")
    expect issued.status() == 201 and issued.int_at("doubtful_seams") == 0
    expect master.delete(plan).status() == 204
    expect report(ama, second, 2, 109).status() == 200

    repeated = keyed.post(plan, "")
    expect repeated.status() == 201 and repeated.body == issued.body
    draft = master.get(plan)
    expect draft.text_at("status") == "draft" and draft.json_at("reweave") == "[2]"
    expect draft.int_at("seams.0.fit.worst_offset_mm") == 9
  })
}

// The clients are in the order of `Person`, and the orders' paths in that of `Cloth`.
data Stage { clients: List<TestClient>, orders: List<Text> }

fn Stage.new() -> Stage {
  master = log_in("nana")
  Stage {
    clients: [master, hire(master, "ama", ["a", "b"]), join("kofi")],
    orders: Cloth.all.map(cloth => enter(master, [cloth.first, cloth.second])),
  }
}

fn Stage.order(self, cloth: Cloth) -> Str { @orders[Int(cloth)] }
fn Stage.strip(self, slot: Slot) -> Text { "{@order(slot.cloth)}/strips/{slot.number}" }

fn Stage.act(self, person: Person, action: Action) -> Reply {
  (client, kofi) = (@clients[Int(person)], @clients[Int(Person.kofi)])
  match action {
    :claim_strip(slot) => client.post("{@strip(slot)}/claim", "")
    :report(slot, block, length) => report(client, @strip(slot), block, length)
    :report_on(slot, piece, block, length) => report(client, @strip(slot), block, length, piece)
    :take_back(slot, piece, block) => take_back(client, @strip(slot), block, piece)
    :release(slot) => client.delete("{@strip(slot)}/claim")
    :set_aside(slot) => client.post("{@strip(slot)}/set-aside", "")
    :bring_back(slot, piece) => bring_back(client, @strip(slot), piece)
    :set_stagger(cloth, stagger) => set_stagger(client, @order(cloth), stagger)
    :set_closed(cloth, closed) => set_closed(client, @order(cloth), closed)
    :issue(cloth) => client.post("{@order(cloth)}/plan", "")
    :withdraw(cloth) => client.delete("{@order(cloth)}/plan")
    :admit_kofi(true) => client.put(path_of(kofi), `{"patterns":["a","b","c"]}`)
    :admit_kofi(false) => client.put(path_of(kofi), `{"patterns":["a","b"]}`)
    :dismiss_kofi => client.delete(path_of(kofi))
    // These keep the password that `log_in` uses, but still replace its hash and end its tokens.
    :change_password => change_password(client, "{person.name} password", "{person.name} password")
    :set_password(owner) =>
      set_password(client, path_of(@clients[Int(owner)]), "{owner.name} password")
  }
}

// Takes one step on both the server and the model, and compares their replies.
fn Stage.step(edit self, edit workshop: Workshop, person: Person, action: Action) {
  reply = @act(person, action)
  expect reply.status() == workshop.act(person, action)
  if reply.status() >= 400 { return }
  match action {
    :claim_strip(slot) | :report(slot, _, _) | :report_on(slot, _, _, _) | :take_back(slot, _, _) =>
      expect json.decode<model.Sheet>(reply.body) == workshop.sheet(slot)
    :issue(cloth) => expect json.decode<model.Plan>(reply.body) == workshop.plan(cloth)
    :change_password => @log_in_again(person)
    :set_password(owner) => @log_in_again(owner)
    else => {}
  }
}

fn Stage.log_in_again(edit self, person: Person) {
  expect @clients[Int(person)].get("/me").status() == 401
  @clients[Int(person)] = log_in(person.name)
}

fn Stage.expect_to_show(self, workshop: Workshop) {
  ama = @clients[Int(Person.ama)]
  for cloth in Cloth.all {
    expect ama.get(@order(cloth)).json_at("closed") == "{workshop.is_closed(cloth)}"
    listing = ama.get("{@order(cloth)}/strips")
    expect json.decode<model.Listing>(listing.body) == workshop.listing(cloth, :ama)
    for slot in model.slots(cloth) {
      expect json.decode<model.Sheet>(ama.get(@strip(slot)).body) == workshop.sheet(slot)
    }

    plan = ama.get("{@order(cloth)}/plan")
    if workshop.is_woven(cloth) {
      expect json.decode<model.Plan>(plan.body) == workshop.plan(cloth)
    } else {
      expect plan.text_at("error") == "not_woven"
    }
  }
}

type Actions = List<Action> where it.size <= 12

test "the server agrees with a plain model, before and after a power loss" (
  actions: Actions,
  first_to_try: Person,
  needs_sliding: Bool,
  has_pieces: Bool,
) {
  set_time_limit(5m)
  with_server(() => {
    var stage = Stage.new(), workshop = Workshop.new()
    stage.step(edit workshop, :nana, :admit_kofi(true))

    // Random steps would seldom find a piece to bring back.
    if has_pieces {
      for slot in model.slots(:plain) + [Slot { cloth: :mixed, number: 1 }] {
        for (weaver, blocks) in [(Person.kofi, 2), (Person.ama, 1)] {
          stage.step(edit workshop, weaver, :claim_strip(slot))
          for block in 1..=blocks { stage.step(edit workshop, weaver, :report(slot, block, 97)) }
          stage.step(edit workshop, :nana, :set_aside(slot))
        }
      }
    }

    // They'd seldom finish a cloth either, so one starts out woven and the other is begun.
    for slot in model.slots(:plain) + [Slot { cloth: :mixed, number: 2 }] {
      weaver: Person = if slot.number == 1 { :ama } else { :kofi }
      stage.step(edit workshop, weaver, :claim_strip(slot))
      stage.step(edit workshop, weaver, :report(slot, 1, 100 + slot.number))
      if slot.cloth == :plain { stage.step(edit workshop, weaver, :report(slot, 2, 99)) }
    }

    if needs_sliding {
      stage.step(edit workshop, :kofi, :report(Slot { cloth: :plain, number: 2 }, 1, 106))
    }

    // Everyone tries each action, so that it's both refused and allowed.
    for action in actions {
      for turn in 0..3 {
        stage.step(edit workshop, Person.all[(Int(first_to_try) + turn) % 3], action)
      }

      stage.expect_to_show(workshop)
    }

    power_loss()
    start([])
    stage.expect_to_show(workshop)
  })
}

// An action on one strip. Actions on any strip seldom give one of them a long history.
type Move =
  | claim_strip
  | report(model.Number, model.Measurement)
  | report_on(model.PieceNumber, model.Number, model.Measurement)
  | take_back(model.Number)
  | take_back_from(model.PieceNumber, model.Number)
  | release
  | set_aside
  | bring_back(model.PieceNumber)
  | set_closed(Bool)
  | issue
  | withdraw

type Moves = List<Move> where it.size <= 16

fn Move.on(self, slot: Slot) -> Action {
  match self {
    :claim_strip => :claim_strip(slot)
    :report(block, length) => :report(slot, block, length)
    :report_on(piece, block, length) => :report_on(slot, piece, block, length)
    :take_back(block) => :take_back(slot, none, block)
    :take_back_from(piece, block) => :take_back(slot, piece, block)
    :release => :release(slot)
    :set_aside => :set_aside(slot)
    :bring_back(piece) => :bring_back(slot, piece)
    :set_closed(closed) => :set_closed(slot.cloth, closed)
    :issue => :issue(slot.cloth)
    :withdraw => :withdraw(slot.cloth)
  }
}

test "the server agrees with the model about a strip's pieces, even if requests are repeated" (
  moves: Moves,
) {
  set_time_limit(5m)
  with_server(() => {
    var stage = Stage.new(), workshop = Workshop.new()
    stage.step(edit workshop, :nana, :admit_kofi(true))
    (first, second) = (Slot { cloth: :plain, number: 1 }, Slot { cloth: :plain, number: 2 })
    tries: List<(Slot, Person)> = [(first, :ama), (second, :kofi), (second, :ama), (second, :ama)]
    for at, (slot, weaver) in tries {
      if at > 1 { stage.step(edit workshop, :nana, :set_aside(slot)) }
      stage.step(edit workshop, weaver, :claim_strip(slot))
      for block in 1..=2 {
        stage.step(edit workshop, weaver, :report(slot, block, 100 + at))
      }
    }

    for move in moves {
      for person in Person.all {
        for _ in 0..2 { stage.step(edit workshop, person, move.on(second)) }
      }

      stage.expect_to_show(workshop)
    }
  })
}

// Makes one person in each role, and work for them to act on. The next two tests find each route
// by themselves. If they can't make a request work, send that route one here.
fn set_up_workshop(name: Str) -> Customer {
  master = log_in("nana")
  hired = hire(master, "{name}-weaver", ["a", "b"])
  password = "{hired.name} password"  // It stays the same, so that the request can be replayed.
  weaver = as_user(hired.name).with_login(change_password(hired, password, password))
  leaver = hire(master, "{name}-leaver", ["a", "b"])
  newcomer = join("{name}-newcomer")
  order = enter(master, ["ab", "ab", "ab", "ab"], "Cloth for {name}")
  _ = set_stagger(master, order, 5)
  set_aside(master, weave(weaver, order, 1, [101]))
  _ = weave(weaver, order, 1, [104])
  _ = weave(leaver, order, 2, [99])
  _ = weave(hire(master, "{name}-fellow", ["a", "b"]), order, 3, [100])
  _ = bring_back(master, "{order}/strips/1", 1)
  mistaken = weave(weaver, order, 4, [100])
  _ = take_back(weaver, mistaken, 1)
  _ = weaver.delete("{mistaken}/claim")
  finished = enter(master, ["a", "a"], "Stole for {name}")
  for number in 1..=2 { _ = weave(weaver, finished, number, [100]) }
  _ = master.post("{finished}/plan", "")
  _ = weaver.get("{finished}/plan")
  _ = set_closed(master, finished, true)

  // `leavers` may still use what's shared, which here is everything. So this one is `refused`.
  expect master.delete(path_of(leaver)).status() == 204
  outside = "/* except /me /me/password /join /login /logout /healthz"
  Customer {
    people: [master, weaver],
    refused: [
      (newcomer, outside),
      (leaver, outside),
      (weaver, "/people/*"),
      (weaver, "POST /orders"),
      (weaver, "/orders/:id/stagger"),
      (weaver, "/orders/:id/closed"),
      (weaver, "/orders/:id/strips/:number/set-aside"),
      (weaver, "/orders/:id/strips/:number/bring-back"),
      (weaver, "POST DELETE /orders/:id/plan"),
    ],
  }
}

test "each route refuses those who may not use it" {
  set_time_limit(5m)
  access_test.run(with_server, set_up_workshop, [:shared("/*")])
}

test "no sequence of requests breaks a rule" (seed: request_search.Seed) {
  set_time_limit(5m)
  request_search.run(with_server, seed, set_up_workshop)
}
