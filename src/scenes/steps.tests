// What the scenes share. They run the real server on a simulated network, disk and clock.
import json
import tasks
import server/scenarios { Reply, TestClient, anonymous, as_user, start }
import ../main
import ../samples { design_of }
import ./model

pub fn with_server(scenario: fn()) {
  scenarios.run(
    main.main,
    settings: ["MASTER_NAME=nana", "MASTER_PASSWORD=nana password"],
    scenario,
  )
}

// Sends two requests at once. The scene is run again for each order of the server's tasks.
pub fn race(first: fn() -> Reply, second: concurrent fn() -> Reply) -> (Reply, Reply) {
  simulate(only: [], () => tasks.all(first, second))
}

pub fn log_in(name: Str) -> TestClient {
  as_user(name)
    .with_login(anonymous().post("/login", "name={name}&password={name}+password", :form))
}

pub fn join(name: Str) -> TestClient {
  as_user(name).with_login(anonymous().post("/join", "name={name}&password={name}+password", :form))
}

pub fn try_login(name: Str, password: Str) -> Reply {
  anonymous().post("/login", json.object().put("name", name).put("password", password).finish())
}

pub fn add_master(name: Str) -> TestClient {
  start(["MASTER_NAME={name}", "MASTER_PASSWORD={name} password"])
  log_in(name)
}

pub fn path_of(person: TestClient) -> Text { "/people/{person.get("/me").text_at("id")}" }

// Lets someone in, or replaces the patterns of someone who's in already.
pub fn admit(master: TestClient, person: TestClient, patterns: List<Text>) -> Reply {
  master.put(path_of(person), json.object().put("patterns", patterns).finish())
}

pub fn hire(master: TestClient, name: Str, patterns: List<Text>) -> TestClient {
  worker = join(name)
  expect admit(master, worker, patterns).status() == 200
  worker
}

pub fn change_password(person: TestClient, old_password: Str, new_password: Str) -> Reply {
  change = json.object().put("old_password", old_password).put("new_password", new_password)
  person.post("/me/password", change.finish())
}

pub fn set_password(master: TestClient, person_path: Str, password: Str) -> Reply {
  master.put("{person_path}/password", json.object().put("password", password).finish())
}

pub fn expect_not_to_outrank(master: TestClient, other: TestClient) {
  expect master.delete(path_of(other)).status() == 403
  expect set_password(master, path_of(other), "a usurper's choice").status() == 403
  expect other.get("/me").text_at("role") == "master"
}

pub fn order_json(strips: [Str], title: Str = "Wedding cloth") -> Text {
  json.object().put("title", title).put("design", design_of(strips)).finish()
}

// Like `order_json`, but with each row's patterns spelled out, and with no limit on its size.
pub fn grid_json(rows: [List<Text>], title: Str = "Wedding cloth") -> Text {
  start = `{"length_mm":{"ideal":100,"min":90,"max":110},"patterns":`
  grid = rows.map(patterns => start + json.encode(patterns) + `}`).join(",")
  `{"title":` + json.quote(title) + `,"design":{"tolerance_mm":3,"rows":[` + grid + `]}}`
}

// Returns the new order's path.
pub fn enter(master: TestClient, strips: [Str], title: Str = "Wedding cloth") -> Text {
  "/orders/{master.post("/orders", order_json(strips, title)).text_at("id")}"
}

pub fn set_stagger(master: TestClient, order: Str, stagger: Int) -> Reply {
  master.put("{order}/stagger", json.object().put("stagger_mm", stagger).finish())
}

pub fn set_closed(master: TestClient, order: Str, closed: Bool) -> Reply {
  master.put("{order}/closed", json.object().put("closed", closed).finish())
}

fn block_path(strip: Str, block: Int, piece_number: Int?) -> Text {
  named = piece_number else return "{strip}/blocks/{block}"
  "{strip}/blocks/{block}?piece={named}"
}

pub fn report(
  weaver: TestClient,
  strip: Str,
  block: Int,
  length: Int,
  piece_number: Int? = none,
) -> Reply {
  weaver.put(
    block_path(strip, block, piece_number),
    json.object().put("measured_mm", length).finish(),
  )
}

pub fn take_back(weaver: TestClient, strip: Str, block: Int, piece_number: Int? = none) -> Reply {
  weaver.delete(block_path(strip, block, piece_number))
}

// Claims a strip, reports these lengths, and returns the strip's path.
pub fn weave(weaver: TestClient, order: Str, number: Int, lengths: [Int]) -> Text {
  strip = "{order}/strips/{number}"
  expect weaver.post("{strip}/claim", "").status() == 201
  for at, length in lengths { expect report(weaver, strip, at + 1, length).status() == 200 }
  strip
}

pub fn set_aside(master: TestClient, strip: Str) {
  expect master.post("{strip}/set-aside", "").status() == 204
}

pub fn bring_back(master: TestClient, strip: Str, piece_number: Int) -> Reply {
  master.post("{strip}/bring-back", json.object().put("piece", piece_number).finish())
}

// An order of two strips whose patterns Ama and Kofi both know.
pub data Stole { master: TestClient, ama: TestClient, kofi: TestClient, order: Text, second: Text }

// Nobody has claimed either strip.
pub fn new_stole() -> Stole {
  master = log_in("nana")
  (ama, kofi) = (hire(master, "ama", ["a", "b"]), hire(master, "kofi", ["a", "b"]))
  order = enter(master, ["aa", "bb"])
  Stole { master, ama, kofi, order, second: "{order}/strips/2" }
}

// Ama has woven the first strip, and has reported these lengths for the second.
pub fn woven_stole(lengths: [Int] = [105, 100]) -> Stole {
  stole = new_stole()
  _ = weave(stole.ama, stole.order, 1, [100, 100])
  _ = weave(stole.ama, stole.order, 2, lengths)
  stole
}

pub fn is_conflict(reply: Reply, code: Str) -> Bool {
  reply.status() == 409 and reply.text_at("error") == code
}

pub fn expect_woven(viewer: TestClient, strip: Str, weaver: Str, lengths: [Int]) {
  sheet = viewer.get(strip)
  expect sheet.text_at("strip.status") == "woven" and sheet.text_at("strip.weaver") == weaver
  for at, length in lengths { expect sheet.int_at("blocks.{at}.measured_mm") == length }
}

// Each set-aside piece's strip, weaver and drift.
pub fn set_aside_in(viewer: TestClient, order: Str) -> List<(Int, Text, Int)> {
  json.decode<model.Listing>(viewer.get("{order}/strips").body).set_aside
    .map(piece => (piece.number, piece.weaver else "nobody", piece.drift_mm))
}

// The `piece` of each item in one of a reply's lists.
pub fn numbers_in(reply: Reply, list: Str) -> List<Int> {
  List.filled_by(reply.int_at("{list}.size"), at => reply.int_at("{list}.{at}.piece"))
}

pub fn numbers_set_aside(viewer: TestClient, order: Str) -> List<Int> {
  numbers_in(viewer.get("{order}/strips"), "set_aside")
}

pub fn shifts_in(plan: Reply) -> List<Int> {
  List.filled_by(plan.int_at("places.size"), at => plan.int_at("places.{at}.shift_mm"))
}

pub const five_out = `{"verdict":"doubtful","worst_offset_mm":5,"mismatches":`
  + `[{"block":1,"offset_mm":5},{"block":2,"offset_mm":5}]}`
