// Takes the largest order, stagger and password that the limits allow through the built server.
import exec
import json { Json }
import settings
import tasks
import unix
import web

data Login is Json { name: Text, password: Text }
data Account is Json { id: Text, token: Text }
data PasswordChange is Json { old_password: Text, new_password: Text }
data NewPassword is Json { password: Text }
data Allowance { ideal: Int = 100, min: Int = 90, max: Int = 110 }
data Row { length_mm: Allowance, patterns: List<Text> }
data Design { tolerance_mm: Int, rows: List<Row> }
data Order is Json { title: Text, design: Design }
data Entered is Json { id: Text, strips: Int }
data Skills is Json { patterns: List<Text> }
data Measurement is Json { measured_mm: Int }
data Stagger is Json { stagger_mm: Int }
data ChosenPiece is Json { piece: Int }
data Place { strip: Int, shift_mm: Int }
data Plan is Json { status: Text, doubtful_seams: Int, places: List<Place>, reweave: List<Int> }

const strip_count = 64
const block_count = 200
const password = "a long password"

// Starts the server, and waits until it says that it's ready.
fn start() -> exec.Child {
  program = settings.program("PROGRAM") else panic("PROGRAM isn't set")
  options = exec.Start {
    output: :pipe,
    error: :inherit,
    settings: [
      exec.EnvVar { name: "MASTER_NAME", value: "nana" },
      exec.EnvVar { name: "MASTER_PASSWORD", value: password },
    ],
    overrides: exec.any_environment(),
  }

  :started(server) = exec.start(program, options) else panic("the server didn't start")
  if Exec.stream(server, :output)?.next() is none { panic("the server didn't start") }
  server
}

fn pattern(block: Int) -> Text { "pattern {block}".pad_end(120, '-') }

// All of its strips are interchangeable.
fn largest_order(tolerance_mm: Int = 3) -> Order {
  rows = List.filled_by(block_count, block => {
    Row { length_mm: Allowance {}, patterns: List.filled(strip_count, pattern(block)) }
  })

  Order { title: "t".repeat(400), design: Design { tolerance_mm, rows } }
}

// The same ASCII JSON, as long as a client could reasonably make it. It's deeply indented, and
// every character of every string is escaped.
fn at_its_longest(compact: Str) -> Text {
  var longest = "", is_in_string = false
  for byte in json.pretty(compact, " ".repeat(8)).replace("\n", "\r\n").bytes {
    if byte == '"' { is_in_string = not is_in_string }
    if is_in_string and byte != '"' {
      longest.add(`\u` + byte.hex(4))
    } else {
      longest.push_char(Char(byte))
    }
  }

  longest
}

fn put(api: web.Client, path: Url, body: Str) {
  _ = api.request(path, web.Request { method: "PUT", body: :bytes("application/json", body) })
}

fn weave(api: web.Client, order_id: Str, number: Int, length_of: fn(Int) -> Int) {
  _ = api.post("/orders/{order_id}/strips/{number}/claim", :empty)
  for block in 1..=block_count {
    measurement = json.encode(Measurement { measured_mm: length_of(block) })
    put(api, "/orders/{order_id}/strips/{number}/blocks/{block}", measurement)
  }
}

// The tolerance allows every step that the stagger does. The strips' first blocks are at least 51
// mm apart, so no seam closes without sliding, and as designed none closes with it either.
fn slide_largest_order(api: web.Client) {
  id = api.post_json<Entered>("/orders", json.encode(largest_order(tolerance_mm: 50))).id
  put(api, "/orders/{id}/stagger", json.encode(Stagger { stagger_mm: 50 }))
  _ = tasks.map_index(strip_count, index => {
    first = 100 + 51 * (index * 37 % strip_count)
    weave(api, id, index + 1, block => if block == 1 { first } else { 100 })
  })

  began = Clock.monotonic()
  draft = api.get_json<Plan>("/orders/{id}/plan")
  drafted = Clock.monotonic()
  _ = api.post("/orders/{id}/plan", :empty)
  if drafted - began > 2s or Clock.monotonic() - drafted > 2s { panic("the plan took too long") }
  if draft.doubtful_seams > strip_count / 4 { panic("sliding closed too few seams") }
  issued = api.get_json<Plan>("/orders/{id}/plan")
  if issued != (Plan { ..draft, status: "issued" }) { panic("the issued plan isn't the draft") }
}

// Weaves the first strip again, worse than before, and then brings the first try back. Its last
// block is taken back, and reported again.
fn reweave_and_bring_back(api: web.Client, order_id: Str) {
  _ = api.post("/orders/{order_id}/strips/1/set-aside", :empty)
  weave(api, order_id, 1, _ => 110)
  _ = api.post(
    "/orders/{order_id}/strips/1/bring-back",
    :bytes("application/json", json.encode(ChosenPiece { piece: 1 })),
  )

  last_block: Url = "/orders/{order_id}/strips/1/blocks/{block_count}?piece=1"
  _ = api.request(last_block, web.Request { method: "DELETE" })
  put(api, last_block, json.encode(Measurement { measured_mm: 101 }))
}

// A password has up to 4,096 bytes.
fn replace_longest_passwords(as_master: web.Client, url: Url) {
  (given, chosen) = ("ab".repeat(2048), "cd".repeat(2048))
  var api = web.Client { site: web.site(url) }
  id = api.post_json<Account>("/join", json.encode(Login { name: "ama", password })).id
  put(as_master, "/people/{id}/password", at_its_longest(json.encode(NewPassword {
    password: given,
  })))

  ama = api.post_json<Account>("/login", json.encode(Login { name: "ama", password: given }))
  api.auth = web.bearer_from_secret(copy ama.token, url)
  change = json.encode(PasswordChange { old_password: given, new_password: chosen })
  _ = api.post("/me/password", :bytes("application/json", at_its_longest(change)))
  _ = api.post_json<Account>("/login", json.encode(Login { name: "ama", password: chosen }))
}

fn main() {
  url = settings.url("URL") else panic("URL isn't set")
  var api = web.Client { site: web.site(url) }, server = start()
  master = api.post_json<Account>("/login", json.encode(Login { name: "nana", password }))
  api.auth = web.bearer_from_secret(copy master.token, url)
  replace_longest_passwords(api, url)
  skills = Skills { patterns: List.filled_by(500, pattern) }
  put(api, "/people/{master.id}", at_its_longest(json.encode(skills)))
  order = api.post_json<Entered>("/orders", at_its_longest(json.encode(largest_order())))
  if order.strips != strip_count { panic("the order has the wrong number of strips") }

  // Every other strip runs long. So all of the seams are doubtful as designed, but only one need
  // be.
  _ = tasks.map_index(strip_count, index => weave(api, order.id, index + 1, _ => 101 - index % 2))
  if api.get_json<Order>("/orders/{order.id}") != largest_order() { panic("the order has changed") }
  _ = api.get("/orders/{order.id}/strips")
  draft = api.get_json<Plan>("/orders/{order.id}/plan")
  if draft.doubtful_seams != 1 { panic("the strips aren't in the best order") }
  reweave_and_bring_back(api, order.id)
  if api.get_json<Plan>("/orders/{order.id}/plan") != draft { panic("the draft isn't as it was") }
  _ = api.post("/orders/{order.id}/plan", :empty)
  slide_largest_order(api)

  // The plan is really on the disk.
  _ = exec.stop(server, :kill, 0s)
  server = start()
  issued = api.get_json<Plan>("/orders/{order.id}/plan")
  if issued != (Plan { ..draft, status: "issued" }) { panic("the plan is lost") }

  // On Windows, :term is a kill.
  stopped = exec.stop(server, :term, 10s)
  if stopped is not :exited(0) and Process.system() is not :windows {
    panic("the server didn't stop cleanly")
  }
}
