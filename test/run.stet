// Takes the largest order and password that the limits allow through the built server.
import exec
import json { Json }
import settings
import tasks
import unix
import web

data Login is Json { name: Text, password: Text }
data Account is Json { id: Text, token: Text }
data PasswordChange is Json { old_password: Text, new_password: Text }
data NewPassword is Json { password: Text }
data Allowance { ideal: Int = 100, min: Int = 90, max: Int = 110 }
data Row { length_mm: Allowance, patterns: List<Text> }
data Design { tolerance_mm: Int, rows: List<Row> }
data Order is Json { title: Text, design: Design }
data Entered is Json { id: Text, strips: Int }
data Skills is Json { patterns: List<Text> }
data Measurement is Json { measured_mm: Int }
data Place { strip: Int }
data Plan is Json { status: Text, doubtful_seams: Int, places: List<Place> }

const strip_count = 64
const block_count = 200
const password = "a long password"

// Starts the server, and waits until it says that it's ready.
fn start() -> exec.Child {
  program = settings.program("PROGRAM") else panic("PROGRAM isn't set")
  options = exec.Start {
    output: :pipe,
    error: :inherit,
    settings: [
      exec.EnvVar { name: "MASTER_NAME", value: "nana" },
      exec.EnvVar { name: "MASTER_PASSWORD", value: password },
    ],
    overrides: exec.any_environment(),
  }

  :started(server) = exec.start(program, options) else panic("the server didn't start")
  if Exec.stream(server, :output)?.next() is none { panic("the server didn't start") }
  server
}

fn pattern(block: Int) -> Text { "pattern {block}".pad_end(120, '-') }

// All of its strips are interchangeable.
fn largest_order() -> Order {
  rows = List.filled_by(block_count, block => {
    Row { length_mm: Allowance {}, patterns: List.filled(strip_count, pattern(block)) }
  })

  Order { title: "t".repeat(400), design: Design { tolerance_mm: 3, rows } }
}

// The same ASCII JSON, as long as a client could reasonably make it. It's deeply indented, and
// every character of every string is escaped.
fn at_its_longest(compact: Str) -> Text {
  var longest = "", is_in_string = false
  for byte in json.pretty(compact, " ".repeat(8)).replace("\n", "\r\n").bytes {
    if byte == '"' { is_in_string = not is_in_string }
    if is_in_string and byte != '"' {
      longest.add(`\u` + byte.hex(4))
    } else {
      longest.push_char(Char(byte))
    }
  }

  longest
}

fn put(api: web.Client, path: Url, body: Str) {
  _ = api.request(path, web.Request { method: "PUT", body: :bytes("application/json", body) })
}

// Every other strip runs long. So all of the seams are doubtful as designed, but only one need be.
fn weave(api: web.Client, order_id: Str, number: Int) {
  _ = api.post("/orders/{order_id}/strips/{number}/claim", :empty)
  measurement = json.encode(Measurement { measured_mm: 100 + number % 2 })
  for block in 1..=block_count {
    put(api, "/orders/{order_id}/strips/{number}/blocks/{block}", measurement)
  }
}

// A password has up to 4,096 bytes.
fn replace_longest_passwords(as_master: web.Client, url: Url) {
  (given, chosen) = ("ab".repeat(2048), "cd".repeat(2048))
  var api = web.Client { site: web.site(url) }
  id = api.post_json<Account>("/join", json.encode(Login { name: "ama", password })).id
  put(as_master, "/people/{id}/password", at_its_longest(json.encode(NewPassword {
    password: given,
  })))

  ama = api.post_json<Account>("/login", json.encode(Login { name: "ama", password: given }))
  api.auth = web.bearer_from_secret(copy ama.token, url)
  change = json.encode(PasswordChange { old_password: given, new_password: chosen })
  _ = api.post("/me/password", :bytes("application/json", at_its_longest(change)))
  _ = api.post_json<Account>("/login", json.encode(Login { name: "ama", password: chosen }))
}

fn main() {
  url = settings.url("URL") else panic("URL isn't set")
  var api = web.Client { site: web.site(url) }, server = start()
  master = api.post_json<Account>("/login", json.encode(Login { name: "nana", password }))
  api.auth = web.bearer_from_secret(copy master.token, url)
  replace_longest_passwords(api, url)
  skills = Skills { patterns: List.filled_by(500, pattern) }
  put(api, "/people/{master.id}", at_its_longest(json.encode(skills)))
  order = api.post_json<Entered>("/orders", at_its_longest(json.encode(largest_order())))
  if order.strips != strip_count { panic("the order has the wrong number of strips") }

  _ = tasks.map_index(strip_count, index => weave(api, order.id, index + 1))
  if api.get_json<Order>("/orders/{order.id}") != largest_order() { panic("the order has changed") }
  _ = api.get("/orders/{order.id}/strips")
  draft = api.get_json<Plan>("/orders/{order.id}/plan")
  if draft.doubtful_seams != 1 { panic("the strips aren't in the best order") }
  _ = api.post("/orders/{order.id}/plan", :empty)

  // The plan is really on the disk.
  _ = exec.stop(server, :kill, 0s)
  server = start()
  issued = api.get_json<Plan>("/orders/{order.id}/plan")
  if issued != (Plan { ..draft, status: "issued" }) { panic("the plan is lost") }

  // On Windows, :term is a kill.
  stopped = exec.stop(server, :term, 10s)
  if stopped is not :exited(0) and Process.system() is not :windows {
    panic("the server didn't stop cleanly")
  }
}
