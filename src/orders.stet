// The routes by which the master enters orders, sets their staggers and closes them, and the
// workshop reads them.
import error
import json { Json }
import server/http { Created, Reply, Request, Response }
import server/verbs { Verbs }
import ./access { Master, Worker }
import ./design { body_bytes_per_pattern, Design, max_blocks, max_strips, Stagger }
import ./paging { PageQuery }
import ./state { database, Order, State, Title }

pub fn add_routes(edit router: http.Router<Text>) {
  router.read("GET /orders", list)
  router.read("GET /orders/:id", show)
  router.write("PUT /orders/:id/stagger", set_stagger)
  router.write("PUT /orders/:id/closed", set_closed)

  max_body = max_strips * max_blocks * body_bytes_per_pattern
  router.with(http.Options { max_body, cpu: 2s }, group => { group.write("POST /orders", create) })
}

data NewOrder is Json { title: Title, design: Design }
data OrderSummary is Json { id: Text, title: Text, strips: Int, closed: Bool }

data OrderResponse is Json {
  id: Text,
  title: Text,
  closed: Bool,
  stagger_mm: Stagger,
  design: Design,
}

data NewStagger is Json { stagger_mm: Stagger }
data Closing is Json { closed: Bool }

data OrdersResponse { orders: List<OrderSummary>, next: Text? }
OrdersResponse is Json { writes_null = true }

fn summarize(state: State, id: Str, order: Order) -> OrderSummary {
  OrderSummary {
    id,
    title: order.title,
    strips: order.design.strip_count(),
    closed: state.is_closed(id),
  }
}

fn create(master: Master, request: Request, new: NewOrder) -> Response {
  order = Order { title: new.title, design: new.design }
  database.write(request, master, (state, tx) => {
    access.check_is_master(tx)
    id = tx.new_id()
    state.orders.insert(id, order)
    Created(summarize(state, id, order)).respond()
  })
}

// The newest order comes first.
fn list(_: Worker, request: Request, query: PageQuery) -> OrdersResponse {
  database.read(request, state => {
    newest_first = state.orders.all().reversed()
    page = newest_first.page(query.from, query.limit, (id, order) => summarize(state, id, order))
    OrdersResponse { orders: page.items, next: page.next }
  })
}

fn show(_: Worker, request: Request, id: Str) -> OrderResponse {
  database.read(request, state => {
    Order { title, design } = error.found(state.orders.get(id))
    OrderResponse {
      id,
      title,
      closed: state.is_closed(id),
      stagger_mm: state.stagger_of(id),
      design,
    }
  })
}

fn set_stagger(master: Master, request: Request, id: Str, new: NewStagger) -> Response {
  database.write(request, master, (state, tx) => {
    access.check_is_master(tx)
    if not state.orders.has(id) { fail error.not_found() }
    state.check_not_issued(id)
    state.staggers.put(id, new.stagger_mm)
    http.empty(204)
  })
}

// A closed order takes no more claims. In all else it's like an open one.
fn set_closed(master: Master, request: Request, id: Str, closing: Closing) -> Response {
  database.write(request, master, (state, tx) => {
    access.check_is_master(tx)
    if not state.orders.has(id) { fail error.not_found() }
    state.closed.put(id, closing.closed)
    http.empty(204)
  })
}
