// The routes by which the master enters orders, and the workshop reads them.
import json { Json }
import server/http { Created, Reply, Request, Response }
import server/verbs { Verbs }
import ./access { Master }
import ./design { Design }
import ./state { database, Order, Title }

pub fn add_routes(edit router: http.Router<Text>) {
  // The largest design takes about 1.6 MB.
  router.with(http.Options { max_body: 4 << 20, cpu: 2s }, group => {
    group.write("POST /orders", create)
  })
}

data NewOrder is Json { title: Title, design: Design }
data OrderSummary is Json { id: Text, title: Text, strips: Int }

fn summarize(id: Str, order: Order) -> OrderSummary {
  OrderSummary { id, title: order.title, strips: order.design.strip_count() }
}

fn create(master: Master, request: Request, new: NewOrder) -> Response {
  order = Order { title: new.title, design: new.design }
  database.write(request, master, (state, tx) => {
    id = tx.new_id()
    state.orders.insert(id, order)
    Created(summarize(id, order)).respond()
  })
}
