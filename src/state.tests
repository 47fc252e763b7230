// These tests break each rule in `State.rules` on purpose. The routes never do, so nothing else
// would notice if a rule were weakened or removed.
import ./samples { design_of }

// Returns whether the rules let `user` make this edit. Nana is the master.
fn allows(before: State, user: Str, make_edit: fn(edit State)) -> Bool {
  role = if user == "nana" { access.master_role } else { access.worker_role }
  var after = copy before, tx = saved_state.fake_tx(user, Moment.epoch(), role)
  make_edit(edit after)
  saved_state.run_rules(before, after, edit tx)
  tx.broken_rule is none
}

fn order_of(strips: [Str]) -> Order { Order { title: "Cloth", design: design_of(strips) } }

fn entered() -> State {
  var state = State {}
  state.orders.insert("cloth", order_of(["ab", "ba"]))
  state
}

test "only the master enters an order" {
  expect allows(entered(), "nana", state => state.orders.put("stole", order_of(["a"])))
  expect not allows(entered(), "ama", state => state.orders.put("stole", order_of(["a"])))
}

test "an order is never altered" {
  expect not allows(entered(), "nana", state => state.orders.put("cloth", order_of(["ba", "ab"])))
  expect not allows(entered(), "nana", state => state.orders.remove("cloth"))
}

test "only the master says who knows a pattern" {
  skills = Skills { patterns: ["c"] }
  expect allows(entered(), "nana", state => state.skills.put("ama", skills))
  expect not allows(entered(), "ama", state => state.skills.put("ama", skills))
}
