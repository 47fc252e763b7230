// The rules on people, orders and plans.
part of state

fn people_rules(before: State, after: State, edit tx: Tx) {
  is_master = tx.role >= access.master_role

  // These two are only guarded, since the prover couldn't show them even of a change that sets no
  // role. The second means that the workshop always has a master left.
  no_new_master = tx.members.new_roles().all(given => given.role < access.master_role)
  tx.guard_rule("nobody is promoted to master", no_new_master)

  master_stays = tx.members.new_roles().all(given => is_master and given.id != tx.user_id)
  tx.guard_rule("only a master sets a role, and never their own", master_stays)

  master_vouches = after.skills.all_changes(before.skills, (_, _, _) => is_master)
  kept_vouching = tx.keeps_rule("only the master says who knows a pattern", master_vouches)
  proved require kept_vouching
}

fn order_rules(before: State, after: State, edit tx: Tx) {
  State { orders, closed, staggers, .. } = after
  is_master = tx.role >= access.master_role

  orders_are_fixed = orders.all_old_rows(before.orders, _ => false)
  kept_orders_fixed = tx.keeps_rule("an order is never altered", orders_are_fixed)
  proved require kept_orders_fixed

  master_enters = orders.all_changes(before.orders, (_, _, _) => is_master)
  kept_entering = tx.keeps_rule("only the master enters an order", master_enters)
  proved require kept_entering

  master_closes = closed.all_changes(before.closed, (_, _, _) => is_master)
  kept_closing = tx.keeps_rule("only the master closes or reopens an order", master_closes)
  proved require kept_closing

  master_staggers = staggers.all_changes(before.staggers, (_, _, _) => is_master)
  kept_staggering = tx.keeps_rule("only the master sets a stagger", master_staggers)
  proved require kept_staggering
}

fn plan_rules(before: State, after: State, edit tx: Tx) {
  State { orders, strips, plans, staggers, .. } = after

  master_issues = plans.all_changes(before.plans, (_, _, _) => tx.role >= access.master_role)
  kept_issuing = tx.keeps_rule("only the master issues or withdraws a plan", master_issues)
  proved require kept_issuing

  plans_are_fixed =
    plans.all_changes(before.plans, (_, earlier, later) => earlier is none or later is none)
  strips_are_fixed =
    strips.all_changes(before.strips, ((order_id, _), _, _) => not plans.has(order_id))
  kept_plan = tx.keeps_rule(
    "an issued plan and its strips don't change",
    plans_are_fixed and strips_are_fixed,
  )
  proved require kept_plan

  staggers_are_fixed =
    staggers.all_changes(before.staggers, (order_id, _, _) => not plans.has(order_id))
  kept_stagger = tx.keeps_rule("an issued plan's stagger doesn't change", staggers_are_fixed)
  proved require kept_stagger

  // It stays true, since the order, its strips and its stagger can't change while it's issued.
  plans_are_true = plans.all_changes(before.plans, (order_id, _, later) => {
    issued = later else return true
    order = orders.get(order_id) else return false
    issued.is_true_to(
      order.design,
      after.pieces_in_cloth(order_id, order.design),
      after.stagger_of(order_id),
    )
  })

  kept_true = tx.keeps_rule("an issued plan is true to its order's strips", plans_are_true)
  proved require kept_true
}
