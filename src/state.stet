// The stored data, and the rules that every change to it has to pass.
import unicode
import server/saved_state { Tx }
import server/store
import ./access
import ./design { Design, Pattern }

pub type Title = Text
  where it.size <= 400 and not unicode.trim(it).is_empty(), "must be a title of up to 400 bytes"

pub data Order { title: Title, design: Design }

pub type KnownPatterns = List<Pattern> where it.size <= 500

// A sewer needn't know any patterns.
pub data Skills { patterns: KnownPatterns }

pub type State {
  pub skills: store.Table<Text, Skills> = store.Table(),  // by member
  pub orders: store.Table<Text, Order> = store.Table(),
}

pub State is store.Tables

pub const database = saved_state.Database<State>.new()

pub fn State.skills_of(self, member_id: Str) -> Skills {
  @skills.get(member_id) else Skills { patterns: [] }
}

pub State is saved_state.Stored {
  keeps_members = true

  fn rules(before: State, after: State, edit tx: Tx) {
    State { skills, orders } = after
    is_master = tx.role >= access.master_role

    master_vouches = skills.all_changes(before.skills, (_, _, _) => is_master)
    tx.guard_rule("only the master says who knows a pattern", master_vouches)

    orders_are_fixed = orders.all_old_rows(before.orders, _ => false)
    kept_orders_fixed = tx.keeps_rule("an order is never altered", orders_are_fixed)
    proved require kept_orders_fixed

    master_enters = orders.all_changes(before.orders, (_, _, _) => is_master)
    tx.guard_rule("only the master enters an order", master_enters)
  }
}
