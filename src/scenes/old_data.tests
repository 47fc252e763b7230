// Saves orders in the types that the server had before there were staggers or numbered pieces.
import server/members
import server/rules
import server/saved_state
import server/store
import ../access
import ../design { Length }
import ../plan { Seam }
import ../samples { design_of }
import ../seams { Fit, Mismatch }
import ../state { Order, StripKey }
import ../strip { Weaver }

data Strip { weaver: Weaver, measured: List<Length> = [] }
data Place { strip: Int, weaver: Weaver }
data Plan { places: List<Place>, seams: List<Seam> }

type State {
  orders: store.Table<Text, Order> = store.Table(),
  strips: store.Table<StripKey, Strip> = store.Table(),
  set_aside: store.Table<StripKey, List<Strip>> = store.Table(),
  plans: store.Table<Text, Plan> = store.Table(),
}

State is store.Tables

State is saved_state.Stored {
  keeps_members = true

  fn rules(_before: State, _after: State, edit _tx: saved_state.Tx) {}
}

const database = saved_state.Database<State>.new()

// Its strips' first blocks are 100 and 105 mm long.
pub fn save_issued_order(id: Str) {
  weaver = Weaver { id: "0", name: "ama" }
  strips = [Strip { weaver, measured: [100, 100] }, Strip { weaver, measured: [105, 100] }]
  mismatches = [1, 2].map(block => Mismatch { block, offset_mm: 5 })
  fit = Fit { verdict: :doubtful, worst_offset_mm: 5, mismatches }
  issued = Plan {
    places: List.filled_by(2, at => Place { strip: at + 1, weaver: strips[at].weaver }),
    seams: [Seam { left_strip: 1, right_strip: 2, fit }],
  }

  with saved_state.Store = database.open() {
    database.change(rules.no_caller(), (state, _) => {
      state.orders.insert(id, Order { title: "Stole", design: design_of(["aa", "bb"]) })
      for index, strip in strips { state.strips.insert((id, index), strip) }
      state.plans.insert(id, issued)
    })
  }
}

// Ama has woven both strips, and the second, which runs 5 mm long, is set aside.
pub fn save_order_with_a_piece(id: Str) {
  weaver = Weaver { id: "0", name: "ama" }
  with saved_state.Store = database.open() {
    database.change(rules.no_caller(), (state, _) => {
      state.orders.insert(id, Order { title: "Stole", design: design_of(["aa", "bb"]) })
      state.strips.insert((id, 0), Strip { weaver, measured: [100, 100] })
      state.set_aside.insert((id, 1), [Strip { weaver, measured: [105, 100] }])
    })
  }
}

// Ama's first try at the second strip is set aside, and so is Kofi's. Her next is in the plan. She
// and the master have accounts, whose names and passwords are in the environment.
pub fn save_issued_order_with_pieces(id: Str) {
  with saved_state.Store = database.open() {
    members.add_admin_from_env("AMA_NAME", "AMA_PASSWORD", database, access.worker_role)
    [account] = database.members().list().items else panic("only Ama has an account")
    members.add_admin_from_env("MASTER_NAME", "MASTER_PASSWORD", database, access.master_role)
    (ama, kofi) = (Weaver { id: account.id, name: "ama" }, Weaver { id: "0", name: "kofi" })
    fit = Fit { verdict: :approved, worst_offset_mm: 1, mismatches: [] }
    database.change(rules.no_caller(), (state, _) => {
      state.orders.insert(id, Order { title: "Stole", design: design_of(["aa", "bb"]) })
      state.strips.insert((id, 0), Strip { weaver: ama, measured: [100, 100] })
      state.strips.insert((id, 1), Strip { weaver: ama, measured: [101, 100] })
      state.set_aside.insert((id, 1), [
        Strip { weaver: ama, measured: [105, 100] },
        Strip { weaver: kofi, measured: [108, 100] },
      ])

      state.plans.insert(id, Plan {
        places: [Place { strip: 1, weaver: ama }, Place { strip: 2, weaver: ama }],
        seams: [Seam { left_strip: 1, right_strip: 2, fit }],
      })
    })
  }
}
