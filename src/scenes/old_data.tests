// Stands in for the server as it was before there were ranks, staggers or numbered pieces, and
// saves data in the types that it had.
import server/members
import server/rules
import server/saved_state
import server/store
import ../access
import ../design { Length }
import ../plan { Seam }
import ../samples { design_of }
import ../seams { Fit }
import ../state { Order, StripKey }
import ../piece { Weaver }

data Strip { weaver: Weaver, measured: List<Length> = [] }
data Place { strip: Int, weaver: Weaver }
data Plan { places: List<Place>, seams: List<Seam> }

type State {
  orders: store.Table<Text, Order> = store.Table(),
  strips: store.Table<StripKey, Strip> = store.Table(),
  set_aside: store.Table<StripKey, List<Strip>> = store.Table(),
  plans: store.Table<Text, Plan> = store.Table(),
}

State is store.Tables

State is saved_state.Stored {
  keeps_members = true

  fn rules(_before: State, _after: State, edit _tx: saved_state.Tx) {}
}

const database = saved_state.Database<State>.new()

// An order of two strips, whose id is "old". Ama has woven the first as (100, 100).
pub data OldStole {
  second: List<Length>? = none,                // Ama's piece in the cloth
  set_aside: List<(Text, List<Length>)> = [],  // earlier tries at that strip, with their weavers
  issued_seam: Fit? = none,                    // only if a plan was issued
}

// Adds the master in MASTER_NAME. The first run also saves the stole, and lets Ama in.
pub fn run(stole: OldStole) {
  with saved_state.Store = database.open() {
    members.add_admin_from_env("MASTER_NAME", "MASTER_PASSWORD", database, access.master_role)
    if database.state().orders.has("old") { return }

    password = members.hash_password("ama password", database)
    database.change(rules.no_caller(), (state, tx) => {
      id = members.add_account(edit tx, "ama", password, database).id
      members.set_role(edit tx, id, access.worker_role, members.allowed_by_app(), database)
      state.add_stole(stole, Weaver { id, name: "ama" })
    })
  }
}

fn State.add_stole(edit self, stole: OldStole, ama: Weaver) {
  @orders.insert("old", Order { title: "Stole", design: design_of(["aa", "bb"]) })
  @strips.insert(("old", 0), Strip { weaver: ama, measured: [100, 100] })
  if stole.second is some(measured) { @strips.insert(("old", 1), Strip { weaver: ama, measured }) }

  earlier = stole.set_aside.map(((name, measured)) => {
    Strip { weaver: if name == "ama" { ama } else { Weaver { id: "0", name } }, measured }
  })

  if not earlier.is_empty() { @set_aside.insert(("old", 1), earlier) }
  if stole.issued_seam is some(fit) {
    @plans.insert("old", Plan {
      places: [Place { strip: 1, weaver: ama }, Place { strip: 2, weaver: ama }],
      seams: [Seam { left_strip: 1, right_strip: 2, fit }],
    })
  }
}
