// The routes by which a weaver claims a strip, and releases one that she hasn't begun.
import error
import server/http { Request, Response }
import server/verbs { Verbs }
import ../access { Worker }
import ../design { can_weave }
import ../piece { Piece, Weaver }
import ../state { database }
import ./lookup { find, Found, piece_to_change }
import ./sheets { sheet }

pub fn add_routes(edit router: http.Router<Text>) {
  router.write("POST /orders/:id/strips/:number/claim", claim_strip)
  router.write("DELETE /orders/:id/strips/:number/claim", release)
}

fn claim_strip(worker: Worker, request: Request, id: Str, number: Int) -> Response {
  database.write(request, worker.caller, (state, tx) => {
    access.check_is_worker(tx)
    Found { key, design, index } = find(state, id, number)
    if state.is_closed(id) { fail error.conflict("That order is closed.", code: "closed") }
    state.check_not_issued(id)
    if state.strips.has(key) {
      fail error.conflict("That strip is already claimed.", code: "already_claimed")
    }

    if not can_weave(state.skills_of(tx.user_id).patterns, design, index) {
      fail error.forbidden("That strip has a pattern that you don't know.", code: "unknown_pattern")
    }

    member = tx.members.get(tx.user_id) else panic("a worker is a member")
    weaver = Weaver { id: tx.user_id, name: member.name }
    piece = Piece { weaver, number: state.next_piece_number(key) }
    state.strips.insert(key, piece)
    http.json_of(201, sheet(design, index, piece))
  })
}

// Gives back a strip that hasn't been begun.
fn release(worker: Worker, request: Request, id: Str, number: Int) -> Response {
  database.write(request, worker.caller, (state, tx) => {
    access.check_is_worker(tx)
    key = find(state, id, number).key
    piece = piece_to_change(state, key)
    if not access.is_master(tx) { access.check_is_weaver(tx, piece) }
    if not piece.measured.is_empty() {
      fail error.conflict("That strip is begun, so the master has to set it aside.", code: "begun")
    }

    state.strips.remove(key)
    http.empty(204)
  })
}
