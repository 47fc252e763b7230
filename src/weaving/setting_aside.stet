// The routes by which the master sets a piece aside, and brings one back.
import error
import json { Json }
import server/http { Request, Response }
import server/verbs { Verbs }
import ../access { Master }
import ../piece { Piece, PieceNumber }
import ../state { database, State, StripKey }
import ./lookup { find, Found, piece_to_change }

pub fn add_routes(edit router: http.Router<Text>) {
  router.write("POST /orders/:id/strips/:number/set-aside", set_aside)
  router.write("POST /orders/:id/strips/:number/bring-back", bring_back)
}

// Frees a strip to be woven afresh, as when it's spoiled or its weaver has left. What was woven
// stays on record under its weaver's name.
fn set_aside(master: Master, request: Request, id: Str, number: Int) -> Response {
  database.write(request, master, (state, tx) => {
    access.check_is_master(tx)
    key = find(state, id, number).key
    piece = piece_to_change(state, key)
    state.set_aside.put(key, state.set_aside_for(key) + [piece])
    state.strips.remove(key)
    http.empty(204)
  })
}

data ChosenPiece is Json { piece: PieceNumber }

// Puts a piece that was set aside back in the cloth. Any piece that was there is set aside in turn,
// so that no work is lost.
fn bring_back(
  master: Master,
  request: Request,
  id: Str,
  number: Int,
  chosen: ChosenPiece,
) -> Response {
  database.write(request, master, (state, tx) => {
    access.check_is_master(tx)
    bring_back_piece(edit state, id, number, chosen.piece)
    http.empty(204)
  })
}

spec fn pieces_at(state: State, key: StripKey) -> [Piece] { state.set_aside.row(key) else [] }

spec fn in_cloth_at(state: State, key: StripKey) -> [Piece] {
  if state.strips.row(key) is some(piece) { [piece] } else { [] }
}

// Whether that strip has such a piece set aside, and isn't in a plan.
spec fn may_bring_back(state: State, id: Str, number: Int, piece_number: Int) -> Bool {
  design = state.orders.row(id)?.design else return false
  1 <= number <= design.strip_count()
    and state.strips.row((id, number - 1))?.number != piece_number
    and pieces_at(state, (id, number - 1)).any(other => other.number == piece_number)
    and state.plans.row(id) is none
}

// How many pieces with this one's number, weaver and lengths a strip has, in the cloth or set
// aside.
spec fn copies_at(state: State, key: StripKey, piece: Piece) -> Int {
  (pieces_at(state, key) + in_cloth_at(state, key)).count(other => {
    other.number == piece.number
      and other.weaver == piece.weaver
      and other.measured == piece.measured
  })
}

fn bring_back_piece(edit state: State, id: Str, number: Int, piece_number: PieceNumber) {
  claim succeeds == may_bring_back(old state, id, number, piece_number)

  // Asking again can't undo it.
  claim if succeeds { not may_bring_back(state, id, number, piece_number) }

  // The piece with that number is the strip again, and whatever was there follows the other pieces.
  claim if succeeds {
    (key, was) = ((id, number - 1), pieces_at(old state, (id, number - 1)))
    any at, chosen in was {
      chosen.number == piece_number
        and state.strips.row(key) == Piece { ..chosen, was_brought_back: true }
        and pieces_at(state, key) == was[..at] + was[at + 1..] + in_cloth_at(old state, key)
    }
  }

  // Nobody's work is lost, altered, doubled or moved to another strip.
  claim every key: StripKey {
    every piece: Piece {
      copies_at(state, key, piece) == copies_at(old state, key, piece)
    }
  }

  claim if succeeds {
    state.strips.differs_only_at((old state).strips, (id, number - 1))
      and state.set_aside.differs_only_at((old state).set_aside, (id, number - 1))
  }

  Found { key, design, .. } = find(state, id, number)
  if state.strips.get(key)?.number == piece_number {
    fail error.conflict("Piece {piece_number} is already in the cloth.", code: "in_cloth")
  }

  var pieces = state.set_aside_for(key)
  position = pieces.find_where(other => other.number == piece_number)
    else fail error.not_found("There's no such piece.")
  state.check_not_issued(id)
  piece = pieces.remove(position).brought_back()

  // This can't happen, since an order never changes. But a proof starts from any stored rows at
  // all, so without it, "a strip has no more blocks than its design" wouldn't be proved.
  if piece.measured.size > design.rows.size {
    panic("a piece fitted its design when it was set aside")
  }

  if state.strips.get(key) is some(displaced) { pieces.push(displaced) }
  state.set_aside.put(key, pieces)
  state.strips.put(key, piece)
}
