// Finds the strip that a request names, and the piece that it would change.
import error
import ../design { Design }
import ../piece { Piece }
import ../state { State, StripKey }

// The strip that a path names, whether or not anyone has claimed it.
internal data Found { key: StripKey, design: Design, index: Size }

internal fn find(state: State, order_id: Str, number: Int) -> Found {
  design = error.found(state.orders.get(order_id)).design
  if not (1 <= number <= design.strip_count()) { fail error.not_found("There's no such strip.") }
  Found { key: (order_id, number - 1), design, index: number - 1 }
}

internal fn piece_to_change(state: State, key: StripKey) -> Piece {
  state.check_not_issued(key.0)
  state.strips.get(key)
    else fail error.conflict("Nobody has claimed that strip.", code: "unclaimed")
}
