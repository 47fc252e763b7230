// The routes by which a weaver reports a block's length, and takes her last measurement back.
import error
import json { Json }
import server/http { Request, Response }
import server/saved_state { Tx }
import server/verbs { Verbs }
import ../access { Worker }
import ../design { Length }
import ../piece { Piece, PieceNumber }
import ../state { database, State, StripKey }
import ./lookup { find, Found, piece_to_change }
import ./sheets { measured_of, Sheet, sheet }

pub fn add_routes(edit router: http.Router<Text>) {
  router.write("PUT /orders/:id/strips/:number/blocks/:block", report)
  router.write("DELETE /orders/:id/strips/:number/blocks/:block", take_back)
}

data Measurement is Json { measured_mm: Length }

// Which piece a weaver says that she measured.
data Named { piece: PieceNumber? }
Named is http.Query { null_is_none = false }

// What a weaver does to one block.
type Action = report(Length) | take_back

fn report(
  worker: Worker,
  request: Request,
  id: Str,
  number: Int,
  block: Int,
  named: Named,
  measurement: Measurement,
) -> Response {
  action = Action.report(measurement.measured_mm)
  database.write(request, worker.caller, (state, tx) => {
    access.check_is_worker(tx)
    http.json_of(200, change_block(edit state, tx, id, number, named.piece, block, action))
  })
}

// Undoes a report on a block that wasn't woven, as when a length was sent to the wrong strip.
fn take_back(
  worker: Worker,
  request: Request,
  id: Str,
  number: Int,
  block: Int,
  named: Named,
) -> Response {
  database.write(request, worker.caller, (state, tx) => {
    access.check_is_worker(tx)
    http.json_of(200, change_block(edit state, tx, id, number, named.piece, block, :take_back))
  })
}

// Whether the piece in the cloth is theirs, isn't in a plan, and is the one that they mean.
spec fn may_measure(state: State, user_id: Str, id: Str, number: Int, named: Int?) -> Bool {
  design = state.orders.row(id)?.design else return false
  if not (1 <= number <= design.strip_count()) { return false }
  piece = state.strips.row((id, number - 1)) else return false
  piece.weaver.id == user_id
    and state.plans.row(id) is none
    and (named == piece.number or (named is none and not piece.was_brought_back))
}

// No piece changes if the weaver named another, or if it was brought back and she didn't name it.
spec fn changes_only_if_meant(before: State, after: State, named: Int?) -> Bool {
  every key: StripKey {
    if before.strips.row(key) is some(was) and after.strips.row(key) != was {
      named == was.number or (named is none and not was.was_brought_back)
    }
  }
}

spec fn block_count(state: State, id: Str) -> Int { state.orders.row(id)?.design.rows.size else 0 }

fn change_block(
  edit state: State,
  tx: Tx,
  id: Str,
  number: Int,
  named: PieceNumber?,
  block: Int,
  action: Action,
) -> Sheet {
  // A report is accepted just for the next block or an earlier one, and taking back just for the
  // last that was measured.
  claim succeeds
    == (may_measure(old state, tx.user_id, id, number, named)
      and 1 <= block <= block_count(old state, id)
      and match action {
        :report(_) => block <= measured_of((old state).strips.row((id, number - 1))).size + 1
        :take_back => block == measured_of((old state).strips.row((id, number - 1))).size
      })

  claim changes_only_if_meant(old state, state, named)

  // That block gets its length, or loses it, and no other measurement changes.
  claim if succeeds {
    state.strips.differs_only_at((old state).strips, (id, number - 1))
  }

  claim if succeeds {
    was = measured_of((old state).strips.row((id, number - 1)))
    now = measured_of(state.strips.row((id, number - 1)))
    match action {
      :report(length) => every at: Int {
        now.get(at) == if at == block - 1 { some(length) } else { was.get(at) }
      }
      :take_back => now == was[..block - 1]
    }
  }

  // The weaver's new targets come from what was saved.
  claim if succeeds {
    state.orders.row(id) is some(order)
      and result == sheet(order.design, number - 1, state.strips.row((id, number - 1)))
  }

  Found { key, design, index } = find(state, id, number)
  if not (1 <= block <= design.rows.size) { fail error.not_found("There's no such block.") }
  var piece = piece_to_measure(state, tx, key, named)
  match action {
    :report(length) => if not piece.report(block - 1, length) {
      fail error.conflict("Report block {piece.measured.size + 1} first.", code: "block_skipped")
    }
    :take_back => if not piece.take_back(block - 1) {
      fail error.conflict("Only a strip's last measurement can be taken back.", code: "not_last")
    }
  }

  state.strips.put(key, piece)
  sheet(design, index, piece)
}

// The piece in the cloth, if the caller may change its measurements. One that was brought back has
// to be named, since its weaver may still be working on the try that it displaced.
fn piece_to_measure(state: State, tx: Tx, key: StripKey, named: PieceNumber?) -> Piece {
  piece = piece_to_change(state, key)
  access.check_is_weaver(tx, piece)
  is_meant = if named is some(number) { number == piece.number } else { not piece.was_brought_back }
  if not is_meant {
    fail error.conflict(
      "Piece {piece.number} is in the cloth. If you mean that one, add ?piece={piece.number}.",
      code: "wrong_piece",
    )
  }

  piece
}
