// The routes by which weavers claim strips, report their blocks and get targets for the rest.
import error
import format { Flat }
import json { Json }
import server/http { Request, Response }
import server/saved_state { Tx }
import server/verbs { Verbs }
import ./access { Master, Worker }
import ./design { can_weave, Design, Length }
import ./state { database, State, StripKey }
import ./piece { Piece, PieceNumber, Weaver }
import ./targets

pub fn add_routes(edit router: http.Router<Text>) {
  router.read("GET /orders/:id/strips", list)
  router.read("GET /orders/:id/strips/:number", show)
  router.write("POST /orders/:id/strips/:number/claim", claim_strip)
  router.write("DELETE /orders/:id/strips/:number/claim", release)
  router.write("POST /orders/:id/strips/:number/set-aside", set_aside)
  router.write("POST /orders/:id/strips/:number/bring-back", bring_back)
  router.write("PUT /orders/:id/strips/:number/blocks/:block", report)
  router.write("DELETE /orders/:id/strips/:number/blocks/:block", take_back)
}

type Status = unclaimed | weaving | woven

data Progress {
  number: Int,
  status: Status,
  piece: PieceNumber?,
  weaver: Text?,
  blocks_measured: Int,
  drift_mm: Int,
}

data SetAsidePiece { progress: Flat<Progress>, measured_mm: List<Length> }

// A block has either a measurement or a target.
data Block { number: Int, pattern: Text, measured_mm: Length?, target_mm: Length? }

// What a weaver works from.
data Sheet is Json { strip: Progress, blocks: List<Block> }

// `claimable` has the numbers of the strips that the caller could claim.
data StripsResponse is Json {
  strips: List<Progress>,
  claimable: List<Int>,
  set_aside: List<SetAsidePiece>,
}

spec fn measured_of(claimed: Piece?) -> [Length] { claimed?.measured else [] }

fn progress(design: Design, index: Size, claimed: Piece?) -> Progress {
  claim result.number == index + 1 and result.weaver == claimed?.weaver.name
  claim result.piece == claimed?.number
  claim result.blocks_measured == measured_of(claimed).size
  claim result.drift_mm == targets.drift_after(design, measured_of(claimed), [])
  claim (result.status is :unclaimed) == (claimed is none)
  claim (result.status is :woven) == (measured_of(claimed).size == design.rows.size)

  number = index + 1
  piece = claimed else return Progress {
    number,
    status: :unclaimed,
    piece: none,
    weaver: none,
    blocks_measured: 0,
    drift_mm: 0,
  }

  Progress {
    number,
    status: if piece.is_woven(design) { :woven } else { :weaving },
    piece: piece.number,
    weaver: piece.weaver.name,
    blocks_measured: piece.measured.size,
    drift_mm: targets.drift(design, piece.measured),
  }
}

// How far out of line a strip would be after these blocks, if its weaver kept to the sheet.
spec fn drift_over(design: Design, blocks: [Block]) -> Int {
  blocks.sum(block => block.measured_mm else block.target_mm else 0)
    - design.rows.first_items(blocks.size).sum(row => row.length_mm.ideal)
}

fn sheet(design: Design, index: Size, claimed: Piece?) -> Sheet {
  claim result.strip == progress(design, index, claimed)

  // It has the master's patterns in order, with what was measured, and a target for all the rest.
  claim result.blocks.size == design.rows.size
  claim every at, block in result.blocks {
    block.number == at + 1
      and block.pattern == design.rows[at].patterns[index]
      and block.measured_mm == measured_of(claimed).get(at)
      and (block.target_mm is none) == (block.measured_mm is not none)
  }

  // A target is the length in the master's range that best takes up the drift before it.
  claim every at, block in result.blocks {
    allowed = design.rows[at].length_mm
    if block.target_mm is some(target) {
      allowed.min <= target <= allowed.max
        and targets.is_closest(target, allowed, drift_over(design, result.blocks[..at]))
    }
  }

  // Following it never takes the strip further out of line.
  claim every at, block in result.blocks {
    if block.target_mm is not none {
      drift_over(design, result.blocks[..at + 1]).abs()
        <= drift_over(design, result.blocks[..at]).abs()
    }
  }

  measured: List<Length> = claimed?.measured else []
  remaining = targets.remaining(design, measured)
  blocks = List.filled_by(design.rows.size, block => Block {
    number: block + 1,
    pattern: design.rows[block].patterns[index],
    measured_mm: measured.get(block),
    target_mm: remaining.get(block - measured.size),
  })

  prove every done in 0..=remaining.size {
    drift_over(design, blocks[..measured.size + done])
      == targets.drift_after(design, measured, remaining[..done])
  }

  Sheet { strip: progress(design, index, claimed), blocks }
}

// The strip that a path names, whether or not anyone has claimed it.
data Found { key: StripKey, design: Design, index: Size }

fn find(state: State, order_id: Str, number: Int) -> Found {
  design = error.found(state.orders.get(order_id)).design
  if not (1 <= number <= design.strip_count()) { fail error.not_found("There's no such strip.") }
  Found { key: (order_id, number - 1), design, index: number - 1 }
}

fn check_has_block(design: Design, block: Int) {
  if not (1 <= block <= design.rows.size) { fail error.not_found("There's no such block.") }
}

fn list(worker: Worker, request: Request, id: Str) -> StripsResponse {
  database.read(request, state => {
    design = error.found(state.orders.get(id)).design
    known = state.skills_of(worker.caller.id).patterns
    var response = StripsResponse { strips: [], claimable: [], set_aside: [] }
    for index in 0..design.strip_count() {
      claimed = state.strips.get((id, index))
      response.strips.push(progress(design, index, claimed))
      is_free = claimed is none and not state.is_closed(id)
      if is_free and can_weave(known, design, index) { response.claimable.push(index + 1) }
      for piece in state.set_aside_for((id, index)) {
        response.set_aside.push(SetAsidePiece {
          progress: Flat(progress(design, index, piece)),
          measured_mm: piece.measured,
        })
      }
    }

    response
  })
}

fn show(_: Worker, request: Request, id: Str, number: Int) -> Sheet {
  database.read(request, state => {
    Found { key, design, index } = find(state, id, number)
    sheet(design, index, state.strips.get(key))
  })
}

fn claim_strip(worker: Worker, request: Request, id: Str, number: Int) -> Response {
  database.write(request, worker.caller, (state, tx) => {
    access.check_is_worker(tx)
    Found { key, design, index } = find(state, id, number)
    if state.is_closed(id) { fail error.conflict("That order is closed.", code: "closed") }
    state.check_not_issued(id)
    if state.strips.has(key) {
      fail error.conflict("That strip is already claimed.", code: "already_claimed")
    }

    if not can_weave(state.skills_of(tx.user_id).patterns, design, index) {
      fail error.forbidden("That strip has a pattern that you don't know.", code: "unknown_pattern")
    }

    member = tx.members.get(tx.user_id) else panic("a worker is a member")
    weaver = Weaver { id: tx.user_id, name: member.name }
    piece = Piece { weaver, number: state.next_piece_number(key) }
    state.strips.insert(key, piece)
    http.json_of(201, sheet(design, index, piece))
  })
}

fn piece_to_change(state: State, key: StripKey) -> Piece {
  state.check_not_issued(key.0)
  state.strips.get(key)
    else fail error.conflict("Nobody has claimed that strip.", code: "unclaimed")
}

// The piece in the cloth, if the caller may change its measurements. One that was brought back has
// to be named, since its weaver may still be working on the try that it displaced.
fn piece_to_measure(state: State, tx: Tx, key: StripKey, named: PieceNumber?) -> Piece {
  piece = piece_to_change(state, key)
  access.check_is_weaver(tx, piece)
  is_meant = if named is some(number) { number == piece.number } else { not piece.was_brought_back }
  if not is_meant {
    fail error.conflict(
      "Piece {piece.number} is in the cloth. If you mean that one, add ?piece={piece.number}.",
      code: "wrong_piece",
    )
  }

  piece
}

data Measurement is Json { measured_mm: Length }

// Which piece a weaver says that she measured.
data Named { piece: PieceNumber? }
Named is http.Query { null_is_none = false }

fn report(
  worker: Worker,
  request: Request,
  id: Str,
  number: Int,
  block: Int,
  named: Named,
  measurement: Measurement,
) -> Response {
  database.write(request, worker.caller, (state, tx) => {
    access.check_is_worker(tx)
    length = measurement.measured_mm
    http.json_of(200, report_block(edit state, tx, id, number, named.piece, block, length))
  })
}

// Whether the strip is theirs, isn't in a plan, and is the piece that they mean.
spec fn may_measure(state: State, user_id: Str, id: Str, number: Int, named: Int?) -> Bool {
  design = state.orders.row(id)?.design else return false
  if not (1 <= number <= design.strip_count()) { return false }
  piece = state.strips.row((id, number - 1)) else return false
  piece.weaver.id == user_id
    and state.plans.row(id) is none
    and (named == piece.number or (named is none and not piece.was_brought_back))
}

// No piece changes if the weaver named another, or if it was brought back and she didn't name it.
spec fn changes_only_if_meant(before: State, after: State, named: Int?) -> Bool {
  every key: StripKey {
    if before.strips.row(key) is some(was) and after.strips.row(key) != was {
      named == was.number or (named is none and not was.was_brought_back)
    }
  }
}

spec fn block_count(state: State, id: Str) -> Int { state.orders.row(id)?.design.rows.size else 0 }

fn report_block(
  edit state: State,
  tx: Tx,
  id: Str,
  number: Int,
  named: PieceNumber?,
  block: Int,
  length: Length,
) -> Sheet {
  // It accepts just the next block or an earlier one.
  claim succeeds
    == (may_measure(old state, tx.user_id, id, number, named)
      and 1 <= block <= block_count(old state, id)
      and block <= measured_of((old state).strips.row((id, number - 1))).size + 1)

  claim changes_only_if_meant(old state, state, named)

  // It saves that length for that block, and changes no other measurement.
  claim if succeeds {
    state.strips.differs_only_at((old state).strips, (id, number - 1))
  }

  claim if succeeds {
    was = measured_of((old state).strips.row((id, number - 1)))
    now = measured_of(state.strips.row((id, number - 1)))
    every at: Int {
      now.get(at) == if at == block - 1 { some(length) } else { was.get(at) }
    }
  }

  // The weaver's new targets come from what was saved.
  claim if succeeds {
    state.orders.row(id) is some(order)
      and result == sheet(order.design, number - 1, state.strips.row((id, number - 1)))
  }

  Found { key, design, index } = find(state, id, number)
  check_has_block(design, block)
  var piece = piece_to_measure(state, tx, key, named)
  if not piece.report(block - 1, length) {
    fail error.conflict("Report block {piece.measured.size + 1} first.", code: "block_skipped")
  }

  state.strips.put(key, piece)
  sheet(design, index, piece)
}

// Undoes a report on a block that wasn't woven, as when a length was sent to the wrong strip.
fn take_back(
  worker: Worker,
  request: Request,
  id: Str,
  number: Int,
  block: Int,
  named: Named,
) -> Response {
  database.write(request, worker.caller, (state, tx) => {
    access.check_is_worker(tx)
    http.json_of(200, take_back_block(edit state, tx, id, number, named.piece, block))
  })
}

fn take_back_block(
  edit state: State,
  tx: Tx,
  id: Str,
  number: Int,
  named: PieceNumber?,
  block: Int,
) -> Sheet {
  // It accepts just the last block that was measured.
  claim succeeds
    == (may_measure(old state, tx.user_id, id, number, named)
      and 1 <= block <= block_count(old state, id)
      and block == measured_of((old state).strips.row((id, number - 1))).size)

  claim changes_only_if_meant(old state, state, named)

  // That measurement goes, and all the others stay.
  claim if succeeds {
    key = (id, number - 1)
    state.strips.differs_only_at((old state).strips, key)
      and measured_of(state.strips.row(key))
        == measured_of((old state).strips.row(key))[..block - 1]
  }

  claim if succeeds {
    state.orders.row(id) is some(order)
      and result == sheet(order.design, number - 1, state.strips.row((id, number - 1)))
  }

  Found { key, design, index } = find(state, id, number)
  check_has_block(design, block)
  var piece = piece_to_measure(state, tx, key, named)
  if block != piece.measured.size {
    fail error.conflict("Only a strip's last measurement can be taken back.", code: "not_last")
  }

  piece.measured.truncate(block - 1)
  state.strips.put(key, piece)
  sheet(design, index, piece)
}

// Gives back a strip that hasn't been begun.
fn release(worker: Worker, request: Request, id: Str, number: Int) -> Response {
  database.write(request, worker.caller, (state, tx) => {
    access.check_is_worker(tx)
    key = find(state, id, number).key
    piece = piece_to_change(state, key)
    if not access.is_master(tx) { access.check_is_weaver(tx, piece) }
    if not piece.measured.is_empty() {
      fail error.conflict("That strip is begun, so the master has to set it aside.", code: "begun")
    }

    state.strips.remove(key)
    http.empty(204)
  })
}

// Frees a strip to be woven afresh, as when it's spoiled or its weaver has left. What was woven
// stays on record under its weaver's name.
fn set_aside(master: Master, request: Request, id: Str, number: Int) -> Response {
  database.write(request, master, (state, tx) => {
    access.check_is_master(tx)
    key = find(state, id, number).key
    piece = piece_to_change(state, key)
    state.set_aside.put(key, state.set_aside_for(key) + [piece])
    state.strips.remove(key)
    http.empty(204)
  })
}

data ChosenPiece is Json { piece: PieceNumber }

// Puts a piece that was set aside back in the cloth. Any strip that was there is set aside in turn,
// so that no work is lost.
fn bring_back(
  master: Master,
  request: Request,
  id: Str,
  number: Int,
  chosen: ChosenPiece,
) -> Response {
  database.write(request, master, (state, tx) => {
    access.check_is_master(tx)
    bring_back_piece(edit state, id, number, chosen.piece)
    http.empty(204)
  })
}

spec fn pieces_at(state: State, key: StripKey) -> [Piece] { state.set_aside.row(key) else [] }

spec fn in_cloth_at(state: State, key: StripKey) -> [Piece] {
  if state.strips.row(key) is some(piece) { [piece] } else { [] }
}

// Whether that strip has such a piece set aside, and isn't in a plan.
spec fn may_bring_back(state: State, id: Str, number: Int, piece_number: Int) -> Bool {
  design = state.orders.row(id)?.design else return false
  1 <= number <= design.strip_count()
    and state.strips.row((id, number - 1))?.number != piece_number
    and pieces_at(state, (id, number - 1)).any(other => other.number == piece_number)
    and state.plans.row(id) is none
}

// How many pieces with this one's number, weaver and lengths a strip has, in the cloth or set
// aside.
spec fn copies_at(state: State, key: StripKey, piece: Piece) -> Int {
  (pieces_at(state, key) + in_cloth_at(state, key)).count(other => {
    other.number == piece.number
      and other.weaver == piece.weaver
      and other.measured == piece.measured
  })
}

fn bring_back_piece(edit state: State, id: Str, number: Int, piece_number: PieceNumber) {
  claim succeeds == may_bring_back(old state, id, number, piece_number)

  // Asking again can't undo it.
  claim if succeeds { not may_bring_back(state, id, number, piece_number) }

  // The piece with that number is the strip again, and whatever was there follows the other pieces.
  claim if succeeds {
    (key, was) = ((id, number - 1), pieces_at(old state, (id, number - 1)))
    any at, chosen in was {
      chosen.number == piece_number
        and state.strips.row(key) == Piece { ..chosen, was_brought_back: true }
        and pieces_at(state, key) == was[..at] + was[at + 1..] + in_cloth_at(old state, key)
    }
  }

  // Nobody's work is lost, altered, doubled or moved to another strip.
  claim every key: StripKey {
    every piece: Piece {
      copies_at(state, key, piece) == copies_at(old state, key, piece)
    }
  }

  claim if succeeds {
    state.strips.differs_only_at((old state).strips, (id, number - 1))
      and state.set_aside.differs_only_at((old state).set_aside, (id, number - 1))
  }

  Found { key, design, .. } = find(state, id, number)
  if state.strips.get(key)?.number == piece_number {
    fail error.conflict("Piece {piece_number} is already in the cloth.", code: "in_cloth")
  }

  var pieces = state.set_aside_for(key)
  position = pieces.find_where(other => other.number == piece_number)
    else fail error.not_found("There's no such piece.")
  state.check_not_issued(id)
  piece = pieces.remove(position).brought_back()
  if piece.measured.size > design.rows.size {
    panic("a piece fitted its design when it was set aside")
  }

  if state.strips.get(key) is some(displaced) { pieces.push(displaced) }
  state.set_aside.put(key, pieces)
  state.strips.put(key, piece)
}
