// The routes that show how far each strip has come, and give a weaver her targets for the rest.
import error
import format { Flat }
import json { Json }
import server/http { Request }
import server/verbs { Verbs }
import ../access { Worker }
import ../design { can_weave, Design, Length }
import ../piece { Piece, PieceNumber }
import ../state { database }
import ../targets
import ./lookup { find, Found }

pub fn add_routes(edit router: http.Router<Text>) {
  router.read("GET /orders/:id/strips", list)
  router.read("GET /orders/:id/strips/:number", show)
}

internal type Status = unclaimed | weaving | woven

internal data Progress {
  number: Int,
  status: Status,
  piece: PieceNumber?,
  weaver: Text?,
  blocks_measured: Int,
  drift_mm: Int,
}

data SetAsidePiece { progress: Flat<Progress>, measured_mm: List<Length> }

// A block has either a measurement or a target.
internal data Block { number: Int, pattern: Text, measured_mm: Length?, target_mm: Length? }

// What a weaver works from.
internal data Sheet is Json { strip: Progress, blocks: List<Block> }

// `claimable` has the numbers of the strips that the caller could claim.
data StripsResponse is Json {
  strips: List<Progress>,
  claimable: List<Int>,
  set_aside: List<SetAsidePiece>,
}

internal spec fn measured_of(claimed: Piece?) -> [Length] { claimed?.measured else [] }

fn progress(design: Design, index: Size, claimed: Piece?) -> Progress {
  claim result.number == index + 1 and result.weaver == claimed?.weaver.name
  claim result.piece == claimed?.number
  claim result.blocks_measured == measured_of(claimed).size
  claim result.drift_mm == targets.drift_after(design, measured_of(claimed), [])
  claim (result.status is :unclaimed) == (claimed is none)
  claim (result.status is :woven) == (measured_of(claimed).size == design.rows.size)

  number = index + 1
  piece = claimed else return Progress {
    number,
    status: :unclaimed,
    piece: none,
    weaver: none,
    blocks_measured: 0,
    drift_mm: 0,
  }

  Progress {
    number,
    status: if piece.is_woven(design) { :woven } else { :weaving },
    piece: piece.number,
    weaver: piece.weaver.name,
    blocks_measured: piece.measured.size,
    drift_mm: targets.drift(design, piece.measured),
  }
}

// How far out of line a strip would be after these blocks, if its weaver kept to the sheet.
spec fn drift_over(design: Design, blocks: [Block]) -> Int {
  blocks.sum(block => block.measured_mm else block.target_mm else 0)
    - design.rows.first_items(blocks.size).sum(row => row.length_mm.ideal)
}

internal fn sheet(design: Design, index: Size, claimed: Piece?) -> Sheet {
  claim result.strip == progress(design, index, claimed)

  // It has the master's patterns in order, with what was measured, and a target for all the rest.
  claim result.blocks.size == design.rows.size
  claim every at, block in result.blocks {
    block.number == at + 1
      and block.pattern == design.rows[at].patterns[index]
      and block.measured_mm == measured_of(claimed).get(at)
      and (block.target_mm is none) == (block.measured_mm is not none)
  }

  // A target is the length in the master's range that best takes up the drift before it.
  claim every at, block in result.blocks {
    allowed = design.rows[at].length_mm
    if block.target_mm is some(target) {
      allowed.min <= target <= allowed.max
        and targets.is_closest(target, allowed, drift_over(design, result.blocks[..at]))
    }
  }

  // Following it never takes the strip further out of line.
  claim every at, block in result.blocks {
    if block.target_mm is not none {
      drift_over(design, result.blocks[..at + 1]).abs()
        <= drift_over(design, result.blocks[..at]).abs()
    }
  }

  measured: List<Length> = claimed?.measured else []
  remaining = targets.remaining(design, measured)
  blocks = List.filled_by(design.rows.size, block => Block {
    number: block + 1,
    pattern: design.rows[block].patterns[index],
    measured_mm: measured.get(block),
    target_mm: remaining.get(block - measured.size),
  })

  prove every done in 0..=remaining.size {
    drift_over(design, blocks[..measured.size + done])
      == targets.drift_after(design, measured, remaining[..done])
  }

  Sheet { strip: progress(design, index, claimed), blocks }
}

fn list(worker: Worker, request: Request, id: Str) -> StripsResponse {
  database.read(request, state => {
    design = error.found(state.orders.get(id)).design
    known = state.skills_of(worker.caller.id).patterns
    var response = StripsResponse { strips: [], claimable: [], set_aside: [] }
    for index in 0..design.strip_count() {
      claimed = state.strips.get((id, index))
      response.strips.push(progress(design, index, claimed))
      is_free = claimed is none and not state.is_closed(id)
      if is_free and can_weave(known, design, index) { response.claimable.push(index + 1) }
      for piece in state.set_aside_for((id, index)) {
        response.set_aside.push(SetAsidePiece {
          progress: Flat(progress(design, index, piece)),
          measured_mm: piece.measured,
        })
      }
    }

    response
  })
}

fn show(_: Worker, request: Request, id: Str, number: Int) -> Sheet {
  database.read(request, state => {
    Found { key, design, index } = find(state, id, number)
    sheet(design, index, state.strips.get(key))
  })
}
