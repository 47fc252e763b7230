// The routes by which weavers claim strips, report their blocks and get targets for the rest.
import error
import json { Json }
import server/http { Request, Response }
import server/verbs { Verbs }
import ./access { Master, Worker }
import ./design { Design, Length, Row }
import ./state { database, State, StripKey }
import ./strip { can_weave, Strip, Weaver }
import ./targets

pub fn add_routes(edit router: http.Router<Text>) {
  router.read("GET /orders/:id/strips", list)
  router.read("GET /orders/:id/strips/:number", show)
  router.write("POST /orders/:id/strips/:number/claim", claim_strip)
  router.write("DELETE /orders/:id/strips/:number/claim", release)
  router.write("POST /orders/:id/strips/:number/set-aside", set_aside)
  router.write("PUT /orders/:id/strips/:number/blocks/:block", report)
}

type Status = unclaimed | weaving | woven

data Progress { number: Int, status: Status, weaver: Text?, blocks_measured: Int, drift_mm: Int }

// A block has either a measurement or a target.
data Block { number: Int, pattern: Text, measured_mm: Length?, target_mm: Length? }

// What a weaver works from.
data Sheet is Json { strip: Progress, blocks: List<Block> }

// `claimable` has the numbers of the strips that the caller could claim.
data StripsResponse is Json {
  strips: List<Progress>,
  claimable: List<Int>,
  set_aside: List<Progress>,
}

fn progress(design: Design, index: Size, claimed: Strip?) -> Progress {
  number = index + 1
  strip = claimed else return Progress {
    number,
    status: :unclaimed,
    weaver: none,
    blocks_measured: 0,
    drift_mm: 0,
  }

  Progress {
    number,
    status: if strip.is_woven(design) { :woven } else { :weaving },
    weaver: strip.weaver.name,
    blocks_measured: strip.measured.size,
    drift_mm: targets.drift(design, strip.measured),
  }
}

fn sheet(design: Design, index: Size, claimed: Strip?) -> Sheet {
  claim result.blocks.size == design.rows.size
  claim every at, block in result.blocks {
    Row { length_mm, patterns } = design.rows[at]
    block.pattern == patterns[index]
      and if block.target_mm is some(target) { length_mm.min <= target <= length_mm.max }
  }

  measured: List<Length> = claimed?.measured else []
  remaining = targets.remaining(design, measured)
  blocks = List.filled_by(design.rows.size, block => Block {
    number: block + 1,
    pattern: design.rows[block].patterns[index],
    measured_mm: measured.get(block),
    target_mm: remaining.get(block - measured.size),
  })

  Sheet { strip: progress(design, index, claimed), blocks }
}

// The strip that a path names, whether or not anyone has claimed it.
data Found { key: StripKey, design: Design, index: Size }

fn find(state: State, order_id: Str, number: Int) -> Found {
  design = error.found(state.orders.get(order_id)).design
  if not (1 <= number <= design.strip_count()) { fail error.not_found("There's no such strip.") }
  Found { key: (order_id, number - 1), design, index: number - 1 }
}

fn list(worker: Worker, request: Request, id: Str) -> StripsResponse {
  database.read(request, state => {
    design = error.found(state.orders.get(id)).design
    known = state.skills_of(worker.caller.id).patterns
    var response = StripsResponse { strips: [], claimable: [], set_aside: [] }
    for index in 0..design.strip_count() {
      claimed = state.strips.get((id, index))
      response.strips.push(progress(design, index, claimed))
      if claimed is none and can_weave(known, design, index) { response.claimable.push(index + 1) }
      for piece in state.set_aside_for((id, index)) {
        response.set_aside.push(progress(design, index, piece))
      }
    }

    response
  })
}

fn show(_: Worker, request: Request, id: Str, number: Int) -> Sheet {
  database.read(request, state => {
    Found { key, design, index } = find(state, id, number)
    sheet(design, index, state.strips.get(key))
  })
}

fn claim_strip(worker: Worker, request: Request, id: Str, number: Int) -> Response {
  database.write(request, worker.caller, (state, tx) => {
    Found { key, design, index } = find(state, id, number)
    state.check_not_issued(id)
    if state.strips.has(key) {
      fail error.conflict("That strip is already claimed.", code: "already_claimed")
    }

    if not can_weave(state.skills_of(tx.user_id).patterns, design, index) {
      fail error.forbidden("That strip has a pattern that you don't know.", code: "unknown_pattern")
    }

    member = tx.members.get(tx.user_id) else panic("a worker is a member")
    strip = Strip { weaver: Weaver { id: tx.user_id, name: member.name } }
    state.strips.insert(key, strip)
    http.json_of(201, sheet(design, index, strip))
  })
}

fn strip_to_change(state: State, key: StripKey) -> Strip {
  state.check_not_issued(key.0)
  state.strips.get(key)
    else fail error.conflict("Nobody has claimed that strip.", code: "unclaimed")
}

data Measurement is Json { measured_mm: Length }

fn report(
  worker: Worker,
  request: Request,
  id: Str,
  number: Int,
  block: Int,
  measurement: Measurement,
) -> Response {
  database.write(request, worker.caller, (state, tx) => {
    Found { key, design, index } = find(state, id, number)
    if not (1 <= block <= design.rows.size) { fail error.not_found("There's no such block.") }
    var strip = strip_to_change(state, key)
    access.check_is_weaver(tx, strip)
    if not strip.record(block - 1, measurement.measured_mm) {
      fail error.conflict("Report block {strip.measured.size + 1} first.", code: "block_skipped")
    }

    state.strips.put(key, strip)
    http.json_of(200, sheet(design, index, strip))
  })
}

// Gives back a strip that hasn't been begun.
fn release(worker: Worker, request: Request, id: Str, number: Int) -> Response {
  database.write(request, worker.caller, (state, tx) => {
    key = find(state, id, number).key
    strip = strip_to_change(state, key)
    if not access.is_master(tx) { access.check_is_weaver(tx, strip) }
    if not strip.measured.is_empty() {
      fail error.conflict("That strip is begun, so the master has to set it aside.", code: "begun")
    }

    state.strips.remove(key)
    http.empty(204)
  })
}

// Frees a strip to be woven afresh, as when it's spoiled or its weaver has left. What was woven
// stays on record under its weaver's name.
fn set_aside(master: Master, request: Request, id: Str, number: Int) -> Response {
  database.write(request, master, (state, _) => {
    key = find(state, id, number).key
    strip = strip_to_change(state, key)
    state.set_aside.put(key, state.set_aside_for(key) + [strip])
    state.strips.remove(key)
    http.empty(204)
  })
}
