// The routes that give the sewer a plan. It's a draft, which follows the measurements, until the
// master issues it.
import error
import json { Json }
import server/http { Request, Response }
import server/verbs { Verbs }
import ./access { Master, Worker }
import ./design { Design, Stagger }
import ./plan { Draft, Place, Plan, Seam }
import ./reweave
import ./state { database, State }
import ./piece { Piece }

pub fn add_routes(edit router: http.Router<Text>) {
  router.read("GET /orders/:id/plan", show)
  router.write("POST /orders/:id/plan", issue)
  router.write("DELETE /orders/:id/plan", withdraw)
}

type Status = draft | issued

data PlanResponse is Json {
  status: Status,
  stagger_mm: Stagger,
  doubtful_seams: Int,
  places: List<Place>,
  seams: List<Seam>,
  reweave: List<Int>,
}

fn describe(sewing_plan: Plan, woven: WovenOrder, status: Status) -> PlanResponse {
  claim result.status == status and result.stagger_mm == woven.stagger
  claim result.places == sewing_plan.places and result.seams == sewing_plan.seams
  claim result.doubtful_seams == result.seams.count(seam => seam.fit.verdict is not :approved)
  claim result.reweave == reweave.advise(woven.design, woven.pieces, result.seams)

  Plan { places, seams } = sewing_plan
  PlanResponse {
    status,
    stagger_mm: woven.stagger,
    doubtful_seams: sewing_plan.doubtful_seams(),
    places,
    seams,
    reweave: reweave.advise(woven.design, woven.pieces, seams),
  }
}

// All that a plan depends on.
data WovenOrder { design: Design, pieces: List<Piece>, stagger: Stagger }

fn woven_order(state: State, id: Str) -> WovenOrder {
  design = error.found(state.orders.get(id)).design
  pieces = state.pieces_in_cloth(id, design)
  ready = pieces.find_where(piece => not piece.is_woven(design)) else pieces.size
  if ready < design.strip_count() {
    fail error.conflict("Strip {ready + 1} isn't woven yet.", code: "not_woven")
  }

  WovenOrder { design, pieces, stagger: state.stagger_of(id) }
}

fn show(_: Worker, request: Request, id: Str) -> PlanResponse {
  database.read(request, state => {
    // None of this can change while a plan is issued, so it's what that plan was made from.
    woven = woven_order(state, id)
    if state.plans.get(id) is some(issued) { return describe(issued, woven, :issued) }
    describe(plan.make(woven.design, woven.pieces, woven.stagger), woven, :draft)
  })
}

fn issue(master: Master, request: Request, id: Str) -> Response {
  // The search is done first, since every other writer waits for a change.
  woven = database.read(request, state => woven_order(state, id))
  draft = request.compute(() => Draft(woven.design, woven.pieces, woven.stagger))
  database.write(request, master, (state, tx) => {
    access.check_is_master(tx)
    state.check_not_issued(id)
    now = woven_order(state, id)
    made = draft.plan_for(now.design, now.pieces, now.stagger) else fail error.conflict(
      "A strip or the stagger has just changed. Look at the draft again.",
      code: "changed",
    )
    state.plans.insert(id, made)
    http.json_of(201, describe(made, now, :issued))
  })
}

// Lets the strips and the stagger change again, as when a doubtful seam needs a strip woven afresh.
fn withdraw(master: Master, request: Request, id: Str) -> Response {
  database.write(request, master, (state, tx) => {
    access.check_is_master(tx)
    if not state.plans.has(id) {
      fail error.not_found("No plan has been issued for that order.")
    }

    state.plans.remove(id)
    http.empty(204)
  })
}
