// The routes that give the sewer a plan.
import error
import json { Json }
import server/http { Request }
import server/verbs { Verbs }
import ./access { Worker }
import ./design { Design }
import ./plan { Place, Plan, Seam }
import ./state { database, State }
import ./strip { Strip }

pub fn add_routes(edit router: http.Router<Text>) { router.read("GET /orders/:id/plan", show) }

data PlanResponse is Json { doubtful_seams: Int, places: List<Place>, seams: List<Seam> }

fn describe(sewing_plan: Plan) -> PlanResponse {
  Plan { places, seams } = sewing_plan
  doubtful_seams = seams.count(seam => seam.fit.verdict is :doubtful)
  PlanResponse { doubtful_seams, places, seams }
}

// All that a plan depends on.
data WovenOrder { design: Design, strips: List<Strip> }

fn woven_order(state: State, id: Str) -> WovenOrder {
  design = error.found(state.orders.get(id)).design
  var strips = List<Strip>()
  for index in 0..design.strip_count() {
    match state.strips.get((id, index)) {
      some(strip) if strip.is_woven(design) => strips.push(strip)
      else => fail error.conflict("Strip {index + 1} isn't woven yet.", code: "not_woven")
    }
  }

  WovenOrder { design, strips }
}

fn show(_: Worker, request: Request, id: Str) -> PlanResponse {
  database.read(request, state => {
    woven = woven_order(state, id)
    describe(plan.make(woven.design, woven.strips))
  })
}
