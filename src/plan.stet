// The sewer's plan: which strip goes where, how far it's shifted, who wove it, and which seams are
// doubtful.
part proofs/plan

import json { Json }
import ./arrangement { Arrangement }
import ./design { Design, Stagger, Tolerance }
import ./estimate { Estimator }
import ./seams { Fit }
import ./search
import ./sliding { cost_in, doubtful_in, is_allowed, is_best }
import ./piece { Piece, PieceNumber, Weaver }

// `strip` is the number that it was woven under, and `piece` says which try at it to sew. Its
// starting end lies `shift_mm` further along. Plans that were saved before there were shifts read
// as level.
pub data Place { strip: Int, weaver: Weaver, shift_mm: Int = 0, piece: PieceNumber = 1 }

pub data Seam { left_strip: Int, right_strip: Int, fit: Fit }

// Both lists go from left to right.
pub data Plan { places: List<Place>, seams: List<Seam> }
pub Plan is Json

pub fn Plan.doubtful_seams(self) -> Size { @seams.count(seam => seam.fit.verdict is :doubtful) }

// Whether it's safe to sew these strips by this plan. It needn't have them in the best order, or
// with the best shifts.
pub fn Plan.is_true_to(self, design: Design, woven: [Piece], stagger: Stagger) -> Bool {
  is_finished(design, woven)
    and @uses_each_once(woven.size)
    and @keeps_to(design, woven)
    and @slides_within(stagger, design.tolerance_mm)
    and @marks_seams(woven, design.tolerance_mm)
}

fn is_finished(design: Design, woven: [Piece]) -> Bool {
  woven.size == design.strip_count() and woven.all(piece => piece.is_woven(design))
}

fn Plan.uses_each_once(self, strips: Size) -> Bool {
  @places.size == strips
    and every index in 0..strips { @places.count(place => place.strip == index + 1) == 1 }
}

fn Plan.keeps_to(self, design: Design, woven: [Piece]) -> Bool {
  every at, place in @places {
    woven.get(place.strip - 1)?.weaver == place.weaver
      and woven[place.strip - 1].number == place.piece
      and design.sequence(place.strip - 1) == design.sequence(at)
  }
}

fn Plan.slide_at(self, seam: Size) -> Int { @places[seam + 1].shift_mm - @places[seam].shift_mm }

fn Plan.slides_within(self, stagger: Stagger, tolerance: Tolerance) -> Bool {
  @places.all(place => 0 <= place.shift_mm <= stagger)
    and every at in 0..@places.size - 1 { @slide_at(at).abs() <= tolerance }
}

fn Plan.marks_seams(self, woven: [Piece], tolerance: Tolerance) -> Bool {
  @seams.size == @places.size - 1 and every at, seam in @seams {
    (left, right) = (@places[at].strip, @places[at + 1].strip)
    seam.left_strip == left
      and seam.right_strip == right
      and seam.fit
        == seams.fit(woven[left - 1].measured, woven[right - 1].measured, tolerance, @slide_at(at))
  }
}

// `is_true_to` never says no. A type's claim can't call it directly, since it may panic.
spec fn is_true(plan: Plan, design: Design, woven: [Piece], stagger: Stagger) -> Bool {
  if plan.is_true_to(design, woven, stagger) returns passes { passes }
}

// A plan with all that it depends on, so that it can be made first and issued afterward.
pub type Draft { design: Design, woven: List<Piece>, stagger: Stagger, plan: Plan }
  claim is_true(@plan, @design, @woven, @stagger)

pub fn Draft.new(design: Design, woven: [Piece], stagger: Stagger) -> Draft {
  plan = make(design, woven, stagger)
  prove plan.uses_each_once(woven.size)
  Draft { design, woven, stagger, plan }
}

// Returns none if the draft was made for anything else, as when a strip has since been corrected.
pub fn Draft.plan_for(self, design: Design, woven: [Piece], stagger: Stagger) -> Plan? {
  claim (result is not none) == (design == @design and woven == @woven and stagger == @stagger)
  claim if result is some(plan) { is_true(plan, design, woven, stagger) }

  if design == @design and woven == @woven and stagger == @stagger { @plan } else { none }
}

spec fn cloth_of(plan: Plan, woven: [Piece]) -> [Piece] {
  require every place in plan.places { 1 <= place.strip <= woven.size }
  claim result.size == plan.places.size

  plan.places.map(place => woven[place.strip - 1])
}

spec fn shifts_of(plan: Plan) -> [Int] { plan.places.map(place => place.shift_mm) }

// However its strips are shifted, this cloth has at least that many doubtful seams.
spec fn has_at_least(cloth: [Piece], doubtful: Int, tolerance: Int, stagger: Int) -> Bool {
  every shifts: [Int] {
    if is_allowed(shifts, cloth.size, tolerance, stagger) {
      doubtful <= doubtful_in(cloth, shifts, tolerance)
    }
  }
}

// No strip moves, unless that's better than the design's own order with any shifts.
spec fn moves_only_to_gain(plan: Plan, woven: [Piece], tolerance: Int, stagger: Int) -> Bool {
  if any at, place in plan.places { place.strip != at + 1 } {
    every shifts: [Int] {
      if is_allowed(shifts, woven.size, tolerance, stagger) {
        cost_in(cloth_of(plan, woven), shifts_of(plan), tolerance)
          < cost_in(woven, shifts, tolerance)
      }
    }
  }
}

// A stagger either saves a doubtful seam, or changes nothing.
pub proof fn stagger_never_hurts(design: Design, woven: [Piece], stagger: Stagger) {
  require woven.size == design.strip_count() and woven.all(piece => piece.is_woven(design))
  claim if make(design, woven, stagger) returns plan {
    if make(design, woven, 0) returns level {
      plan == level or plan.doubtful_seams() < level.doubtful_seams()
    }
  }
}

// `woven` has a finished piece for each of the design's strips.
pub fn make(design: Design, woven: [Piece], stagger: Stagger) -> Plan {
  require woven.size == design.strip_count() and woven.all(piece => piece.is_woven(design))

  // Each strip is used once.
  claim result.places.size == woven.size
  claim every index in 0..woven.size { result.places.count(place => place.strip == index + 1) == 1 }

  // It's credited to its weaver, and has the patterns that the master drew for its place.
  claim every at, place in result.places {
    place.weaver == woven[place.strip - 1].weaver
      and design.sequence(place.strip - 1) == design.sequence(at)
  }

  // The plan names the piece whose measurements it judged.
  claim every place in result.places { place.piece == woven[place.strip - 1].number }

  // Each pair of neighbours has a seam, which is approved just if all of its boundaries match.
  claim result.seams.size == woven.size - 1
  claim every at, seam in result.seams {
    (left, right) = (woven[seam.left_strip - 1], woven[seam.right_strip - 1])
    seam.left_strip == result.places[at].strip
      and seam.right_strip == result.places[at + 1].strip
      and (seam.fit.verdict is :approved) == seams.lines_up(
        left.measured,
        right.measured,
        design.tolerance_mm,
        result.places[at + 1].shift_mm - result.places[at].shift_mm,
      )
  }

  // Its marks are just what `seams.fit` gives for those two strips.
  claim result.marks_seams(woven, design.tolerance_mm)

  // No strip is shifted beyond the stagger, and no step exceeds the tolerance.
  claim result.slides_within(stagger, design.tolerance_mm)

  // The shifts are exactly the best for this order of strips.
  claim is_best(shifts_of(result), cloth_of(result, woven), design.tolerance_mm, stagger)

  // The order is no worse than the design's own, and no strip moves unless it's better.
  claim has_at_least(woven, result.doubtful_seams(), design.tolerance_mm, stagger)
  claim moves_only_to_gain(result, woven, design.tolerance_mm, stagger)

  (designed, tolerance) = (arrangement.as_designed(design), design.tolerance_mm)
  prove in_order(designed.strips, woven) == woven
  prove sliding.is_cloth(woven)
  level_order = arrange(designed, woven, tolerance, 0)
  level = lay_out(level_order.strips, woven, tolerance, 0)
  proof beats_design(level, level_order, designed, woven, tolerance, 0)
  if stagger == 0 { return level }

  // The search starts from whichever order slides better, and the design's own wins a tie.
  level_order_wins = least_cost(level_order.strips, woven, tolerance, stagger)
    < least_cost(designed.strips, woven, tolerance, stagger)
  start = if level_order_wins { level_order } else { designed }
  slid_order = arrange(start, woven, tolerance, stagger)
  slid = lay_out(slid_order.strips, woven, tolerance, stagger)
  proof beats_design(slid, slid_order, designed, woven, tolerance, stagger)
  if slid.doubtful_seams() < level.doubtful_seams() { return slid }

  proof level_stands(level, slid, woven, tolerance, stagger)
  level
}

fn arrange(
  start: Arrangement,
  woven: [Piece],
  tolerance: Tolerance,
  stagger: Stagger,
) -> Arrangement {
  require start.strips.size == woven.size
  claim result.kinds == start.kinds
  claim result == start or is_cheaper(result.strips, start.strips, woven, tolerance, stagger)

  estimator = Estimator(woven, tolerance, stagger)
  search.improve(
    start,
    search_rounds(woven.size, stagger),
    order => estimator.cost(order),
    order => least_cost(order, woven, tolerance, stagger),
  )
}

// Judging a move takes several times as long with sliding. So that the largest order is planned
// well within two seconds, a cloth of over 32 strips then gets only as many moves as one of 32.
fn search_rounds(strips: Size, stagger: Stagger) -> Int {
  if stagger == 0 or strips <= 32 { return search.full_rounds }
  search.full_rounds * 32 * 32 / strips.pow(2)
}

fn least_cost(order: [Size], woven: [Piece], tolerance: Tolerance, stagger: Stagger) -> Int {
  claim is_least_cost(in_order(order, woven), result, tolerance, stagger)

  cloth = order.map(index => woven[index])
  sliding.total_cost(cloth, sliding.best_shifts(cloth, tolerance, stagger), tolerance)
}

// Gives the strips their best shifts for this order, and judges the seams.
fn lay_out(order: [Size], woven: [Piece], tolerance: Tolerance, stagger: Stagger) -> Plan {
  claim is_laid_out(result, order, woven, tolerance, stagger)
  claim result.slides_within(stagger, tolerance) and result.marks_seams(woven, tolerance)
  claim every index in 0..woven.size {
    result.places.count(place => place.strip == index + 1) == order.count(each => each == index)
  }

  cloth = order.map(index => woven[index])
  shifts = sliding.best_shifts(cloth, tolerance, stagger)
  places = List.filled_by(order.size, at => {
    Place {
      strip: order[at] + 1,
      weaver: cloth[at].weaver,
      shift_mm: shifts[at],
      piece: cloth[at].number,
    }
  })

  judged = List.filled_by(order.size - 1, at => Seam {
    left_strip: places[at].strip,
    right_strip: places[at + 1].strip,
    fit: seams.fit(
      cloth[at].measured,
      cloth[at + 1].measured,
      tolerance,
      shifts[at + 1] - shifts[at],
    ),
  })

  prove places.map(place => woven[place.strip - 1]) == cloth
  proof marks_are_counted(judged, cloth, shifts, tolerance)
  Plan { places, seams: judged }
}
