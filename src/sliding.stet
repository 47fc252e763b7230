// Chooses how far to shift each strip of a cloth, so that its seams close.
part proofs/sliding

import ./design { Length, max_blocks, max_length, max_stagger, max_strips, Stagger, Tolerance }
import ./seams { Spread }
import ./piece { Piece }

// No strip is shifted beyond the stagger, and no step exceeds the tolerance.
pub spec fn is_allowed(shifts: [Int], strips: Int, tolerance: Int, stagger: Int) -> Bool {
  shifts.size == strips
    and (every shift in shifts { 0 <= shift <= stagger })
    and every at in 0..strips - 1 { slide_at(shifts, at).abs() <= tolerance }
}

pub spec fn slide_at(shifts: [Int], seam: Int) -> Int {
  (shifts.get(seam + 1) else 0) - (shifts.get(seam) else 0)
}

spec fn lengths_at(cloth: [Piece], place: Int) -> [Length] { cloth.get(place)?.measured else [] }

spec fn worst_at(cloth: [Piece], seam: Int, slide: Int) -> Int {
  seams.worst_offset(lengths_at(cloth, seam), lengths_at(cloth, seam + 1), slide)
}

// How many seams would be doubtful if these strips were sewn from left to right, with these shifts.
pub spec fn doubtful_in(cloth: [Piece], shifts: [Int], tolerance: Int) -> Int {
  range_list(0, cloth.size - 1).count(at => {
    not seams.lines_up(
      lengths_at(cloth, at),
      lengths_at(cloth, at + 1),
      tolerance,
      slide_at(shifts, at),
    )
  })
}

spec fn steps_in(shifts: [Int]) -> Int {
  range_list(0, shifts.size - 1).sum(at => slide_at(shifts, at).abs())
}

// The total of the seams' worst offsets.
spec fn offsets_in(cloth: [Piece], shifts: [Int]) -> Int {
  range_list(0, cloth.size - 1).sum(at => worst_at(cloth, at, slide_at(shifts, at)))
}

// A millimeter of step costs more than all of a cloth's offsets could add up to, and a doubtful
// seam costs more than all of its steps and offsets. So the cheapest cloth has the fewest doubtful
// seams, then the smallest steps, and then the smallest offsets.
pub const step_cost = max_strips * max_blocks * max_length
const doubtful_cost = max_strips * max_stagger * step_cost

spec fn cost_for(worst: Int, slide: Int, tolerance: Int) -> Int {
  worst + step_cost * slide.abs() + if worst > tolerance { doubtful_cost } else { 0 }
}

spec fn cost_at(cloth: [Piece], seam: Int, slide: Int, tolerance: Int) -> Int {
  cost_for(worst_at(cloth, seam, slide), slide, tolerance)
}

// The cost of the seams left of a place.
spec fn cost_through(cloth: [Piece], shifts: [Int], tolerance: Int, place: Int) -> Int {
  range_list(0, place).sum(at => cost_at(cloth, at, slide_at(shifts, at), tolerance))
}

pub spec fn cost_in(cloth: [Piece], shifts: [Int], tolerance: Int) -> Int {
  cost_through(cloth, shifts, tolerance, cloth.size - 1)
}

// The strips could be those of one order, all woven.
pub spec fn is_cloth(cloth: [Piece]) -> Bool {
  1 <= cloth.size <= max_strips and every piece in cloth {
    piece.measured.size == cloth[0].measured.size and piece.measured.size <= max_blocks
  }
}

// So wherever a claim compares costs, it compares these three, in this order.
pub proof fn cost_keeps_priorities(cloth: [Piece], shifts: [Int], tolerance: Int) {
  require is_cloth(cloth) and is_allowed(shifts, cloth.size, tolerance, max_stagger)
  claim cost_in(cloth, shifts, tolerance)
    == doubtful_cost * doubtful_in(cloth, shifts, tolerance)
      + step_cost * steps_in(shifts)
      + offsets_in(cloth, shifts)
  claim 0 <= offsets_in(cloth, shifts) < step_cost
  claim 0 <= step_cost * steps_in(shifts) <= doubtful_cost - step_cost

  prove every at in 0..cloth.size - 1 {
    seams.lines_up(cloth[at].measured, cloth[at + 1].measured, tolerance, slide_at(shifts, at))
      == (worst_at(cloth, at, slide_at(shifts, at)) <= tolerance)
  } by {
    seams.worst_decides(cloth[at].measured, cloth[at + 1].measured, tolerance, slide_at(shifts, at))
  }
}

spec fn first_differs_lower(shifts: [Int], other: [Int], at: Int) -> Bool {
  shifts[at] < other[at] and every place in 0..at { shifts[place] == other[place] }
}

// `other` costs no less, and if it's smaller at the leftmost place where they differ, it costs
// more.
spec fn is_preferred(shifts: [Int], other: [Int], cloth: [Piece], tolerance: Int) -> Bool {
  (cost, other_cost) = (cost_in(cloth, shifts, tolerance), cost_in(cloth, other, tolerance))
  cost <= other_cost and every at in 0..cloth.size {
    if first_differs_lower(other, shifts, at) { cost < other_cost }
  }
}

pub spec fn is_best(shifts: [Int], cloth: [Piece], tolerance: Int, stagger: Int) -> Bool {
  is_allowed(shifts, cloth.size, tolerance, stagger) and every other: [Int] {
    if is_allowed(other, cloth.size, tolerance, stagger) {
      is_preferred(shifts, other, cloth, tolerance)
    }
  }
}

pub fn seam_cost(spread: Spread, slide: Int, tolerance: Tolerance) -> Int {
  claim result == cost_for(spread.reach(slide), slide, tolerance)

  worst = spread.worst_offset(slide)
  worst + step_cost * slide.abs() + if worst > tolerance { doubtful_cost } else { 0 }
}

data Choice { shift: Int, cost: Int }

// Chooses the shift on a seam's right, given the one on its left. `onward` has the least cost of
// the later seams, for each shift. A tie goes to the smaller shift.
fn best_next(spread: Spread, left: Int, onward: [Int], tolerance: Tolerance) -> Choice {
  require 0 <= left < onward.size
  claim 0 <= result.shift < onward.size and (result.shift - left).abs() <= tolerance
  claim result.cost
    == cost_for(spread.reach(result.shift - left), result.shift - left, tolerance)
      + onward[result.shift]
  claim every shift, rest in onward {
    cost = cost_for(spread.reach(shift - left), shift - left, tolerance) + rest
    if (shift - left).abs() <= tolerance {
      result.cost <= cost and if shift < result.shift { result.cost < cost }
    }
  }

  (lowest, highest) = (max(left - tolerance, 0), min(left + tolerance, onward.size - 1))
  var best = Choice {
    shift: lowest,
    cost: seam_cost(spread, lowest - left, tolerance) + onward[lowest],
  }

  for shift in lowest + 1..highest + 1 {
    cost = seam_cost(spread, shift - left, tolerance) + onward[shift]
    if cost < best.cost { best = Choice { shift, cost } }
  }

  best
}

// Returns a shift for each strip, when they're sewn in this order.
pub fn best_shifts(cloth: [Piece], tolerance: Tolerance, stagger: Stagger) -> List<Int> {
  require not cloth.is_empty()
  claim is_best(result, cloth, tolerance, stagger)

  spreads =
    List.filled_by(cloth.size - 1, at => seams.spread(cloth[at].measured, cloth[at + 1].measured))

  // `least[at][shift]` is the least cost of the seams right of a place, if it has that shift.
  var least = List.filled(cloth.size, List.filled(stagger + 1, 0))
  for at in reverse 0..spreads.size {
    invariant is_table(least, cloth, tolerance, stagger, at)
    invariant every seam in at..spreads.size {
      every shift in 0..stagger + 1 {
        least[seam][shift] == best_next(spreads[seam], shift, least[seam + 1], tolerance).cost
      }
    }

    least[at] = List.filled_by(
      stagger + 1,
      shift => best_next(spreads[at], shift, least[at + 1], tolerance).cost,
    )
  }

  // Going from the left settles each tie at the leftmost place where the choices differ.
  first = least[0].find_min_by(cost => cost) else panic("0 is always a shift")
  var shifts: List<Int> = [first]
  for at, spread in spreads {
    invariant is_allowed(shifts, at + 1, tolerance, stagger)
      and follows(least, cloth, shifts, tolerance)

    shifts.push(best_next(spread, shifts[at], least[at + 1], tolerance).shift)
  }

  prove every other: [Int] {
    if is_allowed(other, cloth.size, tolerance, stagger) {
      is_preferred(shifts, other, cloth, tolerance)
    }
  } by {
    follower_wins(least, cloth, shifts, other, tolerance, stagger)
  }

  shifts
}

pub fn total_cost(cloth: [Piece], shifts: [Int], tolerance: Tolerance) -> Int {
  claim result == cost_in(cloth, shifts, tolerance)

  var total = 0
  for at in 0..cloth.size - 1 {
    invariant total == cost_through(cloth, shifts, tolerance, at)

    spread = seams.spread(cloth[at].measured, cloth[at + 1].measured)
    total += seam_cost(spread, shifts[at + 1] - shifts[at], tolerance)
  }

  total
}
