// Chooses how far to shift each strip of a cloth, so that its seams close.
import ./design { max_blocks, max_length, max_stagger, max_strips, Stagger, Tolerance }
import ./seams { Spread }
import ./strip { Strip }

// A millimeter of step costs more than all of a cloth's offsets could add up to, and a doubtful
// seam costs more than all of its steps and offsets. So the cheapest cloth has the fewest doubtful
// seams, then the smallest steps, and then the smallest offsets.
pub const step_cost = max_strips * max_blocks * max_length
const doubtful_cost = max_strips * max_stagger * step_cost

pub fn seam_cost(spread: Spread, slide: Int, tolerance: Tolerance) -> Int {
  worst = spread.worst_offset(slide)
  worst + step_cost * slide.abs() + if worst > tolerance { doubtful_cost } else { 0 }
}

data Choice { shift: Int, cost: Int }

// Chooses the shift on a seam's right, given the one on its left. `onward` has the least cost of
// the later seams, for each shift. A tie goes to the smaller shift.
fn best_next(spread: Spread, left: Int, onward: [Int], tolerance: Tolerance) -> Choice {
  (lowest, highest) = (max(left - tolerance, 0), min(left + tolerance, onward.size - 1))
  var best = Choice { shift: lowest, cost: Int.max_value() }
  for shift in lowest..highest + 1 {
    cost = seam_cost(spread, shift - left, tolerance) + onward[shift]
    if cost < best.cost { best = Choice { shift, cost } }
  }

  best
}

// Returns a shift for each strip, when they're sewn in this order.
pub fn best_shifts(cloth: [Strip], tolerance: Tolerance, stagger: Stagger) -> List<Int> {
  require not cloth.is_empty()

  spreads =
    List.filled_by(cloth.size - 1, at => seams.spread(cloth[at].measured, cloth[at + 1].measured))

  // `least[at][shift]` is the least cost of the seams right of a place, if it has that shift.
  var least = List.filled(cloth.size, List.filled(stagger + 1, 0))
  for at in reverse 0..spreads.size {
    least[at] = List.filled_by(
      stagger + 1,
      shift => best_next(spreads[at], shift, least[at + 1], tolerance).cost,
    )
  }

  // Going from the left settles each tie at the leftmost place where the choices differ.
  var shifts: List<Int> = [least[0].find_min_by(cost => cost) else panic("0 is always a shift")]
  for at, spread in spreads {
    shifts.push(best_next(spread, shifts[at], least[at + 1], tolerance).shift)
  }

  shifts
}

// What a cloth's seams cost with its best shifts.
pub fn least_cost(cloth: [Strip], tolerance: Tolerance, stagger: Stagger) -> Int {
  shifts = best_shifts(cloth, tolerance, stagger)
  var total = 0
  for at in 1..cloth.size {
    spread = seams.spread(cloth[at - 1].measured, cloth[at].measured)
    total += seam_cost(spread, shifts[at] - shifts[at - 1], tolerance)
  }

  total
}
