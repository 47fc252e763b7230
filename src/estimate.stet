// Estimates what an order of strips would cost with its best shifts. The search tries over a
// million orders of the largest cloth, which is too many for `sliding.best_shifts`.
import ./design { Stagger, Tolerance }
import ./seams { Spread }
import ./sliding { seam_cost, step_cost }
import ./piece { Piece }

// Whole millimeters from `low` through `high`. There are none if `low` is the greater.
data Span { low: Int, high: Int }

// The slides that a seam may take. `slide` is the smallest, and `cost` is the seam's with that one.
data Leeway { slides: Span, slide: Int, cost: Int }

fn Leeway.new(spread: Spread, slides: Span, tolerance: Tolerance) -> Leeway {
  slide = Int(0).clamp(slides.low, slides.high)
  Leeway { slides, slide, cost: seam_cost(spread, slide, tolerance) }
}

// `closed` is the same as `open` if no slide would close the seam.
data Pair { closed: Leeway, open: Leeway }

fn Pair.new(left: Piece, right: Piece, tolerance: Tolerance) -> Pair {
  spread = seams.spread(left.measured, right.measured)
  open = Leeway(spread, Span { low: -tolerance, high: tolerance }, tolerance)
  closing = Span { low: -tolerance - spread.lowest, high: tolerance - spread.highest }
  closed = if closing.low <= closing.high { Leeway(spread, closing, tolerance) } else { open }
  Pair { closed, open }
}

// `pairs[left][right]` is for a seam between those two strips.
pub type Estimator { pairs: List<List<Pair>>, stagger: Stagger }

pub fn Estimator.new(woven: [Piece], tolerance: Tolerance, stagger: Stagger) -> Estimator {
  Estimator { pairs: woven.map(left => woven.map(right => Pair(left, right, tolerance))), stagger }
}

pub fn Estimator.cost(self, order: [Size]) -> Int {
  if @stagger == 0 { @level_cost(order) } else { @slid_cost(order) }
}

fn Estimator.level_cost(self, order: [Size]) -> Int {
  var total = 0
  for at in 1..order.size { total += @pairs[order[at - 1]][order[at]].open.cost }
  total
}

// Goes from the left, and closes each seam that the stagger still has room for. The best shifts may
// cost less, by leaving a different seam open.
fn Estimator.slid_cost(self, order: [Size]) -> Int {
  // The shifts that the latest strip could have, and those that take the smallest steps to reach.
  var possible = Span { low: 0, high: @stagger }, cheapest = possible, total = 0
  for at in 1..order.size {
    Pair { closed, open } = @pairs[order[at - 1]][order[at]]
    has_room =
      possible.low + closed.slides.low <= @stagger and possible.high + closed.slides.high >= 0
    Leeway { slides, slide, cost } = if has_room { closed } else { open }

    // If this slide would pass the stagger's edge, earlier seams have to step the other way.
    overrun = max(0, max(cheapest.low + slide - @stagger, -(cheapest.high + slide)))
    total += cost + overrun * step_cost
    possible = @shifts_from(possible.low + slides.low, possible.high + slides.high)
    cheapest = @shifts_from(cheapest.low + slide, cheapest.high + slide)
  }

  total
}

// The nearest to these shifts that the stagger allows.
fn Estimator.shifts_from(self, low: Int, high: Int) -> Span {
  Span { low: low.clamp(0, @stagger), high: high.clamp(0, @stagger) }
}
