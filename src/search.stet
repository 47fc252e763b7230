// Looks for the arrangement whose seams cost least.
//
// That's a traveling salesman's problem, so this doesn't try every order. It shuffles the strips,
// keeps each random move that's no worse, and does that again many times.
import random
import ./arrangement { Arrangement }

// With these, trials on cloths of up to 32 strips found the fewest doubtful seams, and nearly
// always the smallest offsets. At 64 strips, they often missed the fewest.
const rounds = 40
const moves_per_pair_of_strips = 10

// It's fixed so that the same measurements always give the same plan.
const seed = 1

// `costs[left][right]` is the cost of a seam between those two strips.
pub spec fn cost_of(strips: [Size], costs: [List<u32>]) -> Int {
  range_list(1, strips.size).sum(at => costs.get(strips[at - 1])?.get(strips[at]) else 0)
}

fn total_cost(strips: [Size], costs: [List<u32>]) -> Int {
  claim result == cost_of(strips, costs)

  var total = 0
  for place in 1..strips.size { total += costs[strips[place - 1]][strips[place]] }
  total
}

// Returns `start` itself unless something costs less, so strips don't move for nothing.
pub fn improve(start: Arrangement, costs: [List<u32>]) -> Arrangement {
  require not start.strips.is_empty()
  claim result.kinds == start.kinds
  claim result == start or cost_of(result.strips, costs) < cost_of(start.strips, costs)

  var best = copy start, rng = random.new(seed)
  for _ in 0..rounds {
    var shuffled = copy best
    for _ in 0..start.strips.size { move_at_random(edit shuffled, edit rng) }
    found = descend(shuffled, costs, edit rng)
    if total_cost(found.strips, costs) < total_cost(best.strips, costs) { best = found }
  }

  best
}

fn descend(start: Arrangement, costs: [List<u32>], edit rng: random.Rng) -> Arrangement {
  claim result.kinds == start.kinds

  var current = copy start, cost = total_cost(start.strips, costs)
  for _ in 0..moves_per_pair_of_strips * start.strips.size.pow(2) {
    var moved = copy current
    move_at_random(edit moved, edit rng)
    moved_cost = total_cost(moved.strips, costs)

    // Many orders tie, and a better one often lies beyond them.
    if moved_cost <= cost {
      current = moved
      cost = moved_cost
    }
  }

  current
}

// Swaps two strips, reverses a run of them, or exchanges two runs. Moving a whole run keeps the
// good seams inside it.
fn move_at_random(edit cloth: Arrangement, edit rng: random.Rng) {
  claim cloth.kinds == (old cloth).kinds

  (first, last) = two_alike_places(cloth.kinds, edit rng)
  match rng.below(3) {
    0 => cloth.swap_if_alike(first, last)
    1 => for step in 0..(last - first + 1) / 2 { cloth.swap_if_alike(first + step, last - step) }
    else => {
      run_size = rng.between(1, cloth.strips.size - last)
      for step in 0..run_size { cloth.swap_if_alike(first + step, last + step) }
    }
  }
}

// The leftmost comes first. They may be the same place.
fn two_alike_places(kinds: [Size], edit rng: random.Rng) -> (Size, Size) {
  one = rng.below(kinds.size)
  loop {
    other = rng.below(kinds.size)
    if kinds[other] == kinds[one] { return (min(one, other), max(one, other)) }
  }
}
