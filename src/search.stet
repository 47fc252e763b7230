// Looks for the arrangement whose seams cost least.
//
// That's a traveling salesman's problem, so this doesn't try every order. It shuffles the strips,
// keeps each random move that's no worse, and does that again many times.
import random
import ./arrangement { Arrangement }

// With these, trials on cloths of up to 32 strips found the fewest doubtful seams, and nearly
// always the smallest offsets. At 64 strips, they often missed the fewest.
pub const full_rounds = 40
const moves_per_pair_of_strips = 10

// It's fixed so that the same measurements always give the same plan.
const seed = 1

// A claim can say that this returns, but not that a closure does.
fn apply_cost(cloth: Arrangement, cost: fn([Size]) -> Int) -> Int { cost(cloth.strips) }

// Returns `start` itself unless something costs less, so strips don't move for nothing. Moves are
// judged by `estimate`, which has to be quick, and only the end of each round by its real `cost`.
pub fn improve(
  start: Arrangement,
  rounds: Int,
  estimate: fn([Size]) -> Int,
  cost: fn([Size]) -> Int,
) -> Arrangement {
  require not start.strips.is_empty()
  claim result.kinds == start.kinds
  claim apply_cost(result, cost) returns _ and apply_cost(start, cost) returns _
  claim result == start or apply_cost(result, cost) < apply_cost(start, cost)

  var best = copy start, least = apply_cost(start, cost), rng = random.new(seed)
  for _ in 0..rounds {
    invariant apply_cost(best, cost) returns _ and apply_cost(best, cost) == least

    var shuffled = copy best
    for _ in 0..start.strips.size { move_at_random(edit shuffled, edit rng) }
    found = descend(shuffled, estimate, edit rng)
    found_cost = apply_cost(found, cost)
    if found_cost < least {
      best = found
      least = found_cost
    }
  }

  best
}

fn descend(start: Arrangement, estimate: fn([Size]) -> Int, edit rng: random.Rng) -> Arrangement {
  claim result.kinds == start.kinds

  var current = copy start, cost = estimate(start.strips)
  for _ in 0..moves_per_pair_of_strips * start.strips.size.pow(2) {
    var moved = copy current
    move_at_random(edit moved, edit rng)
    if moved.strips == current.strips { continue }
    moved_cost = estimate(moved.strips)

    // Many orders tie, and a better one often lies beyond them.
    if moved_cost <= cost {
      current = moved
      cost = moved_cost
    }
  }

  current
}

// Swaps two strips, reverses a run of them, or exchanges two runs. Moving a whole run keeps the
// good seams inside it.
fn move_at_random(edit cloth: Arrangement, edit rng: random.Rng) {
  claim cloth.kinds == (old cloth).kinds

  (first, last) = two_alike_places(cloth.kinds, edit rng)
  match rng.below(3) {
    0 => cloth.swap_if_alike(first, last)
    1 => for step in 0..(last - first + 1) / 2 { cloth.swap_if_alike(first + step, last - step) }
    else => {
      run_size = rng.between(1, cloth.strips.size - last)
      for step in 0..run_size { cloth.swap_if_alike(first + step, last + step) }
    }
  }
}

// The leftmost comes first. They may be the same place.
fn two_alike_places(kinds: [Size], edit rng: random.Rng) -> (Size, Size) {
  one = rng.below(kinds.size)
  loop {
    other = rng.below(kinds.size)
    if kinds[other] == kinds[one] { return (min(one, other), max(one, other)) }
  }
}
