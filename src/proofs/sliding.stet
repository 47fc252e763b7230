// Why the shifts that are read from the table of least costs are the best.
part of sliding

// No allowed step from `left` across the seam `at` leads to a cost below `bound`.
spec fn bounds_next(
  cloth: [Piece],
  at: Int,
  left: Int,
  onward: [Int],
  tolerance: Int,
  bound: Int,
) -> Bool {
  every shift, rest in onward {
    if (shift - left).abs() <= tolerance {
      bound <= cost_at(cloth, at, shift - left, tolerance) + rest
    }
  }
}

spec fn is_table(
  least: [List<Int>],
  cloth: [Piece],
  tolerance: Int,
  stagger: Int,
  from: Int,
) -> Bool {
  least.size == cloth.size
    and (every row in least { row.size == stagger + 1 })
    and (every cost in least[cloth.size - 1] { cost == 0 })
    and every at in from..cloth.size - 1 {
      every left in 0..stagger + 1 {
        bounds_next(cloth, at, left, least[at + 1], tolerance, least[at][left])
      }
    }
}

// The least that the cloth could cost, once it has these shifts through the place `at`.
spec fn outlook(least: [List<Int>], cloth: [Piece], shifts: [Int], tolerance: Int, at: Int) -> Int {
  cost_through(cloth, shifts, tolerance, at) + least[at][shifts[at]]
}

// Any smaller shift on the right of the seam `at` would cost more than the table says.
spec fn is_smallest(
  least: [List<Int>],
  cloth: [Piece],
  tolerance: Int,
  at: Int,
  left: Int,
  right: Int,
) -> Bool {
  every shift in 0..right {
    if (shift - left).abs() <= tolerance {
      least[at][left] < cost_at(cloth, at, shift - left, tolerance) + least[at + 1][shift]
    }
  }
}

// Each shift after the first is the smallest that costs just what the table says.
spec fn follows(least: [List<Int>], cloth: [Piece], shifts: [Int], tolerance: Int) -> Bool {
  every at in 0..shifts.size - 1 {
    (left, right) = (shifts[at], shifts[at + 1])
    least[at][left] == cost_at(cloth, at, right - left, tolerance) + least[at + 1][right]
      and is_smallest(least, cloth, tolerance, at, left, right)
  }
}

proof fn outlook_is_a_bound(
  least: [List<Int>],
  cloth: [Piece],
  shifts: [Int],
  tolerance: Int,
  stagger: Int,
  at: Int,
) {
  require 0 <= at < cloth.size and is_table(least, cloth, tolerance, stagger, 0)
  require is_allowed(shifts, cloth.size, tolerance, stagger)
  decreases cloth.size - at
  claim outlook(least, cloth, shifts, tolerance, at) <= cost_in(cloth, shifts, tolerance)

  if at < cloth.size - 1 {
    outlook_is_a_bound(least, cloth, shifts, tolerance, stagger, at + 1)
  }
}

proof fn outlook_holds(
  least: [List<Int>],
  cloth: [Piece],
  shifts: [Int],
  tolerance: Int,
  stagger: Int,
  at: Int,
) {
  require 0 <= at < cloth.size and is_table(least, cloth, tolerance, stagger, 0)
  require is_allowed(shifts, cloth.size, tolerance, stagger)
    and follows(least, cloth, shifts, tolerance)
  claim outlook(least, cloth, shifts, tolerance, at) == least[0][shifts[0]]

  if at > 0 {
    outlook_holds(least, cloth, shifts, tolerance, stagger, at - 1)
  }
}

proof fn same_start_costs_the_same(
  cloth: [Piece],
  shifts: [Int],
  other: [Int],
  tolerance: Int,
  at: Int,
) {
  require 0 <= at < cloth.size and shifts.size == cloth.size and other.size == cloth.size
  require every place in 0..at + 1 { shifts[place] == other[place] }
  claim cost_through(cloth, shifts, tolerance, at) == cost_through(cloth, other, tolerance, at)
}

proof fn follower_wins_tie(
  least: [List<Int>],
  cloth: [Piece],
  shifts: [Int],
  other: [Int],
  tolerance: Int,
  stagger: Int,
  at: Int,
) {
  require 1 <= at < cloth.size and is_table(least, cloth, tolerance, stagger, 0)
  require is_allowed(shifts, cloth.size, tolerance, stagger)
    and follows(least, cloth, shifts, tolerance)
  require is_allowed(other, cloth.size, tolerance, stagger)
  require first_differs_lower(other, shifts, at)
  claim least[0][shifts[0]] < cost_in(cloth, other, tolerance)

  outlook_holds(least, cloth, shifts, tolerance, stagger, at - 1)
  outlook_is_a_bound(least, cloth, other, tolerance, stagger, at)
  same_start_costs_the_same(cloth, shifts, other, tolerance, at - 1)
}

proof fn follower_wins(
  least: [List<Int>],
  cloth: [Piece],
  shifts: [Int],
  other: [Int],
  tolerance: Int,
  stagger: Int,
) {
  require cloth.size >= 1 and is_table(least, cloth, tolerance, stagger, 0)
  require is_allowed(shifts, cloth.size, tolerance, stagger)
    and follows(least, cloth, shifts, tolerance)
  require every shift, cost in least[0] {
    least[0][shifts[0]] <= cost and if shift < shifts[0] { least[0][shifts[0]] < cost }
  }

  require is_allowed(other, cloth.size, tolerance, stagger)
  claim is_preferred(shifts, other, cloth, tolerance)

  outlook_holds(least, cloth, shifts, tolerance, stagger, cloth.size - 1)
  outlook_is_a_bound(least, cloth, other, tolerance, stagger, 0)
  prove every at in 1..cloth.size {
    if first_differs_lower(other, shifts, at) {
      least[0][shifts[0]] < cost_in(cloth, other, tolerance)
    }
  } by {
    follower_wins_tie(least, cloth, shifts, other, tolerance, stagger, at)
  }
}

pub proof fn no_steps_is_level(cloth: [Piece], shifts: [Int], level: [Int], tolerance: Int) {
  require cloth.size >= 1
    and shifts.size == cloth.size
    and is_allowed(level, cloth.size, tolerance, 0)
  claim steps_in(level) == 0
  claim if steps_in(shifts) == 0 {
    cost_in(cloth, shifts, tolerance) == cost_in(cloth, level, tolerance)
  }

  prove every at in 0..cloth.size - 1 { slide_at(level, at) == 0 }
  prove every at in 0..cloth.size - 1 { slide_at(shifts, at).abs() <= steps_in(shifts) }
}
