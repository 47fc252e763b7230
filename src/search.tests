import ./arrangement { as_designed }
import ./samples { design_of }

// Each letter is a kind of strip.
fn cloth_of(layout: Str) -> Arrangement {
  as_designed(design_of(List.filled_by(layout.size, at => layout[at..at + 1])))
}

fn random_costs(size: Size, edit rng: random.Rng) -> List<List<u32>> {
  var costs = List.filled(size, List.filled(size, u32(0)))
  for left in 0..size {
    for right in 0..left {
      costs[left][right] = u32(rng.below(20))
      costs[right][left] = costs[left][right]
    }
  }

  costs
}

// `costs[left][right]` is the cost of a seam between those two strips.
fn total_cost(strips: [Size], costs: [List<u32>]) -> Int {
  var total = 0
  for place in 1..strips.size { total += costs[strips[place - 1]][strips[place]] }
  total
}

fn improve_by(start: Arrangement, costs: [List<u32>]) -> Arrangement {
  improve(
    start,
    full_rounds,
    strips => total_cost(strips, costs),
    strips => total_cost(strips, costs),
  )
}

// Tries every way to fill the places after `placed`, and returns the least that their seams cost.
fn least_cost(layout: Str, costs: [List<u32>], placed: List<Size>) -> Int {
  if placed.size == layout.size { return 0 }
  var least = Int.max_value()
  for strip in 0..layout.size {
    if placed.has(strip) or layout[strip] != layout[placed.size] { continue }
    seam: Int = if placed.last() is some(left) { costs[left][strip] } else { 0 }
    least = min(least, seam + least_cost(layout, costs, placed + [strip]))
  }

  least
}

test "on small cloths, it does as well as trying every order" {
  layout = each("a", "ab", "aaa", "aaaaaaa", "ababababa", "abcabcabc", "abbacabba", "aabbaabb")
  var rng = random.new(each(0..10))
  costs = random_costs(layout.size, edit rng)
  expect total_cost(improve_by(cloth_of(layout), costs).strips, costs)
    == least_cost(layout, costs, [])
}

test "in a cloth of 24 alternating strips, it finds the one order in which neighbours are closest" {
  var rng = random.new(each(0..3))
  var evens = List.filled_by(12, at => 2 * at), odds = List.filled_by(12, at => 2 * at + 1)
  rng.shuffle(edit evens)
  rng.shuffle(edit odds)
  lengths = List.filled_by(24, at => if at % 2 == 0 { evens[at / 2] } else { odds[at / 2] })
  costs = lengths.map(left => lengths.map(right => u32((left - right).abs())))
  expect improve_by(cloth_of("ab".repeat(12)), costs).strips
    .map(strip => lengths[strip])
    .is_sorted()
}

test "strips stay where they were designed if moving them gains nothing" {
  expect improve_by(cloth_of("aaaa"), List.filled(4, List.filled(4, u32(2)))).strips == [0, 1, 2, 3]
}

test "a misleading estimate can't make the order worse" {
  found = improve(
    cloth_of("aaaa"),
    full_rounds,
    estimate: strips => -strips[0],
    cost: strips => strips[0],
  )
  expect found.strips == [0, 1, 2, 3]
}
