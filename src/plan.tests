import random
import ./design { Length }
import ./samples { design_of, pieces_of, random_lengths }
import ./sliding_model

fn plan_for(patterns: [Str], lengths: [List<Length>], stagger: Stagger = 0) -> Plan {
  make(design_of(patterns), pieces_of(lengths), stagger)
}

fn Plan.order(self) -> List<Int> { @places.map(place => place.strip) }
fn Plan.shifts(self) -> List<Int> { @places.map(place => place.shift_mm) }
fn Plan.worst_offsets(self) -> List<Int> { @seams.map(seam => seam.fit.worst_offset_mm) }
fn Plan.verdicts(self) -> List<seams.Verdict> { @seams.map(seam => seam.fit.verdict) }

test "interchangeable strips change places, and take their weavers' names with them" {
  plan = plan_for(["a", "b", "a", "b"], [[100], [109], [106], [103]])
  expect plan.order() == [1, 4, 3, 2]
  expect plan.places[1].weaver.name == "weaver 4" and plan.places[1].piece == 14
  expect plan.verdicts() == [:approved, :approved, :approved]
}

test "strips with different patterns stay put, however much moving them would help" {
  plan = plan_for(["a", "b", "a", "c"], [[100], [109], [106], [103]])
  expect plan.order() == [1, 2, 3, 4]
  expect plan.verdicts() == [:doubtful, :approved, :approved]
}

test "fewer doubtful seams count for more than smaller offsets" {
  // As designed, the worst offsets are 0, 3 and 4. With the outer strips swapped, they're all 3.
  plan = plan_for(["aa", "bb", "cc", "aa"], [[100, 100], [100, 100], [103, 97], [99, 104]])
  expect plan.order() == [4, 2, 3, 1]
  expect plan.seams.map(seam => seam.fit.worst_offset_mm) == [3, 3, 3]
}

test "a cloth of one strip has no seams" {
  plan = plan_for(["ab"], [[100, 100]])
  expect plan.order() == [1] and plan.seams.is_empty()
}

type NearIdeal = Int where 95 <= it <= 105

test "a plan never has more doubtful seams than the design's own order" (
  strips: [(Bool, NearIdeal, NearIdeal); 5],
) {
  var patterns = List<Str>(), lengths = List<List<Length>>()
  for (is_plain, first, second) in strips {
    patterns.push(if is_plain { "aa" } else { "ab" })
    lengths.push([first, second])
  }

  var doubtful_as_designed = 0
  for at in 1..lengths.size {
    (left, right) = (lengths[at - 1], lengths[at])
    if (left[0] - right[0]).abs() > 3 or (left.sum() - right.sum()).abs() > 3 {
      doubtful_as_designed += 1
    }
  }

  doubtful = plan_for(patterns, lengths).verdicts().count(verdict => verdict is :doubtful)
  expect doubtful <= doubtful_as_designed
}

// The number of doubtful seams, and the total of the seams' worst offsets, for strips of two
// blocks.
fn score(cloth: [List<Length>]) -> (Int, Int) {
  worst = List.filled_by(cloth.size - 1, at => {
    (left, right) = (cloth[at], cloth[at + 1])
    max((left[0] - right[0]).abs(), (left.sum() - right.sum()).abs())
  })

  (worst.count(offset => offset > 3), worst.sum())
}

// Tries every order of the strips from `from` on.
fn best_score(cloth: List<List<Length>>, from: Size) -> (Int, Int) {
  var best = score(cloth)
  for other in from..cloth.size {
    var swapped = copy cloth
    swapped.swap(from, other)
    best = min(best, best_score(swapped, from + 1))
  }

  best
}

// The proofs only say that it's no worse than the design's own order.
test "a plan for four alike strips is as good as any order of them" (
  strips: [(NearIdeal, NearIdeal); 4],
) {
  var lengths = List<List<Length>>()
  for (first, second) in strips { lengths.push([first, second]) }
  plan = plan_for(["ab", "ab", "ab", "ab"], lengths)
  expect score(plan.order().map(strip => lengths[strip - 1])) == best_score(lengths, 0)
}

// No two of the strips are alike, and each one's second block is 100 mm long.
fn plan_for_unlike(first_blocks: [Length], stagger: Stagger) -> Plan {
  patterns: [Str] = ["aa", "bb", "cc", "dd"]
  var lengths = List<List<Length>>()
  for first in first_blocks { lengths.push([first, 100]) }
  plan_for(patterns[..lengths.size], lengths, stagger)
}

test "sliding closes a seam only if a step within the tolerance matches all of its boundaries" {
  near = plan_for_unlike([100, 106], 10)
  expect near.shifts() == [3, 0] and near.verdicts() == [:approved]
  far = plan_for_unlike([100, 107], 10)
  expect far.shifts() == [0, 0] and far.verdicts() == [:doubtful] and far.worst_offsets() == [7]
  both_ways = plan_for(["aa", "bb"], [[100, 100], [104, 92]], 10)
  expect both_ways.shifts() == [0, 0] and both_ways.verdicts() == [:doubtful]
  expect both_ways.seams[0].fit.mismatches.map(mismatch => mismatch.offset_mm) == [4, -4]
}

test "steps add up only as far as the stagger" {
  roomy = plan_for_unlike([100, 105, 110], 4)
  expect roomy.shifts() == [4, 2, 0] and roomy.verdicts() == [:approved, :approved]
  tight = plan_for_unlike([100, 105, 110], 3)
  expect tight.shifts() == [2, 0, 0] and tight.verdicts() == [:approved, :doubtful]
  expect tight.worst_offsets() == [3, 5]
}

test "a good seam steps back to make room for the next" {
  plan = plan_for_unlike([100, 105, 104, 109], 2)
  expect plan.shifts() == [2, 0, 2, 0] and plan.doubtful_seams() == 0
  expect plan.worst_offsets() == [3, 2, 3]
}

test "the order is chosen with sliding in mind" {
  lengths: List<List<Length>> = [[105, 95], [104, 93], [100, 100]]
  level = plan_for(["aa", "aa", "bb"], lengths)
  expect level.order() == [1, 2, 3] and level.verdicts() == [:approved, :doubtful]
  expect level.seams[1].fit.mismatches == [seams.Mismatch { block: 1, offset_mm: -4 }]
  slid = plan_for(["aa", "aa", "bb"], lengths, 10)
  expect slid.order() == [2, 1, 3] and slid.shifts() == [0, 0, 2]
  expect slid.doubtful_seams() == 0 and slid.worst_offsets() == [3, 3]
}

test "small cloths get the best order and shifts, or else the level plan" {
  var rng = random.new(each(0..10))
  orders: [[Int]] = [[1, 2, 3, 4], [3, 2, 1, 4], [1, 4, 3, 2], [3, 4, 1, 2]]
  for _ in 0..20 {
    (lengths, stagger) = (random_lengths(4, 2, edit rng), rng.between(1, 4))
    level = plan_for(["aa", "bb", "aa", "bb"], lengths)
    plan = plan_for(["aa", "bb", "aa", "bb"], lengths, stagger)
    layings =
      orders.map(order => sliding_model.best(order.map(strip => lengths[strip - 1]), 3, stagger))
    chosen = orders.find_where(order => order == plan.order()) else panic("it keeps to the design")
    best = layings.map(laying => laying.score).min() else panic("there are four orders")
    expect plan.shifts() == layings[chosen].shifts
    expect chosen == 0 or layings[chosen].score < layings[0].score
    if best.0 < level.doubtful_seams() {
      expect layings[chosen].score == best
    } else {
      expect plan == level
    }
  }
}

test "strips stay in the design's order if moving them only ties with it" {
  plan = plan_for(["a", "a", "a"], [[110], [105], [100]], 10)
  expect plan.order() == [1, 2, 3] and plan.shifts() == [0, 2, 4]
}

test "on cloths of 24 strips, choosing the order closes more seams than sliding alone does" {
  var rng = random.new(each(0..3))
  columns = List.filled_by(24, at => (if at % 2 == 0 { "a" } else { "b" }).repeat(35))
  design = Design { ..design_of(columns.map(column => column[..])), tolerance_mm: 5 }
  woven = pieces_of(random_lengths(24, 35, edit rng))
  level = make(design, woven, 0)
  same_order = lay_out(level.places.map(place => Size(place.strip - 1)), woven, 5, 10)
  expect make(design, woven, 10).doubtful_seams() < same_order.doubtful_seams()
}
