import ./design { Stagger }
import ./plan
import ./samples { design_of, pieces_of }

fn advice_for(patterns: [Str], lengths: [List<Length>], stagger: Stagger = 0) -> List<Int> {
  (design, woven) = (design_of(patterns), pieces_of(lengths))
  advise(design, woven, plan.make(design, woven, stagger).seams)
}

test "a strip strays by its worst boundary, even if it ends in the right place" {
  expect stray(design_of(["aaa"]), [100, 100, 100]) == 0
  expect stray(design_of(["aaa"]), [97, 96, 107]) == 7
  expect stray(design_of(["aaa"]), [97, 103, 104]) == 4
}

test "each strip is listed once, with the furthest astray first" {
  expect advice_for(["aa", "bb", "cc"], [[108, 100], [100, 100], [110, 100]]) == [3, 1]
  expect advice_for(["aa", "bb", "cc"], [[100, 100], [110, 100], [100, 100]]) == [2]
  expect advice_for(["aa", "aa", "bb"], [[105, 95], [104, 93], [100, 100]]) == [2]
}

test "a tie goes to the lower number, wherever the plan has put that strip" {
  expect advice_for(["aa", "bb"], [[102, 100], [98, 100]]) == [1]

  // Strips 1 and 4 change places, so 4 is on the left of its doubtful seam with 2.
  expect advice_for(["a", "b", "c", "a"], [[96], [98], [97], [102]]) == [2]

  // Strips 1 and 3 change places, so the doubtful seams come in the order 3|2, 2|1.
  expect advice_for(["a", "b", "a", "c"], [[105], [100], [95], [105]]) == [1, 3]
}

test "strips that stray together needn't be woven again" {
  expect advice_for(["a", "b"], [[110], [109]]).is_empty()
  expect advice_for(["a"], [[110]]).is_empty()
}

test "a seam that sliding closes needs no strip woven again, and shifts don't count as straying" {
  expect advice_for(["aa", "bb", "cc"], [[100, 100], [105, 100], [110, 100]], 3) == [3]

  // Strip 2 is shifted by 3, which would put it nearer the design than strip 3.
  expect advice_for(["a", "b", "c"], [[100], [94], [105]], 3) == [2]
}
