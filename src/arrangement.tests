import ./samples { design_of }

test "only strips with the same patterns in the same order change places" {
  var arrangement = as_designed(design_of(["ab", "ba", "Ab", "ac"]))
  arrangement.swap_if_alike(0, each(0, 1, 3))
  expect arrangement.strips == [0, 1, 2, 3]
  arrangement.swap_if_alike(0, 2)
  expect arrangement.strips == [2, 1, 0, 3]
}
