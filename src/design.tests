import ./samples { design_of }

test "a weaver has to know every pattern in the strip, and only those" {
  design = design_of(["aba", "abc"])
  expect can_weave(["b", "a"], design, 0)
  expect not can_weave(["b", "a"], design, 1)
  expect not can_weave([], design, 0)
}

test "case and outer spaces don't make a pattern different" {
  expect can_weave(["A", " b "], design_of(["aB"]), 0)
}
