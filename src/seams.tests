test "a seam is approved at the tolerance, and doubtful a millimeter past it" {
  expect fit([100], [103], 3) == Fit { verdict: :approved, worst_offset_mm: 3, mismatches: [] }
  expect fit([100], [each(96, 104)], 3).verdict == :doubtful
  expect fit([100], [100], 0).verdict == :approved
}

test "blocks that each match can add up to a boundary that doesn't" {
  expect fit([100, 100, 100], [102, 102, 102], 3).mismatches
    == [Mismatch { block: 2, offset_mm: 4 }, Mismatch { block: 3, offset_mm: 6 }]
}

test "strips of the same length can be out of line in the middle" {
  expect fit([100, 105, 95], [100, 100, 100], 3) == Fit {
    verdict: :doubtful,
    worst_offset_mm: 5,
    mismatches: [Mismatch { block: 2, offset_mm: -5 }],
  }
}

test "a seam is judged as it's slid, and its starting ends count" {
  expect fit([100], [105], 3, -2) == Fit { verdict: :approved, worst_offset_mm: 3, mismatches: [] }
  expect fit([105], [104], 3, 2).worst_offset_mm == 2
  expect fit([100, 100], [105, 93], 3, -2).mismatches == [Mismatch { block: 2, offset_mm: -4 }]
}
