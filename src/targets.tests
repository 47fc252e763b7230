import ./design { Row }
import ./samples { design_of }

test "a strip that's in line keeps the master's lengths" {
  expect remaining(design_of(["abc"]), []) == [100, 100, 100]
  expect remaining(design_of(["abc"]), [104, 96]) == [100]
}

test "small differences add up, and the next block takes them out" {
  expect drift(design_of(["abcd"]), [102, 103]) == 5
  expect remaining(design_of(["abcd"]), [102, 103]) == [95, 100]
  expect remaining(design_of(["abcd"]), [98, 97]) == [105, 100]
}

test "a difference that one block can't take out is passed on" {
  expect remaining(design_of(["abcde"]), [125]) == [90, 90, 95, 100]
  expect remaining(design_of(["abc"]), [1]) == [110, 110]
  expect remaining(design_of(["abc"]), [10_000]) == [90, 90]
}

test "each block keeps to its own range" {
  allowances = [
    Allowance { ideal: 50, min: 45, max: 55 },
    Allowance { ideal: 80, min: 80, max: 80 },
    Allowance { ideal: 200, min: 198, max: 230 },
  ]
  rows = allowances.map(length_mm => Row { length_mm, patterns: ["a"] })
  expect remaining(Design { tolerance_mm: 0, rows }, [57]) == [80, 198]
  expect remaining(Design { tolerance_mm: 0, rows }, [43]) == [80, 207]
}

test "a finished strip has no targets" { expect remaining(design_of(["ab"]), [90, 90]).is_empty() }
