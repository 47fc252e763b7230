import random
import ./design { Length }
import ./samples { pieces_of, random_lengths }
import ./sliding_model

fn shifts_for(lengths: [List<Length>], stagger: Stagger) -> List<Int> {
  best_shifts(pieces_of(lengths), 3, stagger)
}

test "a strip slides just far enough to close its seam" {
  expect shifts_for([[100], [103]], 10) == [0, 0]
  expect shifts_for([[100], [105]], 10) == [2, 0]
  expect shifts_for([[106], [100]], 10) == [0, 3]
  expect shifts_for([[106]], 10) == [0]
}

test "a doubtful seam takes a step if that closes another, but not one beyond the tolerance" {
  expect shifts_for([[100], [106], [150], [156]], 3) == [3, 0, 3, 0]

  // To close all four good seams, the bad one would need a step of 6. So three are closed.
  expect shifts_for([[100], [106], [112], [150], [156], [162]], 6) == [6, 3, 0, 0, 3, 0]
}

test "the largest offsets don't outweigh a step" {
  (short, long) = (List.filled(max_blocks, Length(1)), List.filled(max_blocks, Length(max_length)))
  lengths = List.filled_by(max_strips, at => if at % 2 == 0 { short } else { long })
  expect best_shifts(pieces_of(lengths), max_length, max_stagger).all(shift => shift == 0)
}

test "the shifts are the ones that trying every choice finds" {
  var rng = random.new(each(0..10))
  for _ in 0..100 {
    lengths = random_lengths(rng.between(1, 5), rng.between(1, 3), edit rng)
    (tolerance, stagger) = (rng.between(0, 5), rng.between(0, 4))
    expect best_shifts(pieces_of(lengths), tolerance, stagger)
      == sliding_model.best(lengths, tolerance, stagger).shifts
  }
}
