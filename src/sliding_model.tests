// Finds the best shifts by trying them all. It's written from README.md and NOTES.md, and shares no
// logic with the server.
import ./design { Length }

// The number of doubtful seams, the total of steps, and the total of worst offsets.
pub type Score = (Int, Int, Int)

pub data Laying { score: Score, shifts: List<Int> }

// Returns none if a step exceeds the tolerance.
fn score_of(cloth: [List<Length>], shifts: [Int], tolerance: Int) -> Score? {
  var doubtful = 0, steps = 0, offsets = 0
  for at in 1..cloth.size {
    step = (shifts[at] - shifts[at - 1]).abs()
    if step > tolerance { return none }
    var worst = 0
    for blocks in 0..=cloth[at].size {
      left = shifts[at - 1] + cloth[at - 1][..blocks].sum()
      right = shifts[at] + cloth[at][..blocks].sum()
      worst = max(worst, (left - right).abs())
    }

    if worst > tolerance { doubtful += 1 }
    steps += step
    offsets += worst
  }

  (doubtful, steps, offsets)
}

pub fn best(cloth: [List<Length>], tolerance: Int, stagger: Int) -> Laying {
  var choices: List<List<Int>> = [[]]
  for _ in cloth {
    choices = choices.flat_map(shifts => List.filled_by(stagger + 1, shift => shifts + [shift]))
  }

  layings = choices.filter_map(shifts => score_of(cloth, shifts, tolerance)
    .map(score => Laying { score, shifts }))
  layings.min_by(laying => (laying.score, laying.shifts)) else panic("level is always allowed")
}
