// Advises the master which strips to weave again, to mend a plan's doubtful seams.
import ./design { Design, Length }
import ./plan { Seam }
import ./strip { Strip }
import ./targets

// The greatest distance, either way, between one of a strip's boundaries and the design's.
fn stray(design: Design, measured: [Length]) -> Int {
  claim every blocks in 0..=measured.size {
    targets.drift_after(design, measured[..blocks], []).abs() <= result
  }

  claim any blocks in 0..=measured.size {
    targets.drift_after(design, measured[..blocks], []).abs() == result
  }

  var furthest = 0
  for at in 0..measured.size {
    furthest = max(furthest, targets.drift(design, measured[..at + 1]).abs())
  }

  furthest
}

// Sorts the strips that are furthest astray first. A tie goes to the lower number.
fn rank(strays: [Int], number: Int) -> (Int, Int) { (-strays[number - 1], number) }

fn further_astray(seam: Seam, strays: [Int]) -> Int {
  (left, right) = (seam.left_strip, seam.right_strip)
  if rank(strays, left) < rank(strays, right) { left } else { right }
}

// Returns the number of the strip that strays further at each doubtful seam.
pub fn advise(design: Design, woven: [Strip], seams: [Seam]) -> List<Int> {
  strays = woven.map(strip => stray(design, strip.measured))
  var numbers = List<Int>()
  for seam in seams {
    if seam.fit.verdict is :doubtful { numbers.push_unique(further_astray(seam, strays)) }
  }

  numbers.sorted_by(number => rank(strays, number))
}
