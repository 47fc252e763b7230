// Advises the master which strips to weave again, to mend a plan's doubtful seams.
import ./design { Design, Length }
import ./plan { Seam }
import ./piece { Piece }
import ./targets

// The greatest distance, either way, between one of a strip's boundaries and the design's.
spec fn stray_of(design: Design, measured: [Length]) -> Int {
  if measured.is_empty() { return 0 }
  max(
    stray_of(design, measured[..measured.size - 1]),
    targets.drift_after(design, measured, []).abs(),
  )
}

fn stray(design: Design, measured: [Length]) -> Int {
  claim result == stray_of(design, measured)

  var furthest = 0
  for at in 0..measured.size {
    invariant furthest == stray_of(design, measured[..at])

    furthest = max(furthest, targets.drift(design, measured[..at + 1]).abs())
  }

  furthest
}

spec fn strays_further(number: Int, other: Int, design: Design, woven: [Piece]) -> Bool {
  lead = stray_of(design, woven[number - 1].measured) - stray_of(design, woven[other - 1].measured)
  lead > 0 or (lead == 0 and number <= other)
}

spec fn blames(seam: Seam, number: Int, design: Design, woven: [Piece]) -> Bool {
  (left, right) = (seam.left_strip, seam.right_strip)
  seam.fit.verdict is :doubtful
    and number == if strays_further(left, right, design, woven) { left } else { right }
}

// Sorts the strips that are furthest astray first. A tie goes to the lower number.
fn rank(strays: [Int], number: Int) -> (Int, Int) { (-strays[number - 1], number) }

fn further_astray(seam: Seam, strays: [Int]) -> Int {
  (left, right) = (seam.left_strip, seam.right_strip)
  if rank(strays, left) < rank(strays, right) { left } else { right }
}

// Returns the number of the strip that strays further at each doubtful seam.
pub fn advise(design: Design, woven: [Piece], seams: [Seam]) -> List<Int> {
  require seams.all(
    seam => 1 <= seam.left_strip <= woven.size and 1 <= seam.right_strip <= woven.size
  )
  claim every number: Int {
    result.has(number) == any seam in seams { blames(seam, number, design, woven) }
  }

  // Each is listed once, with the furthest astray first.
  claim every number: Int { result.count(each => each == number) <= 1 }
  claim every at in 1..result.size { strays_further(result[at - 1], result[at], design, woven) }

  strays = woven.map(piece => stray(design, piece.measured))
  var numbers = List<Int>()
  for at, seam in seams {
    invariant every number: Int {
      numbers.has(number) == any done in 0..at { blames(seams[done], number, design, woven) }
    }

    if seam.fit.verdict is :doubtful { numbers.push_unique(further_astray(seam, strays)) }
  }

  numbers.sorted_by(number => rank(strays, number))
}
