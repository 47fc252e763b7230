// Judges the seam between two woven strips, which are laid with their starting ends level.
import json { Json }
import ./design { Length, Tolerance }

pub type Verdict = approved | doubtful

// A block whose ends are too far apart. The offset is positive if it ends further along on the
// right than on the left.
pub data Mismatch { block: Int, offset_mm: Int }

pub data Fit { verdict: Verdict, worst_offset_mm: Int, mismatches: List<Mismatch> }
pub Fit is Json

spec fn offset_after(left: [Length], right: [Length], blocks: Int) -> Int {
  right[..blocks].sum() - left[..blocks].sum()
}

// Every block boundary, including the strips' far ends, matches within the tolerance.
pub spec fn lines_up(left: [Length], right: [Length], tolerance: Int) -> Bool {
  left.size == right.size
    and every blocks in 1..=left.size { offset_after(left, right, blocks).abs() <= tolerance }
}

pub fn fit(left: [Length], right: [Length], tolerance: Tolerance) -> Fit {
  require left.size == right.size
  claim (result.verdict is :approved) == lines_up(left, right, tolerance)

  // The sewer never meets a worse offset than the one that's shown.
  claim lines_up(left, right, result.worst_offset_mm)

  var offset = 0, worst = 0, mismatches = List<Mismatch>()
  for at in 0..left.size {
    invariant offset == offset_after(left, right, at)

    offset += right[at] - left[at]
    worst = max(worst, offset.abs())
    if offset.abs() > tolerance {
      mismatches.push(Mismatch { block: at + 1, offset_mm: offset })
    }
  }

  verdict: Verdict = if worst <= tolerance { :approved } else { :doubtful }
  Fit { verdict, worst_offset_mm: worst, mismatches }
}
