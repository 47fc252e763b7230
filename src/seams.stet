// Judges the seam between two woven strips, which are laid with their starting ends level.
import json { Json }
import ./design { Length, max_length, Tolerance }

pub type Verdict = approved | doubtful

// A block whose ends are too far apart. The offset is positive if it ends further along on the
// right than on the left.
pub data Mismatch { block: Int, offset_mm: Int }

pub data Fit { verdict: Verdict, worst_offset_mm: Int, mismatches: List<Mismatch> }
pub Fit is Json

spec fn offset_after(left: [Length], right: [Length], blocks: Int) -> Int {
  right[..blocks].sum() - left[..blocks].sum()
}

// Every block boundary, including the strips' far ends, matches within the tolerance.
pub spec fn lines_up(left: [Length], right: [Length], tolerance: Int) -> Bool {
  left.size == right.size
    and every blocks in 1..=left.size { offset_after(left, right, blocks).abs() <= tolerance }
}

// The largest offset, either way, at the ends of the first `blocks` blocks.
spec fn worst_within(left: [Length], right: [Length], blocks: Int) -> Int {
  claim 0 <= result <= left.size * max_length

  if not (1 <= blocks <= min(left.size, right.size)) { return 0 }
  max(worst_within(left, right, blocks - 1), offset_after(left, right, blocks).abs())
}

pub spec fn worst_offset(left: [Length], right: [Length]) -> Int {
  worst_within(left, right, left.size)
}

pub fn fit(left: [Length], right: [Length], tolerance: Tolerance) -> Fit {
  require left.size == right.size
  claim (result.verdict is :approved) == lines_up(left, right, tolerance)

  // The sewer never meets a worse offset than the one that's shown.
  claim lines_up(left, right, result.worst_offset_mm)

  // And some boundary really is that far out.
  claim result.worst_offset_mm == worst_offset(left, right)

  // It lists just the blocks that end out of tolerance, in order, each with its offset.
  claim every block in 1..=left.size {
    result.mismatches.any(mismatch => mismatch.block == block)
      == (offset_after(left, right, block).abs() > tolerance)
  }

  claim every mismatch in result.mismatches {
    1 <= mismatch.block <= left.size
      and mismatch.offset_mm == offset_after(left, right, mismatch.block)
  }

  claim every at in 1..result.mismatches.size {
    result.mismatches[at - 1].block < result.mismatches[at].block
  }

  // A doubtful seam always says where to look.
  claim result.mismatches.is_empty() == (result.verdict is :approved)

  var offset = 0, worst = 0, mismatches = List<Mismatch>()
  for at in 0..left.size {
    invariant offset == offset_after(left, right, at)

    offset += right[at] - left[at]
    worst = max(worst, offset.abs())
    if offset.abs() > tolerance {
      mismatches.push(Mismatch { block: at + 1, offset_mm: offset })
    }
  }

  verdict: Verdict = if worst <= tolerance { :approved } else { :doubtful }
  Fit { verdict, worst_offset_mm: worst, mismatches }
}
