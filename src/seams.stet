// Judges the seam between two woven strips. Its `slide` is the right strip's shift less the left
// one's, and the size of that is its step.
import json { Json }
import ./design { Length, max_length, Tolerance }

pub type Verdict = approved | doubtful

// A block whose ends are too far apart. The offset is positive if it ends further along on the
// right than on the left.
pub data Mismatch { block: Int, offset_mm: Int }

pub data Fit { verdict: Verdict, worst_offset_mm: Int, mismatches: List<Mismatch> }
pub Fit is Json

spec fn offset_after(left: [Length], right: [Length], blocks: Int, slide: Int) -> Int {
  slide + right[..blocks].sum() - left[..blocks].sum()
}

// Every boundary, including both ends of the strips, matches within the tolerance.
pub spec fn lines_up(left: [Length], right: [Length], tolerance: Int, slide: Int) -> Bool {
  left.size == right.size and every blocks in 0..=left.size {
    offset_after(left, right, blocks, slide).abs() <= tolerance
  }
}

// The largest offset, either way, from the starting ends through the first `blocks` blocks.
spec fn worst_within(left: [Length], right: [Length], blocks: Int, slide: Int) -> Int {
  claim 0 <= result <= left.size * max_length + slide.abs()

  if not (1 <= blocks <= min(left.size, right.size)) { return slide.abs() }
  max(worst_within(left, right, blocks - 1, slide), offset_after(left, right, blocks, slide).abs())
}

pub spec fn worst_offset(left: [Length], right: [Length], slide: Int) -> Int {
  worst_within(left, right, left.size, slide)
}

proof fn worst_covers(left: [Length], right: [Length], blocks: Int, tolerance: Int, slide: Int) {
  require 0 <= blocks <= left.size and left.size == right.size
  claim (worst_within(left, right, blocks, slide) <= tolerance)
    == every at in 0..=blocks { offset_after(left, right, at, slide).abs() <= tolerance }

  if blocks > 0 { worst_covers(left, right, blocks - 1, tolerance, slide) }
}

pub proof fn worst_decides(left: [Length], right: [Length], tolerance: Int, slide: Int) {
  require left.size == right.size
  claim lines_up(left, right, tolerance, slide) == (worst_offset(left, right, slide) <= tolerance)

  worst_covers(left, right, left.size, tolerance, slide)
}

pub fn fit(left: [Length], right: [Length], tolerance: Tolerance, slide: Int = 0) -> Fit {
  require left.size == right.size and slide.abs() <= tolerance
  claim (result.verdict is :approved) == lines_up(left, right, tolerance, slide)

  // The sewer never meets a worse offset than the one that's shown.
  claim lines_up(left, right, result.worst_offset_mm, slide)

  // And some boundary really is that far out.
  claim result.worst_offset_mm == worst_offset(left, right, slide)

  // It lists just the blocks that end out of tolerance, in order, each with its offset.
  claim every block in 1..=left.size {
    result.mismatches.any(mismatch => mismatch.block == block)
      == (offset_after(left, right, block, slide).abs() > tolerance)
  }

  claim every mismatch in result.mismatches {
    1 <= mismatch.block <= left.size
      and mismatch.offset_mm == offset_after(left, right, mismatch.block, slide)
  }

  claim every at in 1..result.mismatches.size {
    result.mismatches[at - 1].block < result.mismatches[at].block
  }

  // A doubtful seam always says where to look.
  claim result.mismatches.is_empty() == (result.verdict is :approved)

  var offset = slide, worst = slide.abs(), mismatches = List<Mismatch>()
  for at in 0..left.size {
    invariant offset == offset_after(left, right, at, slide)

    offset += right[at] - left[at]
    worst = max(worst, offset.abs())
    if offset.abs() > tolerance {
      mismatches.push(Mismatch { block: at + 1, offset_mm: offset })
    }
  }

  verdict: Verdict = if worst <= tolerance { :approved } else { :doubtful }
  Fit { verdict, worst_offset_mm: worst, mismatches }
}

// The range of a seam's offsets when its strips are level.
pub data Spread { lowest: Int, highest: Int }

pub fn Spread.worst_offset(self, slide: Int) -> Int { max(@highest + slide, -(@lowest + slide)) }

// The same, for claims, where it can't overflow.
pub spec fn Spread.reach(self, slide: Int) -> Int { max(@highest + slide, -(@lowest + slide)) }

pub fn spread(left: [Length], right: [Length]) -> Spread {
  require left.size == right.size
  claim every slide: Int { result.reach(slide) == worst_offset(left, right, slide) }

  var offset = 0, lowest = 0, highest = 0
  for at in 0..left.size {
    invariant offset == offset_after(left, right, at, 0)

    offset += right[at] - left[at]
    lowest = min(lowest, offset)
    highest = max(highest, offset)
  }

  Spread { lowest, highest }
}
