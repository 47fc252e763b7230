// Works out how long to weave a strip's remaining blocks.
//
// Each strip is steered back to the design's boundaries, and not towards its neighbours', since
// those aren't known until the strips are put in order.
import ./design { Allowance, Design, Length }

// How much longer the measured part of a strip is than the design says. It's negative if the strip
// is short.
pub fn drift(design: Design, measured: [Length]) -> Int {
  require measured.size <= design.rows.size

  measured.sum() - design.boundary(measured.size)
}

fn target_for(allowed: Allowance, drift_so_far: Int) -> Length {
  (allowed.ideal - drift_so_far).clamp(allowed.min, allowed.max)
}

// The drift that a strip would have once it was woven on to the lengths in `more`.
pub spec fn drift_after(design: Design, measured: [Length], more: [Length]) -> Int {
  rows = design.rows.first_items(measured.size + more.size)
  measured.sum() + more.sum() - rows.sum(row => row.length_mm.ideal)
}

// Whether no allowed length would end a block closer to the design's boundary than `target` does.
pub spec fn is_closest(target: Int, allowed: Allowance, drift_so_far: Int) -> Bool {
  every other in allowed.min..=allowed.max {
    (drift_so_far + target - allowed.ideal).abs() <= (drift_so_far + other - allowed.ideal).abs()
  }
}

// Returns a target for each block after the measured ones. A block takes up as much of the drift
// as its range allows, and passes the rest on to the next.
pub fn remaining(design: Design, measured: [Length]) -> List<Length> {
  require measured.size <= design.rows.size
  claim result.size == design.rows.size - measured.size
  claim every at in 0..result.size {
    allowed = design.rows[measured.size + at].length_mm
    allowed.min <= result[at] <= allowed.max
      and is_closest(result[at], allowed, drift_after(design, measured, result[..at]))
  }

  // Following a target never takes a strip further out of line.
  claim every at in 0..result.size {
    drift_after(design, measured, result[..at + 1]).abs()
      <= drift_after(design, measured, result[..at]).abs()
  }

  var targets = List<Length>(), drift_so_far = drift(design, measured)
  for block in measured.size..design.rows.size {
    invariant targets.size == block - measured.size
    invariant drift_so_far == drift_after(design, measured, targets)

    allowed = design.rows[block].length_mm
    target = target_for(allowed, drift_so_far)
    drift_so_far += target - allowed.ideal
    targets.push(target)
  }

  targets
}
