// Designs and strips for the tests to share.
import ./design { Allowance, Design, Length, Pattern, Row }
import ./strip { Strip, Weaver }

// Each text is a strip, and each of its letters is a block's pattern. Blocks are 100 mm long, and
// may be adjusted by 10 mm. The tolerance is 3 mm.
pub fn design_of(strips: [Str]) -> Design {
  rows = List.filled_by(strips[0].size, block => {
    var patterns = List<Pattern>()
    for strip in strips { patterns.push(strip[block..block + 1]) }
    Row { length_mm: Allowance { ideal: 100, min: 90, max: 110 }, patterns }
  })

  Design { tolerance_mm: 3, rows }
}

// Each strip has a weaver of its own.
pub fn strips_of(lengths: [List<Length>]) -> List<Strip> {
  List.filled_by(lengths.size, at => {
    Strip { weaver: Weaver { id: "{at}", name: "weaver {at + 1}" }, measured: lengths[at] }
  })
}
