// Designs and pieces for the tests to share.
import random
import ./design { Allowance, Design, Length, Pattern, Row }
import ./piece { Piece, Weaver }

// Each text is a strip, and each of its letters is a block's pattern. Blocks are 100 mm long, and
// may be adjusted by 10 mm. The tolerance is 3 mm.
pub fn design_of(strips: [Str]) -> Design {
  rows = List.filled_by(strips[0].size, block => {
    var patterns = List<Pattern>()
    for strip in strips { patterns.push(strip[block..block + 1]) }
    Row { length_mm: Allowance { ideal: 100, min: 90, max: 110 }, patterns }
  })

  Design { tolerance_mm: 3, rows }
}

// Each piece has a weaver and a number of its own.
pub fn pieces_of(lengths: [List<Length>]) -> List<Piece> {
  List.filled_by(lengths.size, at => {
    weaver = Weaver { id: "{at}", name: "weaver {at + 1}" }
    Piece { weaver, measured: lengths[at], number: at + 11 }
  })
}

// The weavers follow their targets, and miss each by 2 mm or so, and at most by 4.
pub fn random_lengths(strips: Size, blocks: Size, edit rng: random.Rng) -> List<List<Length>> {
  List.filled_by(strips, _ => {
    var measured = List<Length>()
    for block in 1..=blocks {
      measured.push(100 * block - measured.sum() + rng.between(-2, 2) + rng.between(-2, 2))
    }

    measured
  })
}
