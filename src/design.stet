// A design is a grid of named pattern blocks. Each column is woven as one strip, and each row is a
// band of blocks that should line up across the cloth.
//
// Strips and blocks count from 0 in the code, and from 1 in the API.
import json { Json }
import unicode

// A man's cloth, the largest in common use, has about 24 strips of about 35 blocks.
pub const max_strips = 64
pub const max_blocks = 200

// Every length is in whole millimeters.
pub const max_length = 10_000

pub type Length = Int where 1 <= it <= max_length
pub type Tolerance = Int where 0 <= it <= max_length

pub const max_stagger = 50

// How uneven a cloth's starting edge may be.
pub type Stagger = Int where 0 <= it <= max_stagger

const max_pattern_bytes = 120

pub type Pattern = Text
  where it.size <= max_pattern_bytes and not unicode.trim(it).is_empty(),
    "must be a name of up to 120 bytes"

// How much of a request's body to allow for each pattern. JSON may escape a byte as six, and the
// rest is for indentation and the request's other fields.
pub const body_bytes_per_pattern = 6 * max_pattern_bytes + 80

// The length that the master wants for a block, and the range within which it may be adjusted.
pub data Allowance { ideal: Length, min: Length, max: Length }
  where min <= ideal <= max, "must have min <= ideal <= max"

// One pattern for each strip, from left to right.
pub type RowPatterns = List<Pattern> where 1 <= it.size <= max_strips

pub data Row { length_mm: Allowance, patterns: RowPatterns }

pub type Rows = List<Row> where 1 <= it.size <= max_blocks

// `tolerance_mm` is how far apart two block boundaries may be at an approved seam.
pub data Design { tolerance_mm: Tolerance, rows: Rows }
  where every row in rows { row.patterns.size == rows[0].patterns.size },
    "must have the same number of patterns in every row"

pub Design is Json

pub fn Design.strip_count(self) -> Size {
  // The plan's claims rest on this, so it mustn't leave out a column that the master drew.
  claim every row in @rows { row.patterns.size == result }

  @rows[0].patterns.size
}

// How far from a strip's start its first `blocks` blocks should end.
pub fn Design.boundary(self, blocks: Size) -> Int {
  require blocks <= @rows.size

  @rows[..blocks].sum(row => row.length_mm.ideal)
}

// The patterns of one strip, in the order that they're woven. Names are in the form that they're
// compared in, so "Babadua" and "babadua " are one pattern.
pub fn Design.sequence(self, strip: Size) -> List<Text> {
  require strip < @strip_count()
  claim result.size == @rows.size
  claim every block, row in @rows { result[block] == unicode.name_key(row.patterns[strip]) }

  @rows.map(row => unicode.name_key(row.patterns[strip]))
}

// Whether someone who knows these patterns can weave the whole of a strip.
pub fn can_weave(known: [Pattern], design: Design, strip: Size) -> Bool {
  require strip < design.strip_count()
  claim result == every needed in design.sequence(strip) {
    any pattern in known { unicode.name_key(pattern) == needed }
  }

  keys = known.map(pattern => unicode.name_key(pattern))
  design.sequence(strip).all(needed => keys.has(needed))
}
