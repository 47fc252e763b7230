// A strip that a weaver has claimed, and what they've woven of it.
import unicode
import ./design { Design, Length, Pattern }

pub data Weaver { id: Text, name: Text }

// Tells a strip from the other tries at it, for as long as it's in the cloth or set aside.
pub type PieceNumber = Int where it >= 1

// `measured` has the length of each block so far. Strips that were saved before pieces had numbers
// read as piece 1, until `state.number_old_pieces` has run.
pub data Strip {
  weaver: Weaver,
  measured: List<Length> = [],
  piece: PieceNumber = 1,
  was_brought_back: Bool = false,
}

pub fn Strip.brought_back(self) -> Strip { Strip { ..self, was_brought_back: true } }

pub fn Strip.is_woven(self, design: Design) -> Bool { @measured.size == design.rows.size }

// Records the next block's length, or corrects an earlier one. Returns false if that would skip a
// block, since every boundary after it would be unknown.
pub fn Strip.record(edit self, block: Size, length: Length) -> Bool {
  claim result == (block <= (old @measured).size)
  claim @weaver == old @weaver
  claim every at: Int {
    @measured.get(at) == if result and at == block { some(length) } else { (old @measured).get(at) }
  }

  if block > @measured.size { return false }
  if block == @measured.size { @measured.push(length) } else { @measured[block] = length }
  true
}

// Whether someone who knows these patterns can weave the whole of a strip.
pub fn can_weave(known: [Pattern], design: Design, strip: Size) -> Bool {
  require strip < design.strip_count()
  claim result == every needed in design.sequence(strip) {
    any pattern in known { unicode.name_key(pattern) == needed }
  }

  keys = known.map(pattern => unicode.name_key(pattern))
  design.sequence(strip).all(needed => keys.has(needed))
}
