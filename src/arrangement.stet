// Which strip goes at each place in the cloth. The only way to change an arrangement is to swap
// interchangeable strips, so no search can lose a strip or alter the design.
import ./design { Design }

// Strips of the same kind are interchangeable. `strips` has the strip at each place.
pub type Arrangement { pub readonly kinds: List<Size>, pub readonly strips: List<Size> }
  claim @strips.size == @kinds.size
  claim every strip in 0..@kinds.size { @strips.count(each => each == strip) == 1 }
  claim every place, strip in @strips { strip < @kinds.size and @kinds[strip] == @kinds[place] }

// Puts each strip in its own column. Two strips are of a kind if they have the same patterns in the
// same order.
pub fn as_designed(design: Design) -> Arrangement {
  claim result.strips.size == design.strip_count()
  claim every place, strip in result.strips { strip == place }
  claim every a in 0..design.strip_count() {
    every b in 0..design.strip_count() {
      (result.kinds[a] == result.kinds[b]) == (design.sequence(a) == design.sequence(b))
    }
  }

  sequences = List.filled_by(design.strip_count(), strip => design.sequence(strip))
  var kinds = List<Size>(), strips = List<Size>()
  for strip, sequence in sequences {
    kinds.push(sequences.find(sequence) else panic("it's one of the sequences"))
    strips.push(strip)
  }

  Arrangement { kinds, strips }
}

// Swaps the strips at two places if they're interchangeable, and otherwise leaves them.
pub fn Arrangement.swap_if_alike(edit self, a: Size, b: Size) {
  require a < @strips.size and b < @strips.size
  claim @kinds == old @kinds

  if @kinds[a] == @kinds[b] { @strips.swap(a, b) }
}
