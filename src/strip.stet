// A strip that a weaver has claimed, and what they've woven of it.
import unicode
import ./design { Design, Length, Pattern }

pub data Weaver { id: Text, name: Text }

// `measured` has the length of each block so far.
pub data Strip { weaver: Weaver, measured: List<Length> = [] }

pub fn Strip.is_woven(self, design: Design) -> Bool { @measured.size == design.rows.size }

// Whether someone who knows these patterns can weave the whole of a strip.
pub fn can_weave(known: [Pattern], design: Design, strip: Size) -> Bool {
  require strip < design.strip_count()
  claim result == every needed in design.sequence(strip) {
    any pattern in known { unicode.name_key(pattern) == needed }
  }

  keys = known.map(pattern => unicode.name_key(pattern))
  design.sequence(strip).all(needed => keys.has(needed))
}
