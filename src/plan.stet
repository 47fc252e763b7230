// The sewer's plan: which strip goes where, who wove it, and which seams are doubtful.
import json { Json }
import ./arrangement
import ./design { Design, max_blocks, max_length, max_strips, Tolerance }
import ./seams { Fit }
import ./search
import ./strip { Strip, Weaver }

// `strip` is the number that it was woven under.
pub data Place { strip: Int, weaver: Weaver }

pub data Seam { left_strip: Int, right_strip: Int, fit: Fit }

// Both lists go from left to right.
pub data Plan { places: List<Place>, seams: List<Seam> }
pub Plan is Json

// This is more than all of a cloth's offsets could add up to. So the search wants fewer doubtful
// seams first, and smaller offsets after that.
const doubtful_cost = max_strips * max_blocks * max_length

fn seam_cost(left: Strip, right: Strip, tolerance: Tolerance) -> u32 {
  fit = seams.fit(left.measured, right.measured, tolerance)
  u32(fit.worst_offset_mm + if fit.verdict is :doubtful { doubtful_cost } else { 0 })
}

// `woven` has a finished strip for each of the design's columns.
pub fn make(design: Design, woven: [Strip]) -> Plan {
  require woven.size == design.strip_count() and woven.all(strip => strip.is_woven(design))

  // Each strip is used once.
  claim result.places.size == woven.size
  claim every index in 0..woven.size { result.places.count(place => place.strip == index + 1) == 1 }

  // It's credited to its weaver, and has the patterns that the master drew for its place.
  claim every at, place in result.places {
    place.weaver == woven[place.strip - 1].weaver
      and design.sequence(place.strip - 1) == design.sequence(at)
  }

  // Each pair of neighbours has a seam, which is approved just if all of its boundaries match.
  claim result.seams.size == woven.size - 1
  claim every at, seam in result.seams {
    (left, right) = (woven[seam.left_strip - 1], woven[seam.right_strip - 1])
    seam.left_strip == result.places[at].strip
      and seam.right_strip == result.places[at + 1].strip
      and (seam.fit.verdict is :approved)
        == seams.lines_up(left.measured, right.measured, design.tolerance_mm)
  }

  costs = woven.map(left => woven.map(right => seam_cost(left, right, design.tolerance_mm)))
  order = search.improve(arrangement.as_designed(design), costs).strips
  places = order.map(index => Place { strip: index + 1, weaver: woven[index].weaver })
  prove every index in 0..woven.size {
    places.count(place => place.strip == index + 1) == order.count(each => each == index)
  }

  Plan {
    places,
    seams: List.filled_by(order.size - 1, at => {
      seam_between(woven, order[at], order[at + 1], design.tolerance_mm)
    }),
  }
}

fn seam_between(woven: [Strip], left: Size, right: Size, tolerance: Tolerance) -> Seam {
  fit = seams.fit(woven[left].measured, woven[right].measured, tolerance)
  Seam { left_strip: left + 1, right_strip: right + 1, fit }
}
