// Why an arrangement that costs the search less is better for the sewer.
part of plan

spec fn cost_between(left: Strip, right: Strip, tolerance: Int) -> Int {
  seams.worst_offset(left.measured, right.measured, 0)
    + if seams.lines_up(left.measured, right.measured, tolerance, 0) { 0 } else { doubtful_cost }
}

spec fn cost_in(cloth: [Strip], tolerance: Int) -> Int {
  range_list(1, cloth.size).sum(at => cost_between(cloth[at - 1], cloth[at], tolerance))
}

// What the search adds up from its table is the cost of the cloth's own seams.
proof fn cost_follows_seams(woven: [Strip], order: [Size], costs: [List<u32>], tolerance: Int) {
  require costs.size == woven.size and costs.all(row => row.size == woven.size)
  require order.all(index => index < woven.size)
  require every left, row in costs {
    every right, cost in row { cost == cost_between(woven[left], woven[right], tolerance) }
  }

  claim search.cost_of(order, costs) == cost_in(order.map(index => woven[index]), tolerance)
}

// No saving in offsets can pay for another doubtful seam, even in the largest cloth.
proof fn doubt_outweighs_offsets(cloth: [Strip], tolerance: Int) {
  require cloth.size <= max_strips and cloth.all(strip => strip.measured.size <= max_blocks)
  claim cost_in(cloth, tolerance)
    == doubtful_cost * doubtful_in(cloth, tolerance) + offsets_in(cloth)
  claim 0 <= offsets_in(cloth) < doubtful_cost
}

proof fn marks_are_counted(judged: [Seam], cloth: [Strip], tolerance: Int) {
  require judged.size == cloth.size - 1
  require every at, seam in judged {
    (seam.fit.verdict is :approved)
      == seams.lines_up(cloth[at].measured, cloth[at + 1].measured, tolerance, 0)
  }

  claim judged.count(seam => seam.fit.verdict is :doubtful) == doubtful_in(cloth, tolerance)
}
