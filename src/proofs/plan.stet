// Why the plan that's chosen, whether slid or level, is the one that the sewer should get.
part of plan

spec fn in_order(order: [Size], woven: [Piece]) -> [Piece] {
  require every index in order { index < woven.size }
  claim result.size == order.size and every at, index in order { result[at] == woven[index] }

  order.map(index => woven[index])
}

spec fn costs_at_least(cloth: [Piece], bound: Int, tolerance: Int, stagger: Int) -> Bool {
  every shifts: [Int] {
    if is_allowed(shifts, cloth.size, tolerance, stagger) {
      bound <= cost_in(cloth, shifts, tolerance)
    }
  }
}

spec fn is_least_cost(cloth: [Piece], cost: Int, tolerance: Int, stagger: Int) -> Bool {
  costs_at_least(cloth, cost, tolerance, stagger) and any shifts: [Int] {
    is_allowed(shifts, cloth.size, tolerance, stagger) and cost == cost_in(cloth, shifts, tolerance)
  }
}

proof fn cost_bounds_doubt(
  cloth: [Piece],
  shifts: [Int],
  rival: [Piece],
  tolerance: Int,
  stagger: Stagger,
) {
  require sliding.is_cloth(cloth) and sliding.is_cloth(rival)
  require is_allowed(shifts, cloth.size, tolerance, stagger)
  require costs_at_least(rival, cost_in(cloth, shifts, tolerance), tolerance, stagger)
  claim has_at_least(rival, doubtful_in(cloth, shifts, tolerance), tolerance, stagger)

  sliding.cost_keeps_priorities(cloth, shifts, tolerance)
  prove every other: [Int] {
    if is_allowed(other, rival.size, tolerance, stagger) {
      doubtful_in(cloth, shifts, tolerance) <= doubtful_in(rival, other, tolerance)
    }
  } by {
    sliding.cost_keeps_priorities(rival, other, tolerance)
  }
}

// If sliding the rival leaves as many doubtful seams as the level cloth has, any step is wasted. So
// the level cloth keeps the `lead` that it has when both are level.
proof fn level_keeps_lead(
  cloth: [Piece],
  level: [Int],
  rival: [Piece],
  lead: Int,
  tolerance: Int,
  stagger: Stagger,
) {
  require sliding.is_cloth(cloth) and sliding.is_cloth(rival) and rival.size == cloth.size
  require is_allowed(level, cloth.size, tolerance, 0) and lead <= 1
  require has_at_least(rival, doubtful_in(cloth, level, tolerance), tolerance, stagger)
  require cost_in(cloth, level, tolerance) + lead <= cost_in(rival, level, tolerance)
  claim costs_at_least(rival, cost_in(cloth, level, tolerance) + lead, tolerance, stagger)

  sliding.cost_keeps_priorities(cloth, level, tolerance)
  prove every other: [Int] {
    if is_allowed(other, rival.size, tolerance, stagger) {
      cost_in(cloth, level, tolerance) + lead <= cost_in(rival, other, tolerance)
    }
  } by {
    sliding.cost_keeps_priorities(rival, other, tolerance)
    sliding.no_steps_is_level(rival, other, level, tolerance)
  }
}

proof fn level_stays_best(cloth: [Piece], level: [Int], tolerance: Int, stagger: Stagger) {
  require sliding.is_cloth(cloth) and is_allowed(level, cloth.size, tolerance, 0)
  require has_at_least(cloth, doubtful_in(cloth, level, tolerance), tolerance, stagger)
  claim is_best(level, cloth, tolerance, stagger)

  level_keeps_lead(cloth, level, cloth, 0, tolerance, stagger)
}

proof fn level_stands(level: Plan, slid: Plan, woven: [Piece], tolerance: Int, stagger: Stagger) {
  require is_judged(level, woven, tolerance, 0) and is_judged(slid, woven, tolerance, stagger)
  require sliding.is_cloth(woven)
    and level.places.size == woven.size
    and slid.places.size == woven.size
  require level.doubtful_seams() <= slid.doubtful_seams()
  require moves_only_to_gain(level, woven, tolerance, 0)
  require has_at_least(woven, slid.doubtful_seams(), tolerance, stagger)
  require costs_at_least(
    cloth_of(level, woven),
    cost_in(cloth_of(slid, woven), shifts_of(slid), tolerance),
    tolerance,
    stagger,
  )
  claim is_best(shifts_of(level), cloth_of(level, woven), tolerance, stagger)
  claim has_at_least(woven, level.doubtful_seams(), tolerance, stagger)
  claim moves_only_to_gain(level, woven, tolerance, stagger)

  (cloth, shifts) = (cloth_of(level, woven), shifts_of(level))
  cost_bounds_doubt(cloth_of(slid, woven), shifts_of(slid), cloth, tolerance, stagger)
  level_stays_best(cloth, shifts, tolerance, stagger)
  if any at, place in level.places { place.strip != at + 1 } {
    level_keeps_lead(cloth, shifts, woven, 1, tolerance, stagger)
  }
}

spec fn is_judged(plan: Plan, woven: [Piece], tolerance: Int, stagger: Int) -> Bool {
  (every place in plan.places { 1 <= place.strip <= woven.size })
    and is_best(shifts_of(plan), cloth_of(plan, woven), tolerance, stagger)
    and plan.doubtful_seams() == doubtful_in(cloth_of(plan, woven), shifts_of(plan), tolerance)
}

spec fn is_laid_out(
  plan: Plan,
  order: [Size],
  woven: [Piece],
  tolerance: Int,
  stagger: Int,
) -> Bool {
  is_judged(plan, woven, tolerance, stagger)
    and plan.places.size == order.size
    and every at, place in plan.places {
      place.strip == order[at] + 1
        and place.weaver == woven[order[at]].weaver
        and place.piece == woven[order[at]].number
    }
}

proof fn beats_design(
  plan: Plan,
  order: Arrangement,
  designed: Arrangement,
  woven: [Piece],
  tolerance: Tolerance,
  stagger: Stagger,
) {
  require sliding.is_cloth(woven)
    and order.strips.size == woven.size
    and designed.strips.size == woven.size
  require every place, strip in designed.strips { strip == place }
  require is_laid_out(plan, order.strips, woven, tolerance, stagger)
  require order == designed or is_cheaper(order.strips, designed.strips, woven, tolerance, stagger)
  claim has_at_least(woven, plan.doubtful_seams(), tolerance, stagger)
  claim moves_only_to_gain(plan, woven, tolerance, stagger)
  claim cloth_of(plan, woven) == in_order(order.strips, woven)

  prove in_order(designed.strips, woven) == woven
  prove cloth_of(plan, woven) == in_order(order.strips, woven)

  cost_bounds_doubt(cloth_of(plan, woven), shifts_of(plan), woven, tolerance, stagger)
}

spec fn is_cheaper(
  order: [Size],
  other: [Size],
  woven: [Piece],
  tolerance: Int,
  stagger: Int,
) -> Bool {
  any shifts: [Int] {
    is_allowed(shifts, order.size, tolerance, stagger)
      and costs_at_least(
        in_order(other, woven),
        cost_in(in_order(order, woven), shifts, tolerance) + 1,
        tolerance,
        stagger,
      )
  }
}

proof fn marks_are_counted(judged: [Seam], cloth: [Piece], shifts: [Int], tolerance: Int) {
  require judged.size == cloth.size - 1 and shifts.size == cloth.size
  require every at, seam in judged {
    (seam.fit.verdict is :approved) == seams.lines_up(
      cloth[at].measured,
      cloth[at + 1].measured,
      tolerance,
      sliding.slide_at(shifts, at),
    )
  }

  claim judged.count(seam => seam.fit.verdict is :doubtful) == doubtful_in(cloth, shifts, tolerance)
}
