// Decides where the walker sleeps. A plan is given by its bounds: the position of each day's first
// leg, and then the number of legs.
import ./route { JunctionId, Leg }
import ./stages { Halt }
import ./trail { Junction }

// The walk from one bed, stop or end to the next.
pub data Stretch { from: JunctionId, to: JunctionId, meters: Int }

// Says whether the bounds divide all the legs into days, none of which is empty.
pub spec fn divides(bounds: [Int], leg_count: Int) -> Bool {
  bounds.size >= 2
    and bounds[0] == 0
    and bounds[bounds.size - 1] == leg_count
    and (every bound in bounds { 0 <= bound <= leg_count })
    and every j in 0..bounds.size, i in 0..j { bounds[i] < bounds[j] }
}

// A side trip brings the walker to a junction twice, and a stop means the first visit.
pub spec fn is_stop(legs: [Leg], stops: [JunctionId], at: Int) -> Bool {
  leg = legs.get(at) else return false
  stops.has(leg.from) and every i in 0..at { legs[i].from != leg.from }
}

// Says whether a new day begins on first reaching each stop, and nowhere else.
pub spec fn breaks_at(bounds: [Int], legs: [Leg], stops: [JunctionId]) -> Bool {
  divides(bounds, legs.size)
    and every at in 1..legs.size { bounds.has(at) == is_stop(legs, stops, at) }
}

spec fn is_bed(legs: [Leg], junctions: [Junction], at: Int) -> Bool {
  legs.get(at) is some(leg) and junctions.get(leg.from) is some(junction) and junction.has_beds
}

// The meters that the first `count` legs cover.
pub spec fn mark_at(legs: [Leg], count: Int) -> Int {
  if 0 <= count <= legs.size { legs[..count].sum(leg => leg.meters) } else { 0 }
}

// Says whether the plan keeps every stop, has its other nights at beds, and no day over the limit.
pub spec fn fits(
  bounds: [Int],
  legs: [Leg],
  junctions: [Junction],
  stops: [JunctionId],
  limit: Int,
) -> Bool {
  divides(bounds, legs.size)
    and (every at in 1..legs.size {
      if is_stop(legs, stops, at) { bounds.has(at) }
    })
    and (every d in 1..bounds.size - 1 {
      is_stop(legs, stops, bounds[d]) or is_bed(legs, junctions, bounds[d])
    })
    and every d in 1..bounds.size {
      mark_at(legs, bounds[d]) - mark_at(legs, bounds[d - 1]) <= limit
    }
}

// Says whether a plan has fewer days than the other, or as many and is at least as even.
pub spec fn is_no_worse(bounds: [Int], other: [Int], legs: [Leg]) -> Bool {
  stages.is_no_worse(bounds.map(at => mark_at(legs, at)), other.map(at => mark_at(legs, at)))
}

pub fn at_stops(legs: [Leg], stops: [JunctionId]) -> List<Int> {
  proved require legs.size > 0

  claim breaks_at(result, legs, stops)

  var bounds: List<Int> = [0], unreached = Set.of(stops)
  for at, leg in legs {
    invariant every bound in bounds { 0 <= bound < max(at, 1) }
    invariant every j in 0..bounds.size, i in 0..j { bounds[i] < bounds[j] }
    invariant every k in 1..at { bounds.has(k) == is_stop(legs, stops, k) }
    invariant every id: JunctionId {
      unreached.has(id) == (stops.has(id) and every k in 0..at { legs[k].from != id })
    }

    if at > 0 and unreached.has(leg.from) { bounds.push(at) }
    _ = unreached.swap_remove(leg.from)
  }

  bounds.push(legs.size)
  bounds
}

// Adds nights at beds so that no day is over the limit. If no plan fits, it fails with the longest
// stretch.
pub fn with_limit(
  legs: [Leg],
  junctions: [Junction],
  stops: [JunctionId],
  limit: Int,
) -> List<Int> {
  proved require legs.size > 0

  claim if succeeds { fits(result, legs, junctions, stops, limit) }
  claim every other: List<Int> {
    if fits(other, legs, junctions, stops, limit) { succeeds and is_no_worse(result, other, legs) }
  }

  halts = halts_along(legs, junctions, stops)
  longest = stages.longest_gap(halts)
  (start, end) = (halts[longest], halts[longest + 1])
  meters = end.mark - start.mark
  if meters > limit {
    prove every other: List<Int> { not fits(other, legs, junctions, stops, limit) } by {
      if fits(other, legs, junctions, stops, limit) {
        a_plan_is_a_choice_of_halts(other, halts, legs, junctions, stops, limit)
        stages.no_gap_is_over_the_limit(positions_of(other, halts), halts, halts.size - 1, limit)
      }
    }

    fail Stretch { from: legs[start.at].from, to: legs[end.at - 1].to, meters }
  }

  chosen = stages.choose(halts, limit)
  bounds = chosen.map(position => halts[position].at)
  proof a_choice_of_halts_is_a_plan(chosen, bounds, halts, legs, junctions, stops, limit)
  prove every other: List<Int> {
    if fits(other, legs, junctions, stops, limit) { is_no_worse(bounds, other, legs) }
  } by {
    a_plan_is_a_choice_of_halts(other, halts, legs, junctions, stops, limit)
  }

  bounds
}

// Returns the two ends, the stops, and each visit to a junction with beds.
fn halts_along(legs: [Leg], junctions: [Junction], stops: [JunctionId]) -> List<Halt> {
  proved require legs.size > 0

  claim are_the_halts(result, legs, junctions, stops)

  fixed = Set.of(at_stops(legs, stops))
  var halts = List<Halt>(), mark = 0
  for at, leg in legs {
    invariant mark == mark_at(legs, at)
    invariant if at > 0 { halts.size > 0 and halts[0].at == 0 }
    invariant every halt in halts {
      halt.at < at and halt.mark <= mark and is_true_halt(halt, legs, junctions, stops)
    }

    invariant every j in 0..halts.size, i in 0..j {
      halts[i].at < halts[j].at and halts[i].mark <= halts[j].mark
    }

    invariant every k in 0..at {
      if is_stop(legs, stops, k) or is_bed(legs, junctions, k) {
        any halt in halts { halt.at == k }
      }
    }

    is_fixed = fixed.has(at)
    if is_fixed or junctions[leg.from].has_beds { halts.push(Halt { at, mark, is_fixed }) }
    mark += leg.meters
  }

  halts.push(Halt { at: legs.size, mark, is_fixed: true })
  halts
}

// The rest is the proof that the plans that fit are just the ways to choose among the halts.

spec fn is_true_halt(halt: Halt, legs: [Leg], junctions: [Junction], stops: [JunctionId]) -> Bool {
  halt.at <= legs.size
    and halt.mark == mark_at(legs, halt.at)
    and halt.is_fixed == (halt.at == 0 or halt.at == legs.size or is_stop(legs, stops, halt.at))
    and (halt.is_fixed or is_bed(legs, junctions, halt.at))
}

spec fn are_the_halts(
  halts: [Halt],
  legs: [Leg],
  junctions: [Junction],
  stops: [JunctionId],
) -> Bool {
  stages.are_in_order(halts)
    and halts[0].at == 0
    and halts[halts.size - 1].at == legs.size
    and (every halt in halts { is_true_halt(halt, legs, junctions, stops) })
    and every at in 0..legs.size {
      if is_stop(legs, stops, at) or is_bed(legs, junctions, at) {
        any halt in halts { halt.at == at }
      }
    }
}

spec fn position_of(at: Int, halts: [Halt]) -> Int {
  halts.find_where(halt => halt.at == at) else 0
}

spec fn positions_of(bounds: [Int], halts: [Halt]) -> [Int] {
  bounds.map(at => position_of(at, halts))
}

proof fn a_plan_is_a_choice_of_halts(
  bounds: [Int],
  halts: [Halt],
  legs: [Leg],
  junctions: [Junction],
  stops: [JunctionId],
  limit: Int,
) {
  require are_the_halts(halts, legs, junctions, stops), fits(bounds, legs, junctions, stops, limit)

  spec chosen = positions_of(bounds, halts)

  claim stages.reaches(chosen, halts, halts.size - 1, limit)
  claim stages.marks_of(chosen, halts) == bounds.map(at => mark_at(legs, at))

  prove every d in 0..bounds.size {
    0 <= chosen[d] < halts.size and halts[chosen[d]].at == bounds[d]
  } by {
    prove any halt in halts { halt.at == bounds[d] }
  }

  prove every d in 1..bounds.size { stages.is_day(halts, chosen[d - 1], chosen[d], limit) } by {
    prove chosen[d - 1] < chosen[d]
    prove every k in chosen[d - 1] + 1..chosen[d] { not halts[k].is_fixed } by {
      prove bounds[d - 1] < halts[k].at < bounds[d]
      prove not bounds.has(halts[k].at)
    }
  }
}

proof fn a_choice_of_halts_is_a_plan(
  chosen: [Int],
  bounds: [Int],
  halts: [Halt],
  legs: [Leg],
  junctions: [Junction],
  stops: [JunctionId],
  limit: Int,
) {
  require are_the_halts(halts, legs, junctions, stops),
    stages.reaches(chosen, halts, halts.size - 1, limit)
  require bounds.size == chosen.size, every d in 0..chosen.size { bounds[d] == halts[chosen[d]].at }

  claim fits(bounds, legs, junctions, stops, limit)
  claim stages.marks_of(chosen, halts) == bounds.map(at => mark_at(legs, at))

  stages.no_fixed_halt_is_passed(chosen, halts, halts.size - 1, limit)
  prove every at in 1..legs.size {
    if is_stop(legs, stops, at) { bounds.has(at) }
  }
}
