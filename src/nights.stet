// Decides where the walker sleeps. A plan is given by its bounds: the position of each day's first
// leg, and then the number of legs.
import ./route { JunctionId, Leg }
import ./stages { Halt }
import ./trail { Junction }

// The walk from one bed, stop or end to the next.
pub data Stretch { from: JunctionId, to: JunctionId, meters: Int }

// Says whether the bounds divide all the legs into days, none of which is empty.
pub spec fn divides(bounds: [Int], leg_count: Int) -> Bool {
  bounds.size >= 2
    and bounds[0] == 0
    and bounds[bounds.size - 1] == leg_count
    and (every bound in bounds { 0 <= bound <= leg_count })
    and every j in 0..bounds.size, i in 0..j { bounds[i] < bounds[j] }
}

// A side trip brings the walker to a junction twice, and a stop means the first visit.
pub spec fn is_stop(legs: [Leg], stops: [JunctionId], at: Int) -> Bool {
  leg = legs.get(at) else return false
  stops.has(leg.from) and every i in 0..at { legs[i].from != leg.from }
}

// Says whether a new day begins on first reaching each stop, and nowhere else.
pub spec fn breaks_at(bounds: [Int], legs: [Leg], stops: [JunctionId]) -> Bool {
  divides(bounds, legs.size)
    and every at in 1..legs.size { bounds.has(at) == is_stop(legs, stops, at) }
}

pub fn at_stops(legs: [Leg], stops: [JunctionId]) -> List<Int> {
  proved require legs.size > 0

  claim breaks_at(result, legs, stops)

  var bounds: List<Int> = [0], unreached = Set.of(stops)
  for at, leg in legs {
    if at > 0 and unreached.has(leg.from) { bounds.push(at) }
    _ = unreached.swap_remove(leg.from)
  }

  bounds.push(legs.size)
  bounds
}

// Adds nights at beds so that no day is over the limit. If no plan fits, it fails with the longest
// stretch.
pub fn with_limit(
  legs: [Leg],
  junctions: [Junction],
  stops: [JunctionId],
  limit: Int,
) -> List<Int> {
  proved require legs.size > 0

  halts = halts_along(legs, junctions, stops)
  longest = stages.longest_gap(halts)
  (start, end) = (halts[longest], halts[longest + 1])
  meters = end.mark - start.mark
  if meters > limit {
    fail Stretch { from: legs[start.at].from, to: legs[end.at - 1].to, meters }
  }

  stages.choose(halts, limit).map(position => halts[position].at)
}

// Returns the two ends, the stops, and each visit to a junction with beds.
fn halts_along(legs: [Leg], junctions: [Junction], stops: [JunctionId]) -> List<Halt> {
  proved require legs.size > 0

  fixed = Set.of(at_stops(legs, stops))
  var halts = List<Halt>(), mark = 0
  for at, leg in legs {
    is_fixed = fixed.has(at)
    if is_fixed or junctions[leg.from].has_beds { halts.push(Halt { at, mark, is_fixed }) }
    mark += leg.meters
  }

  halts.push(Halt { at: legs.size, mark, is_fixed: true })
  halts
}
