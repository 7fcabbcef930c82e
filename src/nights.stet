// Decides where the walker sleeps. A plan is given by its bounds: the position of each day's first
// leg, and then the number of legs.
import ./route { JunctionId, Leg }

// Says whether the bounds divide all the legs into days, none of which is empty.
pub spec fn divides(bounds: [Int], leg_count: Int) -> Bool {
  bounds.size >= 2
    and bounds[0] == 0
    and bounds[bounds.size - 1] == leg_count
    and (every bound in bounds { 0 <= bound <= leg_count })
    and every j in 0..bounds.size, i in 0..j { bounds[i] < bounds[j] }
}

// A side trip brings the walker to a junction twice, and a stop means the first visit.
pub spec fn is_stop(legs: [Leg], stops: [JunctionId], at: Int) -> Bool {
  leg = legs.get(at) else return false
  stops.has(leg.from) and every i in 0..at { legs[i].from != leg.from }
}

// Says whether a new day begins on first reaching each stop, and nowhere else.
pub spec fn breaks_at(bounds: [Int], legs: [Leg], stops: [JunctionId]) -> Bool {
  divides(bounds, legs.size)
    and every at in 1..legs.size { bounds.has(at) == is_stop(legs, stops, at) }
}

pub fn at_stops(legs: [Leg], stops: [JunctionId]) -> List<Int> {
  proved require legs.size > 0

  claim breaks_at(result, legs, stops)

  var bounds: List<Int> = [0], unreached = Set.of(stops)
  for at, leg in legs {
    if at > 0 and unreached.has(leg.from) { bounds.push(at) }
    _ = unreached.swap_remove(leg.from)
  }

  bounds.push(legs.size)
  bounds
}
