// Cuts the section that a walker asked for out of their route.
import ./route { JunctionId, Leg, leads }

// A side trip brings the walker to its junction twice, and is inside a section that ends there.
spec fn is_between(legs: [Leg], at: Int, first: Int, last: Int) -> Bool {
  (any i, leg in legs { i <= at and leg.from == first })
    and any i, leg in legs { at <= i and leg.to == last }
}

// The legs from the first visit to `first` until the last visit to `last`.
pub spec fn between(legs: [Leg], first: Int, last: Int) -> [Leg] {
  range_list(0, legs.size).filter(at => is_between(legs, at, first, last)).map(at => legs[at])
}

pub proof fn only_keeps_legs(legs: [Leg], first: Int, last: Int) {
  claim every leg in between(legs, first, last) { legs.has(leg) }
}

// The result is empty if the section doesn't end after it begins.
pub fn cut(take legs: List<Leg>, first: JunctionId, last: JunctionId) -> List<Leg> {
  claim result == between(legs, first, last)
  claim if result.size > 0 and leads(legs, legs[0].from, legs[legs.size - 1].to) {
    leads(result, first, last)
  }

  // Between the route's own ends, nothing is left out.
  claim if leads(legs, first, last) { result == legs }

  start = legs.find_where(leg => leg.from == first) else return []
  final = legs.find_last_where(leg => leg.to == last) else return []
  if final < start { return [] }
  prove every at in 0..legs.size { is_between(legs, at, first, last) == (start <= at <= final) }
  proof a_run_is_a_slice(legs, first, last, start, final + 1, legs.size)
  var kept = legs
  kept.truncate(final + 1)
  kept.remove_range(0, start)
  kept
}

proof fn a_run_is_a_slice(legs: [Leg], first: Int, last: Int, start: Int, end: Int, count: Int) {
  require 0 <= start <= end <= legs.size, 0 <= count <= legs.size
  require every at in 0..legs.size { is_between(legs, at, first, last) == (start <= at < end) }

  claim range_list(0, count).filter(at => is_between(legs, at, first, last)).map(at => legs[at])
    == legs[min(start, count)..min(end, count)]

  if count > 0 { a_run_is_a_slice(legs, first, last, start, end, count - 1) }
}
