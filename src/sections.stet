// Cuts the section that a walker asked for out of their route, and checks that it has all that they
// chose.
import ./alternatives { Alternative }
import ./choices {
  Choices, Places, are_known, are_on_route, chosen_by, destination, find_places, ids_of,
  is_end_on_route, origin, stops_are_passed,
}
import ./refusals
import ./route { JunctionId, Leg, junctions_on, leads, passes }
import ./trail { Trail }
import ./variants { Variant, has_overlap, walk_out, walks_each }

// What the walker covers, in walking order.
pub data Section { via: List<Text>, legs: List<Leg>, stops: List<JunctionId> }

pub fn find(trail: Trail, choices: Choices) -> Section {
  spec whole = walk_out(trail, choices.via)
  spec out = section_out(trail, choices)

  claim succeeds == is_walkable(trail, choices)
  claim if succeeds {
    if choices.is_reversed { route.retraces_all(result.legs, out) } else { result.legs == out }
  }

  claim if succeeds {
    result.legs.size > 0 and leads(result.legs, origin(trail, choices), destination(trail, choices))
  }

  claim if succeeds { result.stops == ids_of(trail, choices.stops) }
  claim if succeeds {
    spec listed = chosen_by(trail, choices.via).map(each => each.name)
    result.via == if choices.is_reversed { listed.reversed() } else { listed }
  }

  // A walker who names no end gets the whole route, with every alternative that they chose.
  claim if choices.from is none
      and choices.to is none
      and not has_overlap(trail, choices.via)
      and are_known(trail, choices.via)
      and are_on_route(trail, choices.stops, whole) {
    succeeds and out == whole
  }

  Variant { chosen, legs: all_legs } = variants.find(trail, choices.via)

  // Stops are looked for on the whole route. One that isn't there is outside the section too, since
  // cutting adds no junction.
  proof passes_nothing_new(whole, origin(trail, choices), destination(trail, choices))
  proof passes_nothing_new(whole, destination(trail, choices), origin(trail, choices))
  places = find_places(trail, all_legs, choices)
  legs = cut_as_walked(all_legs, places, choices.is_reversed)

  // The check sees the legs as they're walked and the stops by their ids, while the claims speak of
  // the way out and of names. These two steps say that it comes to the same.
  proof if choices.is_reversed { retracing_passes_the_same(legs, out, chosen) }
  proof stops_are_passed(trail, choices.stops, out)
  check_section(trail, legs, places, chosen)

  var via = chosen.map(each => each.name)
  if choices.is_reversed { via.reverse() }
  Section { via, legs, stops: places.stops }
}

// `whole` is in the trail's own direction, and the result is in the walker's.
fn cut_as_walked(take whole: List<Leg>, places: Places, is_reversed: Bool) -> List<Leg> {
  proved require every i in 1..whole.size { whole[i - 1].to == whole[i].from }

  claim if is_reversed {
    route.retraces_all(result, between(whole, places.to, places.from))
  } else {
    result == between(whole, places.from, places.to)
  }

  // The section joins up, whichever way it's walked.
  claim result.size == 0 or leads(result, places.from, places.to)

  if is_reversed {
    route.reversed(cut(whole, places.to, places.from))
  } else {
    cut(whole, places.from, places.to)
  }
}

// The result is empty if the section doesn't end after it begins.
fn cut(take legs: List<Leg>, first: JunctionId, last: JunctionId) -> List<Leg> {
  claim result == between(legs, first, last)
  claim if result.size > 0 and leads(legs, legs[0].from, legs[legs.size - 1].to) {
    leads(result, first, last)
  }

  // Between the route's own ends, nothing is left out.
  claim if leads(legs, first, last) { result == legs }

  start = legs.find_where(leg => leg.from == first) else return []
  final = legs.find_last_where(leg => leg.to == last) else return []
  if final < start { return [] }
  prove every at in 0..legs.size { is_between(legs, at, first, last) == (start <= at <= final) }
  proof a_run_is_a_slice(legs, first, last, start, final + 1, legs.size)
  var kept = legs
  kept.truncate(final + 1)
  kept.remove_range(0, start)
  kept
}

// Refuses a section that's empty, or that leaves out something which the walker chose.
fn check_section(trail: Trail, legs: [Leg], places: Places, chosen: [Alternative]) {
  proved require every i in 1..legs.size { legs[i - 1].to == legs[i].from }

  claim succeeds
    == (legs.size > 0
      and (every id in places.stops { passes(legs, id) })
      and walks_each(legs, chosen))

  if legs.is_empty() { fail refusals.empty_section(trail, places.from, places.to) }

  passed = junctions_on(legs)
  if places.stops.first_where(id => not passed.has(id)) is some(id) {
    fail refusals.stop_outside(trail, id, places.from, places.to)
  }

  walked = Set.of(legs.map(leg => leg.alternative))
  if chosen.first_where(each => not walked.has(each.name)) is some(missed) {
    fail refusals.alternative_outside(trail, missed.name, places.from, places.to)
  }
}

// The rest is what the claims mean by a section, and the facts that their proofs need.

// Says whether every name is known, and the choices go together.
pub spec fn is_walkable(trail: Trail, choices: Choices) -> Bool {
  (out, section) = (walk_out(trail, choices.via), section_out(trail, choices))
  not has_overlap(trail, choices.via)
    and are_known(trail, choices.via)
    and is_end_on_route(trail, choices.from, out)
    and is_end_on_route(trail, choices.to, out)
    and section.size > 0
    and are_on_route(trail, choices.stops, section)
    and walks_each(section, chosen_by(trail, choices.via))
}

// The ground that the section covers, in the trail's own direction.
pub spec fn section_out(trail: Trail, choices: Choices) -> [Leg] {
  (from, to) = (origin(trail, choices), destination(trail, choices))
  out = walk_out(trail, choices.via)
  if choices.is_reversed { between(out, to, from) } else { between(out, from, to) }
}

// The legs from the first visit to `first` until the last visit to `last`.
spec fn between(legs: [Leg], first: Int, last: Int) -> [Leg] {
  opaque
  range_list(0, legs.size).filter(at => is_between(legs, at, first, last)).map(at => legs[at])
}

// A side trip brings the walker to its junction twice, and is inside a section that ends there.
spec fn is_between(legs: [Leg], at: Int, first: Int, last: Int) -> Bool {
  (any i, leg in legs { i <= at and leg.from == first })
    and any i, leg in legs { at <= i and leg.to == last }
}

proof fn passes_nothing_new(legs: [Leg], first: Int, last: Int) {
  claim every leg in between(legs, first, last) { legs.has(leg) }
  claim every id: JunctionId {
    if passes(between(legs, first, last), id) { passes(legs, id) }
  }
}

proof fn retracing_passes_the_same(home: [Leg], out: [Leg], chosen: [Alternative]) {
  require route.retraces_all(home, out)

  claim every id: JunctionId { passes(home, id) == passes(out, id) }
  claim walks_each(home, chosen) == walks_each(out, chosen)
}

proof fn a_run_is_a_slice(legs: [Leg], first: Int, last: Int, start: Int, end: Int, count: Int) {
  require 0 <= start <= end <= legs.size, 0 <= count <= legs.size
  require every at in 0..legs.size { is_between(legs, at, first, last) == (start <= at < end) }

  claim range_list(0, count).filter(at => is_between(legs, at, first, last)).map(at => legs[at])
    == legs[min(start, count)..min(end, count)]

  if count > 0 { a_run_is_a_slice(legs, first, last, start, end, count - 1) }
}
