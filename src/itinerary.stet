// Turns a walker's choices into the route that they'll walk.
part proofs/walk_home

import ./alternatives { Alternative }
import ./compass
import ./directions { Day, bounds_of, legs_in, moves_in }
import ./folding
import ./moves
import ./names
import ./nights
import ./refusals
import ./route { JunctionId, Leg, leads }
import ./sections
import ./trail { Junction, Trail }

pub data Choices {
  via: List<Text> = [],
  stops: List<Text> = [],
  is_reversed: Bool = false,
  from: Text? = none,  // The section's ends, in walking order. They default to the route's own.
  to: Text? = none,
  max_day: Int? = none,  // In meters.
}

// What the walker covers, in walking order.
data Section { via: List<Text>, legs: List<Leg>, stops: List<JunctionId> }

// The junctions that a walker's choices name.
data Places { from: JunctionId, to: JunctionId, stops: List<JunctionId> }

pub data Itinerary { via: List<Text>, days: List<Day> }

// What a typed name stands for. The claims take these as given, so they're only tested.
fn position_of_alternative(trail: Trail, name: Str) -> Size? { alternative_index(trail).find(name) }
fn id_of_place(trail: Trail, name: Str) -> JunctionId? { place_index(trail).find(name) }

spec fn is_chosen(trail: Trail, via: [Text], position: Int) -> Bool {
  opaque
  any name in via { position_of_alternative(trail, name) == position }
}

spec fn are_known(trail: Trail, via: [Text]) -> Bool {
  every name in via { position_of_alternative(trail, name) is not none }
}

spec fn chosen_positions(trail: Trail, via: [Text]) -> [Int] {
  claim every j in 0..result.size, i in 0..j { result[i] < result[j] }
  claim every position in result {
    0 <= position < trail.alternatives.size and is_chosen(trail, via, position)
  }

  claim every position in 0..trail.alternatives.size {
    if is_chosen(trail, via, position) { result.has(position) }
  }

  range_list(0, trail.alternatives.size).filter(position => is_chosen(trail, via, position))
}

// The alternatives that `via` names, once each and in the trail's order.
spec fn chosen_by(trail: Trail, via: [Text]) -> [Alternative] {
  chosen_positions(trail, via).map(position => trail.alternatives[position])
}

spec fn has_overlap(trail: Trail, via: [Text]) -> Bool {
  any i, a in trail.alternatives, j, b in trail.alternatives {
    i != j and is_chosen(trail, via, i) and is_chosen(trail, via, j) and alternatives.overlap(a, b)
  }
}

// The chosen route, from the start of the trail to its end.
spec fn walk_out(trail: Trail, via: [Text]) -> [Leg] {
  alternatives.spliced(trail.main, chosen_by(trail, via), trail.main.size)
}

spec fn passes(legs: [Leg], id: Int) -> Bool {
  any leg in legs { leg.from == id or leg.to == id }
}

spec fn are_on_route(trail: Trail, stops: [Text], legs: [Leg]) -> Bool {
  every name in stops { id_of_place(trail, name) is some(id) and passes(legs, id) }
}

spec fn ids_of(trail: Trail, stops: [Text]) -> [JunctionId] {
  stops.filter_map(name => id_of_place(trail, name))
}

spec fn is_end_on_route(trail: Trail, end: Text?, legs: [Leg]) -> Bool {
  name = end else return true
  id_of_place(trail, name) is some(id) and passes(legs, id)
}

spec fn id_of_end(trail: Trail, end: Text?, otherwise: Int) -> Int {
  if end is some(name) and id_of_place(trail, name) is some(id) { id } else { otherwise }
}

spec fn origin(trail: Trail, choices: Choices) -> Int {
  id_of_end(trail, choices.from, if choices.is_reversed { trail.main.size } else { 0 })
}

spec fn destination(trail: Trail, choices: Choices) -> Int {
  id_of_end(trail, choices.to, if choices.is_reversed { 0 } else { trail.main.size })
}

// The ground that the section covers, in the trail's own direction.
spec fn section_out(trail: Trail, choices: Choices) -> [Leg] {
  (from, to) = (origin(trail, choices), destination(trail, choices))
  out = walk_out(trail, choices.via)
  if choices.is_reversed {
    sections.between(out, to, from)
  } else {
    sections.between(out, from, to)
  }
}

spec fn walks_each(legs: [Leg], chosen: [Alternative]) -> Bool {
  every each in chosen {
    any leg in legs { leg.alternative == each.name }
  }
}

// Says whether every name is known, and the choices go together.
spec fn is_walkable(trail: Trail, choices: Choices) -> Bool {
  (out, section) = (walk_out(trail, choices.via), section_out(trail, choices))
  not has_overlap(trail, choices.via)
    and are_known(trail, choices.via)
    and is_end_on_route(trail, choices.from, out)
    and is_end_on_route(trail, choices.to, out)
    and section.size > 0
    and are_on_route(trail, choices.stops, section)
    and walks_each(section, chosen_by(trail, choices.via))
}

pub fn plan(trail: Trail, choices: Choices) -> Itinerary {
  spec out = section_out(trail, choices)

  // Every overlapping choice is refused, whichever of the two was given first.
  claim if has_overlap(trail, choices.via) { fails }

  // Nothing else is, except for a name that's unknown or outside the section, an empty section, or
  // a limit that no plan fits.
  claim if succeeds { is_walkable(trail, choices) }
  claim if is_walkable(trail, choices) and choices.max_day is none { succeeds }

  claim if find_section(trail, choices) returns section and choices.max_day is some(limit) {
    every other: List<Int> {
      if nights.fits(other, section.legs, trail.junctions, section.stops, limit) {
        succeeds and nights.is_no_worse(bounds_of(result.days), other, section.legs)
      }
    }
  }

  // The days are the chosen section, reversed exactly when that was asked for.
  claim if succeeds {
    if choices.is_reversed {
      route.retraces_all(legs_in(result.days), out)
    } else {
      legs_in(result.days) == out
    }
  }

  // The walker is never stranded, or sent to the wrong end of their section.
  claim if succeeds {
    leads(legs_in(result.days), origin(trail, choices), destination(trail, choices))
  }

  claim if succeeds {
    moves.follows(moves_in(result.days), legs_in(result.days), trail.junctions)
  }

  claim if succeeds and choices.max_day is none {
    nights.breaks_at(bounds_of(result.days), legs_in(result.days), ids_of(trail, choices.stops))
  }

  claim if succeeds and choices.max_day is some(limit) {
    spec stops = ids_of(trail, choices.stops)
    nights.fits(bounds_of(result.days), legs_in(result.days), trail.junctions, stops, limit)
  }

  claim if succeeds {
    every day in result.days { folding.is_well_folded(day, trail.junctions) }
  }

  claim if succeeds {
    every day in result.days { folding.nobody_turns_too_soon(day, trail.junctions) }
  }

  claim if succeeds {
    spec listed = chosen_by(trail, choices.via).map(each => each.name)
    result.via == if choices.is_reversed { listed.reversed() } else { listed }
  }

  Section { via, legs, stops } = find_section(trail, choices)
  bounds = if choices.max_day is some(limit) {
    nights.with_limit(legs, trail.junctions, stops, limit) catch e {
      fail refusals.lack_of_beds(trail, e)
    }
  } else {
    nights.at_stops(legs, stops)
  }

  days = directions.day_by_day(legs, trail.junctions, bounds)
  prove legs_in(days) == legs
  Itinerary { via, days }
}

fn find_section(trail: Trail, choices: Choices) -> Section {
  spec whole = walk_out(trail, choices.via)
  spec out = section_out(trail, choices)

  claim succeeds == is_walkable(trail, choices)
  claim if succeeds {
    if choices.is_reversed { route.retraces_all(result.legs, out) } else { result.legs == out }
  }

  claim if succeeds {
    result.legs.size > 0 and leads(result.legs, origin(trail, choices), destination(trail, choices))
  }

  claim if succeeds { result.stops == ids_of(trail, choices.stops) }
  claim if succeeds {
    spec listed = chosen_by(trail, choices.via).map(each => each.name)
    result.via == if choices.is_reversed { listed.reversed() } else { listed }
  }

  // A walker who names no end gets the whole route, with every alternative that they chose.
  claim if choices.from is none
      and choices.to is none
      and not has_overlap(trail, choices.via)
      and are_known(trail, choices.via)
      and are_on_route(trail, choices.stops, whole) {
    succeeds and out == whole
  }

  chosen = find_alternatives(trail, choices.via)
  prove are_known(trail, choices.via) and chosen == chosen_by(trail, choices.via)
  proof choosing_keeps_order_and_overlaps(trail, choices.via)
  var legs = alternatives.splice(trail.main, chosen) catch e { fail refusals.overlap(trail, e) }
  prove legs == whole
  prove every each in chosen { whole.has(each.legs[0]) }
  prove walks_each(whole, chosen)
  proof sections.only_keeps_legs(whole, origin(trail, choices), destination(trail, choices))
  proof sections.only_keeps_legs(whole, destination(trail, choices), origin(trail, choices))
  prove every id: JunctionId {
    if passes(out, id) { passes(whole, id) }
  }

  places = find_places(trail, legs, choices)
  var via = chosen.map(each => each.name)
  if choices.is_reversed {
    legs = route.reversed(sections.cut(legs, places.to, places.from))
    via.reverse()
  } else {
    legs = sections.cut(legs, places.from, places.to)
  }

  prove if choices.is_reversed { route.retraces_all(legs, out) } else { legs == out }
  proof if choices.is_reversed { retracing_passes_the_same(legs, out, chosen) }
  proof stops_are_passed(trail, choices.stops, out)

  // The section joins up, whichever way it's walked.
  prove legs.size == 0 or leads(legs, places.from, places.to)
  check_section(trail, legs, places, chosen)
  Section { via, legs, stops: places.stops }
}

proof fn retracing_passes_the_same(home: [Leg], out: [Leg], chosen: [Alternative]) {
  require route.retraces_all(home, out)

  claim every id: JunctionId { passes(home, id) == passes(out, id) }
  claim walks_each(home, chosen) == walks_each(out, chosen)
}

proof fn stops_are_passed(trail: Trail, stops: [Text], legs: [Leg]) {
  require every name in stops { id_of_place(trail, name) is not none }

  claim are_on_route(trail, stops, legs) == every id in ids_of(trail, stops) { passes(legs, id) }
}

fn alternative_index(trail: Trail) -> names.Index {
  names.Index(trail.alternatives.map(each => each.name))
}

proof fn choosing_keeps_order_and_overlaps(trail: Trail, via: [Text]) {
  spec chosen = chosen_by(trail, via)

  claim every each in chosen { each.end <= trail.main.size }
  claim every i in 1..chosen.size { chosen[i - 1].rank() <= chosen[i].rank() }
  claim has_overlap(trail, via)
    == any j in 0..chosen.size, i in 0..j { alternatives.overlap(chosen[i], chosen[j]) }

  spec positions = chosen_positions(trail, via)
  spec all = trail.alternatives
  prove every j in 0..all.size, i in 0..j { all[i].rank() <= all[j].rank() }
  prove if has_overlap(trail, via) {
    any j in 0..chosen.size, i in 0..j {
      alternatives.overlap(all[positions[i]], all[positions[j]])
    }
  }
}

// Returns each one once, in the trail's order.
fn find_alternatives(trail: Trail, typed: [Text]) -> List<Alternative> {
  claim succeeds == are_known(trail, typed)
  claim if succeeds { result == chosen_by(trail, typed) }

  index = alternative_index(trail)
  var positions = Set<Size>()
  for done, name in typed {
    invariant every position: Size {
      positions.has(position) == is_chosen(trail, typed[..done], position)
    }

    positions.add(index.find(name) else fail refusals.unknown_alternative(name))
  }

  var chosen = List<Alternative>()
  for position, alternative in trail.alternatives {
    invariant chosen == range_list(0, position)
      .filter(i => is_chosen(trail, typed, i))
      .map(i => trail.alternatives[i])

    if positions.has(position) { chosen.push(alternative) }
  }

  chosen
}

fn place_index(trail: Trail) -> names.Index {
  names.Index(trail.junctions.map(junction => junction.name))
}

fn junctions_on(legs: [Leg]) -> Set<JunctionId> {
  proved require every i in 1..legs.size { legs[i - 1].to == legs[i].from }

  claim every id: JunctionId { result.has(id) == passes(legs, id) }

  var ids = Set.of(legs.map(leg => leg.to))
  ids.add(legs[0].from)
  ids
}

// `legs` is the whole of the chosen route.
fn find_places(trail: Trail, legs: [Leg], choices: Choices) -> Places {
  proved require every i in 1..legs.size { legs[i - 1].to == legs[i].from }

  claim succeeds
    == (is_end_on_route(trail, choices.from, legs)
      and is_end_on_route(trail, choices.to, legs)
      and are_on_route(trail, choices.stops, legs))
  claim if succeeds {
    result.from == origin(trail, choices)
      and result.to == destination(trail, choices)
      and result.stops == ids_of(trail, choices.stops)
  }

  index = place_index(trail)
  on_route = junctions_on(legs)
  var places = Places { from: 0, to: trail.main.size, stops: [] }
  if choices.is_reversed { swap(edit places.from, edit places.to) }
  if choices.from is some(name) { places.from = find_place(trail, index, on_route, name) }
  if choices.to is some(name) { places.to = find_place(trail, index, on_route, name) }
  for done, name in choices.stops {
    invariant places.stops == ids_of(trail, choices.stops[..done])
    invariant are_on_route(trail, choices.stops[..done], legs)

    places.stops.push(find_place(trail, index, on_route, name))
  }

  places
}

fn find_place(
  trail: Trail,
  index: names.Index,
  on_route: Set<JunctionId>,
  name: Str,
) -> JunctionId {
  id = index.find(name) else fail refusals.unknown_place(name)
  if not on_route.has(id) { fail refusals.missed_place(trail, id) }
  id
}

// Refuses a section that's empty, or that leaves out something which the walker chose.
fn check_section(trail: Trail, legs: [Leg], places: Places, chosen: [Alternative]) {
  proved require every i in 1..legs.size { legs[i - 1].to == legs[i].from }

  claim succeeds
    == (legs.size > 0
      and (every id in places.stops { passes(legs, id) })
      and walks_each(legs, chosen))

  if legs.is_empty() { fail refusals.empty_section(trail, places.from, places.to) }

  passed = junctions_on(legs)
  if places.stops.first_where(id => not passed.has(id)) is some(id) {
    fail refusals.stop_outside(trail, id, places.from, places.to)
  }

  walked = Set.of(legs.map(leg => leg.alternative))
  if chosen.first_where(each => not walked.has(each.name)) is some(missed) {
    fail refusals.alternative_outside(trail, missed.name, places.from, places.to)
  }
}
