// Turns a walker's choices into the route that they'll walk.
part proofs/walk_home

import ./alternatives { Alternative }
import ./choices {
  Choices, Places, are_known, are_on_route, chosen_by, destination, find_places, ids_of,
  is_end_on_route, origin, stops_are_passed,
}
import ./compass
import ./directions { Day, bounds_of, legs_in, moves_in }
import ./folding
import ./moves
import ./nights
import ./refusals
import ./route { JunctionId, Leg, junctions_on, leads, passes }
import ./sections
import ./trail { Junction, Trail }
import ./variants { Variant, has_overlap, walk_out, walks_each }

// What the walker covers, in walking order.
data Section { via: List<Text>, legs: List<Leg>, stops: List<JunctionId> }

pub data Itinerary { via: List<Text>, days: List<Day> }

// The ground that the section covers, in the trail's own direction.
spec fn section_out(trail: Trail, choices: Choices) -> [Leg] {
  (from, to) = (origin(trail, choices), destination(trail, choices))
  out = walk_out(trail, choices.via)
  if choices.is_reversed {
    sections.between(out, to, from)
  } else {
    sections.between(out, from, to)
  }
}

// Says whether every name is known, and the choices go together.
spec fn is_walkable(trail: Trail, choices: Choices) -> Bool {
  (out, section) = (walk_out(trail, choices.via), section_out(trail, choices))
  not has_overlap(trail, choices.via)
    and are_known(trail, choices.via)
    and is_end_on_route(trail, choices.from, out)
    and is_end_on_route(trail, choices.to, out)
    and section.size > 0
    and are_on_route(trail, choices.stops, section)
    and walks_each(section, chosen_by(trail, choices.via))
}

pub fn plan(trail: Trail, choices: Choices) -> Itinerary {
  spec out = section_out(trail, choices)

  // Every overlapping choice is refused, whichever of the two was given first.
  claim if has_overlap(trail, choices.via) { fails }

  // Nothing else is, except for a name that's unknown or outside the section, an empty section, or
  // a limit that no plan fits.
  claim if succeeds { is_walkable(trail, choices) }
  claim if is_walkable(trail, choices) and choices.max_day is none { succeeds }

  claim if find_section(trail, choices) returns section and choices.max_day is some(limit) {
    every other: List<Int> {
      if nights.fits(other, section.legs, trail.junctions, section.stops, limit) {
        succeeds and nights.is_no_worse(bounds_of(result.days), other, section.legs)
      }
    }
  }

  // The days are the chosen section, reversed exactly when that was asked for.
  claim if succeeds {
    if choices.is_reversed {
      route.retraces_all(legs_in(result.days), out)
    } else {
      legs_in(result.days) == out
    }
  }

  // The walker is never stranded, or sent to the wrong end of their section.
  claim if succeeds {
    leads(legs_in(result.days), origin(trail, choices), destination(trail, choices))
  }

  claim if succeeds {
    moves.follows(moves_in(result.days), legs_in(result.days), trail.junctions)
  }

  claim if succeeds and choices.max_day is none {
    nights.breaks_at(bounds_of(result.days), legs_in(result.days), ids_of(trail, choices.stops))
  }

  claim if succeeds and choices.max_day is some(limit) {
    spec stops = ids_of(trail, choices.stops)
    nights.fits(bounds_of(result.days), legs_in(result.days), trail.junctions, stops, limit)
  }

  claim if succeeds {
    every day in result.days { folding.is_well_folded(day, trail.junctions) }
  }

  claim if succeeds {
    every day in result.days { folding.nobody_turns_too_soon(day, trail.junctions) }
  }

  claim if succeeds {
    spec listed = chosen_by(trail, choices.via).map(each => each.name)
    result.via == if choices.is_reversed { listed.reversed() } else { listed }
  }

  Section { via, legs, stops } = find_section(trail, choices)
  bounds = if choices.max_day is some(limit) {
    nights.with_limit(legs, trail.junctions, stops, limit) catch e {
      fail refusals.lack_of_beds(trail, e)
    }
  } else {
    nights.at_stops(legs, stops)
  }

  days = directions.day_by_day(legs, trail.junctions, bounds)
  prove legs_in(days) == legs
  Itinerary { via, days }
}

fn find_section(trail: Trail, choices: Choices) -> Section {
  spec whole = walk_out(trail, choices.via)
  spec out = section_out(trail, choices)

  claim succeeds == is_walkable(trail, choices)
  claim if succeeds {
    if choices.is_reversed { route.retraces_all(result.legs, out) } else { result.legs == out }
  }

  claim if succeeds {
    result.legs.size > 0 and leads(result.legs, origin(trail, choices), destination(trail, choices))
  }

  claim if succeeds { result.stops == ids_of(trail, choices.stops) }
  claim if succeeds {
    spec listed = chosen_by(trail, choices.via).map(each => each.name)
    result.via == if choices.is_reversed { listed.reversed() } else { listed }
  }

  // A walker who names no end gets the whole route, with every alternative that they chose.
  claim if choices.from is none
      and choices.to is none
      and not has_overlap(trail, choices.via)
      and are_known(trail, choices.via)
      and are_on_route(trail, choices.stops, whole) {
    succeeds and out == whole
  }

  Variant { chosen, legs: spliced } = variants.find(trail, choices.via)
  var legs = spliced
  proof sections.only_keeps_legs(whole, origin(trail, choices), destination(trail, choices))
  proof sections.only_keeps_legs(whole, destination(trail, choices), origin(trail, choices))
  prove every id: JunctionId {
    if passes(out, id) { passes(whole, id) }
  }

  places = find_places(trail, legs, choices)
  var via = chosen.map(each => each.name)
  if choices.is_reversed {
    legs = route.reversed(sections.cut(legs, places.to, places.from))
    via.reverse()
  } else {
    legs = sections.cut(legs, places.from, places.to)
  }

  prove if choices.is_reversed { route.retraces_all(legs, out) } else { legs == out }
  proof if choices.is_reversed { retracing_passes_the_same(legs, out, chosen) }
  proof stops_are_passed(trail, choices.stops, out)

  // The section joins up, whichever way it's walked.
  prove legs.size == 0 or leads(legs, places.from, places.to)
  check_section(trail, legs, places, chosen)
  Section { via, legs, stops: places.stops }
}

proof fn retracing_passes_the_same(home: [Leg], out: [Leg], chosen: [Alternative]) {
  require route.retraces_all(home, out)

  claim every id: JunctionId { passes(home, id) == passes(out, id) }
  claim walks_each(home, chosen) == walks_each(out, chosen)
}

// Refuses a section that's empty, or that leaves out something which the walker chose.
fn check_section(trail: Trail, legs: [Leg], places: Places, chosen: [Alternative]) {
  proved require every i in 1..legs.size { legs[i - 1].to == legs[i].from }

  claim succeeds
    == (legs.size > 0
      and (every id in places.stops { passes(legs, id) })
      and walks_each(legs, chosen))

  if legs.is_empty() { fail refusals.empty_section(trail, places.from, places.to) }

  passed = junctions_on(legs)
  if places.stops.first_where(id => not passed.has(id)) is some(id) {
    fail refusals.stop_outside(trail, id, places.from, places.to)
  }

  walked = Set.of(legs.map(leg => leg.alternative))
  if chosen.first_where(each => not walked.has(each.name)) is some(missed) {
    fail refusals.alternative_outside(trail, missed.name, places.from, places.to)
  }
}
