// Turns a walker's choices into the route that they'll walk.
import ./alternatives { Alternative, Overlap }
import ./directions { Day }
import ./names
import ./route { JunctionId, Leg }
import ./trail { Trail }

pub data Choices { via: List<Text> = [], stops: List<Text> = [], is_reversed: Bool = false }

pub data Itinerary { via: List<Text>, days: List<Day> }

// Why the walker can't have what they asked for.
pub data Refusal { message: Text }

// What a typed name stands for. The claims take these as given, so they're only tested.
fn position_of_alternative(trail: Trail, name: Str) -> Size? { alternative_index(trail).find(name) }

spec fn is_chosen(trail: Trail, via: [Text], position: Int) -> Bool {
  opaque
  any name in via { position_of_alternative(trail, name) == position }
}

spec fn chosen_positions(trail: Trail, via: [Text]) -> [Int] {
  claim every j in 0..result.size, i in 0..j { result[i] < result[j] }
  claim every position in result {
    0 <= position < trail.alternatives.size and is_chosen(trail, via, position)
  }

  claim every position in 0..trail.alternatives.size {
    if is_chosen(trail, via, position) { result.has(position) }
  }

  range_list(0, trail.alternatives.size).filter(position => is_chosen(trail, via, position))
}

// The alternatives that `via` names, once each and in the trail's order.
spec fn chosen_by(trail: Trail, via: [Text]) -> [Alternative] {
  chosen_positions(trail, via).map(position => trail.alternatives[position])
}

spec fn has_overlap(trail: Trail, via: [Text]) -> Bool {
  any i, a in trail.alternatives, j, b in trail.alternatives {
    i != j and is_chosen(trail, via, i) and is_chosen(trail, via, j) and alternatives.overlap(a, b)
  }
}

pub fn plan(trail: Trail, choices: Choices) -> Itinerary {
  // Every overlapping choice is refused, whichever of the two was given first.
  claim if has_overlap(trail, choices.via) { fails }

  chosen = find_alternatives(trail, choices.via)
  proof choosing_keeps_order_and_overlaps(trail, choices.via)
  var legs = alternatives.splice(trail.main, chosen) catch e { fail explain_overlap(trail, e) }
  var via = chosen.map(each => each.name)
  if choices.is_reversed {
    legs = route.reversed(legs)
    via.reverse()
  }

  stops = find_stops(trail, legs, choices.stops)
  Itinerary { via, days: directions.day_by_day(legs, trail.junctions, stops) }
}

fn alternative_index(trail: Trail) -> names.Index {
  names.Index(trail.alternatives.map(each => each.name))
}

proof fn choosing_keeps_order_and_overlaps(trail: Trail, via: [Text]) {
  spec chosen = chosen_by(trail, via)

  claim every each in chosen { each.end <= trail.main.size }
  claim every i in 1..chosen.size { chosen[i - 1].rank() <= chosen[i].rank() }
  claim has_overlap(trail, via)
    == any j in 0..chosen.size, i in 0..j { alternatives.overlap(chosen[i], chosen[j]) }

  spec positions = chosen_positions(trail, via)
  spec all = trail.alternatives
  prove every j in 0..all.size, i in 0..j { all[i].rank() <= all[j].rank() }
  prove every k in 0..chosen.size { chosen[k] == all[positions[k]] }
  prove if has_overlap(trail, via) {
    any j in 0..chosen.size, i in 0..j {
      alternatives.overlap(all[positions[i]], all[positions[j]])
    }
  }
}

// Returns each one once, in the trail's order.
fn find_alternatives(trail: Trail, typed: [Text]) -> List<Alternative> {
  claim succeeds == every name in typed { position_of_alternative(trail, name) is not none }
  claim if succeeds { result == chosen_by(trail, typed) }

  index = alternative_index(trail)
  var positions = Set<Size>()
  for done, name in typed {
    invariant every position: Size {
      positions.has(position) == is_chosen(trail, typed[..done], position)
    }

    positions.add(index.find(name)
      else fail Refusal { message: "no alternative is named \"{name}\"" })
  }

  var chosen = List<Alternative>()
  for position, alternative in trail.alternatives {
    invariant chosen == range_list(0, position)
      .filter(i => is_chosen(trail, typed, i))
      .map(i => trail.alternatives[i])

    if positions.has(position) { chosen.push(alternative) }
  }

  chosen
}

fn find_stops(trail: Trail, legs: [Leg], typed: [Text]) -> Set<JunctionId> {
  index = names.Index(trail.junctions.map(junction => junction.name))
  var on_route = Set.of(legs.map(leg => leg.to)), stops = Set<JunctionId>()
  on_route.add(legs[0].from)
  for name in typed {
    id = index.find(name) else fail Refusal { message: "no place is named \"{name}\"" }
    if not on_route.has(id) { fail explain_missed_stop(trail, id) }
    stops.add(id)
  }

  stops
}

fn explain_missed_stop(trail: Trail, id: JunctionId) -> Refusal {
  reason = if id <= trail.main.size {
    "an alternative that you chose bypasses it"
  } else {
    holder = trail.alternatives.first_where(each => each.legs.any(leg => leg.to == id))
      else panic("a junction that's off the main path is on an alternative")
    "it's on the alternative \"{holder.name}\""
  }

  Refusal { message: "\"{trail.name_of(id)}\" isn't on your route: {reason}" }
}

fn explain_overlap(trail: Trail, overlap: Overlap) -> Refusal {
  (first, second) = (overlap.first, overlap.second)
  start = trail.name_of(second.start)
  end = trail.name_of(min(first.end, second.end))
  reason = if second.start == second.end {
    "the first bypasses {start}, where the second begins"
  } else {
    "both replace the main path from {start} to {end}"
  }

  Refusal { message: "\"{first.name}\" and \"{second.name}\" can't both be chosen: {reason}" }
}
