// Turns a walker's choices into the route that they'll walk.
import ./alternatives { Alternative, Overlap }
import ./directions { Day }
import ./names
import ./route { JunctionId, Leg }
import ./trail { Trail }

pub data Choices { via: List<Text> = [], stops: List<Text> = [], is_reversed: Bool = false }

pub data Itinerary { via: List<Text>, days: List<Day> }

// Why the walker can't have what they asked for.
pub data Refusal { message: Text }

pub fn plan(trail: Trail, choices: Choices) -> Itinerary {
  chosen = find_alternatives(trail, choices.via)
  var legs = alternatives.splice(trail.main, chosen) catch e { fail explain_overlap(trail, e) }
  var via = chosen.map(each => each.name)
  if choices.is_reversed {
    legs = route.reversed(legs)
    via.reverse()
  }

  stops = find_stops(trail, legs, choices.stops)
  Itinerary { via, days: directions.day_by_day(legs, trail.junctions, stops) }
}

// Returns each one once, in the trail's order.
fn find_alternatives(trail: Trail, typed: [Text]) -> List<Alternative> {
  index = names.Index(trail.alternatives.map(each => each.name))
  var positions = Set<Size>()
  for name in typed {
    positions.add(index.find(name)
      else fail Refusal { message: "no alternative is named \"{name}\"" })
  }

  positions.keys().sorted().map(position => trail.alternatives[position])
}

fn find_stops(trail: Trail, legs: [Leg], typed: [Text]) -> Set<JunctionId> {
  index = names.Index(trail.junctions.map(junction => junction.name))
  var on_route = Set.of(legs.map(leg => leg.to)), stops = Set<JunctionId>()
  on_route.add(legs[0].from)
  for name in typed {
    id = index.find(name) else fail Refusal { message: "no place is named \"{name}\"" }
    if not on_route.has(id) { fail explain_missed_stop(trail, id) }
    stops.add(id)
  }

  stops
}

fn explain_missed_stop(trail: Trail, id: JunctionId) -> Refusal {
  reason = if id <= trail.main.size {
    "an alternative that you chose bypasses it"
  } else {
    holder = trail.alternatives.first_where(each => each.legs.any(leg => leg.to == id))
      else panic("a junction that's off the main path is on an alternative")
    "it's on the alternative \"{holder.name}\""
  }

  Refusal { message: "\"{trail.name_of(id)}\" isn't on your route: {reason}" }
}

fn explain_overlap(trail: Trail, overlap: Overlap) -> Refusal {
  (first, second) = (overlap.first, overlap.second)
  start = trail.name_of(second.start)
  end = trail.name_of(min(first.end, second.end))
  reason = if second.start == second.end {
    "the first bypasses {start}, where the second begins"
  } else {
    "both replace the main path from {start} to {end}"
  }

  Refusal { message: "\"{first.name}\" and \"{second.name}\" can't both be chosen: {reason}" }
}
