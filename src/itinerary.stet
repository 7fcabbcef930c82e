// Turns a walker's choices into the route that they'll walk.
import ./alternatives { Alternative, Overlap }
import ./directions { Move }
import ./names
import ./route
import ./trail { Trail }

pub data Choices { via: List<Text> = [], is_reversed: Bool = false }

pub data Itinerary { via: List<Text>, moves: List<Move> }

// Why the walker can't have what they asked for.
pub data Refusal { message: Text }

pub fn plan(trail: Trail, choices: Choices) -> Itinerary {
  chosen = find_alternatives(trail, choices.via)
  var legs = alternatives.splice(trail.main, chosen) catch e { fail explain(trail, e) }
  var via = chosen.map(each => each.name)
  if choices.is_reversed {
    legs = route.reversed(legs)
    via.reverse()
  }

  Itinerary { via, moves: directions.moves_along(legs, trail.junctions) }
}

// Returns each one once, in the trail's order.
fn find_alternatives(trail: Trail, typed: [Text]) -> List<Alternative> {
  index = names.Index(trail.alternatives.map(each => each.name))
  var positions = Set<Size>()
  for name in typed {
    positions.add(index.find(name)
      else fail Refusal { message: "no alternative is named \"{name}\"" })
  }

  positions.keys().sorted().map(position => trail.alternatives[position])
}

fn explain(trail: Trail, overlap: Overlap) -> Refusal {
  (first, second) = (overlap.first, overlap.second)
  start = trail.name_of(second.start)
  end = trail.name_of(min(first.end, second.end))
  reason = if second.start == second.end {
    "the first bypasses {start}, where the second begins"
  } else {
    "both replace the main path from {start} to {end}"
  }

  Refusal { message: "\"{first.name}\" and \"{second.name}\" can't both be chosen: {reason}" }
}
