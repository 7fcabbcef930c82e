// Plans a walk: finds the walker's section, places their nights and gives each day its steps.
part proofs/walk_home

import ./choices { Choices, chosen_by, destination, ids_of, origin }
import ./compass
import ./directions { Day, bounds_of, legs_in, moves_in }
import ./folding
import ./moves
import ./nights
import ./refusals
import ./route { leads }
import ./sections { Section, is_walkable, section_out }
import ./trail { Junction, Trail }

pub data Itinerary { via: List<Text>, days: List<Day> }

pub fn plan(trail: Trail, choices: Choices) -> Itinerary {
  spec out = section_out(trail, choices)

  // Overlapping alternatives are refused, whichever was given first. So is a name that's unknown or
  // outside the section, an empty section or a limit that no plan fits, and nothing else is.
  claim if succeeds { is_walkable(trail, choices) }
  claim if is_walkable(trail, choices) and choices.max_day is none { succeeds }

  claim if sections.find(trail, choices) returns section and choices.max_day is some(limit) {
    every other: List<Int> {
      if nights.fits(other, section.legs, trail.junctions, section.stops, limit) {
        succeeds and nights.is_no_worse(bounds_of(result.days), other, section.legs)
      }
    }
  }

  // The days are the chosen section, reversed exactly when that was asked for.
  claim if succeeds {
    if choices.is_reversed {
      route.retraces_all(legs_in(result.days), out)
    } else {
      legs_in(result.days) == out
    }
  }

  // The walker is never stranded, or sent to the wrong end of their section.
  claim if succeeds {
    leads(legs_in(result.days), origin(trail, choices), destination(trail, choices))
  }

  claim if succeeds {
    moves.follows(moves_in(result.days), legs_in(result.days), trail.junctions)
  }

  claim if succeeds and choices.max_day is none {
    nights.breaks_at(bounds_of(result.days), legs_in(result.days), ids_of(trail, choices.stops))
  }

  claim if succeeds and choices.max_day is some(limit) {
    spec stops = ids_of(trail, choices.stops)
    nights.fits(bounds_of(result.days), legs_in(result.days), trail.junctions, stops, limit)
  }

  claim if succeeds {
    every day in result.days { folding.is_well_folded(day, trail.junctions) }
  }

  claim if succeeds {
    every day in result.days { folding.nobody_turns_too_soon(day, trail.junctions) }
  }

  claim if succeeds {
    spec listed = chosen_by(trail, choices.via).map(each => each.name)
    result.via == if choices.is_reversed { listed.reversed() } else { listed }
  }

  Section { via, legs, stops } = sections.find(trail, choices)
  bounds = if choices.max_day is some(limit) {
    nights.with_limit(legs, trail.junctions, stops, limit) catch e {
      fail refusals.lack_of_beds(trail, e)
    }
  } else {
    nights.at_stops(legs, stops)
  }

  days = directions.day_by_day(legs, trail.junctions, bounds)
  prove legs_in(days) == legs
  Itinerary { via, days }
}
