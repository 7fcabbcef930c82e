// What a plan's bounds mean for the walker: where they sleep, and how far they go in a day.
part of directions

// Each day has the moves from one of the bounds to the next.
proof fn a_day_lies_between_its_bounds(days: [Day], d: Int) {
  require 0 <= d < days.size

  spec bounds = bounds_of(days)

  claim 0 <= bounds[d] <= bounds[d + 1] <= moves_in(days).size
  claim moves_of(days[d]) == moves_in(days)[bounds[d]..bounds[d + 1]]
}

spec fn sets_out_from(day: Day, id: Int) -> Bool {
  moves_of(day).first() is some(move) and move.leg.from == id
}

// Nobody is marched past their bed: each stop that the route leaves from begins a card.
pub spec fn begins_a_card_at_each(days: [Day], stops: [JunctionId]) -> Bool {
  every leg in legs_in(days) {
    if stops.has(leg.from) {
      any day in days { sets_out_from(day, leg.from) }
    }
  }
}

proof fn no_stop_is_passed(days: [Day], stops: [JunctionId]) {
  spec legs = legs_in(days)
  spec bounds = bounds_of(days)

  require nights.divides(bounds, legs.size)
  require every at in 1..legs.size {
    if nights.is_stop(legs, stops, at) { bounds.has(at) }
  }

  claim begins_a_card_at_each(days, stops)

  prove every leg in legs {
    if stops.has(leg.from) {
      any day in days { sets_out_from(day, leg.from) }
    }
  } by {
    spec at = legs.find_where(each => each.from == leg.from) else 0
    spec d = bounds.find(at) else 0
    a_day_lies_between_its_bounds(days, d)
  }
}

pub proof fn the_walker_sleeps_where_they_chose(days: [Day], stops: [JunctionId]) {
  require nights.breaks_at(bounds_of(days), legs_in(days), stops)

  claim begins_a_card_at_each(days, stops)

  // Nobody is left for the night at a place that they didn't choose.
  claim every d in 1..days.size {
    moves_of(days[d]).first() is some(move) and stops.has(move.leg.from)
  }

  no_stop_is_passed(days, stops)
  prove every d in 1..days.size {
    moves_of(days[d]).first() is some(move) and stops.has(move.leg.from)
  } by {
    a_day_lies_between_its_bounds(days, d)
  }
}

spec fn can_sleep_before(day: Day, junctions: [Junction], stops: [JunctionId]) -> Bool {
  move = moves_of(day).first() else return false
  stops.has(move.leg.from) or junctions.get(move.leg.from) is some(junction) and junction.has_beds
}

pub proof fn the_walker_has_a_bed_within_reach(
  days: [Day],
  junctions: [Junction],
  stops: [JunctionId],
  limit: Int,
) {
  require nights.fits(bounds_of(days), legs_in(days), junctions, stops, limit)

  claim begins_a_card_at_each(days, stops)

  // Nobody is given a card that's longer than they can walk.
  claim every day in days { moves_of(day).sum(move => move.leg.meters) <= limit }

  // Nobody is left for the night without a bed, unless they chose that place.
  claim every d in 1..days.size { can_sleep_before(days[d], junctions, stops) }

  spec bounds = bounds_of(days)
  spec legs = legs_in(days)
  no_stop_is_passed(days, stops)
  prove every d in 0..days.size { moves_of(days[d]).sum(move => move.leg.meters) <= limit } by {
    a_day_lies_between_its_bounds(days, d)
    prove legs[..bounds[d + 1]] == legs[..bounds[d]] + moves_of(days[d]).map(move => move.leg)
  }

  prove every d in 1..days.size { can_sleep_before(days[d], junctions, stops) } by {
    a_day_lies_between_its_bounds(days, d)
  }
}
