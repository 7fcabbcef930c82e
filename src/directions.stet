// Turns a route into the steps on each day's card.
part proofs/overnights

import ./compass
import ./folding { Step, moves_of }
import ./forks
import ./moves { Move, are_true_moves, follows, moves_along }
import ./nights
import ./route { JunctionId, Leg }
import ./trail { Junction }

// The steps on one card.
pub type Day = List<Step>

// Each day runs from one of the bounds to the next.
pub fn day_by_day(legs: [Leg], junctions: [Junction], bounds: [Int]) -> List<Day> {
  proved require nights.divides(bounds, legs.size)

  // The cards cover the route once and in order, and no card or step is empty.
  claim follows(moves_in(result), legs, junctions)
  claim every day in result {
    day.size > 0 and every step in day { step.size > 0 }
  }

  claim bounds_of(result) == bounds
  claim every day in result { folding.is_well_folded(day, junctions) }
  claim every day in result { folding.nobody_turns_too_soon(day, junctions) }

  // No turn is folded away: by its own bearings, each junction inside a step is straight on.
  claim every day in result, step in day, i in 1..step.size {
    compass.is_nearly_straight(step[i - 1].leg.arriving, step[i].leg.leaving)
  }

  // No fork is folded away: at each junction inside a step, no other way is within 60° of ahead.
  claim every day in result, step in day, i in 1..step.size {
    spec leg = step[i].leg
    forks.is_only_way_ahead(junctions[leg.from].ways.keys(), step[i - 1].leg.arriving, leg.leaving)
  }

  moves = moves_along(legs, junctions)
  var folded = List<Day>()
  for d in 1..bounds.size {
    invariant folded.size == d - 1
    invariant moves_in(folded) == moves[..bounds[d - 1]]
    invariant every k in 0..d { moves_in(folded[..k]).size == bounds[k] }
    invariant every day in folded { day.size > 0 and folding.is_well_folded(day, junctions) }
    invariant every day in folded, step in day { are_true_moves(step, junctions) }

    walked = moves[bounds[d - 1]..bounds[d]]
    folded.push(folding.fold(walked, junctions))
  }

  prove every day in folded, step in day, i in 1..step.size {
    spec leg = step[i].leg
    forks.is_only_way_ahead(junctions[leg.from].ways.keys(), step[i - 1].leg.arriving, leg.leaving)
  } by {
    spec leg = step[i].leg
    forks.no_fork_leaves_one_way_ahead(
      junctions[leg.from].ways.keys(),
      step[i - 1].leg.arriving,
      leg.leaving,
    )
  }

  prove every day in folded { folding.nobody_turns_too_soon(day, junctions) } by {
    folding.folding_lets_nobody_turn_too_soon(day, junctions, day.size)
  }

  folded
}

pub spec fn moves_in(days: [Day]) -> [Move] { days.flat_map(day => moves_of(day)) }
pub spec fn legs_in(days: [Day]) -> [Leg] { moves_in(days).map(move => move.leg) }

// How many legs the walker has covered at the start, and at the end of each day.
pub spec fn bounds_of(days: [Day]) -> [Int] {
  range_list(0, days.size + 1).map(d => moves_in(days[..d]).size)
}
