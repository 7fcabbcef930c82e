// Works out what the walker does at each junction, and folds the uneventful stretches together.
part proofs/overnights

import ./compass { Side, Turn }
import ./forks { Fork }
import ./nights
import ./route { JunctionId, Leg }
import ./trail { Junction }

// Nobody paces finely enough to tell their turn from a way that's at most this far before it.
const max_meters_to_turn = 100

// A leg, and what it takes to get onto it from the leg before.
pub data Move {
  leg: Leg,
  turn: Turn?,  // This is none at the start of the route.
  fork: Fork? = none,
  changes_way: Bool = false,   // The leg before was on another road or track.
  changes_path: Bool = false,  // An alternative begins or ends here.
}

// One instruction on a card. Its first move is spelled out, and the others are folded into it.
pub type Step = List<Move>

// The steps on one card.
pub type Day = List<Step>

// Says whether the move has the turn and the fork that its junction calls for, for a walker who
// comes in by `before`.
spec fn is_true_move(move: Move, before: Leg, junctions: [Junction]) -> Bool {
  leg = move.leg
  junction = junctions.get(leg.from) else return false
  move.turn == compass.turn_between(before.arriving, leg.leaving)
    and forks.is_true_fork(move.fork, junction.ways.keys(), before.arriving, leg.leaving)
    and move.changes_way == (leg.way != before.way)
    and move.changes_path == (leg.alternative != before.alternative)
}

// A walker who's setting out faces along their first leg, and could still take a way beside it.
spec fn is_true_start(move: Move, junctions: [Junction]) -> Bool {
  leg = move.leg
  junction = junctions.get(leg.from) else return false
  move.turn is none
    and forks.is_true_fork(move.fork, junction.ways.keys(), leg.leaving, leg.leaving)
    and move.changes_path == (leg.alternative != "")
}

spec fn are_true_moves(moves: [Move], junctions: [Junction]) -> Bool {
  every i in 1..moves.size { is_true_move(moves[i], moves[i - 1].leg, junctions) }
}

pub spec fn follows(moves: [Move], legs: [Leg], junctions: [Junction]) -> Bool {
  moves.size == legs.size
    and (moves.size == 0 or is_true_start(moves[0], junctions))
    and are_true_moves(moves, junctions)
    and every i in 0..legs.size { moves[i].leg == legs[i] }
}

pub spec fn moves_of(day: [Step]) -> [Move] { day.flat_map(step => step) }
pub spec fn moves_in(days: [Day]) -> [Move] { days.flat_map(day => moves_of(day)) }
pub spec fn legs_in(days: [Day]) -> [Leg] { moves_in(days).map(move => move.leg) }

// How many legs the walker has covered at the start, and at the end of each day.
pub spec fn bounds_of(days: [Day]) -> [Int] {
  range_list(0, days.size + 1).map(d => moves_in(days[..d]).size)
}

// Says whether `moves[turn]` begins at most 100 m after `moves[at]` does, with no turn between
// them.
spec fn is_just_after(moves: [Move], at: Int, turn: Int) -> Bool {
  0 <= at < turn < moves.size
    and (every i in at + 1..turn { moves[i].turn == :straight })
    and moves[at..turn].sum(move => move.leg.meters) <= 100
}

// Says whether a way is on that side of a heading. The way back is on neither.
spec fn lies_to(side: Side, heading: Int, way: Int) -> Bool {
  clockwise = (way - heading).floor_mod(360)
  if side == :right { 20 < clockwise < 180 } else { 180 < clockwise < 340 }
}

// Says whether the junction where `moves[at]` begins has a way on the side of a turn just after it.
spec fn could_turn_too_soon(moves: [Move], junctions: [Junction], at: Int) -> Bool {
  if not (1 <= at < moves.size) { return false }
  junction = junctions.get(moves[at].leg.from) else return false
  any turn in at + 1..moves.size {
    is_just_after(moves, at, turn)
      and moves[turn].turn?.side() is some(side)
      and any way in junction.ways.keys() { lies_to(side, moves[at - 1].leg.arriving, way) }
  }
}

// Nobody takes a way for their turn because their card said nothing of it: a step begins there.
pub spec fn has_a_step_at_each_wrong_turn(day: Day, junctions: [Junction]) -> Bool {
  every at in 1..moves_of(day).size {
    if could_turn_too_soon(moves_of(day), junctions, at) {
      any k in 0..day.size { moves_of(day[..k]).size == at }
    }
  }
}

spec fn is_uneventful(move: Move) -> Bool {
  move.turn == :straight and move.fork is none and not move.changes_path
}

// Says whether the steps fold away every uneventful junction of their day where nobody could turn
// too soon, and no other.
pub spec fn is_well_folded(steps: [Step], junctions: [Junction]) -> Bool {
  every k, step in steps {
    is_a_step(step, moves_of(steps[..k]).size, moves_of(steps), junctions)
  }
}

// The step begins at `start` among its day's moves.
spec fn is_a_step(step: [Move], start: Int, moves: [Move], junctions: [Junction]) -> Bool {
  step.size > 0
    and (start == 0 or not is_uneventful(step[0]) or could_turn_too_soon(moves, junctions, start))
    and every i in 1..step.size {
      is_uneventful(step[i]) and not could_turn_too_soon(moves, junctions, start + i)
    }
}

proof fn no_wrong_turn_is_folded(day: Day, junctions: [Junction], count: Int) {
  require is_well_folded(day, junctions), 0 <= count <= day.size

  claim every at in 1..moves_of(day[..count]).size {
    if could_turn_too_soon(moves_of(day), junctions, at) {
      any k in 0..count { moves_of(day[..k]).size == at }
    }
  }

  if count > 0 { no_wrong_turn_is_folded(day, junctions, count - 1) }
}

pub fn day_by_day(legs: [Leg], junctions: [Junction], bounds: [Int]) -> List<Day> {
  proved require nights.divides(bounds, legs.size)

  // The cards cover the route once and in order, and no card or step is empty.
  claim follows(moves_in(result), legs, junctions)
  claim every day in result {
    day.size > 0 and every step in day { step.size > 0 }
  }

  claim bounds_of(result) == bounds
  claim every day in result { is_well_folded(day, junctions) }
  claim every day in result { has_a_step_at_each_wrong_turn(day, junctions) }

  // No turn is folded away: by its own bearings, each junction inside a step is straight on.
  claim every day in result, step in day, i in 1..step.size {
    compass.is_nearly_straight(step[i - 1].leg.arriving, step[i].leg.leaving)
  }

  // No fork is folded away: at each junction inside a step, no other way is within 60° of ahead.
  claim every day in result, step in day, i in 1..step.size {
    spec leg = step[i].leg
    forks.is_only_way_ahead(junctions[leg.from].ways.keys(), step[i - 1].leg.arriving, leg.leaving)
  }

  moves = moves_along(legs, junctions)
  var folded = List<Day>()
  for d in 1..bounds.size {
    invariant folded.size == d - 1
    invariant moves_in(folded) == moves[..bounds[d - 1]]
    invariant every k in 0..d { moves_in(folded[..k]).size == bounds[k] }
    invariant every day in folded { day.size > 0 and is_well_folded(day, junctions) }
    invariant every day in folded, step in day { are_true_moves(step, junctions) }

    walked = moves[bounds[d - 1]..bounds[d]]
    folded.push(fold(walked, junctions))
  }

  prove every day in folded, step in day, i in 1..step.size {
    spec leg = step[i].leg
    forks.is_only_way_ahead(junctions[leg.from].ways.keys(), step[i - 1].leg.arriving, leg.leaving)
  } by {
    spec leg = step[i].leg
    forks.no_fork_leaves_one_way_ahead(
      junctions[leg.from].ways.keys(),
      step[i - 1].leg.arriving,
      leg.leaving,
    )
  }

  prove every day in folded { has_a_step_at_each_wrong_turn(day, junctions) } by {
    no_wrong_turn_is_folded(day, junctions, day.size)
  }

  folded
}

fn moves_along(legs: [Leg], junctions: [Junction]) -> List<Move> {
  claim follows(result, legs, junctions)

  var moves = List<Move>()
  for i, leg in legs {
    junction = junctions[leg.from]
    moves.push(
      if i == 0 { first_move(junction, leg) } else { move_between(legs[i - 1], junction, leg) }
    )
  }

  moves
}

fn first_move(junction: Junction, leg: Leg) -> Move {
  Move {
    leg,
    turn: none,
    fork: forks.find(junction.ways.keys(), leg.leaving, leg.leaving),
    changes_path: not leg.alternative.is_empty(),
  }
}

fn move_between(before: Leg, junction: Junction, leg: Leg) -> Move {
  Move {
    leg,
    turn: compass.turn_between(before.arriving, leg.leaving),
    fork: forks.find(junction.ways.keys(), before.arriving, leg.leaving),
    changes_way: leg.way != before.way,
    changes_path: leg.alternative != before.alternative,
  }
}

fn Move.is_eventful(self) -> Bool { @turn != :straight or @fork is not none or @changes_path }

// Returns the side of the first turn after `moves[at]`, if it's close to where that move begins.
fn side_of_close_turn(moves: [Move], at: Size) -> Side? {
  var meters = 0
  for next in at + 1..moves.size {
    meters += moves[next - 1].leg.meters
    if meters > max_meters_to_turn { return none }
    if moves[next].turn != :straight { return moves[next].turn?.side() }
  }

  none
}

// Says whether the walker could take a way where `moves[at]` begins for their next turn.
fn has_wrong_turn(moves: [Move], junctions: [Junction], at: Size) -> Bool {
  proved require 1 <= at < moves.size

  claim result == could_turn_too_soon(moves, junctions, at)

  side = side_of_close_turn(moves, at) else return false
  heading = moves[at - 1].leg.arriving
  junctions[moves[at].leg.from].ways.any(way => compass.turn_between(heading, way).side() == side)
}

// The moves are those of one day.
fn fold(moves: [Move], junctions: [Junction]) -> List<Step> {
  claim result.flat_map(step => step) == moves
  claim is_well_folded(result, junctions)
  claim if are_true_moves(moves, junctions) {
    every step in result { are_true_moves(step, junctions) }
  }

  var steps = List<Step>(), step = List<Move>()
  for at, move in moves {
    invariant moves_of(steps) + step == moves[..at]
    invariant at == 0 or is_a_step(step, moves_of(steps).size, moves, junctions)
    invariant every k, each in steps {
      is_a_step(each, moves_of(steps[..k]).size, moves, junctions)
    }

    if at > 0 and (move.is_eventful() or has_wrong_turn(moves, junctions, at)) {
      steps.push(replace(edit step, []))
    }

    step.push(move)
  }

  if not step.is_empty() { steps.push(step) }
  steps
}
