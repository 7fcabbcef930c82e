// Works out what the walker does at each junction, and folds the uneventful stretches together.
import ./compass { Turn }
import ./forks { Fork }
import ./route { Leg }
import ./trail { Junction }

// A leg, and what it takes to get onto it from the leg before.
pub data Move {
  leg: Leg,
  turn: Turn?,  // This is none at the start of the route.
  fork: Fork? = none,
  changes_way: Bool = false,   // The leg before was on another road or track.
  changes_path: Bool = false,  // An alternative begins or ends here.
}

// One instruction on a card. Its first move is spelled out, and the others are folded into it.
pub type Step = List<Move>

// Says whether these are the route's legs, each with the turn that its junction calls for.
pub spec fn follows(moves: [Move], legs: [Leg]) -> Bool {
  moves.size == legs.size
    and every i in 0..legs.size { moves[i].leg == legs[i] }
    and every i in 1..legs.size {
      moves[i].turn == compass.turn_between(legs[i - 1].arriving, legs[i].leaving)
    }
}

pub fn moves_along(legs: [Leg], junctions: [Junction]) -> List<Move> {
  claim follows(result, legs)

  List.filled_by(legs.size, i => {
    if i == 0 { return first_move(legs[i]) }
    move_between(legs[i - 1], junctions[legs[i].from], legs[i])
  })
}

fn first_move(leg: Leg) -> Move {
  Move { leg, turn: none, changes_path: not leg.alternative.is_empty() }
}

fn move_between(before: Leg, junction: Junction, leg: Leg) -> Move {
  Move {
    leg,
    turn: compass.turn_between(before.arriving, leg.leaving),
    fork: forks.find(junction.ways.keys(), before.arriving, leg.leaving),
    changes_way: leg.way != before.way,
    changes_path: leg.alternative != before.alternative,
  }
}

fn Move.is_eventful(self) -> Bool { @turn != :straight or @fork is not none or @changes_path }

pub fn fold(moves: [Move]) -> List<Step> {
  claim result.flat_map(step => step) == moves
  claim every step in result { step.size > 0 }

  // No turn or fork is folded away.
  claim every step in result {
    every i in 1..step.size { step[i].turn == :straight and step[i].fork is none }
  }

  // All that can be folded is.
  claim every i in 1..result.size { result[i][0].is_eventful() }

  split_before(moves, move => move.is_eventful())
}

// Cuts the moves into runs, with a cut before each move that `begins_run` picks.
fn split_before(moves: [Move], begins_run: fn(Move) -> Bool) -> List<List<Move>> {
  claim result.flat_map(run => run) == moves
  claim every run in result {
    run.size > 0 and every i in 1..run.size { not begins_run(run[i]) }
  }

  claim every i in 1..result.size { begins_run(result[i][0]) }

  var runs = List<List<Move>>(), run = List<Move>()
  for move in moves {
    if not run.is_empty() and begins_run(move) { runs.push(replace(edit run, [])) }
    run.push(move)
  }

  if not run.is_empty() { runs.push(run) }
  runs
}
