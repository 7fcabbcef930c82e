// Works out what the walker does at each junction.
import ./compass { Turn }
import ./forks { Fork }
import ./route { Leg }
import ./trail { Junction }

// A leg, and what it takes to get onto it from the leg before.
pub data Move {
  leg: Leg,
  turn: Turn?,  // This is none at the start of the route.
  fork: Fork? = none,
  changes_way: Bool = false,   // The leg before was on another road or track.
  changes_path: Bool = false,  // An alternative begins or ends here.
}

pub fn moves_along(legs: [Leg], junctions: [Junction]) -> List<Move> {
  claim follows(result, legs, junctions)

  var moves = List<Move>()
  for i, leg in legs {
    junction = junctions[leg.from]
    moves.push(
      if i == 0 { first_move(junction, leg) } else { move_between(legs[i - 1], junction, leg) }
    )
  }

  moves
}

fn first_move(junction: Junction, leg: Leg) -> Move {
  Move {
    leg,
    turn: none,
    fork: forks.find(junction.ways.keys(), leg.leaving, leg.leaving),
    changes_path: not leg.alternative.is_empty(),
  }
}

fn move_between(before: Leg, junction: Junction, leg: Leg) -> Move {
  Move {
    leg,
    turn: compass.turn_between(before.arriving, leg.leaving),
    fork: forks.find(junction.ways.keys(), before.arriving, leg.leaving),
    changes_way: leg.way != before.way,
    changes_path: leg.alternative != before.alternative,
  }
}

// The rest is what the claims ask of a move.

// Says whether the move has the turn and the fork that its junction calls for, for a walker who
// comes in by `before`.
spec fn is_true_move(move: Move, before: Leg, junctions: [Junction]) -> Bool {
  leg = move.leg
  junction = junctions.get(leg.from) else return false
  move.turn == compass.turn_between(before.arriving, leg.leaving)
    and forks.is_true_fork(move.fork, junction.ways.keys(), before.arriving, leg.leaving)
    and move.changes_way == (leg.way != before.way)
    and move.changes_path == (leg.alternative != before.alternative)
}

// A walker who's setting out faces along their first leg, and could still take a way beside it.
spec fn is_true_start(move: Move, junctions: [Junction]) -> Bool {
  leg = move.leg
  junction = junctions.get(leg.from) else return false
  move.turn is none
    and forks.is_true_fork(move.fork, junction.ways.keys(), leg.leaving, leg.leaving)
    and move.changes_path == (leg.alternative != "")
}

pub spec fn are_true_moves(moves: [Move], junctions: [Junction]) -> Bool {
  every i in 1..moves.size { is_true_move(moves[i], moves[i - 1].leg, junctions) }
}

pub spec fn follows(moves: [Move], legs: [Leg], junctions: [Junction]) -> Bool {
  moves.size == legs.size
    and (moves.size == 0 or is_true_start(moves[0], junctions))
    and are_true_moves(moves, junctions)
    and every i in 0..legs.size { moves[i].leg == legs[i] }
}
