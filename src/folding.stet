// Folds a day's moves into steps, so that a card has an instruction only where the walker needs
// one.
import ./compass { Side }
import ./moves { Move, are_true_moves }
import ./trail { Junction }

// Nobody paces finely enough to tell their turn from a way that's at most this far before it.
const max_meters_to_turn = 100

// One instruction on a card. Its first move is spelled out, and the others are folded into it.
pub type Step = List<Move>

// The moves are those of one day.
pub fn fold(moves: [Move], junctions: [Junction]) -> List<Step> {
  claim result.flat_map(step => step) == moves
  claim is_well_folded(result, junctions)
  claim if are_true_moves(moves, junctions) {
    every step in result { are_true_moves(step, junctions) }
  }

  var steps = List<Step>(), step = List<Move>()
  for at, move in moves {
    invariant moves_of(steps) + step == moves[..at]
    invariant at == 0 or is_a_step(step, moves_of(steps).size, moves, junctions)
    invariant every k, each in steps {
      is_a_step(each, moves_of(steps[..k]).size, moves, junctions)
    }

    if at > 0 and needs_step(moves, junctions, at) { steps.push(replace(edit step, [])) }

    step.push(move)
  }

  if not step.is_empty() { steps.push(step) }
  steps
}

// Says whether the junction where `moves[at]` begins needs an instruction of its own.
fn needs_step(moves: [Move], junctions: [Junction], at: Size) -> Bool {
  proved require 1 <= at < moves.size

  move = moves[at]
  move.turn != :straight
    or move.fork is not none
    or move.changes_path
    or risks_turning_too_soon(moves, junctions, at)
}

// Says whether the walker could take a way where `moves[at]` begins for their next turn.
fn risks_turning_too_soon(moves: [Move], junctions: [Junction], at: Size) -> Bool {
  proved require 1 <= at < moves.size

  claim result == could_turn_too_soon(moves, junctions, at)

  var meters = 0
  for next in at + 1..moves.size {
    meters += moves[next - 1].leg.meters
    if meters > max_meters_to_turn { return false }
    if moves[next].turn == :straight { continue }
    side = moves[next].turn?.side() else return false
    heading = moves[at - 1].leg.arriving
    return junctions[moves[at].leg.from].ways.any(
      way => compass.turn_between(heading, way).side() == side
    )
  }

  false
}

// The rest is what the claims ask of a day's steps. It shares no code with the folding.

pub spec fn moves_of(day: [Step]) -> [Move] { day.flat_map(step => step) }

// Says whether the steps fold away every uneventful junction of their day where nobody could turn
// too soon, and no other.
pub spec fn is_well_folded(steps: [Step], junctions: [Junction]) -> Bool {
  every k, step in steps {
    is_a_step(step, moves_of(steps[..k]).size, moves_of(steps), junctions)
  }
}

// The step begins at `start` among its day's moves.
spec fn is_a_step(step: [Move], start: Int, moves: [Move], junctions: [Junction]) -> Bool {
  step.size > 0
    and (start == 0 or not is_uneventful(step[0]) or could_turn_too_soon(moves, junctions, start))
    and every i in 1..step.size {
      is_uneventful(step[i]) and not could_turn_too_soon(moves, junctions, start + i)
    }
}

spec fn is_uneventful(move: Move) -> Bool {
  move.turn == :straight and move.fork is none and not move.changes_path
}

// Says whether the junction where `moves[at]` begins has a way on the side of a turn just after it.
spec fn could_turn_too_soon(moves: [Move], junctions: [Junction], at: Int) -> Bool {
  if not (1 <= at < moves.size) { return false }
  junction = junctions.get(moves[at].leg.from) else return false
  any turn in at + 1..moves.size {
    is_just_after(moves, at, turn)
      and moves[turn].turn?.side() is some(side)
      and any way in junction.ways.keys() { lies_to(side, moves[at - 1].leg.arriving, way) }
  }
}

// Says whether `moves[turn]` begins at most 100 m after `moves[at]` does, with no turn between
// them.
spec fn is_just_after(moves: [Move], at: Int, turn: Int) -> Bool {
  0 <= at < turn < moves.size
    and (every i in at + 1..turn { moves[i].turn == :straight })
    and moves[at..turn].sum(move => move.leg.meters) <= 100
}

// Says whether a way is on that side of a heading. The way back is on neither.
spec fn lies_to(side: Side, heading: Int, way: Int) -> Bool {
  clockwise = (way - heading).floor_mod(360)
  if side == :right { 20 < clockwise < 180 } else { 180 < clockwise < 340 }
}

// Nobody takes a way for their turn because their card said nothing of it: a step begins there.
pub spec fn nobody_turns_too_soon(day: [Step], junctions: [Junction]) -> Bool {
  every at in 1..moves_of(day).size {
    if could_turn_too_soon(moves_of(day), junctions, at) {
      any k in 0..day.size { moves_of(day[..k]).size == at }
    }
  }
}

pub proof fn folding_lets_nobody_turn_too_soon(day: [Step], junctions: [Junction], count: Int) {
  require is_well_folded(day, junctions), 0 <= count <= day.size

  claim every at in 1..moves_of(day[..count]).size {
    if could_turn_too_soon(moves_of(day), junctions, at) {
      any k in 0..count { moves_of(day[..k]).size == at }
    }
  }

  if count > 0 { folding_lets_nobody_turn_too_soon(day, junctions, count - 1) }
}
