// Works out what the walker does at each junction, and folds the uneventful stretches together.
import ./compass { Turn }
import ./forks { Fork }
import ./route { JunctionId, Leg }
import ./trail { Junction }

// A leg, and what it takes to get onto it from the leg before.
pub data Move {
  leg: Leg,
  turn: Turn?,  // This is none at the start of the route.
  fork: Fork? = none,
  changes_way: Bool = false,    // The leg before was on another road or track.
  changes_path: Bool = false,   // An alternative begins or ends here.
  follows_night: Bool = false,  // The walker has slept at this junction.
}

// One instruction on a card. Its first move is spelled out, and the others are folded into it.
pub type Step = List<Move>

// The steps on one card.
pub type Day = List<Step>

// Says whether the move has the turn and the fork that its junction calls for, for a walker who
// comes in by `before`.
spec fn is_true_move(move: Move, before: Leg, junctions: [Junction]) -> Bool {
  leg = move.leg
  junction = junctions.get(leg.from) else return false
  move.turn == compass.turn_between(before.arriving, leg.leaving)
    and forks.is_true_fork(move.fork, junction.ways.keys(), before.arriving, leg.leaving)
    and move.changes_way == (leg.way != before.way)
    and move.changes_path == (leg.alternative != before.alternative)
}

// A walker who's setting out faces along their first leg, and could still take a way beside it.
spec fn is_true_start(move: Move, junctions: [Junction]) -> Bool {
  leg = move.leg
  junction = junctions.get(leg.from) else return false
  move.turn is none
    and forks.is_true_fork(move.fork, junction.ways.keys(), leg.leaving, leg.leaving)
    and move.changes_path == (leg.alternative != "")
}

spec fn are_true_moves(moves: [Move], junctions: [Junction]) -> Bool {
  every i in 1..moves.size { is_true_move(moves[i], moves[i - 1].leg, junctions) }
}

pub spec fn follows(moves: [Move], legs: [Leg], junctions: [Junction]) -> Bool {
  moves.size == legs.size
    and (moves.size == 0 or is_true_start(moves[0], junctions))
    and are_true_moves(moves, junctions)
    and every i in 0..legs.size { moves[i].leg == legs[i] }
}

pub spec fn moves_of(day: [Step]) -> [Move] { day.flat_map(step => step) }
pub spec fn moves_in(days: [Day]) -> [Move] { days.flat_map(day => moves_of(day)) }
pub spec fn legs_in(days: [Day]) -> [Leg] { moves_in(days).map(move => move.leg) }

// A side trip brings the walker to a junction twice, and they sleep there on the first visit.
spec fn has_true_nights(moves: [Move], stops: [JunctionId]) -> Bool {
  every j in 0..moves.size {
    moves[j].follows_night
      == (stops.has(moves[j].leg.from)
        and every i in 0..j { moves[i].leg.from != moves[j].leg.from })
  }
}

// Says whether a new day begins on first reaching each stop, and nowhere else.
pub spec fn breaks_at(days: [Day], stops: [JunctionId]) -> Bool {
  has_true_nights(moves_in(days), stops) and every d, day in days {
    spec moves = moves_of(day)
    moves.size > 0
      and (d == 0 or moves[0].follows_night)
      and every i in 1..moves.size { not moves[i].follows_night }
  }
}

pub proof fn the_walker_sleeps_where_they_chose(days: [Day], stops: [JunctionId]) {
  require breaks_at(days, stops)

  // Nobody is marched past their bed: each stop that the route leaves from begins a card.
  claim every move in moves_in(days) {
    if stops.has(move.leg.from) {
      any day in days { moves_of(day)[0].leg.from == move.leg.from }
    }
  }

  // Nobody is left for the night at a place that they didn't choose.
  claim every d in 1..days.size { stops.has(moves_of(days[d])[0].leg.from) }

  spec moves = moves_in(days)
  prove every move in moves {
    if move.follows_night {
      any day in days { moves_of(day)[0] == move }
    }
  }
}

// Says whether two walks are equally long, with climb for descent and left for right.
pub spec fn mirrors(home: [Day], out: [Day]) -> Bool {
  (back, there) = (moves_in(home), moves_in(out))
  legs_in(home).sum(leg => leg.meters) == legs_in(out).sum(leg => leg.meters)
    and legs_in(home).sum(leg => leg.climb) == legs_in(out).sum(leg => leg.descent)
    and legs_in(home).sum(leg => leg.descent) == legs_in(out).sum(leg => leg.climb)
    and back.size == there.size
    and every i in 1..there.size {
      there[i].turn is some(one)
        and back[there.size - i].turn is some(other)
        and compass.are_mirror_images(one, other)
    }
}

pub proof fn retracing_mirrors_the_moves(home: [Day], out: [Day], junctions: [Junction]) {
  require route.retraces_all(legs_in(home), legs_in(out))
  require follows(moves_in(home), legs_in(home), junctions)
  require follows(moves_in(out), legs_in(out), junctions)

  claim mirrors(home, out)

  route.retracing_swaps_the_totals(legs_in(home), legs_in(out))
  spec back = moves_in(home)
  spec there = moves_in(out)
  prove every i in 1..there.size {
    there[i].turn is some(one)
      and back[there.size - i].turn is some(other)
      and compass.are_mirror_images(one, other)
  } by {
    spec j = there.size - i
    prove route.retraces(legs_in(home)[j], legs_in(out)[i - 1])
    prove route.retraces(legs_in(home)[j - 1], legs_in(out)[i])
    compass.walking_back_mirrors_the_turn(there[i - 1].leg.arriving, there[i].leg.leaving)
  }
}

spec fn is_uneventful(move: Move) -> Bool {
  move.turn == :straight and move.fork is none and not move.changes_path
}

// Says whether the steps fold away every uneventful junction of their day, and no other.
pub spec fn is_well_folded(steps: [Step]) -> Bool {
  every k, step in steps {
    step.size > 0
      and (k == 0 or not is_uneventful(step[0]))
      and every i in 1..step.size { is_uneventful(step[i]) }
  }
}

pub fn day_by_day(legs: [Leg], junctions: [Junction], stops: [JunctionId]) -> List<Day> {
  // The cards cover the route once and in order, and no card or step is empty.
  claim follows(moves_in(result), legs, junctions)
  claim every day in result {
    day.size > 0 and every step in day { step.size > 0 }
  }

  claim breaks_at(result, stops)
  claim every day in result { is_well_folded(day) }

  // No turn is folded away: by its own bearings, each junction inside a step is straight on.
  claim every day in result, step in day, i in 1..step.size {
    compass.is_nearly_straight(step[i - 1].leg.arriving, step[i].leg.leaving)
  }

  // No fork is folded away: at each junction inside a step, no other way is within 60° of ahead.
  claim every day in result, step in day, i in 1..step.size {
    spec leg = step[i].leg
    forks.is_only_way_ahead(junctions[leg.from].ways.keys(), step[i - 1].leg.arriving, leg.leaving)
  }

  moves = moves_along(legs, junctions, stops)
  days = split_into_days(moves)
  folded = days.map(day => fold(day))
  proof flat_map_same(folded, day => moves_of(day), days, day => day)
  prove every day in folded, step in day, i in 1..step.size {
    spec leg = step[i].leg
    forks.is_only_way_ahead(junctions[leg.from].ways.keys(), step[i - 1].leg.arriving, leg.leaving)
  } by {
    spec leg = step[i].leg
    prove is_true_move(step[i], step[i - 1].leg, junctions)
    forks.no_fork_leaves_one_way_ahead(
      junctions[leg.from].ways.keys(),
      step[i - 1].leg.arriving,
      leg.leaving,
    )
  }

  folded
}

fn moves_along(legs: [Leg], junctions: [Junction], stops: [JunctionId]) -> List<Move> {
  claim follows(result, legs, junctions)
  claim has_true_nights(result, stops)

  nights = Set.of(stops)
  var moves = List<Move>(), visited = Set<JunctionId>()
  for i, leg in legs {
    invariant every id: JunctionId {
      visited.has(id) == any k in 0..i { legs[k].from == id }
    }

    invariant every j in 0..i {
      moves[j].follows_night
        == (stops.has(legs[j].from) and every k in 0..j { legs[k].from != legs[j].from })
    }

    junction = junctions[leg.from]
    var move = if i == 0 {
      first_move(junction, leg)
    } else {
      move_between(legs[i - 1], junction, leg)
    }

    move.follows_night = nights.has(leg.from) and not visited.has(leg.from)
    visited.add(leg.from)
    moves.push(move)
  }

  moves
}

fn first_move(junction: Junction, leg: Leg) -> Move {
  Move {
    leg,
    turn: none,
    fork: forks.find(junction.ways.keys(), leg.leaving, leg.leaving),
    changes_path: not leg.alternative.is_empty(),
  }
}

fn move_between(before: Leg, junction: Junction, leg: Leg) -> Move {
  Move {
    leg,
    turn: compass.turn_between(before.arriving, leg.leaving),
    fork: forks.find(junction.ways.keys(), before.arriving, leg.leaving),
    changes_way: leg.way != before.way,
    changes_path: leg.alternative != before.alternative,
  }
}

fn split_into_days(moves: [Move]) -> List<List<Move>> {
  claim result.flat_map(day => day) == moves
  claim every junctions: List<Junction> {
    if are_true_moves(moves, junctions) {
      every day in result { are_true_moves(day, junctions) }
    }
  }

  // A card ends at each night's stop, and nowhere else.
  claim every day in result {
    day.size > 0 and every i in 1..day.size { not day[i].follows_night }
  }

  claim every i in 1..result.size { result[i][0].follows_night }

  split_before(moves, move => move.follows_night)
}

fn Move.is_eventful(self) -> Bool { @turn != :straight or @fork is not none or @changes_path }

fn fold(moves: [Move]) -> List<Step> {
  claim result.flat_map(step => step) == moves
  claim is_well_folded(result)
  claim every junctions: List<Junction> {
    if are_true_moves(moves, junctions) {
      every step in result { are_true_moves(step, junctions) }
    }
  }

  split_before(moves, move => move.is_eventful())
}

// Cuts the moves into runs, with a cut before each move that `begins_run` picks.
fn split_before(moves: [Move], begins_run: fn(Move) -> Bool) -> List<List<Move>> {
  claim result.flat_map(run => run) == moves
  claim every run in result {
    run.size > 0 and every i in 1..run.size { not begins_run(run[i]) }
  }

  claim every i in 1..result.size { begins_run(result[i][0]) }
  claim every junctions: List<Junction> {
    if are_true_moves(moves, junctions) {
      every run in result { are_true_moves(run, junctions) }
    }
  }

  var runs = List<List<Move>>(), run = List<Move>()
  for move in moves {
    if not run.is_empty() and begins_run(move) { runs.push(replace(edit run, [])) }
    run.push(move)
  }

  if not run.is_empty() { runs.push(run) }
  runs
}
