// Puts directions into words.
import ./compass { Side, Turn }
import ./directions { Day, Move, Step }
import ./forks { Fork }
import ./itinerary { Itinerary }
import ./route { Landmark, Leg }
import ./trail { Trail }
import ./units

// A line of a card. Its mark is the distance walked that day, in meters.
data Row { mark: Int?, text: Text }

pub fn write(trail: Trail, itinerary: Itinerary) -> Text {
  days = itinerary.days
  var text = "{trail.title}\n"
  if not itinerary.via.is_empty() { text.add("Via {itinerary.via.join("; ")}\n") }
  if days.size == 1 { return "{text}\n{card(trail, days[0])}" }

  totals = route.totals(days.flat_map(day => legs_of(day)))
  text.add("{days.size} days, {units.summary(totals)}\n")
  for index, day in days {
    text.add("\nDay {index + 1} of {days.size}: {card(trail, day)}")
  }

  text
}

fn legs_of(day: Day) -> List<Leg> { day.flat_map(step => step.map(move => move.leg)) }

fn card(trail: Trail, steps: Day) -> Text {
  legs = legs_of(steps)
  start = trail.name_of(legs[0].from)
  end = trail.name_of(legs[legs.size - 1].to)

  var rows = List<Row>(), mark = 0
  for index, step in steps {
    totals = route.totals(step.map(move => move.leg))
    if index == 0 {
      rows.push(Row { mark, text: departure(trail, step[0]) })
      if morning_turn(step[0]) is some(text) { rows.push(Row { mark: none, text }) }
    } else {
      rows.push(Row { mark, text: instruction(trail, step[0]) })
    }

    for text in remarks(step[0]) { rows.push(Row { mark: none, text }) }
    rows.push(Row { mark: none, text: "Walk {units.summary(totals)}." })
    rows.append(sights(trail, step, mark))
    mark += totals.meters
  }

  rows.push(Row { mark, text: "Arrive at {end}." })
  "{start} to {end}\n{units.summary(route.totals(legs))}\n\n{lay_out(rows, mark)}"
}

fn lay_out(rows: [Row], last_mark: Int) -> Text {
  width = units.kilometers(last_mark).size + 2
  var text = "km".pad_start(width) + "\n"
  for row in rows {
    mark = row.mark.map(meters => units.kilometers(meters)) else ""
    text.add("{mark.pad_start(width)}  {row.text}\n")
  }

  text
}

fn departure(trail: Trail, move: Move) -> Text {
  leg = move.leg
  way = if leg.way.is_empty() { "" } else { " on {leg.way}" }
  "Leave {trail.name_of(leg.from)} heading {compass.point_name(leg.leaving)} ({leg.leaving}°){way}."
}

// The walker still needs the turn at a junction where they slept.
fn morning_turn(move: Move) -> Text? {
  turn = try move.turn
  if turn == :straight and move.fork is none { return none }
  "From the way you came in, {turn_words(turn, move.fork)}."
}

fn instruction(trail: Trail, move: Move) -> Text {
  turn = move.turn else panic("only a route's first move has no turn")
  way = if move.leg.way.is_empty() {
    ""
  } else if turn == :back {
    " along {move.leg.way}"
  } else if move.changes_way {
    " onto {move.leg.way}"
  } else {
    " to stay on {move.leg.way}"
  }

  "At {trail.name_of(move.leg.from)}, {turn_words(turn, move.fork)}{way}."
}

// The lines that go between a step's instruction and its length.
fn remarks(move: Move) -> List<Text> {
  var lines = List<Text>()
  if move.turn is some(turn) and move.fork is some(fork) and side_to_keep(turn, fork) is none {
    lines.push(which_way(turn, fork))
  }

  if move.changes_path {
    name = move.leg.alternative
    lines.push(
      if name.is_empty() {
        "This is the main path again."
      } else {
        "This is the alternative \"{name}\"."
      }
    )
  }

  lines
}

// "Keep left" is all that needs saying where the way ahead splits in two.
fn side_to_keep(turn: Turn, fork: Fork) -> Side? {
  match (turn, fork.to_left, fork.to_right) {
    (:straight, 0, 1) => :left
    (:straight, 1, 0) => :right
    else => none
  }
}

fn which_way(turn: Turn, fork: Fork) -> Text {
  direction = if turn.side() is some(side) { "on your {side.name}" } else { "ahead" }
  choice = match (fork.to_left, fork.to_right) {
    (0, _) => "the leftmost"
    (_, 0) => "the rightmost"
    (1, 1) => "the middle one"
    else => "number {fork.to_left + 1} from the left"
  }

  "Of the {fork.to_left + 1 + fork.to_right} ways {direction}, take {choice}."
}

fn turn_words(turn: Turn, fork: Fork?) -> Text {
  if fork is some(found) and side_to_keep(turn, found) is some(side) { return "keep {side.name}" }
  match turn {
    :straight => "continue straight"
    :bear(side) => "bear {side.name}"
    :turn(side) => "turn {side.name}"
    :sharp(side) => "turn sharp {side.name}"
    :back => "turn back"
  }
}

// Lists what the walker passes during a step, so that they can tell that they're still on track.
fn sights(trail: Trail, step: Step, start_mark: Int) -> List<Row> {
  var rows = List<Row>(), mark = start_mark
  for index, move in step {
    if index > 0 and folded_junction(trail, move) is some(text) {
      rows.push(Row { mark, text: "  {text}" })
    }

    for landmark in move.leg.landmarks {
      rows.push(Row { mark: mark + landmark.at, text: "  {passing(landmark)}" })
    }

    mark += move.leg.meters
  }

  rows
}

fn folded_junction(trail: Trail, move: Move) -> Text? {
  junction = trail.junctions[move.leg.from]
  match (junction.is_place, move.changes_way and not move.leg.way.is_empty()) {
    (true, true) => "Pass through {junction.name} and continue on {move.leg.way}."
    (true, false) => "Pass through {junction.name}."
    (false, true) => "Continue on {move.leg.way}."
    (false, false) => none
  }
}

fn passing(landmark: Landmark) -> Text {
  side = landmark.side else return "Pass {landmark.name}."
  "Pass {landmark.name} on your {side.name}."
}
