// Puts directions into words.
import ./compass { Turn }
import ./directions { Move, Step }
import ./itinerary { Itinerary }
import ./route { Landmark }
import ./trail { Trail }
import ./units

// A line of a card. Its mark is the distance walked that day, in meters.
data Row { mark: Int?, text: Text }

pub fn write(trail: Trail, itinerary: Itinerary) -> Text {
  var text = "{trail.title}\n"
  if not itinerary.via.is_empty() { text.add("Via {itinerary.via.join("; ")}\n") }
  text.add("\n{card(trail, directions.fold(itinerary.moves))}")
  text
}

fn card(trail: Trail, steps: [Step]) -> Text {
  legs = steps.flat_map(step => step.map(move => move.leg))
  start = trail.name_of(legs[0].from)
  end = trail.name_of(legs[legs.size - 1].to)

  var rows = List<Row>(), mark = 0
  for index, step in steps {
    opening = if index == 0 { departure(trail, step[0]) } else { instruction(trail, step[0]) }
    totals = route.totals(step.map(move => move.leg))
    rows.push(Row { mark, text: opening })
    if step[0].changes_path { rows.push(Row { mark: none, text: new_path(step[0]) }) }
    rows.push(Row { mark: none, text: "Walk {units.summary(totals)}." })
    rows.append(sights(trail, step, mark))
    mark += totals.meters
  }

  rows.push(Row { mark, text: "Arrive at {end}." })
  "{start} to {end}\n{units.summary(route.totals(legs))}\n\n{lay_out(rows, mark)}"
}

fn lay_out(rows: [Row], last_mark: Int) -> Text {
  width = units.kilometers(last_mark).size + 2
  var text = "km".pad_start(width) + "\n"
  for row in rows {
    mark = row.mark.map(meters => units.kilometers(meters)) else ""
    text.add("{mark.pad_start(width)}  {row.text}\n")
  }

  text
}

fn departure(trail: Trail, move: Move) -> Text {
  leg = move.leg
  way = if leg.way.is_empty() { "" } else { " on {leg.way}" }
  "Leave {trail.name_of(leg.from)} heading {compass.point_name(leg.leaving)} ({leg.leaving}°){way}."
}

fn instruction(trail: Trail, move: Move) -> Text {
  turn = move.turn else panic("only a route's first move has no turn")
  way = if move.leg.way.is_empty() {
    ""
  } else if move.changes_way {
    " onto {move.leg.way}"
  } else {
    " to stay on {move.leg.way}"
  }

  "At {trail.name_of(move.leg.from)}, {turn_words(turn)}{way}."
}

fn new_path(move: Move) -> Text {
  if move.leg.alternative.is_empty() { return "This is the main path again." }
  "This is the alternative \"{move.leg.alternative}\"."
}

fn turn_words(turn: Turn) -> Text {
  match turn {
    :straight => "go straight on"
    :bear(side) => "bear {side.name}"
    :turn(side) => "turn {side.name}"
    :sharp(side) => "turn sharp {side.name}"
    :back => "turn back"
  }
}

// Lists what the walker passes during a step, so that they can tell that they're still on track.
fn sights(trail: Trail, step: Step, start_mark: Int) -> List<Row> {
  var rows = List<Row>(), mark = start_mark
  for index, move in step {
    if index > 0 and folded_junction(trail, move) is some(text) {
      rows.push(Row { mark, text: "  {text}" })
    }

    for landmark in move.leg.landmarks {
      rows.push(Row { mark: mark + landmark.at, text: "  {passing(landmark)}" })
    }

    mark += move.leg.meters
  }

  rows
}

fn folded_junction(trail: Trail, move: Move) -> Text? {
  junction = trail.junctions[move.leg.from]
  match (junction.is_place, move.changes_way and not move.leg.way.is_empty()) {
    (true, true) => "Pass through {junction.name} and continue on {move.leg.way}."
    (true, false) => "Pass through {junction.name}."
    (false, true) => "Continue on {move.leg.way}."
    (false, false) => none
  }
}

fn passing(landmark: Landmark) -> Text {
  side = landmark.side else return "Pass {landmark.name}."
  "Pass {landmark.name} on your {side.name}."
}
