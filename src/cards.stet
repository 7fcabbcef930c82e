// Puts directions into words.
import ./compass { Side, Turn }
import ./directions { Day }
import ./folding { Step }
import ./forks { Fork }
import ./itinerary { Itinerary }
import ./moves { Move }
import ./route { Landmark, Leg }
import ./trail { Junction, Trail }
import ./units

// A line of a card. Its mark is the distance walked that day, in meters.
data Row {
  mark: Int?,
  text: Text,
  is_detail: Bool = false,  // It only describes the walk, so a short card leaves it off.
}

pub fn write(trail: Trail, itinerary: Itinerary, is_brief: Bool = false) -> Text {
  // Nobody sets out with another day's card: each has its own day's number.
  claim if itinerary.days.size > 1 {
    every i, day in itinerary.days {
      result.contains(
        "\nDay "
          + signed_decimal(i + 1)
          + " of "
          + signed_decimal(itinerary.days.size)
          + ": "
          + card(trail, day, is_brief)
      )
    }
  }

  claim if itinerary.days.size > 1 {
    result.contains(" days, " + units.summary(route.totals(legs_of_all(itinerary.days))) + "\n")
  }

  // Short or full, the same cards come in the same order, with the same words around them.
  claim result
    == cover(trail, itinerary) + range_list(0, itinerary.days.size).flat_map(
      i => day_label(i, itinerary.days.size).bytes + card(trail, itinerary.days[i], is_brief).bytes
    )

  days = itinerary.days
  var text = cover(trail, itinerary)
  for index, day in days {
    text.add(day_label(index, days.size))
    text.add(card(trail, day, is_brief))
  }

  text
}

// The lines above the first card.
fn cover(trail: Trail, itinerary: Itinerary) -> Text {
  days = itinerary.days
  var text = "{trail.title}\n"
  if not itinerary.via.is_empty() { text.add("Via {itinerary.via.join("; ")}\n") }
  if days.size == 1 { return text }
  "{text}{days.size} days, {units.summary(route.totals(legs_of_all(days)))}\n"
}

fn day_label(index: Int, day_count: Int) -> Text {
  if day_count == 1 { "\n" } else { "\nDay {index + 1} of {day_count}: " }
}

fn legs_of(day: Day) -> List<Leg> {
  claim result == folding.moves_of(day).map(move => move.leg)

  day.flat_map(step => step.map(move => move.leg))
}

fn legs_of_all(days: [Day]) -> List<Leg> {
  claim result == directions.legs_in(days)

  days.flat_map(day => legs_of(day))
}

fn card(trail: Trail, steps: Day, is_brief: Bool) -> Text {
  // The day's own length, climb and descent stand above its rows.
  claim result.ends_with(
    "\n"
      + units.summary(route.totals(legs_of(steps)))
      + "\n\n"
      + lay_out(rows_of(trail, steps), is_brief)
  )

  claim result == heading(trail, steps) + lay_out(rows_of(trail, steps), is_brief)

  heading(trail, steps) + lay_out(rows_of(trail, steps), is_brief)
}

fn heading(trail: Trail, steps: Day) -> Text {
  legs = legs_of(steps)
  start = trail.name_of(legs[0].from)
  end = trail.name_of(legs[legs.size - 1].to)
  "{start} to {end}\n{units.summary(route.totals(legs))}\n\n"
}

fn rows_of(trail: Trail, steps: Day) -> List<Row> {
  claim tells_first_step(result, steps[0])
  claim every k in 1..steps.size {
    tells_later_step(result, trail, steps[k], meters_in(steps[..k]))
  }

  claim every k in 0..steps.size { tells_landmarks(result, steps[k], meters_in(steps[..k])) }
  claim every k in 0..steps.size {
    tells_ways_left(result, trail, steps[k], meters_in(steps[..k]))
  }

  claim result[result.size - 1].mark == meters_in(steps)

  var rows = List<Row>(), mark = 0
  for index, step in steps {
    invariant mark == meters_in(steps[..index])
    invariant if index == 0 { rows.size == 0 } else { tells_first_step(rows, steps[0]) }
    invariant every k in 1..index {
      tells_later_step(rows, trail, steps[k], meters_in(steps[..k]))
    }

    invariant every k in 0..index { tells_landmarks(rows, steps[k], meters_in(steps[..k])) }
    invariant every k in 0..index {
      tells_ways_left(rows, trail, steps[k], meters_in(steps[..k]))
    }

    totals = route.totals(step.map(move => move.leg))
    if index == 0 {
      rows.push(Row { mark, text: departure(trail, step[0]) })
      if morning_turn(step[0]) is some(text) { rows.push(Row { mark: none, text }) }
    } else {
      rows.push(Row { mark, text: instruction(trail, step[0]) })
    }

    rows.append(remarks(step[0]))
    rows.push(Row { mark: none, text: "Walk {units.summary(totals)}.", is_detail: true })
    rows.append(small_print(trail, step, mark))
    mark += totals.meters
  }

  last_step = steps[steps.size - 1]
  rows.push(Row { mark, text: "Arrive at {trail.name_of(last_step[last_step.size - 1].leg.to)}." })
  rows
}

fn lay_out(rows: [Row], is_brief: Bool) -> Text {
  claim every row in rows {
    if not (is_brief and row.is_detail) {
      if row.mark is some(meters) {
        result.contains("{units.kilometers(meters)}  {row.text}\n")
      } else {
        result.contains("  {row.text}\n")
      }
    }
  }

  // A short card has the full card's lines, in their order and with their margin, but for details.
  claim result
    == "km".pad_start(margin_of(rows))
      + "\n"
      + rows
        .filter(row => not is_brief or not row.is_detail)
        .flat_map(row => line_of(row, margin_of(rows)).bytes)

  width = margin_of(rows)
  var text = "km".pad_start(width) + "\n"
  for row in rows {
    if is_brief and row.is_detail { continue }
    text.add(line_of(row, width))
  }

  text
}

fn margin_of(rows: [Row]) -> Int {
  last_mark = rows[rows.size - 1].mark else panic("a card ends with the walker's arrival")
  units.kilometers(last_mark).size + 2
}

fn line_of(row: Row, width: Int) -> Text {
  mark = row.mark.map(meters => units.kilometers(meters)) else ""
  "{mark.pad_start(width)}  {row.text}\n"
}

fn departure(trail: Trail, move: Move) -> Text {
  leg = move.leg
  way = if leg.way.is_empty() { "" } else { " on {leg.way}" }
  "Leave {trail.name_of(leg.from)} heading {compass.point_name(leg.leaving)} ({leg.leaving}°){way}."
}

// The walker still needs the turn at a junction where they slept.
fn morning_turn(move: Move) -> Text? {
  claim (result is not none) == has_turn_or_fork(move)
  claim if result is some(text) { text == "From the way you came in, " + words_for(move) + "." }

  turn = try move.turn
  if turn == :straight and move.fork is none { return none }
  "From the way you came in, {turn_words(turn, move.fork)}."
}

fn instruction(trail: Trail, move: Move) -> Text {
  claim is_instruction(result, trail, move)

  turn = move.turn else panic("only a route's first move has no turn")
  way = if move.leg.way.is_empty() {
    ""
  } else if turn == :back {
    " along {move.leg.way}"
  } else if move.changes_way {
    " onto {move.leg.way}"
  } else {
    " to stay on {move.leg.way}"
  }

  "At {trail.name_of(move.leg.from)}, {turn_words(turn, move.fork)}{way}."
}

// The lines that go between a step's instruction and its length.
fn remarks(move: Move) -> List<Row> {
  claim names_the_branch(result, 0, move)

  var lines = List<Text>()
  if move.fork is some(fork) and side_to_keep(move.turn, fork) is none {
    lines.push(which_way(move.turn, fork))
  }

  if move.changes_path {
    name = move.leg.alternative
    lines.push(
      if name.is_empty() {
        "This is the main path again."
      } else {
        "This is the alternative \"{name}\"."
      }
    )
  }

  lines.map(text => Row { mark: none, text })
}

// "Keep left" is all that needs saying where the way ahead splits in two.
fn side_to_keep(turn: Turn?, fork: Fork) -> Side? {
  match (turn, fork.to_left, fork.to_right) {
    (some(:straight), 0, 1) => :left
    (some(:straight), 1, 0) => :right
    else => none
  }
}

fn which_way(turn: Turn?, fork: Fork) -> Text {
  direction = match turn?.side() {
    some(side) if fork.includes_ahead => "ahead or on your {side.name}"
    some(side) => "on your {side.name}"
    none => "ahead"
  }

  choice = match (fork.to_left, fork.to_right) {
    (0, _) => "the leftmost"
    (_, 0) => "the rightmost"
    (1, 1) => "the middle one"
    else => "number {fork.to_left + 1} from the left"
  }

  "Of the {fork.to_left + 1 + fork.to_right} ways {direction}, take {choice}."
}

fn turn_words(turn: Turn, fork: Fork?) -> Text {
  if fork is some(found) and side_to_keep(turn, found) is some(side) { return "keep {side.name}" }
  match turn {
    :straight => "continue straight"
    :bear(side) => "bear {side.name}"
    :turn(side) => "turn {side.name}"
    :sharp(side) => "turn sharp {side.name}"
    :back => "turn back"
  }
}

// The lines under a step. Most only list what the walker passes, so that they can tell that they're
// still on track. One that says where to leave a named way has to be obeyed, and isn't a detail.
fn small_print(trail: Trail, step: Step, start_mark: Int) -> List<Row> {
  claim tells_landmarks(result, step, start_mark)
  claim tells_ways_left(result, trail, step, start_mark)

  var rows = List<Row>(), mark = start_mark
  for index, move in step {
    invariant mark == start_mark + step[..index].sum(each => each.leg.meters)

    if index > 0 and folded_junction(trail, step[index - 1].leg, move.leg, mark) is some(row) {
      rows.push(row)
    }

    for landmark in move.leg.landmarks {
      rows.push(Row { mark: mark + landmark.at, text: "  {passing(landmark)}", is_detail: true })
    }

    mark += move.leg.meters
  }

  rows
}

fn folded_junction(trail: Trail, before: Leg, leg: Leg, mark: Int) -> Row? {
  junction = trail.junctions[leg.from]
  is_new_way = leg.way != before.way

  // Untold, the walker might stay on the way that they were on, so a short card keeps this line
  // too.
  could_stray = is_new_way and not before.way.is_empty() and junction.has_other_way(before, leg)

  text = if is_new_way and not leg.way.is_empty() {
    joining(junction, leg.way)
  } else if could_stray {
    // The way ahead has no name, so the line names the one to leave.
    leaving(junction, before.way)
  } else if junction.is_place {
    "Pass through {junction.name}."
  } else {
    return none
  }

  Row { mark, text: "  {text}", is_detail: not could_stray }
}

fn joining(junction: Junction, way: Str) -> Text {
  if junction.is_place {
    "Pass through {junction.name} and continue on {way}."
  } else {
    "Continue on {way}."
  }
}

fn leaving(junction: Junction, way: Str) -> Text {
  rest = "{way} and continue straight."
  if junction.is_place { "Pass through {junction.name}, leave {rest}" } else { "Leave {rest}" }
}

fn passing(landmark: Landmark) -> Text {
  side = landmark.side else return "Pass {landmark.name}."
  "Pass {landmark.name} on your {side.name}."
}

// The rest is what the claims above ask of a card. It shares no code with the wording.
// A row that must be on a short card too isn't a detail.

// The words that a move's turn calls for. Where the way ahead splits in two, they name the branch.
spec fn words_for(move: Move) -> [u8] {
  turn = move.turn else return ""
  if turn == :straight and move.fork is some(fork) and fork.to_left + fork.to_right == 1 {
    return if fork.to_right == 1 { "keep left" } else { "keep right" }
  }

  match turn {
    :straight => "continue straight"
    :bear(:left) => "bear left"
    :bear(:right) => "bear right"
    :turn(:left) => "turn left"
    :turn(:right) => "turn right"
    :sharp(:left) => "turn sharp left"
    :sharp(:right) => "turn sharp right"
    :back => "turn back"
  }
}

// Says whether the walker came in by another leg, and has to do more than follow it.
spec fn has_turn_or_fork(move: Move) -> Bool {
  move.turn is some(turn) and (turn != :straight or move.fork is not none)
}

spec fn meters_in(steps: [Step]) -> Int { steps.sum(step => step.sum(move => move.leg.meters)) }

spec fn is_instruction(text: [u8], trail: Trail, move: Move) -> Bool {
  junction = trail.junctions.get(move.leg.from) else return false
  name: [u8] = if junction.name.is_empty() { "the junction" } else { junction.name }
  text.starts_with("At " + name + ", " + words_for(move))
}

// Unless "keep left" or "keep right" has said it all, the row at `at` names a fork's branch.
spec fn names_the_branch(rows: [Row], at: Int, move: Move) -> Bool {
  fork = move.fork else return true
  if move.turn == :straight and fork.to_left + fork.to_right == 1 { return true }
  row = rows.get(at) else return false
  count = signed_decimal(fork.to_left + fork.to_right + 1)
  not row.is_detail
    and row.text
      == "Of the "
        + count
        + " ways "
        + where_they_lie(move, fork)
        + ", take "
        + branch_of(fork)
        + "."
}

spec fn where_they_lie(move: Move, fork: Fork) -> [u8] {
  ahead: [u8] = if fork.includes_ahead { "ahead or " } else { "" }
  match move.turn {
    some(:bear(:left) | :turn(:left) | :sharp(:left)) => ahead + "on your left"
    some(:bear(:right) | :turn(:right) | :sharp(:right)) => ahead + "on your right"
    else => "ahead"
  }
}

spec fn branch_of(fork: Fork) -> [u8] {
  if fork.to_left == 0 { return "the leftmost" }
  if fork.to_right == 0 { return "the rightmost" }
  if fork.to_left == 1 and fork.to_right == 1 { return "the middle one" }
  "number " + signed_decimal(fork.to_left + 1) + " from the left"
}

// A turn or a fork where the day begins is the first thing after the walker's departure.
spec fn tells_first_step(rows: [Row], step: Step) -> Bool {
  move = step.first() else return false
  if not has_turn_or_fork(move) { return names_the_branch(rows, 1, move) }
  rows.size > 1
    and not rows[1].is_detail
    and rows[1].text == "From the way you came in, " + words_for(move) + "."
    and names_the_branch(rows, 2, move)
}

// A later step has its instruction, at the distance that the walker has covered by then.
spec fn tells_later_step(rows: [Row], trail: Trail, step: Step, mark: Int) -> Bool {
  move = step.first() else return false
  any at, row in rows {
    row.mark == mark
      and not row.is_detail
      and is_instruction(row.text, trail, move)
      and names_the_branch(rows, at + 1, move)
  }
}

spec fn is_sighting(text: [u8], landmark: Landmark) -> Bool {
  side: [u8] = match landmark.side {
    some(:left) => " on your left"
    some(:right) => " on your right"
    none => ""
  }

  text == "  Pass " + landmark.name + side + "."
}

// Each landmark has a row with its side, at the distance that the walker has covered by then.
spec fn tells_landmarks(rows: [Row], step: [Move], mark: Int) -> Bool {
  every i, move in step, landmark in move.leg.landmarks {
    any row in rows {
      row.mark == mark + step[..i].sum(each => each.leg.meters) + landmark.at
        and is_sighting(row.text, landmark)
    }
  }
}

// Says whether the walker has to leave a named way, at a junction that has another way to go.
spec fn must_leave_way(trail: Trail, before: Leg, leg: Leg) -> Bool {
  junction = trail.junctions.get(leg.from) else return false
  before.way != "" and leg.way != before.way and any way in junction.ways.keys() {
    way != leg.leaving and (way - before.arriving).abs() != 180
  }
}

// The line names the way to take, or if that has no name, the way to leave.
spec fn is_change_of_way(text: [u8], trail: Trail, before: Leg, leg: Leg) -> Bool {
  junction = trail.junctions.get(leg.from) else return false
  passing = "  Pass through " + junction.name
  match (junction.is_place, leg.way == "") {
    (false, false) => text == "  Continue on " + leg.way + "."
    (false, true) => text == "  Leave " + before.way + " and continue straight."
    (true, false) => text == passing + " and continue on " + leg.way + "."
    (true, true) => text == passing + ", leave " + before.way + " and continue straight."
  }
}

// Nobody follows a road past the folded junction where they should have left it.
spec fn tells_ways_left(rows: [Row], trail: Trail, step: [Move], mark: Int) -> Bool {
  every i in 1..step.size {
    if must_leave_way(trail, step[i - 1].leg, step[i].leg) {
      any row in rows {
        row.mark == mark + step[..i].sum(each => each.leg.meters)
          and not row.is_detail
          and is_change_of_way(row.text, trail, step[i - 1].leg, step[i].leg)
      }
    }
  }
}
