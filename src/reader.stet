// Puts the lines of a trail file together, and refuses a file that doesn't describe a whole trail.
import ./alternatives { Alternative }
import ./compass { Bearing }
import ./names
import ./route { JunctionId, Landmark, Leg }
import ./statements { Mistake, Statement, Walk, mistake }
import ./trail { Junction, Trail, knows_the_ways }

pub data FileError { line_number: Int, message: Text }

// A line that isn't blank or a comment.
pub data Line { number: Int, statement: Statement }

// A "from" or a "to" line, with the bearing on which its alternative leaves that junction.
pub data End { line_number: Int, alternative: Text, junction: JunctionId, bearing: Bearing }

// A trail, and the ends of its alternatives in the file's order.
pub data Reading { trail: Trail, ends: List<End> }

// Where the reader has got to, which decides what may come next. A case's `alternative` is the name
// of the one that's being read, and is none on the main path.
type Position =
  | after_title
  | after_alternative(alternative: Text)
  | at_from(alternative: Text, id: JunctionId, line_number: Int)
  | at_junction(alternative: Text?, id: JunctionId, sides: List<Bearing>)
  | walking(alternative: Text?, from: JunctionId, walk: Walk, landmarks: List<Landmark>)
  | at_to(id: JunctionId)

// Returns the name of the alternative that has begun and not yet ended, if any.
fn Position.open_alternative(self) -> Text? {
  match self {
    :after_alternative(name) | :at_from(name, ..) => name
    :at_junction(alternative, ..) | :walking(alternative, ..) => alternative
    :after_title | :at_to(_) => none
  }
}

type Reader {
  title: Text,
  junctions: List<Junction> = [],
  ids_by_name: names.Index = names.Index([]),
  main: List<Leg> = [],  // This is empty until the whole main path has been read.
  alternatives: Map<Text, Alternative> = Map(),  // By the keys of their names.
  ends: List<End> = [],
  legs: List<Leg> = [],  // Those of the path that's being read.
  position: Position = :after_title,
  all_meters: Int = 0,  // If this fits in an Int, so does every total of every route.
}
  claim knows_the_ways(@junctions, @main) and knows_the_ways(@junctions, @legs)
  claim every _, each in @alternatives { knows_the_ways(@junctions, each.legs) }

pub fn read(text: Str) -> Trail {
  // Every path can make a fork, even an alternative that the walker didn't choose.
  claim if succeeds { knows_the_ways(result.junctions, result.main) }
  claim if succeeds {
    every each in result.alternatives { knows_the_ways(result.junctions, each.legs) }
  }

  Reading { trail, .. } = read_with(text, _ => {})
  trail
}

// Shows each line to `visit` once it's accepted, since a trail has no line numbers.
pub fn read_with(text: Str, visit: fn(Line)) -> Reading {
  claim if succeeds { knows_the_ways(result.trail.junctions, result.trail.main) }
  claim if succeeds {
    every each in result.trail.alternatives { knows_the_ways(result.trail.junctions, each.legs) }
  }

  var reader: Reader? = none, last_line_number = 1
  {
    for index, written in text.lines() {
      statement = statements.parse(written) catch e {
        fail FileError { line_number: index + 1, message: e.message }
      }

      line = Line { number: index + 1, statement: statement else continue }
      last_line_number = line.number
      if edit reader is some(started) {
        started.add(line)
      } else {
        reader = Reader.new(line.statement)
      }

      visit(line)
    }

    var finished = reader else fail mistake("the file describes no trail")
    finished.end_path()
    finished.into_reading()
  } catch Mistake(e) {
    fail FileError { line_number: last_line_number, message: e.message }
  }
}

fn Reader.new(first: Statement) -> Reader {
  :trail(title) = first else fail mistake("the file has to begin with \"trail\" and a title")
  Reader { title }
}

fn Reader.add(edit self, line: Line) {
  statement = line.statement
  if @hidden_side(statement) is some(bearing) {
    fail mistake(
      "the junction's own path leaves on bearing {bearing}, so the \"side\" needs one of its own"
    )
  }

  if @position is :at_to(_) and statement is not :alternative(_) {
    fail mistake("only another alternative can follow \"to\"")
  }

  match statement {
    :trail(_) => fail mistake("a file describes only one trail")
    :place(name) => @add_junction(Junction { name, is_place: true })
    :junction(name) => @add_junction(Junction { name, is_place: false })
    :side(bearing) => @add_side(bearing)
    :beds => @add_beds()
    :walk(walk) => @start_walk(walk)
    :landmark(landmark) => @add_landmark(landmark)
    :alternative(name) => @start_alternative(name)
    :from(name) => @leave_main_path(name, line.number)
    :to(name) => @rejoin_main_path(name, line.number)
  }
}

// Ways on one bearing count as one, so no card would know of a side way on its junction's own path.
// Returns the bearing of such a way, if this statement is the first to show it.
fn Reader.hidden_side(self, statement: Statement) -> Bearing? {
  match @position {
    // The way onward isn't known until the walk that follows the junction.
    :at_junction(_, _, sides) => match statement {
      :side(bearing) if @is_way_back(bearing) => bearing
      :walk(walk) if sides.has(walk.leaving) => walk.leaving
      else => none
    }
    :at_from(_, id, _) | :at_to(id) => match statement {
      :side(bearing) if @is_main_bearing(id, bearing) => bearing
      else => none
    }
    :after_title | :after_alternative(_) | :walking(..) => none
  }
}

fn Reader.is_way_back(self, bearing: Bearing) -> Bool {
  @legs.last() is some(leg) and compass.opposite(leg.arriving) == bearing
}

fn Reader.is_main_bearing(self, id: JunctionId, bearing: Bearing) -> Bool {
  follows_onward = id < @main.size and @main[id].leaving == bearing
  follows_back = id > 0 and compass.opposite(@main[id - 1].arriving) == bearing
  follows_onward or follows_back
}

fn Reader.add_junction(edit self, take junction: Junction) {
  if @position is :after_alternative(_) {
    fail mistake("an alternative has to begin with \"from\"")
  }

  id = @junctions.size
  if id == 0 { check_end_of_trail(junction) }
  if @ids_by_name.has(junction.name) {
    fail mistake("\"{junction.name}\" has already been described")
  }

  @ids_by_name.add(junction.name, id)
  @junctions.push(junction)
  if @position is :after_title { @position = :at_junction(none, id, []) } else { @end_walk(id) }
}

fn Reader.add_side(edit self, bearing: Bearing) {
  :at_junction(_, id, _) | :at_from(_, id, _) =
    @position else fail mistake("a side way has to follow its junction")
  @junctions[id].ways.add(bearing)
  if edit @position is :at_junction(_, _, sides) { sides.push(bearing) }
}

fn Reader.add_beds(edit self) {
  misplaced = mistake("\"beds\" has to follow a place or a named junction")
  :at_junction(_, id, _) = @position else fail misplaced
  if @junctions[id].name.is_empty() { fail misplaced }
  @junctions[id].has_beds = true
}

fn Reader.start_walk(edit self, walk: Walk) {
  :at_junction(_, from, _) | :at_from(_, from, _) =
    @position else fail mistake("a walk has to follow a place or a junction")
  if @position is :at_from(alternative, _, line_number) {
    @add_end(End { line_number, alternative, junction: from, bearing: walk.leaving })
  }

  for meters in [walk.meters, walk.climb, walk.descent] {
    @all_meters = @all_meters.checked_add(meters) else fail mistake("that's too far to add up")
  }

  @position = :walking(@position.open_alternative(), from, walk, [])
}

fn Reader.add_landmark(edit self, landmark: Landmark) {
  if edit @position is :walking(_, _, walk, landmarks) {
    if landmark.at > walk.meters {
      fail mistake("the landmark is at {landmark.at} m, but its walk is only {walk.meters} m long")
    }

    landmarks.push(landmark)
  } else {
    fail mistake("a landmark has to follow its walk")
  }
}

fn Reader.end_walk(edit self, to: JunctionId) {
  arrived: Position = :at_junction(@position.open_alternative(), to, [])
  :walking(alternative, from, walk, landmarks) = replace(edit @position, arrived)
    else fail mistake("there has to be a walk between two junctions")

  @junctions[from].ways.add(walk.leaving)
  @junctions[to].ways.add(compass.opposite(walk.arriving))

  var passed = landmarks
  passed.sort_by(landmark => landmark.at)

  // allow(slow-guard): each leg's landmarks are only checked once, here.
  @legs.push(Leg {
    from,
    to,
    meters: walk.meters,
    climb: walk.climb,
    descent: walk.descent,
    leaving: walk.leaving,
    arriving: walk.arriving,
    way: walk.way,
    alternative: alternative else "",
    landmarks: passed,
  })
}

fn Reader.start_alternative(edit self, name: Str) {
  @end_path()
  if @alternatives.has(names.key(name)) {
    fail mistake("there's already an alternative named \"{name}\"")
  }

  @position = :after_alternative(name)
}

fn Reader.leave_main_path(edit self, name: Str, line_number: Int) {
  :after_alternative(alternative) =
    @position else fail mistake("\"from\" has to follow \"alternative\"")
  @position = :at_from(alternative, @main_junction(name), line_number)
}

fn Reader.rejoin_main_path(edit self, name: Str, line_number: Int) {
  alternative =
    @position.open_alternative() else fail mistake("only an alternative ends with \"to\"")
  to = @main_junction(name)
  @end_walk(to)
  @position = :at_to(to)

  described = replace(edit @legs, [])
  from = described[0].from
  bearing = compass.opposite(described[described.size - 1].arriving)
  @add_end(End { line_number, alternative, junction: to, bearing })

  // It may have been surveyed from either end.
  legs = if from <= to { described } else { route.reversed(described) }

  // Either way round, its legs leave their junctions on the same bearings.
  prove knows_the_ways(@junctions, legs)

  // allow(slow-guard): each alternative's legs are only checked once, here.
  @alternatives[names.key(alternative)] = Alternative {
    name: alternative,
    start: min(from, to),
    end: max(from, to),
    legs,
  }
}

fn Reader.main_junction(self, name: Str) -> JunctionId {
  if @ids_by_name.find(name, needs_accents: true) is some(id) and id <= @main.size { return id }
  fail mistake("\"{name}\" isn't on the main path")
}

fn Reader.add_end(edit self, take end: End) {
  // If two paths left a junction on one bearing, no direction could tell them apart.
  if @is_main_bearing(end.junction, end.bearing) {
    junction = @junctions[end.junction].name
    fail mistake("\"{end.alternative}\" has the main path's own bearing at \"{junction}\"")
  }

  @ends.push(end)
}

fn Reader.end_path(edit self) {
  if @position.open_alternative() is some(name) {
    fail mistake("\"{name}\" has to end with \"to\"")
  }

  if @position is :at_to(_) { return }

  if @position is :walking(..) { fail mistake("the last walk has to end at a place") }
  if @legs.is_empty() { fail mistake("the main path needs at least one walk") }
  check_end_of_trail(@junctions[@legs.size])
  @main = replace(edit @legs, [])
}

fn check_end_of_trail(junction: Junction) {
  if not junction.is_place {
    fail mistake("the main path has to begin and end at a place")
  }
}

fn Reader.into_reading(take self) -> Reading {
  var ranked = List<Alternative>()
  for _, each in take @alternatives { ranked.push(each) }
  ranked.sort_by(each => each.rank())

  // allow(slow-guard): the whole trail is only checked once, here.
  trail = Trail { title: @title, junctions: @junctions, main: @main, alternatives: ranked }
  Reading { trail, ends: @ends }
}
