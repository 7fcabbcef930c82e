// Puts the lines of a trail file together, and refuses a file that doesn't describe a whole trail.
import unicode
import ./compass
import ./route { JunctionId, Landmark, Leg }
import ./statements { Mistake, Statement, Walk, mistake }
import ./trail { Junction, Trail }

pub data FileError { line_number: Int, message: Text }

// Where the path that's being read has got to.
type Position =
  | unstarted
  | at_junction(JunctionId)
  | walking(from: JunctionId, walk: Walk, landmarks: List<Landmark>)

type Reader {
  title: Text,
  junctions: List<Junction> = [],
  ids_by_name: Map<Text, JunctionId> = Map(),
  legs: List<Leg> = [],
  position: Position = :unstarted,
  all_meters: Int = 0,  // If this fits in an Int, so does every total of every route.
}

pub fn read(text: Str) -> Trail {
  var reader: Reader? = none, last_line_number = 1
  {
    for index, line in text.lines() {
      statement = statements.parse(line) catch e {
        fail FileError { line_number: index + 1, message: e.message }
      }

      if statement is some(found) {
        last_line_number = index + 1
        if edit reader is some(started) { started.add(found) } else { reader = Reader.new(found) }
      }
    }

    (reader else fail mistake("the file describes no trail")).finish()
  } catch Mistake(e) {
    fail FileError { line_number: last_line_number, message: e.message }
  }
}

fn Reader.new(first: Statement) -> Reader {
  :trail(title) = first else fail mistake("the file has to begin with \"trail\" and a title")
  Reader { title }
}

fn Reader.add(edit self, statement: Statement) {
  match statement {
    :trail(_) => fail mistake("a file describes only one trail")
    :place(name) => @add_junction(Junction { name, is_place: true })
    :junction(name) => @add_junction(Junction { name, is_place: false })
    :side(bearing) => {
      :at_junction(id) = @position else fail mistake("a side way has to follow its junction")
      @junctions[id].ways.add(bearing)
    }
    :walk(walk) => @start_walk(walk)
    :landmark(landmark) => @add_landmark(landmark)
  }
}

fn Reader.add_junction(edit self, junction: Junction) {
  id = @junctions.size
  if not junction.name.is_empty() {
    key = unicode.name_key(junction.name)
    if @ids_by_name.has(key) {
      fail mistake("\"{junction.name}\" has already been described")
    }

    @ids_by_name[key] = id
  }

  @junctions.push(junction)
  if @position is :unstarted { @position = :at_junction(id) } else { @end_walk(id) }
}

fn Reader.start_walk(edit self, walk: Walk) {
  :at_junction(from) = @position else fail mistake("a walk has to follow a place or a junction")
  for meters in [walk.meters, walk.climb, walk.descent] {
    @all_meters = @all_meters.checked_add(meters) else fail mistake("that's too far to add up")
  }

  @position = :walking(from, walk, [])
}

fn Reader.add_landmark(edit self, landmark: Landmark) {
  if edit @position is :walking(_, walk, landmarks) {
    if landmark.at > walk.meters {
      fail mistake("the landmark is at {landmark.at} m, but its walk is only {walk.meters} m long")
    }

    landmarks.push(landmark)
  } else {
    fail mistake("a landmark has to follow its walk")
  }
}

fn Reader.end_walk(edit self, to: JunctionId) {
  :walking(from, walk, landmarks) = replace(edit @position, :at_junction(to))
    else fail mistake("there has to be a walk between two junctions")

  @junctions[from].ways.add(walk.leaving)
  @junctions[to].ways.add(compass.opposite(walk.arriving))

  // allow(slow-guard): each leg's landmarks are only checked once, here.
  @legs.push(Leg {
    from,
    to,
    meters: walk.meters,
    climb: walk.climb,
    descent: walk.descent,
    leaving: walk.leaving,
    arriving: walk.arriving,
    way: walk.way,
    landmarks: landmarks.sorted_by(landmark => landmark.at),
  })
}

fn Reader.finish(self) -> Trail {
  if @position is :walking(..) { fail mistake("the last walk has to end at a place") }
  if @legs.is_empty() { fail mistake("the main path needs at least one walk") }
  if not (@junctions[0].is_place and @junctions[@legs.size].is_place) {
    fail mistake("the main path has to begin and end at a place")
  }

  Trail { title: @title, junctions: @junctions, main: @legs }
}
