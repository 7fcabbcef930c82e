// Lists what a walker can choose: the places to stop at, and the alternatives.
import ./alternatives { Alternative }
import ./route { Leg }
import ./trail { Junction, Trail }
import ./units

pub fn write(trail: Trail) -> Text {
  marks = marks_along(trail.main)
  width = units.kilometers(marks[trail.main.size]).size + 2
  var text = "{trail.title}\n\nMain path: {units.summary(route.totals(trail.main))}\n"
  for id, mark in marks {
    name = label(trail.junctions[id])
    if not name.is_empty() {
      text.add("{units.kilometers(mark).pad_start(width)}  {name}\n")
    }
  }

  for index, clashes in clashes_among(trail.alternatives) {
    text.add("\n{describe(trail, trail.alternatives[index], marks, clashes)}")
  }

  text
}

fn label(junction: Junction) -> Text {
  if junction.has_beds { "{junction.name} (beds)" } else { junction.name }
}

// Returns each junction's distance from the start.
fn marks_along(legs: [Leg]) -> List<Int> {
  var marks: List<Int> = [0]
  for index, leg in legs { marks.push(marks[index] + leg.meters) }
  marks
}

// Returns, for each alternative, the names of those that overlap it. They have to be in rank order.
fn clashes_among(ranked: [Alternative]) -> List<List<Text>> {
  var clashes = List.filled(ranked.size, List<Text>())
  for i, first in ranked {
    for j in i + 1..ranked.size {
      if not alternatives.overlap(first, ranked[j]) { break }  // The rest begin even later.
      clashes[i].push(ranked[j].name)
      clashes[j].push(first.name)
    }
  }

  clashes
}

fn describe(trail: Trail, alternative: Alternative, marks: [Int], clashes: [Text]) -> Text {
  var text = "Alternative \"{alternative.name}\": {units.summary(route.totals(alternative.legs))}\n"
  start = trail.name_of(alternative.start)
  if alternative.start == alternative.end {
    text.add("  A side trip from {start}\n")
  } else {
    replaced = units.distance(marks[alternative.end] - marks[alternative.start])
    text.add("  Replaces the {replaced} from {start} to {trail.name_of(alternative.end)}\n")
  }

  passed = alternative.legs[1..]
    .map(leg => label(trail.junctions[leg.from]))
    .filter(name => not name.is_empty())
  if not passed.is_empty() { text.add("  Passes {passed.join("; ")}\n") }
  if not clashes.is_empty() { text.add("  Can't be chosen with {clashes.join("; ")}\n") }
  text
}
