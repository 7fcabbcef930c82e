// Two alternatives that leave a junction on one bearing share a stretch. No card says where they
// part unless a volunteer marks it, and this module points those out.
import ./compass { Bearing }
import ./names
import ./statements { Statement }
import ./wording { Warning }

// A "from" or a "to" line, with the bearing on which its alternative leaves that junction.
data End { line_number: Int, alternative: Text, junction: Text, bearing: Bearing }

// The lines have to be those of a trail that the reader accepts.
pub fn warnings(lines: [Statement?]) -> List<Warning> {
  var found = List<Warning>(), first_to_leave = Map<(Text, Bearing), Text>()
  for end in ends_in(lines) {
    first = first_to_leave.get_or_insert((end.junction, end.bearing), end.alternative)
    if first == end.alternative { continue }
    both = "\"{first}\" and \"{end.alternative}\""
    message = "{both} leave {end.junction} on the same bearing; mark where they part"
    found.push(Warning { line_number: end.line_number, message })
  }

  found
}

// Returns them in the file's order, with each junction's name as its own line has it.
fn ends_in(lines: [Statement?]) -> List<End> {
  var ends = List<End>(), spellings = List<Text>(), known = names.Index([])
  var alternative = "", start: (Int, Text)? = none, arriving: Bearing = 0
  for index, line in lines {
    statement = line else continue
    match statement {
      :place(name) | :junction(name) => {
        known.add(name, spellings.size)
        spellings.push(name)
      }
      :alternative(name) => alternative = name
      :from(name) => start = (index + 1, spellings[position_of(known, name)])
      :walk(walk) => {
        if start.take() is some((line_number, junction)) {
          ends.push(End { line_number, alternative, junction, bearing: walk.leaving })
        }

        arriving = walk.arriving
      }
      :to(name) => {
        (junction, bearing) = (spellings[position_of(known, name)], compass.opposite(arriving))
        ends.push(End { line_number: index + 1, alternative, junction, bearing })
      }
      :trail(_) | :side(_) | :beds | :landmark(_) => {}
    }
  }

  ends
}

fn position_of(known: names.Index, name: Str) -> Size {
  known.find(name, needs_accents: true) else panic("the reader found this junction")
}
