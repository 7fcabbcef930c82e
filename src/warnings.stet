// What `check` says of a trail that can be read: the lines that could still mislead a walker.
import unicode
import ./compass { Bearing }
import ./reader { Reading }
import ./route { JunctionId }
import ./statements { Statement }

pub data Warning { line_number: Int, message: Text }

// Returns them in line order. It fails as the reader does if the file has a mistake.
pub fn find(text: Str) -> List<Warning> {
  var printed = List<(Int, Text)>()
  reading = reader.read_with(text, line => {
    if printed_name(line.statement) is some(name) { printed.push((line.number, name)) }
  })

  var found = printed.filter_map(((line_number, name)) => one_way_name(line_number, name))
    + shared_stretches(reading)
  found.sort_by(each => each.line_number)
  found
}

pub fn report(found: [Warning]) -> Text {
  lines = found.map(each => "line {each.line_number}: warning: {each.message}\n")
  count = found.size.with_noun("warning", "warnings")
  "{lines.join("")}The trail can be walked both ways, with {count}.\n"
}

const one_way_words: List<Text> = [
  "left", "right", "leftmost", "rightmost", "up", "down", "uphill", "downhill", "climb", "ascent",
  "descent", "izquierda", "izquierdo", "derecha", "derecho", "subida", "bajada",
]

// Names are printed as they're written, in both directions. So one like "the left-hand track" would
// mislead the walker on the way home.
fn one_way_name(line_number: Int, name: Str) -> Warning? {
  words = unicode.split_where(name, c => not unicode.is_letter(c))
  word = try words.first_where(each => one_way_words.has(unicode.lower(each)))
  message = "\"{word}\" in \"{name}\" won't change on the walk home"
  Warning { line_number, message }
}

fn printed_name(statement: Statement) -> Text? {
  match statement {
    :trail(name) | :place(name) | :junction(name) | :alternative(name) => name
    :walk(walk) => walk.way
    :landmark(landmark) => landmark.name
    :side(_) | :beds | :from(_) | :to(_) => none
  }
}

// Two alternatives that leave a junction on one bearing share a stretch. No card says where they
// part unless a volunteer marks it.
fn shared_stretches(reading: Reading) -> List<Warning> {
  var found = List<Warning>(), first_to_leave = Map<(JunctionId, Bearing), Text>()
  for end in reading.ends {
    first = first_to_leave.get_or_insert((end.junction, end.bearing), end.alternative)
    if first == end.alternative { continue }
    both = "\"{first}\" and \"{end.alternative}\""
    junction = reading.trail.name_of(end.junction)
    message = "{both} leave {junction} on the same bearing; mark where they part"
    found.push(Warning { line_number: end.line_number, message })
  }

  found
}
