// Names are printed as they're written, in both directions. So one like "the left-hand track" would
// mislead the walker on the way home, and this module points those out.
import unicode
import ./statements { Statement }

pub data Warning { line_number: Int, message: Text }

const one_way_words: List<Text> = [
  "left", "right", "leftmost", "rightmost", "up", "down", "uphill", "downhill", "climb", "ascent",
  "descent", "izquierda", "izquierdo", "derecha", "derecho", "subida", "bajada",
]

pub fn warnings(lines: [Statement?]) -> List<Warning> {
  var found = List<Warning>()
  for index, line in lines {
    statement = line else continue
    name = printed_name(statement) else continue
    words = unicode.split_where(name, c => not unicode.is_letter(c))
    word = words.first_where(each => one_way_words.has(unicode.lower(each))) else continue
    message = "\"{word}\" in \"{name}\" won't change on the walk home"
    found.push(Warning { line_number: index + 1, message })
  }

  found
}

fn printed_name(statement: Statement) -> Text? {
  match statement {
    :trail(name) | :place(name) | :junction(name) | :alternative(name) => name
    :walk(walk) => walk.way
    :landmark(landmark) => landmark.name
    :side(_) | :beds | :from(_) | :to(_) => none
  }
}
