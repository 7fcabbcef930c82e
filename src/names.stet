// Finds a name that a walker typed, perhaps on a keyboard without accents.
import unicode

pub type Index { exact: Map<Text, Size> = Map(), unaccented: Map<Text, List<Size>> = Map() }

pub fn Index.new(names: [Text]) -> Index {
  var index = Index {}
  for position, name in names {
    if name.is_empty() { continue }
    index.exact[key(name)] = position
    index.unaccented.get_or_insert(without_accents(name), []).push(position)
  }

  index
}

// Returns the name's position. Accents can be left out unless they're what tells two names apart.
pub fn Index.find(self, typed: Str) -> Size? {
  if @exact.get(key(typed)) is some(position) { return position }
  [only] = try @unaccented.get(without_accents(typed)) else return none
  only
}

// Names with the same key are the same name.
pub fn key(name: Str) -> Text { unicode.name_key(unicode.words(name).join(" ")) }

fn without_accents(name: Str) -> Text {
  var plain = ""
  for c in unicode.nfd(key(name)).chars {
    if c is not '\u{300}'..='\u{36f}' { plain.push_char(c) }
  }

  plain
}

test "case, spacing and accents are forgiven, but a name is never guessed" {
  index = Index(["A Peña", "A Pena", "", "Larrasoaña", "Río", "Rió"])
  expect index.find("a  PEÑA ") == 0
  expect index.find("a pena") == 1
  expect index.find("larrasoana") == 3
  expect index.find(each("rio", "", "Larra")) is none
}

test "an accent is the same however it's encoded, and any of them can be left out" {
  expect key("Pen\u{303}a") == key("Peña")
  index = Index(["Güeñes", "Sant Julià", "Puçol", "Avô"])
  expect ["guenes", "sant julia", "pucol", "avo"].map(typed => index.find(typed)) == [0, 1, 2, 3]
}

test "a typed name may have accents that the file's lacks" {
  expect Index(["Sarria", "A Pena"]).find("A Peña") == 1
}
