// Finds a name that someone typed, perhaps on a keyboard without its accents or curly apostrophes.
import unicode

// What a typed name may get wrong, unless that's what tells two names apart.
type Mark = accents | apostrophes | soft_hyphens

data Entry { name: Text, position: Size }

pub type Index {
  exact: Map<Text, Size> = Map(),
  marked: Map<Text, List<Entry>> = Map(),  // By their outlines, the names that aren't plain ASCII.
}

pub fn Index.new(names: [Text]) -> Index {
  var index = Index {}
  for position, name in names { index.add(name, position) }
  index
}

// An empty name is left out.
pub fn Index.add(edit self, name: Str, position: Size) {
  if name.is_empty() { return }
  own_key = key(name)
  if not own_key.is_ascii() {
    @marked.get_or_insert(outline(name, none), []).push(Entry { name, position })
  }

  @exact[own_key] = position
}

pub fn Index.has(self, name: Str) -> Bool { @exact.has(key(name)) }

// Returns the name's position, or none if it could only be guessed.
pub fn Index.find(self, typed: Str, needs_accents: Bool = false) -> Size? {
  if @exact.get(key(typed)) is some(position) { return position }
  var alike = @with_outline(outline(typed, none))
  if needs_accents { alike.retain(entry => entry.agrees(typed, :accents)) }
  by_hyphens = Set.of(closest(alike, typed, :soft_hyphens).map(entry => entry.position))
  by_both = closest(alike, typed, :apostrophes).filter(entry => by_hyphens.has(entry.position))
  [only] = closest(by_both, typed, :accents) else return none
  only.position
}

// A name in plain ASCII is its own outline.
fn Index.with_outline(self, plain: Str) -> List<Entry> {
  var entries: List<Entry> = @marked.get(plain) else []
  if plain.is_ascii() and @exact.get(plain) is some(position) {
    entries.push(Entry { name: plain, position })
  }

  entries
}

// Returns the entries that have this mark as it was typed, or all of them if none has.
fn closest(entries: [Entry], typed: Str, mark: Mark) -> List<Entry> {
  agreeing = entries.filter(entry => entry.agrees(typed, mark))
  if agreeing.is_empty() { copy entries } else { agreeing }
}

fn Entry.agrees(self, typed: Str, mark: Mark) -> Bool {
  outline(@name, mark) == outline(typed, mark)
}

// Names with the same key are the same name.
pub fn key(name: Str) -> Text { unicode.name_key(unicode.words(name).join(" ")) }

// Returns the name's key, without any of the marks but the one that's kept.
fn outline(name: Str, kept: Mark?) -> Text {
  joined: Text = if kept == :soft_hyphens { name } else { name.replace("\u{ad}", "") }
  var plain = ""
  for c in unicode.nfd(key(joined)).chars {
    match c {
      '\u{300}'..='\u{36f}' if kept != :accents => {}
      '’' | '‘' if kept != :apostrophes => plain.add("'")
      else => plain.push_char(c)
    }
  }

  plain
}

test "case, spacing and accents are forgiven, but a name is never guessed" {
  index = Index(["A Peña", "A Pena", "", "Larrasoaña", "Río", "Rió"])
  expect index.find("a  PEÑA ") == 0
  expect index.find("a pena") == 1
  expect index.find("larrasoana") == 3
  expect index.find(each("rio", "", "Larra")) is none
}

test "an accent is the same however it's encoded, and any of them can be left out" {
  expect key("Pen\u{303}a") == key("Peña")
  index = Index(["Güeñes", "Sant Julià", "Puçol", "Avô"])
  expect ["guenes", "sant julia", "pucol", "avo"].map(typed => index.find(typed)) == [0, 1, 2, 3]
}

test "a typed name may have accents that the file's lacks" {
  expect Index(["Sarria", "A Pena"]).find("A Peña") == 1
}

test "an apostrophe tells two names apart before an accent does, but not before a soft hyphen" {
  expect Index(["O’Pena", "O'Peña"]).find("O'Pena") == 1
  expect Index(["O’Pena", "O'Pe\u{ad}na"]).find("O'Pena") is none
}
