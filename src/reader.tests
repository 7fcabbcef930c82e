import random
import server/scenarios
import ./edits { file_with, lines_of }
import ./main { expect_failure, expect_output, with_trail }
import ./sketches { Sketch }

const sample = """
  trail Test
  place A
    walk 500 m, bearing 0 to 10, up 30 m, on the lane
      landmark 400 m, right, a barn
      landmark 100 m, left, a well
  junction
    side 270
    walk 200 m, bearing 90
  place B
  """

test "a main path is read, with every way out of each junction" {
  found = read(sample)
  expect found.title == "Test"
  expect found.junctions == [
    Junction { name: "A", is_place: true, ways: Set.of([0]) },
    Junction { name: "", is_place: false, ways: Set.of([90, 190, 270]) },
    Junction { name: "B", is_place: true, ways: Set.of([270]) },
  ]
  expect found.main.map(leg => (leg.from, leg.to, leg.meters)) == [(0, 1, 500), (1, 2, 200)]
  expect found.main[0].landmarks.map(landmark => landmark.name) == ["a well", "a barn"]
}

test "a file from Windows reads the same" {
  expect read("\u{feff}" + sample.replace("\n", "\r\n")) == read(sample)
}

// Reads lines that are separated by semicolons, with "walk" standing for any good walk.
fn complaint(lines: Str) -> Text {
  _ = read(lines.replace("walk;", "walk 5 m, bearing 0;").replace(";", "\n")) catch e {
    return "{e.line_number}: {e.message}"
  }

  "none"
}

test "a line break that the reader doesn't know can't hide the line after it" {
  hiding = each("junction\r", "junction;# The fork\u{2028}")
  expect complaint("trail T;place A;walk;{hiding}side 30;walk;place B")
    .ends_with("the line has a stray line break in it: lines end with LF or CR LF")
}

test "lines that don't make a main path are refused, with the line's number" {
  expect complaint("") == "1: the file describes no trail"
  expect complaint("# hello;place A") == `2: the file has to begin with "trail" and a title`
  expect complaint("trail T;trail U") == "2: a file describes only one trail"
  expect complaint("trail T;;oops") == `3: a line can't begin with "oops"`
  expect complaint("trail T;place A") == "2: the main path needs at least one walk"
  expect complaint("trail T;walk;") == "2: a walk has to follow a place or a junction"
  expect complaint("trail T;place A;walk;walk;") == "4: a walk has to follow a place or a junction"
  expect complaint("trail T;place A;place B") == "3: there has to be a walk between two junctions"
  expect complaint("trail T;place A;walk;;") == "3: the last walk has to end at a place"
  expect complaint("trail T;place É;walk;junction é") == `4: "é" has already been described`
  expect complaint("trail T;place A;walk;side 9") == "4: a side way has to follow its junction"
  expect complaint("trail T;place A;landmark 1 m, left, x")
    == "3: a landmark has to follow its walk"
  expect complaint("trail T;place A;walk;landmark 6 m, left, x")
    == "4: the landmark is at 6 m, but its walk is only 5 m long"
  expect complaint("trail T;place A;walk;junction")
    == "4: the main path has to begin and end at a place"
  expect complaint(each("trail T;junction;walk;place A", "trail T;junction;walk;place A;oops"))
    == "2: the main path has to begin and end at a place"
  expect complaint("trail T;place A;walk 9223372036854775807 m, bearing 0;junction;walk;")
    == "5: that's too far to add up"
  expect complaint("trail T;place A;walk 1 m, bearing 0, {each("up", "down")} {Int.max_value()} m")
    == "3: that's too far to add up"
}

test "an alternative that's described from its far end is turned around" {
  onward = read(sample + "\nalternative Low\nfrom a\nwalk 9 m, bearing 80 to 5, up 2 m\nto B")
  back = read(sample + "\nalternative Low\nfrom B\nwalk 9 m, bearing 185 to 260, down 2 m\nto A")
  expect back == onward
  expect onward.alternatives.map(each => (each.name, each.start, each.end)) == [("Low", 0, 2)]
  expect onward.junctions[0].ways == Set.of([0, 80])
  expect onward.junctions[2].ways == Set.of([270, 185])
}

test "lines that don't make an alternative are refused" {
  main = "trail T;place A;walk 5 m, bearing 90;place B"
  expect complaint("{main};from A") == `5: "from" has to follow "alternative"`
  expect complaint("{main};walk;to A") == `6: only an alternative ends with "to"`

  begun = "{main};alternative X"
  expect complaint("{begun};place C") == `6: an alternative has to begin with "from"`
  expect complaint("{begun};from C") == `6: "C" isn't on the main path`
  expect complaint("{begun};from A;from A") == `7: "from" has to follow "alternative"`
  expect complaint("{begun};from A;to B") == "7: there has to be a walk between two junctions"
  expect complaint("{begun};from A;walk;") == `7: "X" has to end with "to"`
  expect complaint("{begun};from A;walk;alternative Y") == `8: "X" has to end with "to"`
  expect complaint("{begun};from A;walk;place C;walk;to C") == `10: "C" isn't on the main path`
  expect complaint("{begun};from A;walk;to B;walk;")
    == `9: only another alternative can follow "to"`
  expect complaint("{begun};from A;walk;to B;alternative x")
    == `9: there's already an alternative named "x"`
  expect complaint("{begun};from A;walk 5 m, bearing 90 to 0;to B")
    == `7: "X" has the main path's own bearing at "A"`
  expect complaint("{begun};from A;walk 5 m, bearing 0 to 90;to B")
    == `8: "X" has the main path's own bearing at "B"`
}

test "a side way on its own path is refused at the first line that shows it" {
  hidden = "the junction's own path leaves on bearing 0, so the \"side\" needs one of its own"
  expect complaint("trail T;place A;side 360;side 9;walk;") == "5: {hidden}"
  expect complaint("trail T;place A;walk 5 m, bearing 180;junction;side 0;walk;") == "5: {hidden}"
  expect complaint("trail T;place A;walk;place B;alternative X;from A;side 0;walk;")
    == "7: {hidden}"
}

test "beds go under a place or a named junction, among its side ways and as often as you like" {
  spot = each("place", "junction")
  details = each("beds\nside 9", "side 9\nbeds", "beds\nside 9\nbeds\nbeds")
  walk = "walk 5 m, bearing 45"
  found = read("{sample}\nalternative X\nfrom A\n{walk}\n{spot} C\n{details}\n{walk}\nto B")
  expect found.junctions.map(junction => junction.has_beds) == [false, false, false, true]
}

test "beds anywhere else are refused" {
  main = "trail T;place A;walk 5 m, bearing 90;place B"
  before = each(
    "trail T",
    "trail T;place A;walk 5 m, bearing 0",
    "trail T;place A;walk;landmark 1 m, left, x",
    "trail T;place A;walk;junction",
    "trail T;place A;walk;junction;side 9",
    "{main};alternative X",
    "{main};alternative X;from A",
    "{main};alternative X;from A;side 9",
  )
  expect complaint("{before};beds")
    == "{before.count(";") + 2}: \"beds\" has to follow a place or a named junction"
  expect complaint("{main};alternative X;from A;walk;to B;beds")
    == `9: only another alternative can follow "to"`
}

test "a generated trail is read with its junctions, and every way out of each" (seed: u64) {
  var rng = random.new(seed)
  sketch = sketches.generate(edit rng, main_legs: 6, detours: 4)
  found = read(sketch.file()).junctions
  expect found.map(junction => (junction.name, junction.is_place, junction.has_beds))
    == sketch.spots.map(spot => (spot.name, spot.is_place, spot.has_beds))
  expect found.map(junction => Set.of(junction.ways.map(way => Int(way)))) == sketch.exits()
}

// Returns the spot that each line describes or names, if any.
fn spots_by_line(sketch: Sketch, lines: [Text]) -> List<Int?> {
  var described = 0, ids = List<Int?>()
  for line in lines {
    match line.cut(' ') {
      ("place" | "junction", _) => {
        ids.push(described)
        described += 1
      }
      ("from" | "to", some(name)) => ids.push(sketch.spots.find_where(spot => spot.name == name))
      else => ids.push(none)
    }
  }

  ids
}

test "a side way is refused on its junction's own path, and is a way out on any other bearing" (
  seed: u64,
) {
  var rng = random.new(seed)
  sketch = sketches.generate(edit rng, main_legs: 3, detours: 2)
  (lines, exits) = (lines_of(sketch.file()), sketch.exits())
  for at, spot in spots_by_line(sketch, lines) {
    id = spot else continue
    for bearing in exits[id].keys() + [rng.below(360)] {
      text = file_with(lines, at, "{lines[at]}\nside {bearing}")
      if sketch.own_exits(id).has(bearing) {
        expect complaint(text).ends_with("bearing {bearing}, so the \"side\" needs one of its own")
      } else if lines[at].starts_with("to ") {
        expect complaint(text).ends_with(`only another alternative can follow "to"`)
      } else {
        expect read(text).junctions[id].ways.has(bearing)
      }
    }
  }
}

// These are all the characters that Unicode says must end a line.
const line_ends: List<Text> = [
  "\n",
  "\r\n",
  "\r",
  "\u{b}",
  "\u{c}",
  "\u{85}",
  "\u{2028}",
  "\u{2029}",
]

test "however a line ends, the file is read as the same trail or refused at that line" (seed: u64) {
  var rng = random.new(seed)
  file = sketches.generate(edit rng, main_legs: 3, detours: 1).file()
  var lines = lines_of(file)
  at = rng.below(lines.size - 1)
  if rng.chance(0.3) { lines.insert(at, "# A comment") }
  if rng.chance(0.3) { lines[at].add(some_comment(edit rng)) }
  lines[at].add(each(line_ends) + lines[at + 1])
  _ = lines.remove(at + 1)

  found = read(lines.join("\n")) catch e {
    expect e.line_number == at + 1
    return
  }

  expect found == read(file)
}

// Makes a comment of words that would mean something, or be a mistake, anywhere else in a line.
fn some_comment(edit rng: random.Rng) -> Text {
  blanks: List<Text> = [" ", "\t", " \t "]
  words: List<Text> = ["", "ask Ana", "#", "#12", ", up 4 m", "side 9", "(beds)", "left", "\u{1b}"]
  var comment = sketches.pick(edit rng, blanks) + "#"
  for _ in 0..rng.below(4) {
    comment.add(sketches.pick(edit rng, blanks) + sketches.pick(edit rng, words))
  }

  comment
}

test "with a comment on any of its lines, a file is the same trail" (seed: u64) {
  var rng = random.new(seed)
  file = sketches.generate(edit rng, main_legs: 4, detours: 2).file().replace("cairn ", "cairn #")
  commented =
    file.lines().map(line => if rng.chance(0.7) { line + some_comment(edit rng) } else { line })
  expect read(commented.join(each("\n", "\r\n"))) == read(file)
}

test "a comment neither causes a mistake nor hides one" (seed: u64) {
  var rng = random.new(seed)
  lines = lines_of(sample + "\nalternative X\nfrom A\nwalk 9 m, bearing 80\nto B")
  for at, line in lines {
    cut_short = line[..rng.between(0, line.size)]
    expected = complaint(file_with(lines, at, cut_short))
    expect complaint(file_with(lines, at, cut_short + some_comment(edit rng))) == expected
  }
}

// Writes a figure after a name, in one of the ways that a volunteer might.
fn run_on(edit rng: random.Rng, name: Str, keyword: Str, value: Str) -> Text {
  before = sketches.pick<Text>(edit rng, [" ", ", ", ",", "; ", " - ", " (", " —", "\t", " #"])
  capitalized = keyword[..1].upper_ascii() + keyword[1..]
  word = sketches.pick<Text>(edit rng, [keyword, capitalized, keyword.upper_ascii()])
  between = sketches.pick<Text>(edit rng, [" ", "", ": ", " ~", "="])
  "{name}{before}{word}{between}{value}"
}

test "a figure that's written after a name is never taken for part of it" (seed: u64) {
  var rng = random.new(seed)
  (start, keyword, rest) = each(
    ("walk", "up", " m"),
    ("walk", "down", " m"),
    ("walk", "bearing", ""),
    ("walk", "landmark", " m, left, a cross"),
    ("landmark", "landmark", " m, here, a gate"),
    ("place", "side", ""),
    ("junction", "side", ""),
  )
  lines = lines_of(sample.replace("junction", "junction the cross"))
  at = lines.find_where(line => line.trim().starts_with(start)) else panic("the sample has each")
  changed = run_on(edit rng, lines[at], keyword, "{rng.below(360)}{rest}")
  _ = read(file_with(lines, at, changed)) catch e {
    expect e.line_number == at + 1 and e.message.contains(keyword)
    return
  }

  panic("the figure in \"{changed}\" was lost")
}

// Writes that there are beds as `list` does, or after a comma, in any case and spacing.
fn beds_after_name(edit rng: random.Rng) -> Text {
  var word = "", text = ""
  for letter in "beds".bytes {
    word.push(if rng.chance(0.3) { letter.upper_ascii() } else { letter })
  }

  parts: List<Text> = if rng.chance(0.5) { ["(", word, ")"] } else { [",", word] }
  for part in parts + [""] {
    text.add(sketches.pick<Text>(edit rng, ["", " ", "  ", "\t", "\u{a0}"]) + part)
  }

  text
}

test "no place or junction can seem to have beds by its name alone" (seed: u64) {
  var rng = random.new(seed)
  lines = lines_of(sketches.generate(edit rng, main_legs: 3, detours: 2).file())
  for at, line in lines {
    if not line.starts_with("place ") and not line.starts_with("junction ") { continue }
    expect read(file_with(lines, at, line + beds_after_name(edit rng))) fails FileError {
      line_number: at + 1,
      message: `"beds" goes on a line of its own`,
    }
  }
}

type Slip =
  | starts_at_junction
  | reuses_name
  | misplaces_landmark
  | misspells_start
  | leaves_along_main
  | rejoins_along_main

// Makes the slip in the file of a sketch that has one detour. Returns the first line that shows it.
fn Slip.make(self, edit rng: random.Rng, sketch: Sketch, edit lines: List<Text>) -> Int {
  from = lines.find_where(line => line.starts_with("from ")) else panic("there's a detour")
  last_walk = lines.find_last_where(line => line.starts_with("walk ")) else panic("it has a walk")
  detour = sketch.detours[0]
  (at, line) = match self {
    :starts_at_junction => (1, "junction P0")
    :reuses_name => (last_walk + 1, "place P0")
    :misplaces_landmark => (last_walk + 1, "landmark 99999 m, left, a well")
    :misspells_start => (from, "from Nowhere")
    :leaves_along_main => {
      (from + 1, "walk 10000 m, bearing {sketches.pick(edit rng, sketch.main_exits(detour.from))}")
    }
    :rejoins_along_main => {
      exit = sketches.pick(edit rng, sketch.main_exits(detour.to))
      leaving = detour.hops[detour.hops.size - 1].leaving
      lines[last_walk] = "walk 10000 m, bearing {leaving} to {(exit + 180) % 360}"
      return lines.size - 1  // Until "to", the walk could have ended anywhere.
    }
  }

  lines[at] = line
  at
}

test "a mistake is reported at the first line that shows it, whatever follows" (seed: u64) {
  var rng = random.new(seed)
  sketch = sketches.generate(edit rng, main_legs: 4, detours: 1)
  var lines = lines_of(sketch.file())
  at = each(Slip.all).make(edit rng, sketch, edit lines)
  if rng.chance(0.5) { lines.insert(rng.between(at + 1, lines.size), "oops") }
  expect complaint(lines.join("\n")).starts_with("{at + 1}: ")
}

test "a comment at the end of a line isn't printed" with scenarios {
  text = """
    trail Over the hill # second draft
    place Aldea #
      walk 500 m, bearing 0, on the road # tarred, up 40 m?
    junction # ask Ana
      side 0\t# to the farm
      walk 500 m, bearing 90 # by compass
    junction marker #12 # repainted
      walk 500 m, bearing 0
    junction the reed beds
      walk 500 m, bearing 270
    place Castro
    """
  with_trail(text, () => {
    expect_output(
      "cards t",
      """
        Over the hill

        Aldea to Castro
        2 km

             km
          0.000  Leave Aldea heading north (0°) on the road.
                 Walk 500 m.
          0.500  At the junction, turn right.
                 Walk 500 m.
          1.000  At marker #12, turn left.
                 Walk 500 m.
          1.500  At the reed beds, turn left.
                 Walk 500 m.
          2.000  Arrive at Castro.
        """,
    )
  })
}

test "beds that are written after a name are refused" with scenarios {
  text = """
    trail T
    place Aldea
      walk 5000 m, bearing 0
    place Borda (beds)
      walk 5000 m, bearing 0
    place Castro
    """
  with_trail(text, () => {
    expect_failure("{each("check", "list", "cards")} t", 1, `t:4: "beds" goes on a line of its own`)
  })
}

test "a side way on the path's own bearing is refused" with scenarios {
  text = """
    trail T
    place Aldea
      walk 500 m, bearing 0, on the road
    junction
      side 5
      walk 500 m, bearing 5
    place Castro
    """
  with_trail(text, () => {
    expect_failure(
      "{each("check", "list", "cards")} t",
      1,
      `t:6: the junction's own path leaves on bearing 5, so the "side" needs one of its own`,
    )
  })
}

test "a side way under to is a mistake, on the main path's bearing or any other" with scenarios {
  text = """
    trail Sides
    place Aldea
      walk 1000 m, bearing 0
    place Borda
      walk 800 m, bearing 90
    place Castro

    alternative Low road
    from Aldea
      walk 1300 m, bearing 300 to 50
    to Borda
    """
  (bearing, message) = each(
    (180, `the junction's own path leaves on bearing 180, so the "side" needs one of its own`),
    (10, `only another alternative can follow "to"`),
  )
  with_trail("{text}\n  side {bearing}", () => { expect_failure("check t", 1, "t:12: {message}") })
}
