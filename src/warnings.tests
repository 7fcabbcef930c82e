import random
import server/scenarios { run_command, write_file }
import ./cards
import ./choices { Choices }
import ./edits { file_with, lines_of }
import ./itinerary
import ./main { expect_failure, expect_output, with_trail }
import ./model
import ./reader
import ./samples { hill }
import ./sketches

// Its one-way words are all in a comment, or are mirrored on the walk home.
const plain = """
  # left

  trail T
  place A
    walk 5 m, bearing 0, up 1 m, down 1 m
      landmark 1 m, left, a well
  junction
    walk 5 m, bearing 0
  place B
  alternative X
  from B
    walk 5 m, bearing 90
  to B
  """

test "every name that's printed is searched for each one-way word" {
  words = """
    left right leftmost rightmost up down uphill downhill climb ascent descent
    Izquierda izquierdo DERECHA Derecho subida bajada
    """
  word = each(words.words().list())
  (at, start) = each(
    (2, "trail"),
    (3, "place"),
    (4, "walk 5 m, bearing 0, on"),
    (5, "landmark 5 m, here,"),
    (6, "junction"),
    (9, "alternative"),
  )
  expect find(file_with(lines_of(plain), at, "{start} the {word} one")) == [
    Warning {
      line_number: at + 1,
      message: "\"{word}\" in \"the {word} one\" won't change on the walk home",
    },
  ]
}

test "the words that are mirrored on the walk home get no warning" { expect find(plain).is_empty() }

test "the title is printed on the walk home, so it's searched too" {
  text = plain.replace("# left\n\ntrail T", "trail Subida a O Cebreiro")
  expect find(text).map(warning => warning.line_number) == [1]
}

test "no one-way word gets from a file to the cards for the walk home unwarned" (seed: u64) {
  var rng = random.new(seed)
  lines = lines_of(sketches.generate(edit rng, main_legs: 3, detours: 1).file())
  for at, line in lines {
    text = file_with(lines, at, "{line} uphill")
    trail = reader.read(text) catch _ { continue }  // The line doesn't end in a name of its own.
    via = if rng.chance(0.5) { trail.alternatives.map(each => each.name) } else { [] }
    home = cards.write(trail, itinerary.plan(trail, Choices { via, is_reversed: true }))
    if home.contains("uphill") { expect find(text).map(each => each.line_number) == [at + 1] }
  }
}

test "any word that the cards use for a side gets a warning in a name" (seed: u64) {
  var rng = random.new(seed)
  trail = reader.read(sketches.generate(edit rng, main_legs: 8, detours: 2).file())
  printed = cards.write(trail, itinerary.plan(trail, Choices {}))
  for word in printed.split_in(ascii_set(" ,.\n")) {
    if word.contains("left") or word.contains("right") {
      expect find(plain.replace("junction", "junction the {word} gate")).size == 1
    }
  }
}

test "check warns of names that only hold in one direction" with scenarios {
  with_trail(hill, () => {
    expect_output("check t", "The trail can be walked both ways, with 0 warnings.")
    write_file(
      "t",
      hill.replace("a well", "an upright stone").replace("a gate", "the Left-hand gate"),
    )
    expect_output(
      "check t",
      """
        line 10: warning: "Left" in "the Left-hand gate" won't change on the walk home
        The trail can be walked both ways, with 1 warning.
        """,
    )
    write_file("t", hill + "side")
    expect_failure("check t", 1, `t:16: expected a bearing from 0 to 360, but found ""`)
  })
}

test "check counts a warning for each such name, wherever the word stands in it" with scenarios {
  text = """
    trail Words
    place Aldea
      walk 500 m, bearing 0, on the leftmost track
        landmark 100 m, right, el pilar Derecho
    junction the rightmost gate
      walk 500 m, bearing 0, on el ramal izquierdo
    place Castro
    """
  with_trail(text, () => {
    expect_output(
      "check t",
      """
        line 3: warning: "leftmost" in "the leftmost track" won't change on the walk home
        line 4: warning: "Derecho" in "el pilar Derecho" won't change on the walk home
        line 5: warning: "rightmost" in "the rightmost gate" won't change on the walk home
        line 6: warning: "izquierdo" in "el ramal izquierdo" won't change on the walk home
        The trail can be walked both ways, with 4 warnings.
        """,
    )
  })
}

test "check warns of alternatives that leave a junction on the same bearing" with scenarios {
  text = """
    trail Shared stretches
    place Aldea
      walk 1000 m, bearing 0
    place Castro
      walk 1000 m, bearing 0
    place Dorna

    alternative Chapel
    from Castro
      walk 300 m, bearing 270
    place Ermita
      walk 300 m, bearing 90
    to Castro

    alternative One
    from Aldea
      walk 1400 m, bearing 90 to 300
    to Castro

    alternative Two
    from Aldea
      walk 2400 m, bearing 90 to 300
    to Dorna

    alternative Three
    from Dorna
      walk 2600 m, bearing 121 to 270
    to Aldea
    """
  with_trail(text, () => {
    expect_output(
      "check t",
      """
        line 21: warning: "One" and "Two" leave Aldea on the same bearing; mark where they part
        line 28: warning: "One" and "Three" leave Aldea on the same bearing; mark where they part
        The trail can be walked both ways, with 2 warnings.
        """,
    )
  })
}

test "a parting that's marked is on both cards, and check still warns" with scenarios {
  text = """
    trail T
    place Aldea
      walk 1000 m, bearing 0
    place Castro

    alternative One
    from Aldea
      walk 300 m, bearing 90
    junction
      side 110
      walk 1100 m, bearing 70 to 300
    to Castro

    alternative Two
    from Aldea
      walk 300 m, bearing 90
    junction
      side 70
      walk 1500 m, bearing 110 to 270
    to Castro
    """
  with_trail(text, () => {
    expect run_command("cards t --via One").stdout.contains("0.300  At the junction, keep left.\n")
    expect run_command("cards t --via Two").stdout.contains("0.300  At the junction, keep right.\n")
    expect_output(
      "check t",
      """
        line 15: warning: "One" and "Two" leave Aldea on the same bearing; mark where they part
        The trail can be walked both ways, with 1 warning.
        """,
    )
  })
}

test "check warns at each end that an earlier alternative has too, in line order" (seed: u64)
    with scenarios {
  var rng = random.new(seed)
  sketch = {
    var crowded = sketches.generate(edit rng, main_legs: 3, detours: 6)
    crowded.crowd_detours(edit rng)
    crowded
  }

  // The file has one-way words too, and its ends are spelled unlike their junctions.
  var lines = List<Text>(), expected = List<Text>(), ends = model.shared_ends(sketch).reversed()
  for line in sketch.file().replace("the lane", "the left lane").lines() {
    is_end = line.starts_with("from ") or line.starts_with("to ")
    lines.push(if is_end { line.lower_ascii() } else { line })
    if is_end and ends.pop() is some(some(message)) {
      expected.push("line {lines.size}: warning: {message}\n")
    }

    if line.ends_with("the left lane") {
      message = `"left" in "the left lane" won't change on the walk home`
      expected.push("line {lines.size}: warning: {message}\n")
    }

    if line.strip_prefix("from ") is some(name) {
      id = sketch.spots.find_where(spot => spot.name == name) else panic("it's on the main path")
      free = [0, 1, 2].first_where(side => not sketch.main_exits(id).has(side))
        else panic("the main path has two bearings at most")
      lines.push(sketches.pick<Text>(edit rng, ["", "# A", "side {free}"]))
    }
  }

  count = expected.size.with_noun("warning", "warnings")
  with_trail(lines.join("\n"), () => {
    expect_output("check t", "{expected.join("")}The trail can be walked both ways, with {count}.")
  })
}

test "check gives both kinds of warning in line order, and spells a junction as its own line does"
    with scenarios {
  text = """
    # Surveyed in May
    trail Into Galicia
    place Aldea
      walk 1000 m, bearing 0 # uphill all the way
    place O’Cebreiro

    alternative One
    from aldea
      walk 1400 m, bearing 90 to 300, on the left bank
    to O'Cebreiro

    alternative Two
    from o‘cebreiro # from the far end
      # by compass
      side 200
      walk 900 m, bearing 120 to 200
    junction la Subida
      walk 700 m, bearing 250 to 270
    to ALDEA
    """
  with_trail(text.replace("\n", "\r\n"), () => {
    expect_output(
      "check t",
      """
        line 9: warning: "left" in "the left bank" won't change on the walk home
        line 13: warning: "One" and "Two" leave O’Cebreiro on the same bearing; mark where they part
        line 17: warning: "Subida" in "la Subida" won't change on the walk home
        line 19: warning: "One" and "Two" leave Aldea on the same bearing; mark where they part
        The trail can be walked both ways, with 4 warnings.
        """,
    )
  })
}
