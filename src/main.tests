// These tests run the real main on a simulated machine.
import random
import server/scenarios { CommandResult, run_command, start_command, write_file }
import ./model { Wish }
import ./samples { hill, long_way, valley }
import ./sketches

const mill = """
  trail Over the hill
  place Aldea
    beds
    side 40
    walk 1200 m, bearing 0 to 10, up 40 m, on the lane
      landmark 100 m, right, a well
  junction
    walk 2300 m, bearing 15 to 20, up 60 m, on the track
  place Borda
    beds
    walk 1500 m, bearing 25 to 20, up 30 m, down 10 m, on the track
      landmark 700 m, here, the stone bridge
  junction the cross
    side 70
    walk 2000 m, bearing 110 to 100, down 120 m, on the mule path
      landmark 1500 m, left, a chapel
  junction
    walk 800 m, bearing 95 to 90, down 20 m
  place Castro
    beds
    walk 3200 m, bearing 10 to 80, up 15 m, on the river road
      landmark 2000 m, left, the weir
  junction
    side 115
    walk 1400 m, bearing 75 to 70, down 5 m, on the river road
  place Dehesa
    beds

  alternative By the mill
  from the cross
    walk 1900 m, bearing 320 to 30, down 90 m, on the mill lane
      landmark 400 m, right, a dovecote
  place Molino
    walk 2600 m, bearing 35 to 170, up 10 m, down 60 m, on the leat path
  to Castro
  """

// Runs the scene on a simulated machine that has the real main, and this text in the file "t".
pub fn with_trail(text: Str, scene: fn()) {
  scenarios.run(main, autostart: false, files: [("t", text)], scene)
}

pub fn expect_output(arguments: Str, expected: Str) {
  expect run_command(arguments) == CommandResult { stdout: "{expected}\n" }
}

pub fn expect_failure(arguments: Str, exit_code: u8, message: Str) {
  expect run_command(arguments) == CommandResult { exit_code, stderr: "bothways: {message}\n" }
}

pub fn day_titles(arguments: Str) -> List<Text> {
  run_command(arguments).stdout
    .lines()
    .filter_map(line => line.strip_prefix("Day "))
    .map(title => "{title}")
}

test "the walk out and the walk home" with scenarios {
  with_trail(hill, () => {
    expect_output(
      "cards t",
      """
        Over the hill

        Aldea to Castro
        2.8 km, up 55 m, down 120 m

             km
          0.000  Leave Aldea heading north (0°) on the lane.
                 Walk 1.25 km, up 50 m.
          0.100    Pass a well on your left.
          1.000    Pass through Barrio and continue on the track.
          1.050    Pass a gate.
          1.250  At the cross, turn right to stay on the track.
                 Walk 1.5 km, up 5 m, down 120 m.
          2.750  At the junction, bear left.
                 Walk 50 m.
          2.800  Arrive at Castro.
        """,
    )
    expect_output(
      "cards t --reverse",
      """
        Over the hill

        Castro to Aldea
        2.8 km, up 120 m, down 55 m

             km
          0.000  Leave Castro heading southwest (220°).
                 Walk 50 m.
          0.050  At the junction, bear right onto the track.
                 Walk 1.5 km, up 120 m, down 5 m.
          1.550  At the cross, turn left to stay on the track.
                 Walk 1.25 km, down 50 m.
          1.750    Pass a gate.
          1.800    Pass through Barrio and continue on the lane.
          2.700    Pass a well on your right.
          2.800  Arrive at Aldea.
        """,
    )
  })
}

test "a short card has the instructions and their remarks, out and home" with scenarios {
  with_trail(mill, () => {
    expect_output(
      "cards t --brief",
      """
        Over the hill

        Aldea to Dehesa
        12.4 km, up 145 m, down 155 m

              km
           0.000  Leave Aldea heading north (0°) on the lane.
                  Of the 2 ways ahead, take the leftmost.
           5.000  At the cross, turn right onto the mule path.
                  Of the 2 ways on your right, take the rightmost.
           7.800  At Castro, turn left onto the river road.
                  Of the 2 ways on your left, take the rightmost.
          11.000  At the junction, keep left to stay on the river road.
          12.400  Arrive at Dehesa.
        """,
    )
    expect_output(
      "cards t --brief --reverse",
      """
        Over the hill

        Dehesa to Aldea
        12.4 km, up 155 m, down 145 m

              km
           0.000  Leave Dehesa heading west (250°) on the river road.
           4.600  At Castro, turn right.
                  Of the 2 ways on your right, take the leftmost.
           7.400  At the cross, turn left onto the track.
          12.400  Arrive at Aldea.
        """,
    )
  })
}

test "short cards keep the alternatives, the nights and the totals" with scenarios {
  with_trail(mill, () => {
    expect_output(
      "cards t --via 'By the mill' --stop Castro --brief",
      """
        Over the hill
        Via By the mill
        2 days, 14.1 km, up 155 m, down 165 m

        Day 1 of 2: Aldea to Castro
        9.5 km, up 140 m, down 160 m

             km
          0.000  Leave Aldea heading north (0°) on the lane.
                 Of the 2 ways ahead, take the leftmost.
          5.000  At the cross, bear left onto the mill lane.
                 This is the alternative "By the mill".
          9.500  Arrive at Castro.

        Day 2 of 2: Castro to Dehesa
        4.6 km, up 15 m, down 5 m

             km
          0.000  Leave Castro heading north (10°) on the river road.
                 From the way you came in, turn sharp left.
                 This is the main path again.
          3.200  At the junction, keep left to stay on the river road.
          4.600  Arrive at Dehesa.
        """,
    )
    expect_output(
      "cards t --brief --reverse --from Castro --max-day 4.5 --brief",
      """
        Over the hill
        2 days, 7.8 km, up 150 m, down 130 m

        Day 1 of 2: Castro to Borda
        4.3 km, up 150 m, down 30 m

             km
          0.000  Leave Castro heading west (270°).
          2.800  At the cross, turn left onto the track.
          4.300  Arrive at Borda.

        Day 2 of 2: Borda to Aldea
        3.5 km, down 100 m

             km
          0.000  Leave Borda heading south (200°) on the track.
          3.500  Arrive at Aldea.
        """,
    )
  })
}

test "--brief is refused as the full card is, and only cards takes it" with scenarios {
  with_trail(mill, () => {
    refusal = run_command("cards t --brief --max-day 4.5")
    expect refusal == run_command("cards t --max-day 4.5")
    expect refusal.exit_code == 1 and refusal.stdout == ""
    expect refusal.stderr.contains("no beds in the 4.6 km between Castro and Dehesa")

    ran = run_command("{each("list", "check")} t --brief")
    expect ran.exit_code == 2 and ran.stdout == "" and ran.stderr.contains("--brief")
  })
}

test "the help mentions --brief" with scenarios {
  with_trail(mill, () => {
    expect run_command(each("--help", "cards --help")).stdout.contains("--brief")
  })
}

test "the command prints the model's cards, with its options in any order" (
  seed: u64,
  is_reversed: Bool,
  has_section: Bool,
  has_limit: Bool,
  is_brief: Bool,
) with scenarios {
  var rng = random.new(seed)
  sketch = sketches.generate(edit rng, main_legs: 6, detours: 3)
  wish = {
    var drawn = Wish { ..model.some_wish(edit rng, sketch), is_brief }
    if has_section { drawn = model.some_section(edit rng, sketch, drawn) }
    if has_limit { drawn = model.some_limit(edit rng, sketch, drawn) }
    if is_reversed { drawn.turned_around() } else { drawn }
  }

  var options = wish.via.map(name => "--via {name}") + wish.stops.map(name => "--stop {name}")
  if is_reversed { options.push("--reverse") }
  if is_brief { options.push("--brief") }
  if wish.from is some(name) { options.push("--from {name}") }
  if wish.to is some(name) { options.push("--to {name}") }
  if wish.max_day is some(meters) { options.push("--max-day {model.km(meters)}") }
  rng.shuffle(edit options)

  with_trail(sketch.file(), () => {
    ran = run_command("cards t {options.join(" ")}")
    expected = model.cards(sketch, wish) catch reason {
      expect ran.exit_code == 1 and ran.stdout == "" and ran.stderr.contains(reason.words)
      return
    }

    expect ran == CommandResult { stdout: expected }
  })
}

test "the longest trail that's accepted can be listed, and walked both ways" with scenarios {
  text = """
    trail T
    place A
      walk {Int.max_value() - 3} m, bearing 0, up 1 m, down 1 m
        landmark {Int.max_value() - 3} m, left, a well
    junction
      walk 1 m, bearing 0
    place B
    """
  with_trail(text, () => {
    ran = run_command(
      each("list t", "cards t", "cards t -r", "cards t --max-day 9223372036854775.805")
    )
    expect ran.exit_code == 0 and ran.stdout.contains("9223372036854775.805 km, up 1 m, down 1 m\n")
  })
}

test "check warns of names that only hold in one direction" with scenarios {
  with_trail(hill, () => {
    expect_output("check t", "The trail can be walked both ways, with 0 warnings.")
    write_file(
      "t",
      hill.replace("a well", "an upright stone").replace("a gate", "the Left-hand gate"),
    )
    expect_output(
      "check t",
      """
        line 10: warning: "Left" in "the Left-hand gate" won't change on the walk home
        The trail can be walked both ways, with 1 warning.
        """,
    )
    write_file("t", hill + "side")
    expect_failure("check t", 1, `t:16: expected a bearing from 0 to 360, but found ""`)
  })
}

test "check knows leftmost, rightmost, izquierdo and derecho" with scenarios {
  text = """
    trail Words
    place Aldea
      walk 500 m, bearing 0, on the leftmost track
        landmark 100 m, right, el pilar Derecho
    junction the rightmost gate
      walk 500 m, bearing 0, on el ramal izquierdo
    place Castro
    """
  with_trail(text, () => {
    expect_output(
      "check t",
      """
        line 3: warning: "leftmost" in "the leftmost track" won't change on the walk home
        line 4: warning: "Derecho" in "el pilar Derecho" won't change on the walk home
        line 5: warning: "rightmost" in "the rightmost gate" won't change on the walk home
        line 6: warning: "izquierdo" in "el ramal izquierdo" won't change on the walk home
        The trail can be walked both ways, with 4 warnings.
        """,
    )
  })
}

test "check warns of alternatives that leave a junction on the same bearing" with scenarios {
  text = """
    trail Shared stretches
    place Aldea
      walk 1000 m, bearing 0
    place Castro
      walk 1000 m, bearing 0
    place Dorna

    alternative Chapel
    from Castro
      walk 300 m, bearing 270
    place Ermita
      walk 300 m, bearing 90
    to Castro

    alternative One
    from Aldea
      walk 1400 m, bearing 90 to 300
    to Castro

    alternative Two
    from Aldea
      walk 2400 m, bearing 90 to 300
    to Dorna

    alternative Three
    from Dorna
      walk 2600 m, bearing 121 to 270
    to Aldea
    """
  with_trail(text, () => {
    expect_output(
      "check t",
      """
        line 21: warning: "One" and "Two" leave Aldea on the same bearing; mark where they part
        line 28: warning: "One" and "Three" leave Aldea on the same bearing; mark where they part
        The trail can be walked both ways, with 2 warnings.
        """,
    )
  })
}

test "a parting that's marked is on both cards, and check still warns" with scenarios {
  text = """
    trail T
    place Aldea
      walk 1000 m, bearing 0
    place Castro

    alternative One
    from Aldea
      walk 300 m, bearing 90
    junction
      side 110
      walk 1100 m, bearing 70 to 300
    to Castro

    alternative Two
    from Aldea
      walk 300 m, bearing 90
    junction
      side 70
      walk 1500 m, bearing 110 to 270
    to Castro
    """
  with_trail(text, () => {
    expect run_command("cards t --via One").stdout.contains("0.300  At the junction, keep left.\n")
    expect run_command("cards t --via Two").stdout.contains("0.300  At the junction, keep right.\n")
    expect_output(
      "check t",
      """
        line 15: warning: "One" and "Two" leave Aldea on the same bearing; mark where they part
        The trail can be walked both ways, with 1 warning.
        """,
    )
  })
}

test "check warns at each end that an earlier alternative has too, in line order" (seed: u64)
    with scenarios {
  var rng = random.new(seed)
  sketch = {
    var crowded = sketches.generate(edit rng, main_legs: 3, detours: 6)
    crowded.crowd_detours(edit rng)
    crowded
  }

  // The file has one-way words too, and its ends are spelled unlike their junctions.
  var lines = List<Text>(), expected = List<Text>(), ends = model.shared_ends(sketch).reversed()
  for line in sketch.file().replace("the lane", "the left lane").lines() {
    is_end = line.starts_with("from ") or line.starts_with("to ")
    lines.push(if is_end { line.lower_ascii() } else { line })
    if is_end and ends.pop() is some(some(message)) {
      expected.push("line {lines.size}: warning: {message}\n")
    }

    if line.ends_with("the left lane") {
      message = `"left" in "the left lane" won't change on the walk home`
      expected.push("line {lines.size}: warning: {message}\n")
    }

    if line.strip_prefix("from ") is some(name) {
      id = sketch.spots.find_where(spot => spot.name == name) else panic("it's on the main path")
      free = [0, 1, 2].first_where(side => not sketch.main_exits(id).has(side))
        else panic("the main path has two bearings at most")
      lines.push(sketches.pick<Text>(edit rng, ["", "# A", "side {free}"]))
    }
  }

  count = expected.size.with_noun("warning", "warnings")
  with_trail(lines.join("\n"), () => {
    expect_output("check t", "{expected.join("")}The trail can be walked both ways, with {count}.")
  })
}

test "a file that's missing or wrong is reported, and nothing is printed" with scenarios {
  with_trail("trail T\nplace A\nwalk far\n", () => {
    expect_failure("cards t", 1, `t:3: expected whole meters, such as "1200 m", but found "far"`)
    expect_failure("cards x", 2, `"x": no such file or folder`)
    expect run_command("cards").exit_code == 2
    expect run_command("--help").stdout.contains("usage")
  })
}

test "a reader that goes away ends the tool with 141" with scenarios {
  with_trail(hill, () => {
    process = start_command(each("cards t", "--help"))
    process.close_output()
    expect process.wait_for_exit(1m) == 141
  })
}
