// Tests of the command as a whole, and the helpers by which the other test files run it.
import random
import server/scenarios { CommandResult, run_command, start_command, write_file }
import ./model { Wish }
import ./samples { hill }
import ./sketches

// Runs the scene on a simulated machine that has the real main, and this text in the file "t".
pub fn with_trail(text: Str, scene: fn()) {
  scenarios.run(main, autostart: false, files: [("t", text)], scene)
}

pub fn expect_output(arguments: Str, expected: Str) {
  expect run_command(arguments) == CommandResult { stdout: "{expected}\n" }
}

pub fn expect_failure(arguments: Str, exit_code: u8, message: Str) {
  expect run_command(arguments) == CommandResult { exit_code, stderr: "bothways: {message}\n" }
}

pub fn day_titles(arguments: Str) -> List<Text> {
  run_command(arguments).stdout
    .lines()
    .filter_map(line => line.strip_prefix("Day "))
    .map(title => "{title}")
}

// The kinds of junction that `told_at` tries, and the words that a step there opens with.
pub table Spot | line: Str  | options: Str | opening: Str {
  junction     | "junction" | ""           | "0.050  At the junction, "
  place        | "place B"  | ""           | "0.050  At B, "
  night        | "place B"  | "--stop B"   | "0.000  Leave B heading north (0°)."
}

// The walker comes 50 m north to a spot that has these side ways, and goes on by 50 m on each of
// the `onward` bearings. Returns the rest of their step at the spot, on one line, or none if it's
// folded.
pub fn told_at(spot: Spot, sides: [Int], onward: [Int], alternatives: Str = "") -> Text? {
  ways = sides.map(side => "side {side}\n").join("")
  walks = onward.map(bearing => "walk 50 m, bearing {bearing}").join("\nplace C\n")
  start = "trail T\nplace A\nwalk 50 m, bearing 0"
  write_file("t", "{start}\n{spot.line}\n{ways}{walks}\nplace D\n{alternatives}")
  ran = run_command("cards t {spot.options}")
  expect ran.exit_code == 0
  rest = try ran.stdout.cut_text(spot.opening).1
  rest.cut_text("Walk").0.words().list().join(" ")
}

test "the walk out and the walk home" with scenarios {
  with_trail(hill, () => {
    expect_output(
      "cards t",
      """
        Over the hill

        Aldea to Castro
        2.8 km, up 55 m, down 120 m

             km
          0.000  Leave Aldea heading north (0°) on the lane.
                 Walk 1.25 km, up 50 m.
          0.100    Pass a well on your left.
          1.000    Pass through Barrio and continue on the track.
          1.050    Pass a gate.
          1.250  At the cross, turn right to stay on the track.
                 Walk 1.5 km, up 5 m, down 120 m.
          2.750  At the junction, bear left.
                 Walk 50 m.
          2.800  Arrive at Castro.
        """,
    )
    expect_output(
      "cards t --reverse",
      """
        Over the hill

        Castro to Aldea
        2.8 km, up 120 m, down 55 m

             km
          0.000  Leave Castro heading southwest (220°).
                 Walk 50 m.
          0.050  At the junction, bear right onto the track.
                 Walk 1.5 km, up 120 m, down 5 m.
          1.550  At the cross, turn left to stay on the track.
                 Walk 1.25 km, down 50 m.
          1.750    Pass a gate.
          1.800    Pass through Barrio and continue on the lane.
          2.700    Pass a well on your right.
          2.800  Arrive at Aldea.
        """,
    )
  })
}

test "the command prints the model's cards, with its options in any order" (
  seed: u64,
  is_reversed: Bool,
  has_section: Bool,
  has_limit: Bool,
  is_brief: Bool,
) with scenarios {
  var rng = random.new(seed)
  sketch = sketches.generate(edit rng, main_legs: 6, detours: 3)
  wish = {
    var drawn = Wish { ..model.some_wish(edit rng, sketch), is_brief }
    if has_section { drawn = model.some_section(edit rng, sketch, drawn) }
    if has_limit { drawn = model.some_limit(edit rng, sketch, drawn) }
    if is_reversed { drawn.turned_around() } else { drawn }
  }

  var options = wish.via.map(name => "--via {name}") + wish.stops.map(name => "--stop {name}")
  if is_reversed { options.push("--reverse") }
  if is_brief { options.push("--brief") }
  if wish.from is some(name) { options.push("--from {name}") }
  if wish.to is some(name) { options.push("--to {name}") }
  if wish.max_day is some(meters) { options.push("--max-day {model.km(meters)}") }
  rng.shuffle(edit options)

  with_trail(sketch.file(), () => {
    ran = run_command("cards t {options.join(" ")}")
    expected = model.cards(sketch, wish) catch reason {
      expect ran.exit_code == 1 and ran.stdout == "" and ran.stderr.contains(reason.words)
      return
    }

    expect ran == CommandResult { stdout: expected }
  })
}

test "the longest trail that's accepted can be listed, and walked both ways" with scenarios {
  text = """
    trail T
    place A
      walk {Int.max_value() - 3} m, bearing 0, up 1 m, down 1 m
        landmark {Int.max_value() - 3} m, left, a well
    junction
      walk 1 m, bearing 0
    place B
    """
  with_trail(text, () => {
    ran = run_command(
      each("list t", "cards t", "cards t -r", "cards t --max-day 9223372036854775.805")
    )
    expect ran.exit_code == 0 and ran.stdout.contains("9223372036854775.805 km, up 1 m, down 1 m\n")
  })
}

test "a file that's missing or wrong is reported, and nothing is printed" with scenarios {
  with_trail("trail T\nplace A\nwalk far\n", () => {
    expect_failure("cards t", 1, `t:3: expected whole meters, such as "1200 m", but found "far"`)
    expect_failure("cards x", 2, `"x": no such file or folder`)
    expect run_command("cards").exit_code == 2
    expect run_command("--help").stdout.contains("usage")
  })
}

test "a reader that goes away ends the tool with 141" with scenarios {
  with_trail(hill, () => {
    process = start_command(each("cards t", "--help"))
    process.close_output()
    expect process.wait_for_exit(1m) == 141
  })
}
