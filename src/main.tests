// These tests run the real main on a simulated machine.
import server/scenarios { CommandResult, run_command, start_command, write_file }

const hill = """
  trail Over the hill
  place Aldea
    walk 600 m, bearing 0 to 10, up 40 m, on the lane
      landmark 100 m, left, a well
  junction
    side 280
    walk 400 m, bearing 20, up 10 m, on the lane
  place Barrio
    walk 250 m, bearing 15 to 350, on the track
      landmark 50 m, here, a gate
  junction the cross
    walk 1500 m, bearing 80, up 5 m, down 120 m, on the track
  junction
    walk 50 m, bearing 40
  place Castro

  """

fn with_trail(text: Str, scene: fn()) {
  scenarios.run(main, autostart: false, files: [("t", text)], scene)
}

fn expect_output(arguments: Str, expected: Str) {
  expect run_command(arguments) == CommandResult { stdout: "{expected}\n" }
}

fn expect_failure(arguments: Str, exit_code: u8, message: Str) {
  expect run_command(arguments) == CommandResult { exit_code, stderr: "bothways: {message}\n" }
}

test "the walk out and the walk home" with scenarios {
  with_trail(hill, () => {
    expect_output(
      "cards t",
      """
        Over the hill

        Aldea to Castro
        2.8 km, up 55 m, down 120 m

             km
          0.000  Leave Aldea heading north (0°) on the lane.
                 Walk 1.25 km, up 50 m.
          0.100    Pass a well on your left.
          1.000    Pass through Barrio and continue on the track.
          1.050    Pass a gate.
          1.250  At the cross, turn right to stay on the track.
                 Walk 1.5 km, up 5 m, down 120 m.
          2.750  At the junction, bear left.
                 Walk 50 m.
          2.800  Arrive at Castro.
        """,
    )
    expect_output(
      "cards t --reverse",
      """
        Over the hill

        Castro to Aldea
        2.8 km, up 120 m, down 55 m

             km
          0.000  Leave Castro heading southwest (220°).
                 Walk 50 m.
          0.050  At the junction, bear right onto the track.
                 Walk 1.5 km, up 120 m, down 5 m.
          1.550  At the cross, turn left to stay on the track.
                 Walk 1.25 km, down 50 m.
          1.750    Pass a gate.
          1.800    Pass through Barrio and continue on the lane.
          2.700    Pass a well on your right.
          2.800  Arrive at Aldea.
        """,
    )
  })
}

test "a file that's missing or wrong is reported, and nothing is printed" with scenarios {
  with_trail("trail T\nplace A\nwalk far\n", () => {
    expect_failure("cards t", 1, `t:3: expected whole meters, such as "1200 m", but found "far"`)
    expect_failure("cards x", 2, `"x": no such file or folder`)
    expect run_command("cards").exit_code == 2
    expect run_command("--help").stdout.contains("usage")
  })
}

test "a reader that goes away ends the tool with 141" with scenarios {
  with_trail(hill, () => {
    process = start_command("cards t")
    process.close_output()
    expect process.wait_for_exit(1m) == 141
  })
}
