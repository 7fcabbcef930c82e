import server/scenarios { run_command }
import ./main { day_titles, expect_failure, expect_output, with_trail }
import ./samples { long_way }

test "a section can begin on an alternative, and has the side trip at its end" with scenarios {
  with_trail(long_way, () => {
    expect_output(
      "cards t --via 'By the river' --via Hermitage --from Molino --to Castro",
      """
        The long way
        Via By the river; Hermitage

        Molino to Castro
        9 km, up 250 m, down 80 m

             km
          0.000  Leave Molino heading north (0°) on the towpath.
                 Of the 2 ways ahead, take the leftmost.
                 This is the alternative "By the river".
                 Walk 5 km, up 170 m.
          5.000  At Castro, continue straight.
                 This is the alternative "Hermitage".
                 Walk 2 km, up 80 m.
          7.000  At San Roque, turn back.
                 Walk 2 km, down 80 m.
          9.000  Arrive at Castro.
        """,
    )
  })
}

test "a section on the way home has the side trip at its start" with scenarios {
  with_trail(long_way, () => {
    expect_output(
      "cards t --via Hermitage --reverse --from Castro --to Borda --stop 'the cross'",
      """
        The long way
        Via Hermitage
        2 days, 12 km, up 130 m, down 280 m

        Day 1 of 2: Castro to the cross
        7 km, up 130 m, down 80 m

             km
          0.000  Leave Castro heading north (0°).
                 This is the alternative "Hermitage".
                 Walk 2 km, up 80 m.
          2.000  At San Roque, turn back.
                 Walk 2 km, down 80 m.
          4.000  At Castro, turn right onto the track.
                 This is the main path again.
                 Walk 3 km, up 50 m.
          7.000  Arrive at the cross.

        Day 2 of 2: the cross to Borda
        5 km, down 200 m

             km
          0.000  Leave the cross heading south (180°) on the lane.
                 From the way you came in, turn left.
                 Walk 5 km, down 200 m.
          4.000    Pass a well on your right.
          5.000  Arrive at Borda.
        """,
    )
  })
}

test "a side trip can be the whole section, and an end is matched as a stop is" with scenarios {
  with_trail(long_way, () => {
    expect run_command("cards t --via Hermitage --from castro --to CÁSTRO {each("", "-r")}").stdout
      .contains("\nCastro to Castro\n4 km, up 80 m, down 80 m\n")
  })
}

test "a stop means its first visit within the section" with scenarios {
  with_trail(long_way, () => {
    expect day_titles("cards t --via Hermitage --from 'San Roque' --stop Castro")
      == ["1 of 2: San Roque to Castro", "2 of 2: Castro to Fonte"]
    expect day_titles("cards t --via Hermitage --from Borda --to Castro --stop Borda --stop Castro")
      == ["1 of 2: Borda to Castro", "2 of 2: Castro to Castro"]
  })
}

test "a section needs its ends on the route, and every other choice inside it" with scenarios {
  with_trail(long_way, () => {
    end = each("--from", "--to")
    expect_failure("cards t {end} Lugo", 1, `no place is named "Lugo"`)
    expect_failure(
      "cards t {end} Molino",
      1,
      `"Molino" isn't on your route: it's on the alternative "By the river"`,
    )
    expect_failure(
      "cards t --from Castro --stop Borda",
      1,
      `the stop "Borda" is outside your section from "Castro" to "Fonte"`,
    )
    expect_failure(
      "cards t --to Castro -r --via 'by the river'",
      1,
      `the alternative "By the river" is outside your section from "Fonte" to "Castro"`,
    )
  })
}

test "a section has to end after it begins" with scenarios {
  with_trail(long_way, () => {
    (options, from, to) = each(
      ("--from Castro --to Borda --stop 'the cross'", "Castro", "Borda"),
      ("--from Borda --to Castro -r", "Borda", "Castro"),
      ("--from Castro --to Castro", "Castro", "Castro"),
      ("--from Fonte", "Fonte", "Fonte"),
      ("--to Fonte -r", "Fonte", "Fonte"),
    )
    expect_failure(
      "cards t {options}",
      1,
      "your section from \"{from}\" to \"{to}\" doesn't end after it begins: "
        + "its ends are in walking order, which --reverse turns around",
    )
  })
}
