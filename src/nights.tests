import server/scenarios { run_command }
import ./main { day_titles, expect_failure, expect_output, with_trail }
import ./samples { hill, long_way, valley }

test "each stop ends a card, and the turn there opens the next" with scenarios {
  with_trail(hill, () => {
    expect_output(
      "cards t -r --stop barrio --stop 'The Cross'",
      """
        Over the hill
        3 days, 2.8 km, up 120 m, down 55 m

        Day 1 of 3: Castro to the cross
        1.55 km, up 120 m, down 5 m

             km
          0.000  Leave Castro heading southwest (220°).
                 Walk 50 m.
          0.050  At the junction, bear right onto the track.
                 Walk 1.5 km, up 120 m, down 5 m.
          1.550  Arrive at the cross.

        Day 2 of 3: the cross to Barrio
        250 m

             km
          0.000  Leave the cross heading south (170°) on the track.
                 From the way you came in, turn left.
                 Walk 250 m.
          0.200    Pass a gate.
          0.250  Arrive at Barrio.

        Day 3 of 3: Barrio to Aldea
        1 km, down 50 m

             km
          0.000  Leave Barrio heading south (200°) on the lane.
                 Walk 1 km, down 50 m.
          0.900    Pass a well on your right.
          1.000  Arrive at Aldea.
        """,
    )
  })
}

test "no card is empty, and a side trip from a stop is walked the next morning" with scenarios {
  with_trail(valley, () => {
    expect day_titles("cards t --stop Dehesa --stop Castro --stop Aldea --stop Castro")
      == ["1 of 2: Aldea to Castro", "2 of 2: Castro to Dehesa"]
    expect day_titles("cards t --via Chapel --stop Barrio")
      == ["1 of 2: Aldea to Barrio", "2 of 2: Barrio to Dehesa"]
    expect run_command("cards t --via Chapel --stop Barrio").stdout
      .contains("Aldea to Barrio\n1 km\n")
  })
}

test "a stop has to be on the chosen route" with scenarios {
  with_trail(valley, () => {
    expect_failure("cards t --stop Lugo", 1, `no place is named "Lugo"`)
    expect_failure(
      "cards t --stop alto",
      1,
      `"Alto" isn't on your route: it's on the alternative "Ridge"`,
    )
    (via, stop) = each(("Ridge", "Barrio"), ("Río", "Castro"))
    expect_failure(
      "cards t --via {via} --stop {stop}",
      1,
      "\"{stop}\" isn't on your route: an alternative that you chose bypasses it",
    )
  })
}

test "a limit adds a night where it makes the days most even" with scenarios {
  with_trail(long_way, () => {
    expect_output(
      "cards t --from Castro --max-day 12",
      """
        The long way
        2 days, 18 km, up 30 m, down 150 m

        Day 1 of 2: Castro to Dehesa
        9.5 km, down 150 m

             km
          0.000  Leave Castro heading east (90°) on the track.
                 Walk 9.5 km, down 150 m.
          9.500  Arrive at Dehesa.

        Day 2 of 2: Dehesa to Fonte
        8.5 km, up 30 m

             km
          0.000  Leave Dehesa heading north (0°) on the road.
                 From the way you came in, turn left.
                 Walk 8.5 km, up 30 m.
          2.500    Pass through Ermida.
          8.500  Arrive at Fonte.
        """,
    )
  })
}

test "an added night can come after a side trip" with scenarios {
  with_trail(long_way, () => {
    expect_output(
      "cards t --via Hermitage --from Borda --to Ermida --max-day 12",
      """
        The long way
        Via Hermitage
        2 days, 24 km, up 280 m, down 280 m

        Day 1 of 2: Borda to Castro
        12 km, up 280 m, down 130 m

              km
           0.000  Leave Borda heading north (0°) on the lane.
                  Walk 5 km, up 200 m.
           1.000    Pass a well on your left.
           5.000  At the cross, turn right onto the track.
                  Walk 3 km, down 50 m.
           8.000  At Castro, turn left.
                  This is the alternative "Hermitage".
                  Walk 2 km, up 80 m.
          10.000  At San Roque, turn back.
                  Walk 2 km, down 80 m.
          12.000  Arrive at Castro.

        Day 2 of 2: Castro to Ermida
        12 km, down 150 m

              km
           0.000  Leave Castro heading east (90°) on the track.
                  From the way you came in, turn left.
                  This is the main path again.
                  Walk 9.5 km, down 150 m.
           9.500  At Dehesa, turn left onto the road.
                  Walk 2.5 km.
          12.000  Arrive at Ermida.
        """,
    )
  })
}

test "an added night can be on an alternative, on the way home" with scenarios {
  with_trail(long_way, () => {
    expect_output(
      "cards t --via 'By the river' --via Hermitage --reverse --from Castro --to Borda --max-day 10.5",
      """
        The long way
        Via Hermitage; By the river
        2 days, 13 km, up 100 m, down 250 m

        Day 1 of 2: Castro to Molino
        9 km, up 80 m, down 250 m

             km
          0.000  Leave Castro heading north (0°).
                 This is the alternative "Hermitage".
                 Walk 2 km, up 80 m.
          2.000  At San Roque, turn back.
                 Walk 2 km, down 80 m.
          4.000  At Castro, continue straight onto the towpath.
                 This is the alternative "By the river".
                 Walk 5 km, down 170 m.
          9.000  Arrive at Molino.

        Day 2 of 2: Molino to Borda
        4 km, up 20 m

             km
          0.000  Leave Molino heading west (270°) on the towpath.
                 From the way you came in, turn right.
                 Walk 4 km, up 20 m.
          4.000  Arrive at Borda.
        """,
    )
  })
}

test "a stop with no beds is kept among the added nights" with scenarios {
  with_trail(long_way, () => {
    expect_output(
      "cards t --stop 'the cross' --max-day 15.5",
      """
        The long way
        3 days, 32 km, up 330 m, down 200 m

        Day 1 of 3: Aldea to the cross
        11 km, up 300 m

              km
           0.000  Leave Aldea heading north (0°) on the lane.
                  Walk 11 km, up 300 m.
           6.000    Pass through Borda.
           7.000    Pass a well on your left.
          11.000  Arrive at the cross.

        Day 2 of 3: the cross to Dehesa
        12.5 km, down 200 m

              km
           0.000  Leave the cross heading east (90°) on the track.
                  From the way you came in, turn right.
                  Walk 12.5 km, down 200 m.
           3.000    Pass through Castro.
          12.500  Arrive at Dehesa.

        Day 3 of 3: Dehesa to Fonte
        8.5 km, up 30 m

             km
          0.000  Leave Dehesa heading north (0°) on the road.
                 From the way you came in, turn left.
                 Walk 8.5 km, up 30 m.
          2.500    Pass through Ermida.
          8.500  Arrive at Fonte.
        """,
    )
  })
}

test "if no plan fits, the longest stretch without beds is named" with scenarios {
  with_trail(long_way, () => {
    limit = each("7.5", "9.499", "0.001")
    expect_failure(
      "cards t --max-day {limit}",
      1,
      "no beds in the 9.5 km between Castro and Dehesa",
    )
    expect_failure(
      "cards t --max-day {limit} -r",
      1,
      "no beds in the 9.5 km between Dehesa and Castro",
    )
    expect run_command("cards t --max-day 9.5").exit_code == 0
  })
}

test "a stretch may end at a stop or an end, and the first of two that tie is named"
    with scenarios {
  with_trail(valley, () => {
    options = "--stop Barrio --stop Castro --max-day 0.9"
    expect_failure("cards t {options}", 1, "no beds in the 1 km between Aldea and Barrio")
    expect_failure("cards t {options} -r", 1, "no beds in the 1 km between Dehesa and Castro")

    // A stop is no bed when the side trip comes back to it.
    expect_failure(
      "cards t --via Chapel --stop Barrio --max-day 2",
      1,
      "no beds in the 2.3 km between Barrio and Dehesa",
    )
  })
}

test "nights can be added both before and after a side trip" with scenarios {
  with_trail(long_way, () => {
    expect day_titles("cards t --via Hermitage --from Borda --to Dehesa --max-day 9.5")
      == ["1 of 3: Borda to Castro", "2 of 3: Castro to Castro", "3 of 3: Castro to Dehesa"]
  })
}

test "a limit is kilometers above 0, with three decimals at most" with scenarios {
  with_trail(long_way, () => {
    limit =
      each("0 0.000 -3 +5 22.5001 22.5000 22,5 .5 5. . 1.2.3 1e3 25km 1.-5 inf ''".words().list())
    ran = run_command("cards t --max-day {limit}")
    expect ran.exit_code == 2 and ran.stdout == "" and ran.stderr.contains("kilometers above 0")
  })
}

test "a limit that the whole walk is within adds no night, however large it is" with scenarios {
  with_trail(long_way, () => {
    expect run_command("cards t --max-day {each("32", "9".repeat(30))}") == run_command("cards t")
  })
}

test "a village on a shared stretch has beds on each alternative that names it" with scenarios {
  text = """
    trail Two ways past the mill
    place Aldea
      walk 9000 m, bearing 0
    place Castro

    alternative One
    from Aldea
      walk 5000 m, bearing 70 to 20, on the towpath
    place Molino
      beds
      side 45
      walk 6000 m, bearing 0 to 290
    to Castro

    alternative Two
    from Aldea
      walk 5000 m, bearing 70 to 20, on the towpath
    place Molino, by the weir
      beds
      side 0
      walk 7000 m, bearing 45 to 270, up 90 m, down 90 m, on the weir path
    to Castro
    """
  with_trail(text, () => {
    expect_output(
      "cards t --via Two --max-day 8",
      """
        Two ways past the mill
        Via Two
        2 days, 12 km, up 90 m, down 90 m

        Day 1 of 2: Aldea to Molino, by the weir
        5 km

             km
          0.000  Leave Aldea heading east (70°) on the towpath.
                 This is the alternative "Two".
                 Walk 5 km.
          5.000  Arrive at Molino, by the weir.

        Day 2 of 2: Molino, by the weir to Castro
        7 km, up 90 m, down 90 m

             km
          0.000  Leave Molino, by the weir heading northeast (45°) on the weir path.
                 From the way you came in, bear right.
                 Of the 2 ways ahead or on your right, take the rightmost.
                 Walk 7 km, up 90 m, down 90 m.
          7.000  Arrive at Castro.
        """,
    )
  })
}
