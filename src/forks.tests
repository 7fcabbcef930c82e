import server/scenarios { run_command }
import ./main { expect_output, told_at, with_trail }
import ./samples { hill }

test "a crossroads isn't a fork" {
  expect find([0, 90, 180, 270], 0, each(0, 90, 180, 270)) is none
}

test "a fork one way is only a merge the other way" {
  ways: List<Bearing> = [350, 30, 180]
  expect find(ways, 0, 350) == Fork { to_left: 0, to_right: 1 }
  expect find(ways, 170, 180) is none
}

test "a way counts as ahead up to 60 degrees" {
  expect find([0, 60, 300], 0, 0) == Fork { to_left: 1, to_right: 1 }
  expect find([0, 61, 299], 0, 0) is none
}

test "a turn counts the other ways on its side, but not the one that the walker came by" {
  ways: List<Bearing> = [20, 21, 90, 179, 180, 181, 339, 340]
  expect find(ways, 0, 90) == Fork { to_left: 1, to_right: 1 }
  expect find(ways, 0, 181) == Fork { to_left: 0, to_right: 1 }
}

test "a bear counts the ways within 20 degrees of ahead too, and a wider turn doesn't" {
  ways: List<Bearing> = [20, 60, 61, 180, 299, 300, 339, 340]
  expect find(ways, 0, 60) == Fork { to_left: 2, to_right: 1, includes_ahead: true }
  expect find(ways, 0, 300) == Fork { to_left: 1, to_right: 3, includes_ahead: true }
  expect find(ways, 0, 61) == Fork { to_left: 1, to_right: 0 }
  expect find([21, 180, 339], 0, each(21, 339)) is none
}

test "no two ways out of a junction get the same direction" (
  ways: Set<Bearing>,
  arriving: Bearing,
) {
  directions = ways.map(way => (turn_between(arriving, way), find(ways.keys(), arriving, way)))
  expect directions.all(one => directions.count(other => other == one) == 1)
}

test "at a fork, the card says which way to take" with scenarios {
  with_trail("", () => {
    expect told_at(:junction, [90, 270], [0]) is none
    expect told_at(:junction, [30], [0]) == "keep left."
    expect told_at(:junction, [355], [5]) == "keep right."
    expect told_at(:junction, [330, 30], [0])
      == "continue straight. Of the 3 ways ahead, take the middle one."
    expect told_at(:junction, [310, 330, 30], [0])
      == "continue straight. Of the 4 ways ahead, take number 3 from the left."
    expect told_at(:junction, [0, 90], [270]) == "turn left."
    expect told_at(:junction, [320], [220])
      == "turn sharp left. Of the 2 ways on your left, take the leftmost."
    expect told_at(:junction, [70], [100])
      == "turn right. Of the 2 ways on your right, take the rightmost."
  })
}

test "a bear is told apart from the ways that are straight on" with scenarios {
  text = """
    trail Slight turns
    place Aldea
      walk 100 m, bearing 0
    junction the oak
      side 15
      walk 200 m, bearing 25 to 0
    junction the cross
      side 19
      side 50
      walk 300 m, bearing 21 to 0
    junction the barn
      side 20
      side 21
      walk 400 m, bearing 300 to 0
    junction the ford
      side 0
      walk 500 m, bearing 61 to 0
    junction the mill
      side 339
      side 90
      walk 600 m, bearing 40
    place Castro
    """
  with_trail(text, () => {
    expect_output(
      "cards t",
      """
        Slight turns

        Aldea to Castro
        2.1 km

             km
          0.000  Leave Aldea heading north (0°).
                 Walk 100 m.
          0.100  At the oak, bear right.
                 Of the 2 ways ahead or on your right, take the rightmost.
                 Walk 200 m.
          0.300  At the cross, bear right.
                 Of the 3 ways ahead or on your right, take the middle one.
                 Walk 300 m.
          0.600  At the barn, bear left.
                 Of the 2 ways ahead or on your left, take the leftmost.
                 Walk 400 m.
          1.000  At the ford, turn right.
                 Walk 500 m.
          1.500  At the mill, bear right.
                 Of the 2 ways on your right, take the leftmost.
                 Walk 600 m.
          2.100  Arrive at Castro.
        """,
    )
  })
}

test "a bear on a morning's card is told apart from them too" with scenarios {
  text = """
    trail A night at the fork
    place Aldea
      walk 1000 m, bearing 0 to 330, up 30 m, on the lane
    place Borda
      walk 800 m, bearing 0, on the track
    place Castro

    alternative High way
    from Aldea
      walk 1500 m, bearing 90 to 355, up 80 m, down 50 m
    to Borda
    """
  with_trail(text, () => {
    expect_output(
      "cards t --stop Borda --reverse",
      """
        A night at the fork
        2 days, 1.8 km, down 30 m

        Day 1 of 2: Castro to Borda
        800 m

             km
          0.000  Leave Castro heading south (180°) on the track.
                 Walk 800 m.
          0.800  Arrive at Borda.

        Day 2 of 2: Borda to Aldea
        1 km, down 30 m

             km
          0.000  Leave Borda heading southeast (150°) on the lane.
                 From the way you came in, bear left.
                 Of the 2 ways ahead or on your left, take the leftmost.
                 Walk 1 km, down 30 m.
          1.000  Arrive at Aldea.
        """,
    )
  })
}

test "an alternative that wasn't chosen still makes a fork" with scenarios {
  with_trail(hill + "alternative X\nfrom Barrio\nwalk 9 m, bearing 50\nto the cross", () => {
    expect run_command("cards t").stdout.contains("1.000  At Barrio, keep left onto the track.\n")
    expect run_command("cards t -r").stdout.contains("1.800    Pass through Barrio")
  })
}

test "a fork where the walk begins is on the first card" with scenarios {
  text = """
    trail T
    place A
      side 350
      walk 1000 m, bearing 0
    place B

    alternative X
    from A
      walk 1100 m, bearing 10 to 350
    to B
    """
  with_trail(text, () => {
    (options, advice) = each(
      ("", "Of the 3 ways ahead, take the middle one."),
      ("--via X", "Of the 3 ways ahead, take the rightmost."),
      ("--reverse", "Of the 2 ways ahead, take the rightmost."),
    )
    expect run_command("cards t {options}").stdout.contains("°).\n         {advice}\n")
  })
}

test "a fork at a night's stop is on the morning's card, even straight on" with scenarios {
  with_trail("", () => {
    expect told_at(:night, [90, 270], [0]) == ""
    expect told_at(:night, [30], [0]) == "From the way you came in, keep left."
    expect told_at(:night, [330], [0]) == "From the way you came in, keep right."
    expect told_at(:night, [330, 30], [0])
      == "From the way you came in, continue straight. Of the 3 ways ahead, take the middle one."
  })
}
