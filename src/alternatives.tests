import server/scenarios { write_file }
import ./main { expect_failure, expect_output, with_trail }
import ./samples { sea, valley }

fn leg(from: JunctionId, to: JunctionId) -> Leg {
  Leg { from, to, meters: 100, leaving: 0, arriving: 0 }
}

fn main_path() -> MainPath { List.filled_by(4, i => leg(i, i + 1)) }

fn by_way_of(middle: JunctionId, start: JunctionId, end: JunctionId) -> Alternative {
  name = "{middle}"
  legs = [leg(start, middle), leg(middle, end)].map(each => Leg { ..each, alternative: name })
  Alternative { name, start, end, legs }
}

fn visits(chosen: [Alternative]) -> List<JunctionId> {
  splice(main_path(), chosen.sorted_by(each => each.rank())).map(each => each.to)
}

test "alternatives are walked in the trail's order, and may meet at a junction" {
  expect visits([]) == [1, 2, 3, 4]
  expect visits([by_way_of(10, 0, 4)]) == [10, 4]
  expect visits([by_way_of(11, 2, 3), by_way_of(10, 0, 2)]) == [10, 2, 11, 3, 4]
}

test "a side trip fits at either end of another alternative" {
  expect visits([by_way_of(12, 3, 3), by_way_of(10, 1, 3), by_way_of(11, 1, 1)])
    == [1, 11, 1, 10, 3, 12, 3, 4]
}

test "alternatives that overlap are refused, and named" {
  first = by_way_of(10, 0, 3)
  (start, end) = each((0, 3), (1, 2), (2, 4), (0, 4), (1, 1))
  second = by_way_of(11, start, end)
  expect visits([first, by_way_of(12, 4, 4), second]) fails Overlap { first, second }
}

test "where two alternatives meet, the turn is from one to the other" with scenarios {
  with_trail(valley, () => {
    expect_output(
      "cards t --via meadow --via ridge --via Ridge",
      """
        Along the valley
        Via Ridge; Meadow

        Aldea to Dehesa
        3.7 km, up 300 m, down 300 m

             km
          0.000  Leave Aldea heading north (0°).
                 This is the alternative "Ridge".
                 Walk 2.5 km, up 300 m, down 300 m.
          0.800    Pass through Alto.
          2.500  At Castro, continue straight.
                 This is the alternative "Meadow".
                 Walk 1.2 km.
          3.700  Arrive at Dehesa.
        """,
    )
  })
}

test "a side trip on the walk home" with scenarios {
  with_trail(valley, () => {
    expect_output(
      "cards t --via chapel -r",
      """
        Along the valley
        Via Chapel

        Dehesa to Aldea
        3.3 km

             km
          0.000  Leave Dehesa heading west (270°).
                 Walk 2 km.
          1.000    Pass through Castro.
          2.000  At Barrio, turn right onto the steps.
                 This is the alternative "Chapel".
                 Walk 150 m.
          2.150  At the chapel, turn back along the steps.
                 Walk 150 m.
          2.300  At Barrio, turn right.
                 This is the main path again.
                 Walk 1 km.
          3.300  Arrive at Aldea.
        """,
    )
  })
}

test "alternatives that overlap or don't exist are refused" with scenarios {
  with_trail(valley, () => {
    expect_failure(
      "cards t --via rio --via ridge",
      1,
      `"Ridge" and "Río" can't both be chosen: both replace the main path from Barrio to Castro`,
    )
    expect_failure(
      "cards t --via ridge --via chapel -r",
      1,
      `"Ridge" and "Chapel" can't both be chosen: the first bypasses Barrio, where the second begins`,
    )
    expect_failure("cards t --via Coast", 1, `no alternative is named "Coast"`)

    bypass = "\nalternative Bypass\nfrom Aldea\nwalk 9 m, bearing 9\nto Dehesa"
    write_file(
      "t",
      valley + bypass + "\nalternative Cut\nfrom Barrio\nwalk 9 m, bearing 9\nto Castro",
    )
    expect_failure(
      "cards t --via cut --via bypass",
      1,
      `"Bypass" and "Cut" can't both be chosen: both replace the main path from Barrio to Castro`,
    )
  })
}

test "an overlap is named in the trail's order, even on the walk home" with scenarios {
  with_trail(sea, () => {
    expect_failure(
      "cards t --via Marsh --via Ridge --reverse",
      1,
      `"Ridge" and "Marsh" can't both be chosen: both replace the main path from Borda to Castro`,
    )
  })
}

test "an alternative that's described from its far end is walked from the near one" with scenarios {
  text = """
    trail Sides
    place Aldea
      walk 1000 m, bearing 0, on the road
    place Borda
      walk 800 m, bearing 90, on the road
    place Castro

    alternative Low road
    from Borda
      side 140
      walk 1300 m, bearing 230 to 120, up 10 m, down 45 m, on the lane
        landmark 300 m, left, a mill
    to Aldea
    """
  with_trail(text, () => {
    expect_output(
      "cards t --via 'low road'",
      """
        Sides
        Via Low road

        Aldea to Castro
        2.1 km, up 45 m, down 10 m

             km
          0.000  Leave Aldea heading northwest (300°) on the lane.
                 Of the 2 ways ahead, take the leftmost.
                 This is the alternative "Low road".
                 Walk 1.3 km, up 45 m, down 10 m.
          1.000    Pass a mill on your right.
          1.300  At Borda, bear right onto the road.
                 Of the 3 ways on your right, take the leftmost.
                 This is the main path again.
                 Walk 800 m.
          2.100  Arrive at Castro.
        """,
    )
  })
}
