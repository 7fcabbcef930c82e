import server/scenarios
import ./compass { Turn }
import ./main { expect_output, told_at, with_trail }
import ./moves { moves_along }
import ./route { Leg }

// Makes a route from the bearings at the two ends of each leg.
fn legs_with(bearings: [(compass.Bearing, compass.Bearing)]) -> List<Leg> {
  List.filled_by(bearings.size, i => Leg {
    from: i,
    to: i + 1,
    meters: 100,
    leaving: bearings[i].0,
    arriving: bearings[i].1,
  })
}

fn turns_by_step(legs: [Leg]) -> List<List<Turn?>> {
  junctions = List.filled(legs.size + 1, Junction { name: "", is_place: false })
  fold(moves_along(legs, junctions), junctions).map(step => step.map(move => move.turn))
}

test "junctions are folded together until there's a turn" {
  expect turns_by_step(legs_with([(350, 350), (10, 10), (31, 31), (31, 31), (300, 300)]))
    == [[none, :straight], [:bear(:right), :straight], [:turn(:left)]]
}

test "a bend along a leg isn't a turn" {
  expect turns_by_step(legs_with([(0, 170), (170, 20), (20, 20)])) == [[none, :straight, :straight]]
}

test "a way on the side of a turn that comes just after it has a step" with scenarios {
  text = """
    trail The second left
    place Aldea
      walk 1000 m, bearing 0
    junction
      side 270
      walk 15 m, bearing 0
    junction
      side 0
      walk 500 m, bearing 270
    place Castro
    """
  with_trail(text, () => {
    expect_output(
      "cards t",
      """
        The second left

        Aldea to Castro
        1.515 km

             km
          0.000  Leave Aldea heading north (0°).
                 Walk 1 km.
          1.000  At the junction, continue straight.
                 Walk 15 m.
          1.015  At the junction, turn left.
                 Walk 500 m.
          1.515  Arrive at Castro.
        """,
    )
  })
}

const town = """
  trail Through the town
  place Aldea
    walk 899 m, bearing 0, on the road
  junction the well
    side 90
    walk 1 m, bearing 0, on the road
  junction the oak
    side 100
    walk 40 m, bearing 0, on the road
  junction the barn
    side 270
    walk 30 m, bearing 0, on the road
  place Borda
    side 80
    side 280
    walk 30 m, bearing 0, on the road
  junction the cross
    side 0
    walk 20 m, bearing 90, on the lane
  junction the mill
    side 0
    walk 20 m, bearing 90, on the lane
  junction the ford
    side 180
    walk 460 m, bearing 90, on the lane
  place Castro
  """

test "each such way within 100 m has one, on a short card and on the walk home" with scenarios {
  with_trail(town, () => {
    expect_output(
      "cards t --brief",
      """
        Through the town

        Aldea to Castro
        1.5 km

             km
          0.000  Leave Aldea heading north (0°) on the road.
          0.900  At the oak, continue straight to stay on the road.
          0.970  At Borda, continue straight to stay on the road.
          1.000  At the cross, turn right onto the lane.
          1.500  Arrive at Castro.
        """,
    )
    expect_output(
      "cards t --reverse",
      """
        Through the town

        Castro to Aldea
        1.5 km

             km
          0.000  Leave Castro heading west (270°) on the lane.
                 Walk 460 m.
          0.460  At the ford, continue straight to stay on the lane.
                 Walk 40 m.
          0.500  At the cross, turn left onto the road.
                 Walk 1 km.
          0.530    Pass through Borda.
          1.500  Arrive at Aldea.
        """,
    )
  })
}

test "any kind of turn to a side counts, and any way on that side" with scenarios {
  with_trail("", () => {
    step = "continue straight."
    expect [21, 90, 179].all(turn => told_at(:place, [179], [0, turn]) == step)
    expect [20, 180, 181].all(turn => told_at(:place, [90], [0, turn]) is none)
    expect told_at(:place, [181], [0, 90]) is none
    expect [90, 270].all(turn => told_at(:place, [], [0, turn]) is none)
    expect told_at(:place, [], [0, 90], "alternative X\nfrom B\nwalk 9 m, bearing 70\nto D") == step
  })
}

test "a turn that's on the next day's card adds no step before it" with scenarios {
  with_trail(town, () => {
    expect_output(
      "cards t --stop 'the cross'",
      """
        Through the town
        2 days, 1.5 km

        Day 1 of 2: Aldea to the cross
        1 km

             km
          0.000  Leave Aldea heading north (0°) on the road.
                 Walk 1 km.
          0.970    Pass through Borda.
          1.000  Arrive at the cross.

        Day 2 of 2: the cross to Castro
        500 m

             km
          0.000  Leave the cross heading east (90°) on the lane.
                 From the way you came in, turn right.
                 Walk 500 m.
          0.500  Arrive at Castro.
        """,
    )
  })
}
