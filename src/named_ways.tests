// What the cards say where the walker leaves a named way, which is rule 3 in NOTES.md.
import server/scenarios { run_command }
import ./main { expect_output, with_trail }

test "the card says where to leave a named way, if there's another way to go" with scenarios {
  text = """
    trail Off the road
    place Aldea
      walk 600 m, bearing 0, up 20 m, on the N-135
    junction
      side 70
      walk 400 m, bearing 5
        landmark 100 m, left, a well
    junction
      walk 300 m, bearing 5, on Calle Mayor
    place Borda
      side 270
      walk 200 m, bearing 10, down 15 m
    junction
      walk 500 m, bearing 10, on the lane
    junction
      walk 250 m, bearing 10
    junction
      side 100
      walk 150 m, bearing 10
    place Castro
    """
  with_trail(text, () => {
    expect_output(
      "cards t",
      """
        Off the road

        Aldea to Castro
        2.4 km, up 20 m, down 15 m

             km
          0.000  Leave Aldea heading north (0°) on the N-135.
                 Walk 2.4 km, up 20 m, down 15 m.
          0.600    Leave the N-135 and continue straight.
          0.700    Pass a well on your left.
          1.000    Continue on Calle Mayor.
          1.300    Pass through Borda, leave Calle Mayor and continue straight.
          1.500    Continue on the lane.
          2.400  Arrive at Castro.
        """,
    )
    expect_output(
      "cards t --reverse",
      """
        Off the road

        Castro to Aldea
        2.4 km, up 15 m, down 20 m

             km
          0.000  Leave Castro heading south (190°).
                 Walk 2.4 km, up 15 m, down 20 m.
          0.400    Continue on the lane.
          1.100    Pass through Borda and continue on Calle Mayor.
          1.700    Pass a well on your right.
          1.800    Continue on the N-135.
          2.400  Arrive at Aldea.
        """,
    )
  })
}

test "an alternative is another way to go, and a night's stop isn't folded" with scenarios {
  text = """
    trail T
    place A
      walk 100 m, bearing 0, on the road
    junction B
      walk 100 m, bearing 0
    place C
      walk 100 m, bearing 0, on the lane
    place D

    alternative X
    from B
      walk 300 m, bearing 90 to 270
    to C
    """
  with_trail(text, () => {
    expect run_command("cards t").stdout
      .contains("0.100    Leave the road and continue straight.\n")
    expect run_command("cards t -r").stdout
      .contains("0.100    Pass through C, leave the lane and continue straight.\n")
    expect run_command("cards t --stop B").stdout
      .contains("0.000  Leave B heading north (0°).\n         Walk 200 m.\n")
  })
}

test "a short card still says where to leave a named way, if there's another way to go"
    with scenarios {
  text = """
    trail Off the road
    place Aldea
      walk 600 m, bearing 0, on the N-135
    junction
      side 70
      walk 400 m, bearing 0
        landmark 0 m, left, a well
    junction
      side 90
      walk 300 m, bearing 0, on Calle Mayor
    place Borda
      side 270
      walk 200 m, bearing 0, on the lane
    place Castro
      side 90
      walk 500 m, bearing 0, on the lane
    junction
      walk 250 m, bearing 0, on the track
    place Dehesa
    """
  with_trail(text, () => {
    expect_output(
      "cards t --brief",
      """
        Off the road

        Aldea to Dehesa
        2.25 km

             km
          0.000  Leave Aldea heading north (0°) on the N-135.
          0.600    Leave the N-135 and continue straight.
          1.300    Pass through Borda and continue on the lane.
          2.250  Arrive at Dehesa.
        """,
    )
    expect_output(
      "cards t --brief --reverse",
      """
        Off the road

        Dehesa to Aldea
        2.25 km

             km
          0.000  Leave Dehesa heading south (180°) on the track.
          0.950    Pass through Borda and continue on Calle Mayor.
          1.250    Leave Calle Mayor and continue straight.
          2.250  Arrive at Aldea.
        """,
    )
  })
}
