// What --brief prints. Its lines for leaving a named way are tested in named_ways.tests.
import server/scenarios { run_command }
import ./main { expect_output, with_trail }

const mill = """
  trail Over the hill
  place Aldea
    beds
    side 40
    walk 1200 m, bearing 0 to 10, up 40 m, on the lane
      landmark 100 m, right, a well
  junction
    walk 2300 m, bearing 15 to 20, up 60 m, on the track
  place Borda
    beds
    walk 1500 m, bearing 25 to 20, up 30 m, down 10 m, on the track
      landmark 700 m, here, the stone bridge
  junction the cross
    side 70
    walk 2000 m, bearing 110 to 100, down 120 m, on the mule path
      landmark 1500 m, left, a chapel
  junction
    walk 800 m, bearing 95 to 90, down 20 m
  place Castro
    beds
    walk 3200 m, bearing 10 to 80, up 15 m, on the river road
      landmark 2000 m, left, the weir
  junction
    side 115
    walk 1400 m, bearing 75 to 70, down 5 m, on the river road
  place Dehesa
    beds

  alternative By the mill
  from the cross
    walk 1900 m, bearing 320 to 30, down 90 m, on the mill lane
      landmark 400 m, right, a dovecote
  place Molino
    walk 2600 m, bearing 35 to 170, up 10 m, down 60 m, on the leat path
  to Castro
  """

test "a short card has the instructions and their remarks, out and home" with scenarios {
  with_trail(mill, () => {
    expect_output(
      "cards t --brief",
      """
        Over the hill

        Aldea to Dehesa
        12.4 km, up 145 m, down 155 m

              km
           0.000  Leave Aldea heading north (0°) on the lane.
                  Of the 2 ways ahead, take the leftmost.
           5.000  At the cross, turn right onto the mule path.
                  Of the 2 ways on your right, take the rightmost.
           7.800  At Castro, turn left onto the river road.
                  Of the 2 ways on your left, take the rightmost.
          11.000  At the junction, keep left to stay on the river road.
          12.400  Arrive at Dehesa.
        """,
    )
    expect_output(
      "cards t --brief --reverse",
      """
        Over the hill

        Dehesa to Aldea
        12.4 km, up 155 m, down 145 m

              km
           0.000  Leave Dehesa heading west (250°) on the river road.
           4.600  At Castro, turn right.
                  Of the 2 ways on your right, take the leftmost.
           7.400  At the cross, turn left onto the track.
          12.400  Arrive at Aldea.
        """,
    )
  })
}

test "short cards keep the alternatives, the nights and the totals" with scenarios {
  with_trail(mill, () => {
    expect_output(
      "cards t --via 'By the mill' --stop Castro --brief",
      """
        Over the hill
        Via By the mill
        2 days, 14.1 km, up 155 m, down 165 m

        Day 1 of 2: Aldea to Castro
        9.5 km, up 140 m, down 160 m

             km
          0.000  Leave Aldea heading north (0°) on the lane.
                 Of the 2 ways ahead, take the leftmost.
          5.000  At the cross, bear left onto the mill lane.
                 This is the alternative "By the mill".
          9.500  Arrive at Castro.

        Day 2 of 2: Castro to Dehesa
        4.6 km, up 15 m, down 5 m

             km
          0.000  Leave Castro heading north (10°) on the river road.
                 From the way you came in, turn sharp left.
                 This is the main path again.
          3.200  At the junction, keep left to stay on the river road.
          4.600  Arrive at Dehesa.
        """,
    )
    expect_output(
      "cards t --brief --reverse --from Castro --max-day 4.5 --brief",
      """
        Over the hill
        2 days, 7.8 km, up 150 m, down 130 m

        Day 1 of 2: Castro to Borda
        4.3 km, up 150 m, down 30 m

             km
          0.000  Leave Castro heading west (270°).
          2.800  At the cross, turn left onto the track.
          4.300  Arrive at Borda.

        Day 2 of 2: Borda to Aldea
        3.5 km, down 100 m

             km
          0.000  Leave Borda heading south (200°) on the track.
          3.500  Arrive at Aldea.
        """,
    )
  })
}

test "--brief is refused as the full card is, and only cards takes it" with scenarios {
  with_trail(mill, () => {
    refusal = run_command("cards t --brief --max-day 4.5")
    expect refusal == run_command("cards t --max-day 4.5")
    expect refusal.exit_code == 1 and refusal.stdout == ""
    expect refusal.stderr.contains("no beds in the 4.6 km between Castro and Dehesa")

    ran = run_command("{each("list", "check")} t --brief")
    expect ran.exit_code == 2 and ran.stdout == "" and ran.stderr.contains("--brief")
  })
}

test "the help mentions --brief" with scenarios {
  with_trail(mill, () => {
    expect run_command(each("--help", "cards --help")).stdout.contains("--brief")
  })
}
