test "the walk home retraces the walk out" {
  out: List<Leg> = [
    Leg { from: 0, to: 1, meters: 40, leaving: 0, arriving: 0 },
    Leg {
      from: 1,
      to: 2,
      meters: 900,
      climb: 70,
      descent: 5,
      leaving: 90,
      arriving: 200,
      way: "N-135",
      landmarks: [
        Landmark { name: "a spring", at: 0, side: :left },
        Landmark { name: "a bridge", at: 600, side: none },
      ],
    },
  ]
  home: List<Leg> = [
    Leg {
      from: 2,
      to: 1,
      meters: 900,
      climb: 5,
      descent: 70,
      leaving: 20,
      arriving: 270,
      way: "N-135",
      landmarks: [
        Landmark { name: "a bridge", at: 300, side: none },
        Landmark { name: "a spring", at: 900, side: :right },
      ],
    },
    Leg { from: 1, to: 0, meters: 40, leaving: 180, arriving: 180 },
  ]
  expect reversed(out) == home
  expect totals(home) == Totals { meters: 940, climb: 5, descent: 70 }
}

test "reversing twice changes nothing" (legs: List<Leg>) { expect reversed(reversed(legs)) == legs }
