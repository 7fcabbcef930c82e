test "each kind of turn begins and ends at its angle, whatever the heading" {
  cases: List<(Int, Turn)> = [
    (0, :straight),
    (20, :straight),
    (-20, :straight),
    (21, :bear(:right)),
    (60, :bear(:right)),
    (-21, :bear(:left)),
    (-60, :bear(:left)),
    (61, :turn(:right)),
    (120, :turn(:right)),
    (-61, :turn(:left)),
    (-120, :turn(:left)),
    (121, :sharp(:right)),
    (179, :sharp(:right)),
    (-121, :sharp(:left)),
    (-179, :sharp(:left)),
    (180, :back),
  ]
  for heading in 0..360 {
    for (angle, turn) in cases {
      expect turn_between(heading, (heading + angle).floor_mod(360)) == turn
    }
  }
}

test "a bearing is named after the nearest point of the compass" {
  expect point_name(each(338, 359, 0, 22)) == "north"
  expect point_name(each(23, 67)) == "northeast"
  expect point_name(90) == "east"
  expect point_name(135) == "southeast"
  expect point_name(180) == "south"
  expect point_name(225) == "southwest"
  expect point_name(270) == "west"
  expect point_name(337) == "northwest"
}
