test "a crossroads isn't a fork" {
  expect find([0, 90, 180, 270], 0, each(0, 90, 180, 270)) is none
}

test "a fork one way is only a merge the other way" {
  ways: List<Bearing> = [350, 30, 180]
  expect find(ways, 0, 350) == Fork { to_left: 0, to_right: 1 }
  expect find(ways, 170, 180) is none
}

test "a way counts as ahead up to 60 degrees" {
  expect find([0, 60, 300], 0, 0) == Fork { to_left: 1, to_right: 1 }
  expect find([0, 61, 299], 0, 0) is none
}

test "a turn counts the other ways on its side, but not the one that the walker came by" {
  ways: List<Bearing> = [20, 21, 90, 179, 180, 181, 339, 340]
  expect find(ways, 0, 90) == Fork { to_left: 1, to_right: 1 }
  expect find(ways, 0, 181) == Fork { to_left: 0, to_right: 1 }
}

test "a bear counts the ways within 20 degrees of ahead too, and a wider turn doesn't" {
  ways: List<Bearing> = [20, 60, 61, 180, 299, 300, 339, 340]
  expect find(ways, 0, 60) == Fork { to_left: 2, to_right: 1, includes_ahead: true }
  expect find(ways, 0, 300) == Fork { to_left: 1, to_right: 3, includes_ahead: true }
  expect find(ways, 0, 61) == Fork { to_left: 1, to_right: 0 }
  expect find([21, 180, 339], 0, each(21, 339)) is none
}

test "no two ways out of a junction get the same direction" (
  ways: Set<Bearing>,
  arriving: Bearing,
) {
  directions = ways.map(way => (turn_between(arriving, way), find(ways.keys(), arriving, way)))
  expect directions.all(one => directions.count(other => other == one) == 1)
}
