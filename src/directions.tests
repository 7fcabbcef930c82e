// Makes a route from the bearings at the two ends of each leg.
fn legs_with(bearings: [(compass.Bearing, compass.Bearing)]) -> List<Leg> {
  List.filled_by(bearings.size, i => Leg {
    from: i,
    to: i + 1,
    meters: 100,
    leaving: bearings[i].0,
    arriving: bearings[i].1,
  })
}

fn turns_by_step(legs: [Leg]) -> List<List<Turn?>> {
  junctions = List.filled(legs.size + 1, Junction { name: "", is_place: false })
  fold(moves_along(legs, junctions), junctions).map(step => step.map(move => move.turn))
}

test "junctions are folded together until there's a turn" {
  expect turns_by_step(legs_with([(350, 350), (10, 10), (31, 31), (31, 31), (300, 300)]))
    == [[none, :straight], [:bear(:right), :straight], [:turn(:left)]]
}

test "a bend along a leg isn't a turn" {
  expect turns_by_step(legs_with([(0, 170), (170, 20), (20, 20)])) == [[none, :straight, :straight]]
}
