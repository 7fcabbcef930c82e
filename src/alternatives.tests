fn leg(from: JunctionId, to: JunctionId) -> Leg {
  Leg { from, to, meters: 100, leaving: 0, arriving: 0 }
}

fn main_path() -> MainPath { List.filled_by(4, i => leg(i, i + 1)) }

fn by_way_of(middle: JunctionId, start: JunctionId, end: JunctionId) -> Alternative {
  name = "{middle}"
  legs = [leg(start, middle), leg(middle, end)].map(each => Leg { ..each, alternative: name })
  Alternative { name, start, end, legs }
}

fn visits(chosen: [Alternative]) -> List<JunctionId> {
  splice(main_path(), chosen.sorted_by(each => each.rank())).map(each => each.to)
}

test "alternatives are walked in the trail's order, and may meet at a junction" {
  expect visits([]) == [1, 2, 3, 4]
  expect visits([by_way_of(10, 0, 4)]) == [10, 4]
  expect visits([by_way_of(11, 2, 3), by_way_of(10, 0, 2)]) == [10, 2, 11, 3, 4]
}

test "a side trip fits at either end of another alternative" {
  expect visits([by_way_of(12, 3, 3), by_way_of(10, 1, 3), by_way_of(11, 1, 1)])
    == [1, 11, 1, 10, 3, 12, 3, 4]
}

test "alternatives that overlap are refused, and named" {
  first = by_way_of(10, 0, 3)
  (start, end) = each((0, 3), (1, 2), (2, 4), (0, 4), (1, 1))
  second = by_way_of(11, start, end)
  expect visits([first, by_way_of(12, 4, 4), second]) fails Overlap { first, second }
}
