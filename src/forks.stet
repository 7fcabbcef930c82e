// Says which way to take when the turn alone could mean more than one.
import ./compass { Angle, Bearing, Side, Turn, angle_between, turn_between }

// How many ways could be mistaken for the walker's, to the left of it and to the right.
pub data Fork {
  to_left: Size,
  to_right: Size,
  includes_ahead: Bool = false,  // The walker bears to one side, and one of these is straight on.
}

// A way that's at most this many degrees off the walker's heading looks like a way ahead.
const max_ahead = 60

// A bear is so slight that a way that's straight on could pass for it.
fn is_ahead_of_bear(turn: Turn, angle: Angle) -> Bool {
  turn is :bear(_) and angle.abs() <= compass.max_straight
}

// Says whether a walker who's told to make this turn would consider a way at this angle.
fn is_candidate(turn: Turn, angle: Angle) -> Bool {
  if is_ahead_of_bear(turn, angle) { return true }
  match turn.side() {
    some(:left) => angle < -compass.max_straight
    some(:right) => compass.max_straight < angle < 180
    none => turn == :straight and angle.abs() <= max_ahead
  }
}

// The degrees clockwise from the walker's heading to a bearing, from -179 to 180.
spec fn offset(arriving: Int, bearing: Int) -> Int {
  180 - (arriving + 180 - bearing).floor_mod(360)
}

// Going straight on, a walker could take any way within 60° of ahead for theirs. On a turn, they
// could take any way that turns to the same side, and on a bear, any that's straight on as well.
spec fn could_mistake(way: Int, arriving: Int, leaving: Int) -> Bool {
  (other, taken) = (offset(arriving, way), offset(arriving, leaving))
  (taken.abs() <= 20 and other.abs() <= 60)
    or (taken < -20 and other < -20)
    or (20 < taken < 180 and 20 < other < 180)
    or (20 < taken.abs() <= 60 and other.abs() <= 20)
}

// Says whether `fork` counts the ways that could be mistaken for the walker's, and is none just if
// there are none.
pub spec fn is_true_fork(fork: Fork?, ways: [Bearing], arriving: Int, leaving: Int) -> Bool {
  taken = offset(arriving, leaving)
  to_left =
    ways.count(way => could_mistake(way, arriving, leaving) and offset(arriving, way) < taken)
  to_right =
    ways.count(way => could_mistake(way, arriving, leaving) and offset(arriving, way) > taken)
  found = fork else return to_left + to_right == 0
  to_left + to_right > 0
    and found.to_left == to_left
    and found.to_right == to_right
    and found.includes_ahead
      == (20 < taken.abs() <= 60 and any way in ways { offset(arriving, way).abs() <= 20 })
}

spec fn is_ahead_or_toward(side: Side, arriving: Bearing, way: Bearing) -> Bool {
  turn_between(arriving, way) == :straight or turn_between(arriving, way).side() == side
}

pub spec fn is_only_way_ahead(ways: [Bearing], arriving: Int, leaving: Int) -> Bool {
  every way in ways { way == leaving or 60 < (way - arriving).abs() < 300 }
}

pub proof fn no_fork_leaves_one_way_ahead(ways: [Bearing], arriving: Bearing, leaving: Bearing) {
  claim if compass.is_nearly_straight(arriving, leaving) {
    is_true_fork(none, ways, arriving, leaving) == is_only_way_ahead(ways, arriving, leaving)
  }
}

// Each other way that's ahead or on a bear's side is counted once, to its left or to its right.
proof fn a_bear_counts_each_way(ways: [Bearing], arriving: Bearing, leaving: Bearing, side: Side) {
  require turn_between(arriving, leaving) == :bear(side)

  spec taken = offset(arriving, leaving)

  claim ways.count(way => way != leaving and is_ahead_or_toward(side, arriving, way))
    == ways.count(way => could_mistake(way, arriving, leaving) and offset(arriving, way) < taken)
      + ways.count(way => could_mistake(way, arriving, leaving) and offset(arriving, way) > taken)

  if ways.size > 0 {
    a_bear_counts_each_way(ways[..ways.size - 1], arriving, leaving, side)
  }
}

// `ways` has the bearing of each way out of the junction. Returns none if the turn says enough.
pub fn find(ways: [Bearing], arriving: Bearing, leaving: Bearing) -> Fork? {
  claim is_true_fork(result, ways, arriving, leaving)

  // Nobody is left to guess between two ways that the same words describe.
  claim if result is none {
    every way in ways {
      way == leaving or turn_between(arriving, way) != turn_between(arriving, leaving)
    }
  }

  // Nobody who's told to bear to one side sees more ways ahead or on that side than are counted.
  claim if turn_between(arriving, leaving) is :bear(side) {
    spec seen = ways.count(way => way != leaving and is_ahead_or_toward(side, arriving, way))
    seen == if result is some(fork) { fork.to_left + fork.to_right } else { 0 }
  }

  prove every way: Bearing { angle_between(arriving, way) == offset(arriving, way) }
  prove every way: Bearing {
    is_candidate(turn_between(arriving, leaving), offset(arriving, way))
      == could_mistake(way, arriving, leaving)
  }

  turn = turn_between(arriving, leaving)
  proof if turn is :bear(side) { a_bear_counts_each_way(ways, arriving, leaving, side) }
  taken = angle_between(arriving, leaving)
  angles = ways.map(way => angle_between(arriving, way))
  to_left = angles.count(angle => is_candidate(turn, angle) and angle < taken)
  to_right = angles.count(angle => is_candidate(turn, angle) and angle > taken)
  if to_left + to_right == 0 { return none }
  Fork { to_left, to_right, includes_ahead: angles.any(angle => is_ahead_of_bear(turn, angle)) }
}

// A turn and a fork between them pick out one way, however many the junction has.
pub proof fn no_two_ways_get_the_same_direction(
  ways: [Bearing],
  arriving: Bearing,
  a: Bearing,
  b: Bearing,
) {
  require ways.has(a), ways.has(b), a != b

  claim turn_between(arriving, a) != turn_between(arriving, b)
    or find(ways, arriving, a) != find(ways, arriving, b)
}
