// Says which way to take when the turn alone could mean more than one.
import ./compass { Angle, Bearing, Turn, angle_between, turn_between }

// How many ways could be mistaken for the walker's, to the left of it and to the right.
pub data Fork { to_left: Size, to_right: Size }

// A way that's at most this many degrees off the walker's heading looks like a way ahead.
const max_ahead = 60

// Says whether a walker who's told to make this turn would consider a way at this angle.
fn is_candidate(turn: Turn, angle: Angle) -> Bool {
  match turn.side() {
    some(:left) => angle < -compass.max_straight
    some(:right) => compass.max_straight < angle < 180
    none => turn == :straight and angle.abs() <= max_ahead
  }
}

// `ways` has the bearing of each way out of the junction. Returns none if the turn says enough.
pub fn find(ways: [Bearing], arriving: Bearing, leaving: Bearing) -> Fork? {
  // Nobody is left to guess between two ways that the same words describe.
  claim if result is none {
    every way in ways {
      way == leaving or turn_between(arriving, way) != turn_between(arriving, leaving)
    }
  }

  turn = turn_between(arriving, leaving)
  taken = angle_between(arriving, leaving)
  angles = ways.map(way => angle_between(arriving, way))
  to_left = angles.count(angle => is_candidate(turn, angle) and angle < taken)
  to_right = angles.count(angle => is_candidate(turn, angle) and angle > taken)
  if to_left + to_right == 0 { none } else { Fork { to_left, to_right } }
}
