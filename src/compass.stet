// Bearings, and the turns that follow from them.

// Whole degrees clockwise from north.
pub type Bearing = Int where 0 <= it < 360

// A change of heading in degrees. It's negative to the left, and an about-turn is 180.
pub type Angle = Int where -180 < it <= 180

pub type Side = left | right
pub type Turn = straight | bear(Side) | turn(Side) | sharp(Side) | back

// The widest angle that each kind of turn covers.
pub const max_straight = 20
const max_bear = 60
const max_turn = 120

pub table Side.other(self) -> Side {
  :left  => :right
  :right => :left
}

pub fn opposite(bearing: Bearing) -> Bearing {
  claim (result - bearing).abs() == 180

  (bearing + 180) % 360
}

pub fn angle_between(arriving: Bearing, leaving: Bearing) -> Angle {
  claim (arriving + result).floor_mod(360) == leaving

  clockwise = (leaving - arriving).floor_mod(360)
  if clockwise > 180 { clockwise - 360 } else { clockwise }
}

// Says whether two headings are within 20° of each other, on either side of north.
pub spec fn is_nearly_straight(arriving: Int, leaving: Int) -> Bool {
  (leaving - arriving).abs() <= 20 or (leaving - arriving).abs() >= 340
}

pub fn Turn.side(self) -> Side? {
  match self {
    :bear(side) | :turn(side) | :sharp(side) => side
    :straight | :back => none
  }
}

// Both bearings are the walker's heading: as they reach the junction, and as they leave it.
pub fn turn_between(arriving: Bearing, leaving: Bearing) -> Turn {
  claim (result == :straight) == is_nearly_straight(arriving, leaving)
  claim (result == :back) == ((leaving - arriving).abs() == 180)

  spec degrees = min((leaving - arriving).abs(), 360 - (leaving - arriving).abs())
  claim (result is :bear(_)) == (21 <= degrees <= 60)
  claim (result is :turn(_)) == (61 <= degrees <= 120)
  claim (result is :sharp(_)) == (121 <= degrees <= 179)

  // Nobody is sent the wrong way: right is clockwise, and left is counterclockwise.
  claim if result.side() == :right { 0 < (leaving - arriving).floor_mod(360) < 180 }
  claim if result.side() == :left { 0 < (arriving - leaving).floor_mod(360) < 180 }

  angle = angle_between(arriving, leaving)
  side: Side = if angle < 0 { :left } else { :right }
  match angle.abs() {
    degrees if degrees <= max_straight => :straight
    180 => :back
    degrees if degrees <= max_bear => :bear(side)
    degrees if degrees <= max_turn => :turn(side)
    else => :sharp(side)
  }
}

pub spec fn are_mirror_images(a: Turn, b: Turn) -> Bool {
  match (a, b) {
    (:straight, :straight) | (:back, :back) => true
    (:bear(x), :bear(y)) | (:turn(x), :turn(y)) | (:sharp(x), :sharp(y)) => x != y
    else => false
  }
}

// Walked the other way, a junction has an equally sharp turn to the other side.
pub proof fn walking_back_mirrors_the_turn(arriving: Bearing, leaving: Bearing) {
  claim are_mirror_images(
    turn_between(arriving, leaving),
    turn_between(opposite(leaving), opposite(arriving)),
  )
}

const points: List<Text> = [
  "north", "northeast", "east", "southeast", "south", "southwest", "west", "northwest",
]

// Returns the nearest of the eight points of the compass.
pub fn point_name(bearing: Bearing) -> Text { points[(bearing + 22) / 45 % 8] }
