// A trail, as its volunteers describe it.
import ./compass { Bearing }
import ./route { JunctionId, Leg }

pub data Junction {
  name: Text,  // This is empty if the junction has no name.
  is_place: Bool,  // A place is named on the cards even if the walker goes straight through it.
  ways: Set<Bearing> = Set(),  // The bearing of every way that leads away from the junction.
}

// The main path's junctions come first and in order, so their ids are also their positions on it.
pub data Trail { title: Text, junctions: List<Junction>, main: List<Leg> }
  where main.size > 0, is_numbered_in_order(main)

pub fn is_numbered_in_order(main: [Leg]) -> Bool {
  every i, leg in main { leg.from == i and leg.to == i + 1 }
}

pub fn Trail.name_of(self, id: JunctionId) -> Text {
  name = @junctions[id].name
  if name.is_empty() { "the junction" } else { name }
}
