// A trail, as its volunteers describe it.
import ./alternatives { Alternative, MainPath }
import ./compass { Bearing }
import ./route { JunctionId, Leg }

pub data Junction {
  name: Text,      // This is empty if the junction has no name.
  is_place: Bool,  // A place is named on the cards even if the walker goes straight through it.
  has_beds: Bool = false,
  ways: Set<Bearing> = Set(),  // The bearing of every way that leads away from the junction.
}

// Says whether there's a way out besides `onward` and the way back along `before`.
pub fn Junction.has_other_way(self, before: Leg, onward: Leg) -> Bool {
  @ways.any(way => way != onward.leaving and way != compass.opposite(before.arriving))
}

// Says whether the junctions at both ends of each leg count it among their ways.
pub spec fn knows_the_ways(junctions: [Junction], legs: [Leg]) -> Bool {
  every leg in legs {
    leg.from < junctions.size
      and leg.to < junctions.size
      and junctions[leg.from].ways.has(leg.leaving)
      and junctions[leg.to].ways.has((leg.arriving + 180) % 360)
  }
}

pub data Trail {
  title: Text,
  junctions: List<Junction>,
  main: MainPath,
  alternatives: List<Alternative>,
}
  where every each in alternatives { each.end <= main.size },
    every i in 1..alternatives.size { alternatives[i - 1].rank() <= alternatives[i].rank() }

pub fn Trail.name_of(self, id: JunctionId) -> Text {
  name = @junctions[id].name
  if name.is_empty() { "the junction" } else { name }
}
