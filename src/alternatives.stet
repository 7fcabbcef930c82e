// Splices the chosen alternatives into the main path.
import ./route { JunctionId, Leg, leads }

// It replaces the main path from `start` to `end`, and its legs run the same way as the main path.
// If those are the same junction, it's a side trip, which replaces nothing.
pub data Alternative { name: Text, start: JunctionId, end: JunctionId, legs: List<Leg> }
  where start <= end,
    legs.size > 0,
    legs[0].from == start,
    legs[0].alternative == name,
    legs[legs.size - 1].to == end,
    every i in 1..legs.size { legs[i - 1].to == legs[i].from }

// The main path's junctions are numbered from 0, so that an id is also a position on that path.
pub type MainPath = List<Leg>
  where it.size > 0, every i, leg in it { leg.from == i and leg.to == i + 1 }

pub data Overlap { first: Alternative, second: Alternative }

pub spec fn replaces(alternative: Alternative, leg_index: Int) -> Bool {
  alternative.start <= leg_index < alternative.end
}

pub fn overlap(a: Alternative, b: Alternative) -> Bool {
  // They replace a common leg, or one is a side trip from a junction that the other bypasses.
  claim result
    == (max(a.start, b.start) < min(a.end, b.end)
      or (a.start == a.end and b.start < a.start < b.end)
      or (b.start == b.end and a.start < b.start < a.end))

  a.start < b.end and b.start < a.end
}

// A side trip comes before an alternative that leaves from the same junction.
pub fn Alternative.rank(self) -> (Int, Int) { (@start, @end) }

// The main path as far as the junction `end`, with each alternative in place of its stretch.
pub spec fn spliced(main: [Leg], chosen: [Alternative], end: Int) -> [Leg] {
  last = chosen.last() else return main.slice(0, end) else []
  spliced(main, chosen[..chosen.size - 1], last.start)
    + last.legs
    + (main.slice(last.end, end) else [])
}

pub fn splice(main: MainPath, chosen: [Alternative]) -> List<Leg> {
  proved require every each in chosen { each.end <= main.size }
  proved require every i in 1..chosen.size { chosen[i - 1].rank() <= chosen[i].rank() }

  claim succeeds == every j in 0..chosen.size, i in 0..j { not overlap(chosen[i], chosen[j]) }
  claim if succeeds { result == spliced(main, chosen, main.size) }

  // No ground is replaced twice.
  claim if succeeds {
    every j in 0..chosen.size, i in 0..j, k in 0..main.size {
      not (replaces(chosen[i], k) and replaces(chosen[j], k))
    }
  }

  // The route has no gaps.
  claim if succeeds { leads(result, 0, main.size) }

  // It has the chosen alternatives, what they leave of the main path, and nothing more.
  claim if succeeds {
    every each in chosen, leg in each.legs { result.has(leg) }
  }

  claim if succeeds {
    every k, leg in main {
      result.has(leg) or any each in chosen { replaces(each, k) }
    }
  }

  claim if succeeds {
    result.size == main.size + chosen.sum(each => each.legs.size - (each.end - each.start))
  }

  var legs = List<Leg>(), reached = 0
  for index, alternative in chosen {
    invariant reached == if index == 0 { 0 } else { chosen[index - 1].end }
    invariant every j in 0..index, i in 0..j { chosen[i].end <= chosen[j].start }
    invariant leads(legs, 0, reached)
    invariant every end in reached..=main.size {
      legs + main[reached..end] == spliced(main, chosen[..index], end)
    }

    invariant every each in chosen[..index], leg in each.legs { legs.has(leg) }

    if alternative.start < reached {
      fail Overlap { first: chosen[index - 1], second: alternative }
    }

    legs.extend(main[reached..alternative.start])
    legs.extend(alternative.legs)
    reached = alternative.end
  }

  legs.extend(main[reached..])
  legs
}
