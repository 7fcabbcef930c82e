// A route is a list of legs, each of which runs from one junction to the next.
import ./compass { Bearing, Side }

pub type Meters = Int where it >= 0

// A junction's position in the trail's list of junctions.
pub type JunctionId = Size

pub data Landmark {
  name: Text,
  at: Meters,   // The distance from the start of its leg.
  side: Side?,  // This is none for something on the path itself, such as a bridge.
}

pub data Leg {
  from: JunctionId,
  to: JunctionId,
  meters: Meters,
  climb: Meters = 0,
  descent: Meters = 0,
  leaving: Bearing,                // The walker's heading at the start of the leg.
  arriving: Bearing,               // Their heading at its end.
  way: Text = "",                  // The name of the road or the track, if it has one.
  alternative: Text = "",          // The name of the one that the leg is part of, if any.
  landmarks: List<Landmark> = [],  // In the order in which they're passed.
} where every landmark in landmarks { landmark.at <= meters }

pub data Totals { meters: Int, climb: Int, descent: Int }

pub fn totals(legs: [Leg]) -> Totals {
  claim result.meters == legs.sum(leg => leg.meters)
  claim result.climb == legs.sum(leg => leg.climb)
  claim result.descent == legs.sum(leg => leg.descent)

  Totals {
    meters: legs.sum(leg => leg.meters),
    climb: legs.sum(leg => leg.climb),
    descent: legs.sum(leg => leg.descent),
  }
}

// Says whether the legs lead from `start` to `end`, each beginning where the one before it ended.
pub spec fn leads(legs: [Leg], start: Int, end: Int) -> Bool {
  if legs.size == 0 { return start == end }
  legs[0].from == start
    and legs[legs.size - 1].to == end
    and every i in 1..legs.size { legs[i - 1].to == legs[i].from }
}

pub spec fn passes(legs: [Leg], id: Int) -> Bool {
  any leg in legs { leg.from == id or leg.to == id }
}

pub fn junctions_on(legs: [Leg]) -> Set<JunctionId> {
  proved require every i in 1..legs.size { legs[i - 1].to == legs[i].from }

  claim every id: JunctionId { result.has(id) == passes(legs, id) }

  var ids = Set.of(legs.map(leg => leg.to))
  ids.add(legs[0].from)
  ids
}

spec fn is_same_spot(out: Landmark, home: Landmark, leg_meters: Int) -> Bool {
  home.name == out.name
    and home.at + out.at == leg_meters
    and (home.side == :left) == (out.side == :right)
    and (home.side == :right) == (out.side == :left)
}

// Says whether `home` covers the same ground as `out`, the other way.
pub spec fn retraces(home: Leg, out: Leg) -> Bool {
  count = out.landmarks.size
  home.from == out.to
    and home.to == out.from
    and home.meters == out.meters
    and home.way == out.way
    and home.alternative == out.alternative
    and home.climb == out.descent
    and home.descent == out.climb
    and (home.leaving - out.arriving).abs() == 180
    and (home.arriving - out.leaving).abs() == 180
    and home.landmarks.size == count
    and every i in 0..count {
      is_same_spot(out.landmarks[count - 1 - i], home.landmarks[i], out.meters)
    }
}

pub spec fn retraces_all(home: [Leg], out: [Leg]) -> Bool {
  home.size == out.size and every i in 0..out.size { retraces(home[i], out[out.size - 1 - i]) }
}

pub proof fn retracing_swaps_the_totals(home: [Leg], out: [Leg]) {
  require retraces_all(home, out)

  claim home.sum(leg => leg.meters) == out.sum(leg => leg.meters)
  claim home.sum(leg => leg.climb) == out.sum(leg => leg.descent)
  claim home.sum(leg => leg.descent) == out.sum(leg => leg.climb)

  if out.size > 0 { retracing_swaps_the_totals(home[1..], out[..out.size - 1]) }
}

fn Leg.reversed(self) -> Leg {
  claim retraces(result, self)

  Leg {
    from: @to,
    to: @from,
    meters: @meters,
    climb: @descent,
    descent: @climb,
    leaving: compass.opposite(@arriving),
    arriving: compass.opposite(@leaving),
    way: @way,
    alternative: @alternative,
    landmarks: @landmarks.reversed().map(landmark => Landmark {
      name: landmark.name,
      at: @meters - landmark.at,
      side: landmark.side.map(side => side.other()),
    }),
  }
}

pub fn reversed(legs: [Leg]) -> List<Leg> {
  claim retraces_all(result, legs)
  claim result.sum(leg => leg.meters) == legs.sum(leg => leg.meters)
  claim result.sum(leg => leg.climb) == legs.sum(leg => leg.descent)
  claim result.sum(leg => leg.descent) == legs.sum(leg => leg.climb)
  claim every start: Int, end: Int { leads(result, end, start) == leads(legs, start, end) }

  var home = List<Leg>()
  for leg in reverse legs { home.push(leg.reversed()) }
  home
}
