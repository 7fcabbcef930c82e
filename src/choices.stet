// What a walker asks for, and the alternatives and places that the names they typed stand for.
import ./alternatives { Alternative }
import ./names
import ./refusals
import ./route { JunctionId, Leg, junctions_on, passes }
import ./trail { Trail }

pub data Choices {
  via: List<Text> = [],
  stops: List<Text> = [],
  is_reversed: Bool = false,
  from: Text? = none,  // The section's ends, in walking order. They default to the route's own.
  to: Text? = none,
  max_day: Int? = none,  // In meters.
}

// The junctions that a walker's choices name.
pub data Places { from: JunctionId, to: JunctionId, stops: List<JunctionId> }

// Returns each one once, in the trail's order.
pub fn find_alternatives(trail: Trail, typed: [Text]) -> List<Alternative> {
  claim succeeds == are_known(trail, typed)
  claim if succeeds { result == chosen_by(trail, typed) }

  index = alternative_index(trail)
  var positions = Set<Size>()
  for done, name in typed {
    invariant every position: Size {
      positions.has(position) == is_chosen(trail, typed[..done], position)
    }

    positions.add(index.find(name) else fail refusals.unknown_alternative(name))
  }

  var chosen = List<Alternative>()
  for position, alternative in trail.alternatives {
    invariant chosen == range_list(0, position)
      .filter(i => is_chosen(trail, typed, i))
      .map(i => trail.alternatives[i])

    if positions.has(position) { chosen.push(alternative) }
  }

  chosen
}

// `legs` is the whole of the chosen route.
pub fn find_places(trail: Trail, legs: [Leg], choices: Choices) -> Places {
  proved require every i in 1..legs.size { legs[i - 1].to == legs[i].from }

  claim succeeds
    == (is_end_on_route(trail, choices.from, legs)
      and is_end_on_route(trail, choices.to, legs)
      and are_on_route(trail, choices.stops, legs))
  claim if succeeds {
    result.from == origin(trail, choices)
      and result.to == destination(trail, choices)
      and result.stops == ids_of(trail, choices.stops)
  }

  index = place_index(trail)
  on_route = junctions_on(legs)
  var places = Places { from: 0, to: trail.main.size, stops: [] }
  if choices.is_reversed { swap(edit places.from, edit places.to) }
  if choices.from is some(name) { places.from = find_place(trail, index, on_route, name) }
  if choices.to is some(name) { places.to = find_place(trail, index, on_route, name) }
  for done, name in choices.stops {
    invariant places.stops == ids_of(trail, choices.stops[..done])
    invariant are_on_route(trail, choices.stops[..done], legs)

    places.stops.push(find_place(trail, index, on_route, name))
  }

  places
}

fn find_place(
  trail: Trail,
  index: names.Index,
  on_route: Set<JunctionId>,
  name: Str,
) -> JunctionId {
  id = index.find(name) else fail refusals.unknown_place(name)
  if not on_route.has(id) { fail refusals.missed_place(trail, id) }
  id
}

fn alternative_index(trail: Trail) -> names.Index {
  names.Index(trail.alternatives.map(each => each.name))
}

fn place_index(trail: Trail) -> names.Index {
  names.Index(trail.junctions.map(junction => junction.name))
}

// The rest is what the claims mean by a choice.

// What a typed name stands for. The claims take these as given, so they're only tested.
fn position_of_alternative(trail: Trail, name: Str) -> Size? { alternative_index(trail).find(name) }
fn id_of_place(trail: Trail, name: Str) -> JunctionId? { place_index(trail).find(name) }

pub spec fn is_chosen(trail: Trail, via: [Text], position: Int) -> Bool {
  opaque
  any name in via { position_of_alternative(trail, name) == position }
}

pub spec fn are_known(trail: Trail, via: [Text]) -> Bool {
  every name in via { position_of_alternative(trail, name) is not none }
}

pub spec fn chosen_positions(trail: Trail, via: [Text]) -> [Int] {
  claim every j in 0..result.size, i in 0..j { result[i] < result[j] }
  claim every position in result {
    0 <= position < trail.alternatives.size and is_chosen(trail, via, position)
  }

  claim every position in 0..trail.alternatives.size {
    if is_chosen(trail, via, position) { result.has(position) }
  }

  range_list(0, trail.alternatives.size).filter(position => is_chosen(trail, via, position))
}

// The alternatives that `via` names, once each and in the trail's order.
pub spec fn chosen_by(trail: Trail, via: [Text]) -> [Alternative] {
  chosen_positions(trail, via).map(position => trail.alternatives[position])
}

pub spec fn are_on_route(trail: Trail, stops: [Text], legs: [Leg]) -> Bool {
  every name in stops { id_of_place(trail, name) is some(id) and passes(legs, id) }
}

pub spec fn ids_of(trail: Trail, stops: [Text]) -> [JunctionId] {
  stops.filter_map(name => id_of_place(trail, name))
}

pub spec fn is_end_on_route(trail: Trail, end: Text?, legs: [Leg]) -> Bool {
  name = end else return true
  id_of_place(trail, name) is some(id) and passes(legs, id)
}

spec fn id_of_end(trail: Trail, end: Text?, otherwise: Int) -> Int {
  if end is some(name) and id_of_place(trail, name) is some(id) { id } else { otherwise }
}

pub spec fn origin(trail: Trail, choices: Choices) -> Int {
  id_of_end(trail, choices.from, if choices.is_reversed { trail.main.size } else { 0 })
}

pub spec fn destination(trail: Trail, choices: Choices) -> Int {
  id_of_end(trail, choices.to, if choices.is_reversed { 0 } else { trail.main.size })
}

pub proof fn stops_are_passed(trail: Trail, stops: [Text], legs: [Leg]) {
  require every name in stops { id_of_place(trail, name) is not none }

  claim are_on_route(trail, stops, legs) == every id in ids_of(trail, stops) { passes(legs, id) }
}
