// Generates trails for the tests, and writes them out as files. It shares no code with the program.
import random { Rng }

pub data Spot { name: Text, is_place: Bool, has_beds: Bool = false, sides: List<Int> = [] }
pub data Sight { name: Text, at: Int, side: Text }

// A leg, between two positions in the sketch's list of spots.
pub data Hop {
  from: Int,
  to: Int,
  meters: Int,
  up: Int,
  down: Int,
  leaving: Int,
  arriving: Int,
  way: Text,
  path: Text,  // The name of its detour. This is empty on the main path.
  sights: List<Sight>,
}

// An alternative as it was surveyed, which may be from either end.
pub data Detour { name: Text, from: Int, to: Int, hops: List<Hop> }

pub data Sketch { spots: List<Spot>, main: List<Hop> = [], detours: List<Detour> = [] }

pub fn pick<T: Copy>(edit rng: Rng, items: [T]) -> T { items[rng.below(items.size)] }

// Most bends are slight or on the edge of a rule, since a uniform one would seldom be either.
fn bent(edit rng: Rng, heading: Int) -> Int {
  degrees = match rng.below(3) {
    0 => rng.between(0, 20)
    1 => pick(edit rng, [0, 20, 21, 60, 61, 120, 121, 179, 180])
    else => rng.between(0, 180)
  }

  (heading + pick(edit rng, [-degrees, degrees])).floor_mod(360)
}

fn amount(edit rng: Rng) -> Int {
  if rng.chance(0.3) { pick(edit rng, [1, 999, 1000, 1001, 10_000]) } else { rng.between(1, 3000) }
}

fn new_spot(edit rng: Rng, id: Int) -> Spot {
  match rng.below(3) {
    0 => Spot { name: "P{id}", is_place: true }
    1 => Spot { name: "J{id}", is_place: false }
    else => Spot { name: "", is_place: false }
  }
}

fn new_hop(edit rng: Rng, from: Int, to: Int, heading: Int, path: Str) -> Hop {
  meters = amount(edit rng)
  leaving = bent(edit rng, heading)
  var sights = List<Sight>()
  for index in 0..rng.below(3) {
    anywhere = rng.between(0, meters)
    at = pick(edit rng, [0, meters, anywhere, anywhere])
    side = pick<Text>(edit rng, ["left", "right", "here"])
    sights.push(Sight { name: "cairn {from}.{index}", at, side })
  }

  Hop {
    from,
    to,
    meters,
    up: if rng.chance(0.3) { 0 } else { amount(edit rng) },
    down: if rng.chance(0.3) { 0 } else { amount(edit rng) },
    leaving,
    arriving: bent(edit rng, leaving),
    way: pick<Text>(edit rng, ["", "the lane", "Calle Mayor, Erro"]),
    path,
    sights,
  }
}

// Adds side ways to a spot, mostly ahead of a walker who has one of these headings.
fn Sketch.add_sides_at(edit self, edit rng: Rng, id: Int, headings: [Int]) {
  for _ in 0..pick(edit rng, [0, 0, 0, 1, 2, 5]) {
    heading = pick(edit rng, headings)
    @spots[id].sides.push(bent(edit rng, heading))
  }
}

// Adds side ways between each two hops, for a walker who comes in by either.
fn Sketch.add_sides(edit self, edit rng: Rng, hops: [Hop]) {
  for index in 1..hops.size {
    @add_sides_at(edit rng, hops[index].from, [hops[index - 1].arriving, hops[index].leaving + 180])
  }
}

// The bearings on which the main path leaves a spot, in either direction.
pub fn Sketch.main_exits(self, id: Int) -> List<Int> {
  var exits = List<Int>()
  if @main.get(id) is some(onward) { exits.push(onward.leaving) }
  if @main.get(id - 1) is some(back) { exits.push((back.arriving + 180) % 360) }
  exits
}

// The bearings on which a spot's own path leaves it. That's a detour only if it's off the main
// path.
pub fn Sketch.own_exits(self, id: Int) -> List<Int> {
  if id <= @main.size { return @main_exits(id) }
  hops = @detours.flat_map(detour => detour.hops)
  hops.filter(hop => hop.from == id).map(hop => hop.leaving)
    + hops.filter(hop => hop.to == id).map(hop => (hop.arriving + 180) % 360)
}

// A file is refused if a detour parts from the main path on that path's own bearing.
fn Sketch.is_main_bearing(self, id: Int, bearing: Int) -> Bool { @main_exits(id).has(bearing) }

fn Sketch.add_detour(edit self, edit rng: Rng) {
  name = "A{@detours.size}"
  ends = List.filled_by(@main.size + 1, id => id).filter(id => not @spots[id].name.is_empty())
  first = rng.below(ends.size)
  from = ends[first]
  to = ends[(first + rng.between(-3, 3)).clamp(0, ends.size - 1)]

  var hops = List<Hop>(), at = from, heading = @main.get(from - 1)?.arriving else 0
  for remaining in reverse 0..rng.between(1, 3) {
    next = if remaining == 0 { to } else { @spots.size }
    if remaining > 0 { @spots.push(new_spot(edit rng, next)) }
    var hop = new_hop(edit rng, at, next, heading, name)
    while @is_main_bearing(at, hop.leaving) or @is_main_bearing(next, (hop.arriving + 180) % 360) {
      hop = new_hop(edit rng, at, next, heading, name)
    }

    (at, heading) = (next, hop.arriving)
    hops.push(hop)
  }

  @add_sides(edit rng, hops)
  @detours.push(Detour { name, from, to, hops })
}

pub fn generate(edit rng: Rng, main_legs: Int, detours: Int) -> Sketch {
  var sketch = Sketch { spots: List.filled_by(main_legs + 1, id => new_spot(edit rng, id)) }
  for id in [0, main_legs] { sketch.spots[id] = Spot { name: "P{id}", is_place: true } }
  for id in 0..main_legs {
    heading = sketch.main.last()?.arriving else rng.below(360)
    sketch.main.push(new_hop(edit rng, id, id + 1, heading, ""))
  }

  sketch.add_sides(edit rng, sketch.main)
  for _ in 0..detours { sketch.add_detour(edit rng) }
  sketch.add_sides_at(edit rng, 0, [sketch.main[0].leaving])
  sketch.add_sides_at(edit rng, main_legs, [sketch.main[main_legs - 1].arriving + 180])
  sketch.drop_sides_on_own_paths()
  sketch.add_beds(edit rng)
  sketch
}

// A file is refused if it has one.
fn Sketch.drop_sides_on_own_paths(edit self) {
  for id in 0..@spots.size {
    own = @own_exits(id)
    @spots[id].sides.retain(side => not own.has(side))
  }
}

fn Sketch.add_beds(edit self, edit rng: Rng) {
  share = pick(edit rng, [0.3, 0.7, 1.0])
  for edit spot in @spots {
    spot.has_beds = not spot.name.is_empty() and rng.chance(share)
  }
}

// Turns the detours' ends onto a few bearings, so that many of them leave a spot together.
pub fn Sketch.crowd_detours(edit self, edit rng: Rng) {
  for index in 0..@detours.size {
    bearings: List<Int> = [0, 1, 180, 181]
    at_start = bearings.filter(each => not @is_main_bearing(@detours[index].from, each))
    at_end = bearings.filter(each => not @is_main_bearing(@detours[index].to, each))
    edit hops = @detours[index].hops
    hops[0].leaving = pick(edit rng, at_start)
    hops[hops.size - 1].arriving = (pick(edit rng, at_end) + 180) % 360
  }
}

// Brings the spots as close together as in a town, and often 100 m apart or a meter either way.
pub fn Sketch.shrink(edit self, edit rng: Rng) {
  for edit hop in @main { hop.shrink(edit rng) }
  for edit detour in @detours {
    for edit hop in detour.hops { hop.shrink(edit rng) }
  }
}

fn Hop.shrink(edit self, edit rng: Rng) {
  @meters = pick(edit rng, [1, 15, 49, 50, 51, 99, 100, 101])
  for edit sight in @sights { sight.at = min(sight.at, @meters) }
}

fn Spot.lines(self) -> Text {
  keyword = if @is_place { "place" } else { "junction" }
  var details = @sides.map(side => "side {side}\n")
  if @has_beds { details.insert(details.size / 2, "beds\n") }
  "{keyword} {@name}\n" + details.join("")
}

fn Hop.lines(self) -> Text {
  var text = "walk {@meters} m, bearing {@leaving} to {@arriving}, up {@up} m, down {@down} m"
  if not @way.is_empty() { text.add(", on {@way}") }
  for sight in @sights {
    text.add("\nlandmark {sight.at} m, {sight.side}, {sight.name}")
  }

  "{text}\n"
}

pub fn Sketch.file(self) -> Text {
  var text = "trail T\n{@spots[0].lines()}"
  for hop in @main { text.add(hop.lines() + @spots[hop.to].lines()) }
  for detour in @detours {
    text.add("alternative {detour.name}\nfrom {@spots[detour.from].name}\n")
    for index, hop in detour.hops {
      if index > 0 { text.add(@spots[hop.from].lines()) }
      text.add(hop.lines())
    }

    text.add("to {@spots[detour.to].name}\n")
  }

  text
}

// Returns the bearing of every way out of each spot.
pub fn Sketch.exits(self) -> List<Set<Int>> {
  var exits = @spots.map(spot => Set.of(spot.sides))
  for hop in @main + @detours.flat_map(detour => detour.hops) {
    exits[hop.from].add(hop.leaving)
    exits[hop.to].add((hop.arriving + 180) % 360)
  }

  exits
}
