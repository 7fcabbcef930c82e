// A plain model of the cards, down to the last character. It's written from SPEC.md, NOTES.md and
// README.md, and shares no code with the program.
import math { pi }
import random { Rng }
import ./sketches { Hop, Sight, Sketch }

pub data Wish {
  via: List<Text>,
  stops: List<Text>,
  is_reversed: Bool = false,
  from: Text? = none,
  to: Text? = none,
  max_day: Int? = none,
  is_brief: Bool = false,
}

pub fn Wish.turned_around(self) -> Wish {
  Wish { ..self, is_reversed: not @is_reversed, from: @to, to: @from }
}

fn in_order(sights: [Sight]) -> List<Sight> { sights.sorted_by(sight => sight.at) }

table other_side(side: Str) -> Str {
  "left"  => "right"
  "right" => "left"
  else    => "here"
}

pub fn backward(hops: [Hop]) -> List<Hop> {
  hops.reversed().map(hop => Hop {
    ..hop,
    from: hop.to,
    to: hop.from,
    up: hop.down,
    down: hop.up,
    leaving: (hop.arriving + 180) % 360,
    arriving: (hop.leaving + 180) % 360,
    sights: in_order(hop.sights).reversed().map(sight => Sight {
      name: sight.name,
      at: hop.meters - sight.at,
      side: other_side(sight.side),
    }),
  })
}

// Walks along the main path, taking each chosen detour as it comes. Returns none if that misses
// one.
pub fn walk_out(sketch: Sketch, via: [Text]) -> List<Hop>? {
  chosen = sketch.detours.filter(detour => via.has(detour.name))
  var hops = List<Hop>(), at = 0, taken = 0
  loop {
    for detour in chosen {
      if detour.from == at and detour.to == at {
        hops.extend(detour.hops)
        taken += 1
      }
    }

    if at == sketch.main.size { break }
    if chosen.first_where(d => d.from != d.to and min(d.from, d.to) == at) is some(detour) {
      hops.append(if detour.from == at { detour.hops } else { backward(detour.hops) })
      taken += 1
      at = max(detour.from, detour.to)
    } else {
      hops.push(sketch.main[at])
      at += 1
    }
  }

  if taken == chosen.size { hops } else { none }
}

// Chooses alternatives and stops in any order, perhaps twice. A few of the stops are off the route.
pub fn some_wish(edit rng: Rng, sketch: Sketch) -> Wish {
  via = List.filled_by(rng.below(sketch.detours.size + 1), _ => "A{rng.below(sketch.detours.size)}")
  hops = walk_out(sketch, via) else sketch.main
  var ids = List.filled_by(rng.below(6), _ => hops[rng.below(hops.size)].to)
  if rng.chance(0.2) { ids.push(rng.below(sketch.spots.size)) }
  Wish { via, stops: ids.map(id => sketch.spots[id].name).filter(name => not name.is_empty()) }
}

// Returns the name at each end of each hop, in walking order.
fn visits(sketch: Sketch, hops: [Hop]) -> List<Text> {
  [sketch.spots[hops[0].from].name] + hops.map(hop => sketch.spots[hop.to].name)
}

// Narrows the wish to a section, and usually drops the choices that it leaves out. A few of the
// sections are back to front, or have an end that's off the route.
pub fn some_section(edit rng: Rng, sketch: Sketch, wish: Wish) -> Wish {
  hops = walk_out(sketch, wish.via) else return wish
  var ends = visits(sketch, hops).filter(name => name != "")
  if rng.chance(0.1) {
    ends = sketch.spots.map(spot => spot.name).filter(name => name != "")
  }

  var picks = List.filled_by(2, _ => rng.below(ends.size))
  if rng.chance(0.9) { picks.sort() }
  var narrowed = copy wish
  if rng.chance(0.7) { narrowed.from = ends[picks[0]] }
  if rng.chance(0.7) { narrowed.to = ends[picks[1]] }
  section = section_of(sketch, hops, narrowed) catch _ { return narrowed }
  if rng.chance(0.8) {
    narrowed.stops.retain(name => visits(sketch, section).has(name))
  }

  if rng.chance(0.8) {
    narrowed.via.retain(name => section.any(hop => hop.path == name))
  }

  narrowed
}

// Adds a limit, which is often exactly as long as some run of hops, or a meter short of it.
pub fn some_limit(edit rng: Rng, sketch: Sketch, wish: Wish) -> Wish {
  hops = walk_out(sketch, wish.via) else return wish
  start = rng.below(hops.size)
  meters = hops[start..rng.between(start + 1, hops.size)].sum(hop => hop.meters)
  Wish { ..wish, max_day: max(meters - rng.below(2), 1) }
}

// The degrees from one heading to another, which are negative to the left.
fn swing(arriving: Int, leaving: Int) -> Int {
  radians = F64(leaving - arriving).to_radians()
  degrees = (radians.cos().acos() * 180.0 / pi).round().to_int() else panic("it isn't a number")
  if degrees < 180 and radians.sin() < 0.0 { -degrees } else { degrees }
}

fn direction(degrees: Int) -> Text {
  if degrees.abs() <= 20 { return "ahead" }
  if degrees == 180 { "back" } else if degrees < 0 { "left" } else { "right" }
}

fn turn_words(degrees: Int) -> Text {
  side = direction(degrees)
  match degrees.abs() {
    0..=20 => "continue straight"
    21..=60 => "bear {side}"
    121..=179 => "turn sharp {side}"
    else => "turn {side}"
  }
}

// What a walker is told at a junction: the turn, and perhaps a sentence that picks out their way.
data Advice { turn: Text, branch: Text = "" }

const nothing_to_say = Advice { turn: "continue straight" }

// A walker who's setting out came in by no way, and faces along their own.
fn advice(exits: Set<Int>, came_in: Int?, leaving: Int) -> Advice {
  arriving = came_in else leaving
  own = swing(arriving, leaving)
  (turn, toward) = (turn_words(own), direction(own))
  swings = exits.map(exit => swing(arriving, exit))
  also_ahead = swings.filter(other => turn.starts_with("bear") and direction(other) == "ahead")
  alike = swings.filter(other => if toward == "ahead" {
    other.abs() <= 60
  } else {
    direction(other) == toward
  })

  rivals = (alike + also_ahead).sorted()
  place = rivals.find(own) else panic("the walker's own way is among them")
  if rivals.size == 1 { return Advice { turn } }
  if rivals.size == 2 and toward == "ahead" and came_in is not none {
    return Advice { turn: if place == 0 { "keep left" } else { "keep right" } }
  }

  var which = "number {place + 1} from the left"
  if rivals.size == 3 { which = "the middle one" }
  if place == 0 { which = "the leftmost" }
  if place == rivals.size - 1 { which = "the rightmost" }
  var lying = if toward == "ahead" { toward } else { "on your {toward}" }
  if not also_ahead.is_empty() { lying = "ahead or on your {toward}" }
  Advice { turn, branch: "Of the {rivals.size} ways {lying}, take {which}." }
}

fn heading(bearing: Int) -> Text {
  points = "north northeast east southeast south southwest west northwest".words().list()
  nearest = List.filled_by(8, i => swing(bearing, i * 45).abs()).find_min_by(degrees => degrees)
  "{points[nearest else panic("there are eight")]} ({bearing}°)"
}

pub fn km(meters: Int) -> Text { (F64(meters) / 1000.0).to_fixed(3) }

fn distance(meters: Int) -> Text {
  if meters < 1000 { "{meters} m" } else { "{F64(meters) / 1000.0} km" }
}

pub fn totals(hops: [Hop]) -> Text {
  (meters, up, down) = (hops.sum(h => h.meters), hops.sum(h => h.up), hops.sum(h => h.down))
  var parts: List<Text> = [distance(meters)]
  if up > 0 { parts.push("up {up} m") }
  if down > 0 { parts.push("down {down} m") }
  parts.join(", ")
}

// A hop, with what the walker finds at the junction where it begins.
data Stage {
  hop: Hop,
  advice: Advice,
  has_come_in: Bool,
  came_on: Text,  // The name of the way that they came in on, if it has one.
  exit_count: Int,
  is_new_way: Bool,
  is_new_path: Bool,
  toward: Text,         // The direction that they go in.
  choices: List<Text>,  // The direction of each way out.
}

fn name_of(sketch: Sketch, id: Int) -> Text {
  if sketch.spots[id].name == "" { "the junction" } else { sketch.spots[id].name }
}

// `mark` is the distance walked so far, and `gap` is as wide as that, for a line with no mark.
fn opening(sketch: Sketch, stage: Stage, is_first: Bool, mark: Str, gap: Str) -> Text {
  (hop, turn) = (stage.hop, stage.advice.turn)
  name = name_of(sketch, hop.from)
  var link = if stage.is_new_way { "onto" } else { "to stay on" }
  if turn == "turn back" { link = "along" }
  if is_first { link = "on" }
  way = if hop.way == "" { "" } else { " {link} {hop.way}" }

  var text = "{mark}  At {name}, {turn}{way}.\n"
  if is_first {
    text = "{mark}  Leave {name} heading {heading(hop.leaving)}{way}.\n"
    if stage.has_come_in and stage.advice != nothing_to_say {
      text.add("{gap}  From the way you came in, {turn}.\n")
    }
  }

  if stage.advice.branch != "" { text.add("{gap}  {stage.advice.branch}\n") }
  if stage.is_new_path {
    path = if hop.path == "" { "the main path again" } else { "the alternative \"{hop.path}\"" }
    text.add("{gap}  This is {path}.\n")
  }

  text
}

// `onward` is the rest of a day, from the junction in question.
fn is_folded(onward: [Stage]) -> Bool {
  here = onward[0]
  if here.advice != nothing_to_say or here.is_new_path { return false }
  turn = onward.find_where(stage => stage.toward != "ahead") else return true
  side = onward[turn].toward
  side == "back" or not here.choices.has(side) or onward[..turn].sum(each => each.hop.meters) > 100
}

fn card(sketch: Sketch, day: [Stage], is_brief: Bool) -> Text {
  hops = day.map(stage => stage.hop)
  (start, end) = (name_of(sketch, hops[0].from), name_of(sketch, hops[hops.size - 1].to))
  width = km(hops.sum(hop => hop.meters)).size + 2
  gap = " ".repeat(width)
  var text = "{start} to {end}\n{totals(hops)}\n\n{"km".pad_start(width)}\n", walked = 0
  for index, stage in day {
    (hop, spot, mark) = (stage.hop, sketch.spots[stage.hop.from], km(walked).pad_start(width))
    onward = stage.is_new_way and hop.way != ""
    could_stray = stage.came_on != "" and stage.is_new_way and stage.exit_count > 2
    must_leave = could_stray and hop.way == ""
    if index == 0 or not is_folded(day[index..]) {
      var end_of_step = index + 1
      while end_of_step < day.size and is_folded(day[end_of_step..]) { end_of_step += 1 }
      text.add(opening(sketch, stage, index == 0, mark, gap))
      if not is_brief {
        text.add("{gap}  Walk {totals(hops[index..end_of_step])}.\n")
      }
    } else if is_brief and not could_stray {
      // A short card has only the small print that rule 3 asks for.
    } else if spot.is_place {
      var rest = if onward { " and continue on {hop.way}" } else { "" }
      if must_leave { rest = ", leave {stage.came_on} and continue straight" }
      text.add("{mark}    Pass through {spot.name}{rest}.\n")
    } else if onward {
      text.add("{mark}    Continue on {hop.way}.\n")
    } else if must_leave {
      text.add("{mark}    Leave {stage.came_on} and continue straight.\n")
    }

    for sight in in_order(hop.sights) {
      if is_brief { continue }
      side = if sight.side == "here" { "" } else { " on your {sight.side}" }
      text.add("{km(walked + sight.at).pad_start(width)}    Pass {sight.name}{side}.\n")
    }

    walked += hop.meters
  }

  "{text}{km(walked).pad_start(width)}  Arrive at {end}.\n"
}

// Tries every way to join the gaps into days, with a night before each gap that `fixed` lists.
// Returns the meters of each day in the best, or none if no way fits.
pub fn best_days(gaps: [Int], limit: Int, fixed: [Int]) -> List<Int>? {
  var plans: List<List<Int>> = [[gaps[0]]]
  for at in 1..gaps.size {
    rested = plans.map(days => days + [gaps[at]])
    for edit days in plans { days[days.size - 1] += gaps[at] }
    if fixed.has(at) { plans.clear() }
    plans.append(rested)
    plans.retain(days => days.all(meters => meters <= limit))
  }

  plans
    .filter(days => days[0] <= limit)
    .sorted_by(
      days => (days.size, days.sum(meters => meters * meters), days.map(meters => -meters))
    )
    .first()
}

// The refusal has these words in it.
pub data Refused { words: Text }

const overlap = Refused { words: "can't both be chosen" }
const missed_place = Refused { words: "isn't on your route" }
const back_to_front = Refused { words: "--reverse" }
const outside = Refused { words: "is outside your section" }

// The hops are those of the whole route, in walking order.
fn section_of(sketch: Sketch, hops: [Hop], wish: Wish) -> List<Hop> {
  names = visits(sketch, hops)
  var start = 0, end = hops.size
  if wish.from is some(from) { start = names.find(from) else fail missed_place }
  if wish.to is some(to) {
    end = names.find_last_where(name => name == to) else fail missed_place
  }

  if not wish.stops.all(stop => names.has(stop)) { fail missed_place }
  if end <= start { fail back_to_front }
  copy hops[start..end]
}

// Returns how far the walker has come at the end of each day.
fn nights_of(sketch: Sketch, hops: [Hop], wish: Wish) -> List<Int> {
  names = visits(sketch, hops)
  marks = List.filled_by(names.size, at => hops[..at].sum(hop => hop.meters))
  var stops: List<Int> = [0, hops.size]
  for stop in wish.stops { stops.push(names.find(stop) else fail outside) }
  limit = wish.max_day else return stops.map(at => marks[at])

  beds = sketch.spots.filter(spot => spot.has_beds).map(spot => spot.name)
  halts = List.filled_by(names.size, at => at).filter(at => stops.has(at) or beds.has(names[at]))
  gaps = List.filled_by(halts.size - 1, i => marks[halts[i + 1]] - marks[halts[i]])
  days = best_days(gaps, limit, stops.filter_map(at => halts.find(at))) else {
    i = gaps.find_where(gap => gaps.all(other => other <= gap)) else panic("one is the longest")
    ends = "{names[halts[i]]} and {names[halts[i + 1]]}"
    fail Refused { words: "no beds in the {distance(gaps[i])} between {ends}" }
  }

  List.filled_by(days.size, day => days[..day + 1].sum())
}

pub fn cards(sketch: Sketch, wish: Wish) -> Text {
  out = walk_out(sketch, wish.via) else fail overlap
  hops = section_of(sketch, if wish.is_reversed { backward(out) } else { out }, wish)
  if not wish.via.all(name => hops.any(hop => hop.path == name)) { fail outside }
  exits = sketch.exits()

  nights = nights_of(sketch, hops, wish)
  var days: List<List<Stage>> = [[]], walked = 0
  for index, hop in hops {
    before = hops.get(index - 1)
    arriving = before?.arriving else hop.leaving
    days[days.size - 1].push(Stage {
      hop,
      advice: advice(exits[hop.from], before?.arriving, hop.leaving),
      has_come_in: before is not none,
      came_on: before?.way else "",
      exit_count: exits[hop.from].size,
      is_new_way: hop.way != (before?.way else ""),
      is_new_path: hop.path != (before?.path else ""),
      toward: direction(swing(arriving, hop.leaving)),
      choices: exits[hop.from].map(exit => direction(swing(arriving, exit))),
    })

    walked += hop.meters
    if nights.has(walked) and index < hops.size - 1 { days.push([]) }
  }

  var text = "T\n", paths = hops.map(hop => hop.path).filter(path => path != "")
  paths.dedup()
  if not paths.is_empty() { text.add("Via {paths.join("; ")}\n") }
  if days.size > 1 { text.add("{days.size} days, {totals(hops)}\n") }
  for index, day in days {
    title = if days.size > 1 { "Day {index + 1} of {days.size}: " } else { "" }
    text.add("\n{title}{card(sketch, day, wish.is_brief)}")
  }

  text
}

// An end of a detour, with the bearing that a walker sets off along it on.
data End { detour: Text, spot: Int, bearing: Int }

// Returns what check has to say at each "from" and "to" line, in the file's order.
pub fn shared_ends(sketch: Sketch) -> List<Text?> {
  var ends = List<End>()
  for detour in sketch.detours {
    for hop in [detour.hops[0], backward(detour.hops)[0]] {
      ends.push(End { detour: detour.name, spot: hop.from, bearing: hop.leaving })
    }
  }

  List.filled_by(ends.size, index => {
    (own, earlier) = (ends[index], ends[..index / 2 * 2])
    first = try earlier.first_where(end => end.spot == own.spot and end.bearing == own.bearing)
    both = "\"{first.detour}\" and \"{own.detour}\""
    some("{both} leave {name_of(sketch, own.spot)} on the same bearing; mark where they part")
  })
}
