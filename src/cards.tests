// Compares the printed cards with a plain model, on generated trails. The model is written from the
// spec, and shares no code with the program.
import math { pi }
import ./itinerary { Choices, Refusal }
import ./reader

const main_legs = 5

type Position = Int where 0 <= it <= main_legs
type Tens = Int where 0 <= it < 36
type Amount = Int where 2 <= it <= 2000

data Survey { meters: Amount, up: Amount, down: Amount, leaving: Tens, arriving: Tens }
data Detour { from: Position, to: Position, surveys: [Survey; 2], is_chosen: Bool }
type Detours = List<Detour> where it.size <= 4

// A leg as it's walked. Its cairn is 1 m from the end that it was surveyed from, and on the left.
data Hop {
  from: Text,
  to: Text,
  meters: Int,
  up: Int,
  down: Int,
  leaving: Int,
  arriving: Int,
  is_as_surveyed: Bool = true,
}

// A detour is skewed by 5°, since a file is refused if one has the main path's own bearing.
fn Survey.hop(self, from: Str, to: Str, skew: Int) -> Hop {
  Hop {
    from,
    to,
    meters: @meters,
    up: @up,
    down: @down,
    leaving: @leaving * 10 + skew,
    arriving: @arriving * 10 + skew,
  }
}

fn Detour.hops(self, index: Int) -> List<Hop> {
  [@surveys[0].hop("M{@from}", "D{index}", 5), @surveys[1].hop("D{index}", "M{@to}", 5)]
}

fn backward(hops: [Hop]) -> List<Hop> {
  hops.reversed().map(hop => Hop {
    from: hop.to,
    to: hop.from,
    meters: hop.meters,
    up: hop.down,
    down: hop.up,
    leaving: hop.arriving + 180,
    arriving: hop.leaving + 180,
    is_as_surveyed: not hop.is_as_surveyed,
  })
}

fn Hop.lines(self) -> Text {
  walk = "walk {@meters} m, bearing {@leaving} to {@arriving}, up {@up} m, down {@down} m"
  "{walk}\nlandmark 1 m, left, a cairn\n"
}

fn trail_file(main: [Hop], detours: [Detour]) -> Text {
  var text = "trail T\nplace M0\n"
  for hop in main { text.add("{hop.lines()}place {hop.to}\n") }
  for index, detour in detours {
    hops = detour.hops(index)
    text.add("alternative A{index}\nfrom {hops[0].from}\n{hops[0].lines()}")
    text.add("place {hops[0].to}\n{hops[1].lines()}to {hops[1].to}\n")
  }

  text
}

// Walks along the main path, taking each chosen detour as it comes. Returns none if that misses
// one.
fn model_route(main: [Hop], detours: [Detour]) -> List<Hop>? {
  var hops = List<Hop>(), at = 0, taken = 0
  loop {
    for index, detour in detours {
      if detour.is_chosen and detour.from == at and detour.to == at {
        hops.append(detour.hops(index))
        taken += 1
      }
    }

    if at == main_legs { break }
    if detours.find_where(d => d.is_chosen and d.from != d.to and min(d.from, d.to) == at)
        is some(index) {
      detour = detours[index]
      hops.append(if detour.from == at { detour.hops(index) } else { backward(detour.hops(index)) })
      taken += 1
      at = max(detour.from, detour.to)
    } else {
      hops.push(main[at])
      at += 1
    }
  }

  if taken == detours.count(detour => detour.is_chosen) { hops } else { none }
}

fn model_turn(arriving: Int, leaving: Int) -> Text {
  radians = F64(leaving - arriving).to_radians()
  degrees = (radians.cos().acos() * 180.0 / pi).round()
  side = if radians.sin() > 0.0 { "right" } else { "left" }
  if degrees <= 20.0 { return "straight" }
  if degrees <= 60.0 { return "bear {side}" }
  if degrees <= 120.0 { return "turn {side}" }
  if degrees < 180.0 { "turn sharp {side}" } else { "turn back" }
}

// Lists all that the walker has to be told, in order.
fn model_facts(hops: [Hop], stops: [Text]) -> List<Text> {
  var facts = List<Text>(), day = List<Hop>()
  for index, hop in hops {
    mark = day.sum(each => each.meters)
    turn = if index == 0 { "straight" } else { model_turn(hops[index - 1].arriving, hop.leaving) }
    facts.push("{mark} {hop.from}")
    if turn != "straight" { facts.push(turn) }
    facts.push(
      if hop.is_as_surveyed {
        "{mark + 1} cairn left"
      } else {
        "{mark + hop.meters - 1} cairn right"
      }
    )
    day.push(hop)

    is_first_visit = not hops[..index + 1].any(each => each.from == hop.to)
    if index == hops.size - 1 or (stops.has(hop.to) and is_first_visit) {
      meters = day.sum(each => each.meters)
      facts.push("{meters} {hop.to}")
      facts.push("walked {meters} up {day.sum(each => each.up)} down {day.sum(each => each.down)}")
      day.clear()
    }
  }

  facts
}

fn number(word: Str, unit: Str) -> Int {
  value = word.to_float() else panic("{word} isn't a number")
  (if unit == "km" { value * 1000.0 } else { value }).round().to_int() else panic("it's too large")
}

// Reads the same facts off the cards. Each day's totals are added up from its steps.
fn printed_facts(cards: Str) -> List<Text> {
  var facts = List<Text>(), meters = 0, up = 0, down = 0
  for line in cards.lines() {
    plain = line.trim_suffix(".").replace(",", "")
    words = plain.words().list()
    match words[..] {
      [km, "Leave", name, ..] | [km, "At", name, ..] | [km, "Pass", "through", name] =>
        facts.push("{number(km, "km")} {name}")
      [km, "Pass", "a", "cairn", "on", "your", side] =>
        facts.push("{number(km, "km")} cairn {side}")
      ["Walk", length, unit, "up", climb, "m", "down", descent, "m"] => {
        meters += number(length, unit)
        up += number(climb, "m")
        down += number(descent, "m")
      }
      [km, "Arrive", "at", name] => {
        facts.push("{number(km, "km")} {name}")
        facts.push(
          "walked {replace(edit meters, 0)} up {replace(edit up, 0)} down {replace(edit down, 0)}"
        )
      }
      else => {}
    }

    if words.find_where(word => word is "bear" | "turn") is some(at) {
      facts.push(words[at..].join(" "))
    }
  }

  facts
}

test "the cards agree with a plain model, out and home" (
  surveys: [Survey; main_legs],
  detours: Detours,
  nights: List<u8>,
) {
  main = List.filled_by(main_legs, i => surveys[i].hop("M{i}", "M{i + 1}", 0))
  described = reader.read(trail_file(main, detours))
  var via = List<Text>()
  for index, detour in detours {
    if detour.is_chosen { via.push("A{index}") }
  }

  for is_reversed in [false, true] {
    out = model_route(main, detours) else {
      expect itinerary.plan(described, Choices { via, is_reversed }) fails Refusal { .. }
      continue
    }

    stops = nights.map(night => out[Int(night) % out.size].to)
    printed = write(described, itinerary.plan(described, Choices { via, stops, is_reversed }))
    expect printed_facts(printed)
      == model_facts(if is_reversed { backward(out) } else { out }, stops)
  }
}

const sample: [u8] = embed "../examples/navarra.trail"

type Damage = drop_line(u8) | repeat_line(u8, u8) | change_byte(u8, u8, Ascii)

test "a damaged file is either refused or can be walked" (
  damages: List<Damage>,
  is_reversed: Bool,
) {
  var lines = sample.split('\n').map(line => copy line)
  for damage in damages.first_items(3) {
    match damage {
      :drop_line(at) => _ = lines.remove(Int(at) % lines.size)
      :repeat_line(from, to) => lines.insert(Int(to) % lines.size, lines[Int(from) % lines.size])
      :change_byte(at, column, byte) => {
        edit line = lines[Int(at) % lines.size]
        if line.is_empty() { line.push(byte) } else { line[Int(column) % line.size] = byte }
      }
    }
  }

  described = reader.read(lines.join("\n").utf8_lossy()) catch _ { return }
  for alternative in described.alternatives {
    planned = itinerary.plan(described, Choices { via: [alternative.name], is_reversed })
    expect write(described, planned).contains("Arrive at")
  }
}
