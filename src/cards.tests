import random
import ./choices { Choices }
import ./itinerary
import ./model { Wish }
import ./reader
import ./refusals { Refusal }
import ./sketches { Sketch }

// Compares the whole output with the model's, out and home. Returns what was printed or refused.
fn expect_agreement(sketch: Sketch, wish: Wish) -> Text {
  described = reader.read(sketch.file())
  var seen = ""
  for each in [wish, wish.turned_around()] {
    choices = Choices {
      via: each.via,
      stops: each.stops,
      is_reversed: each.is_reversed,
      from: each.from,
      to: each.to,
      max_day: each.max_day,
    }

    printed = write(described, itinerary.plan(described, choices), each.is_brief) catch Refusal(e) {
      e.message
    }

    seen.add(printed)
    expected = model.cards(sketch, each) catch refused {
      expect printed.contains(refused.words)
      continue
    }

    expect printed == expected
  }

  seen
}

fn try_small_trail(seed: u64, is_brief: Bool = false) -> Text {
  var rng = random.new(seed)
  main_legs = rng.between(1, 8)
  sketch = sketches.generate(edit rng, main_legs, detours: 4)
  whole = model.some_wish(edit rng, sketch)
  section = model.some_section(edit rng, sketch, whole)
  var wishes: List<Wish> = [whole, section]
  for wish in [whole, section] { wishes.push(model.some_limit(edit rng, sketch, wish)) }
  wishes.map(wish => expect_agreement(sketch, Wish { ..wish, is_brief })).join("\n")
}

test "the cards agree with a plain model, out and home" (seed: u64) { _ = try_small_trail(seed) }

// This fails if a change to the generator leaves some wording untried.
test "the trails that are compared with the model bring up every kind of line" {
  seen = List.filled_by(1000, seed => try_small_trail(u64(seed))).join("\n")
  phrases = """
    At the junction,|At J|At P|continue straight|bear left|turn right|turn sharp left|turn back along
    keep left|keep right|ways ahead|ways on your left|ways on your right|the leftmost|the rightmost
    the middle one|take number|came in, keep|came in, continue straight|came in, turn back
    onto the lane|to stay on|Continue on|and continue on|Pass through|on your left.|on your right.
    Leave the lane and|, leave the lane and|ahead or on your left|ahead or on your right
    the main path again|This is the alternative|heading southwest|Via A|; A|3 days, |Day 2 of
    both replace|the first bypasses|that you chose bypasses it|it's on the alternative
    doesn't end after it begins|the stop "|the alternative "A0" is outside|no beds in the
    """
  expect phrases.split_in(ascii_set("|\n")).filter(phrase => not seen.contains(phrase)).is_empty()
}

test "the cards agree with the model where the junctions are close together" (
  seed: u64,
  is_brief: Bool,
) {
  var rng = random.new(seed)
  var sketch = sketches.generate(edit rng, main_legs: 60, detours: 4)
  sketch.shrink(edit rng)
  _ = expect_agreement(sketch, Wish { ..model.some_wish(edit rng, sketch), is_brief })
}

test "the short cards agree with the model too" (seed: u64) {
  _ = try_small_trail(seed, is_brief: true)
}

test "the short cards that are compared with the model bring up each line that rule 3 keeps" {
  seen = List.filled_by(300, seed => try_small_trail(u64(seed), is_brief: true)).join("\n")
  phrases = ["Continue on", "and continue on", "Leave the lane and", ", leave the lane and"]
  expect phrases.all(phrase => seen.contains(phrase))
  expect not seen.contains("Walk ") and not seen.contains("cairn")
}

test "a short card's lines are the full card's, in order, and it has all that isn't a detail" (
  seed: u64,
  is_reversed: Bool,
) {
  var rng = random.new(seed)
  sketch = sketches.generate(edit rng, main_legs: 30, detours: 2)
  wish = model.some_wish(edit rng, sketch)
  described = reader.read(sketch.file())
  choices = Choices { via: wish.via, stops: wish.stops, is_reversed }
  planned = itinerary.plan(described, choices) catch _ { return }
  (full, short) = (write(described, planned), write(described, planned, is_brief: true))

  kept = short.lines()
  var matched = 0
  for line in full.lines() {
    if kept.get(matched) == line {
      matched += 1
    } else {
      words = line.trim_start()
      expect words.starts_with("Walk ") or words.contains("    ")
    }
  }

  expect matched == kept.size
}

test "the cards for a very long trail agree with the model" {
  var rng = random.new(1)
  sketch = sketches.generate(edit rng, main_legs: 3000, detours: 20)
  via = sketch.detours.map(detour => detour.name)
  out = model.walk_out(sketch, via) else panic("with this seed, no two detours overlap")

  // The first day is a third of the trail, and the rest are short.
  passed = out[1000..].map(hop => sketch.spots[hop.to].name)
  stops = passed.filter(name => not name.is_empty() and rng.chance(0.2))
  expect expect_agreement(sketch, Wish { via, stops }).contains("Day 200 of")
}

const sample: [u8] = embed "../examples/navarra.trail"

type Damage = drop_line(u8) | repeat_line(u8, u8) | change_byte(u8, u8, Ascii)

test "a damaged file is either refused or can be walked" (
  damages: List<Damage>,
  is_reversed: Bool,
) {
  var lines = sample.split('\n').map(line => copy line)
  for damage in damages.first_items(3) {
    match damage {
      :drop_line(at) => _ = lines.remove(Int(at) % lines.size)
      :repeat_line(from, to) => lines.insert(Int(to) % lines.size, lines[Int(from) % lines.size])
      :change_byte(at, column, byte) => {
        edit line = lines[Int(at) % lines.size]
        if line.is_empty() { line.push(byte) } else { line[Int(column) % line.size] = byte }
      }
    }
  }

  described = reader.read(lines.join("\n").utf8_lossy()) catch _ { return }
  for alternative in described.alternatives {
    planned = itinerary.plan(described, Choices { via: [alternative.name], is_reversed })
    expect write(described, planned).contains("Arrive at")
  }
}
