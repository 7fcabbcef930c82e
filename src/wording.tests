import random
import ./cards
import ./itinerary { Choices }
import ./reader
import ./sketches

fn warnings_in(text: Str) -> List<Warning> { warnings(statements.parse_lines(text)) }

test "every name that's printed is searched for each one-way word" {
  word = each(
    "left right up down uphill downhill climb ascent descent Izquierda DERECHA subida bajada".words()
      .list()
  )
  start = each(
    "trail",
    "place",
    "junction",
    "alternative",
    "walk 5 m, bearing 0, on",
    "landmark 5 m, here,",
  )
  expect warnings_in("# left\n\n{start} the {word} one") == [
    Warning {
      line_number: 3,
      message: "\"{word}\" in \"the {word} one\" won't change on the walk home",
    },
  ]
}

test "the words that are mirrored on the walk home get no warning" {
  expect warnings_in("walk 5 m, bearing 0, up 1 m, down 1 m\nlandmark 1 m, left, a well").is_empty()
}

test "the title is printed on the walk home, so it's searched too" {
  expect warnings_in("trail Subida a O Cebreiro").map(warning => warning.line_number) == [1]
}

test "no one-way word gets from a file to the cards for the walk home unwarned" (seed: u64) {
  var rng = random.new(seed)
  lines = sketches.generate(edit rng, main_legs: 3, detours: 1).file().lines().map(line => "{line}")
  for at in 0..lines.size {
    var changed = copy lines
    changed[at].add(" uphill")
    text = changed.join("\n")
    trail = reader.read(text) catch _ { continue }  // The line doesn't end in a name of its own.
    via = if rng.chance(0.5) { trail.alternatives.map(each => each.name) } else { [] }
    home = cards.write(trail, itinerary.plan(trail, Choices { via, is_reversed: true }))
    if home.contains("uphill") {
      expect warnings_in(text).map(each => each.line_number) == [at + 1]
    }
  }
}

test "any word that the cards use for a side gets a warning in a name" (seed: u64) {
  var rng = random.new(seed)
  trail = reader.read(sketches.generate(edit rng, main_legs: 8, detours: 2).file())
  printed = cards.write(trail, itinerary.plan(trail, Choices {}))
  for word in printed.split_in(ascii_set(" ,.\n")) {
    if word.contains("left") or word.contains("right") {
      expect warnings_in("junction the {word} gate").size == 1
    }
  }
}
