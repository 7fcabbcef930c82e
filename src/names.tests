import random { Rng }
import server/scenarios { run_command }
import ./main { expect_output, with_trail }
import ./reader
import ./sketches
import ./warnings

// One of the ways to write "Peña d'Orvilla": its accent, its apostrophe and its soft hyphens.
type Spelling = List<Text>

fn some_spelling(edit rng: Rng) -> Spelling {
  [
    sketches.pick<Text>(edit rng, ["Peña", "Pena", "Péna"]),
    sketches.pick<Text>(edit rng, ["'", "’", "‘"]),
    sketches.pick<Text>(edit rng, ["Orvilla", "Or\u{ad}villa", "Or\u{ad}vi\u{ad}lla\u{ad}"]),
  ]
}

fn written(spelling: Spelling) -> Text { "{spelling[0]} d{spelling[1]}{spelling[2]}" }

const respects = [0, 1, 2]

fn some_spellings(edit rng: Rng) -> List<Spelling> {
  Set.of(List.filled_by(rng.between(1, 4), _ => some_spelling(edit rng))).keys()
}

test "only what tells the names apart has to be typed, and a name is never guessed" (seed: u64) {
  var rng = random.new(seed)
  for _ in 0..20 {
    (known, typed) = (some_spellings(edit rng), some_spelling(edit rng))
    found = Index(known.map(each => written(each))).find(written(typed).upper_ascii())

    telling = respects.filter(i => known.any(each => each[i] != known[0][i]))
    if known.find_where(each => telling.all(i => each[i] == typed[i])) is some(meant) {
      expect found == meant
    }

    // Something that was typed speaks for the name that's found, against each of the others.
    position = found else continue
    for other in known.filter(each => each != known[position]) {
      expect respects.any(i => known[position][i] == typed[i] and other[i] != typed[i])
    }
  }
}

test "from and to find a junction as a walker would, but need its accents" (seed: u64) {
  var rng = random.new(seed)
  (known, typed) = (some_spellings(edit rng), some_spelling(edit rng))
  main = known.map(each => "place {written(each)}\nwalk 9 m, bearing 0\n").join("")
  trip = "from {written(typed)}\nwalk 9 m, bearing 90\nto {written(typed)}"
  text = "trail T\n{main}place End\nalternative X\n{trip}\nalternative Y\n{trip}"

  fitting = known.map(each => if each[0] == typed[0] { written(each) } else { "" })
  meant = Index(fitting).find(written(typed))
  trail = reader.read(text) catch e {
    expect meant is none and e.message.ends_with("isn't on the main path")
    expect known.count(each => each[0] == typed[0]) != 1
    return
  }

  id = trail.alternatives[0].start
  expect meant == id and trail.alternatives[0].end == id
  found = warnings.find(text)
  expect found.count(each => each.message.contains("leave {written(known[id])} on")) == 2
}

const galicia = """
  trail Into Galicia
  place Villa\u{ad}franca
    walk 28000 m, bearing 290
  place O’Cebreiro
    walk 21000 m, bearing 290
  place Triacastela
  """

test "a name that was pasted in can be typed, and is printed as it's written" with scenarios {
  with_trail(galicia, () => {
    expect_output(
      `cards t --from Villafranca --stop "O'Cebreiro"`,
      """
        Into Galicia
        2 days, 49 km

        Day 1 of 2: Villa\u{ad}franca to O’Cebreiro
        28 km

              km
           0.000  Leave Villa\u{ad}franca heading west (290°).
                  Walk 28 km.
          28.000  Arrive at O’Cebreiro.

        Day 2 of 2: O’Cebreiro to Triacastela
        21 km

              km
           0.000  Leave O’Cebreiro heading west (290°).
                  Walk 21 km.
          21.000  Arrive at Triacastela.
        """,
    )
  })
}

test "it can be typed after from and to as well, and as an alternative's name" with scenarios {
  rest = "from Villafranca\nwalk 9 m, bearing 0 to 0\nto O'Cebreiro"
  with_trail("{galicia}\nalternative L‘Alto\n{rest}\nalternative Low\n{rest}", () => {
    expect run_command(`cards t --via "l'alto" --to "O‘Cebreiro"`).stdout
      .contains("Via L‘Alto\n\nVilla\u{ad}franca to O’Cebreiro\n9 m\n")
    expect run_command("check t").stdout.contains(`"L‘Alto" and "Low" leave O’Cebreiro on the same`)
  })
}

test "among names that are alike, the one that's typed most nearly is found" with scenarios {
  text = """
    trail Names alike
    place Larrasoaña
      walk 100 m, bearing 0
    place L'Alto
      walk 200 m, bearing 0
    place L’Alto
      walk 400 m, bearing 0
    place A Pena
      walk 800 m, bearing 0
    place A Peña
    """
  with_trail(text, () => {
    expect_output(
      "cards t --from LARRASOANA --stop l’alto --to 'a pena'",
      """
        Names alike
        2 days, 700 m

        Day 1 of 2: Larrasoaña to L’Alto
        300 m

             km
          0.000  Leave Larrasoaña heading north (0°).
                 Walk 300 m.
          0.100    Pass through L'Alto.
          0.300  Arrive at L’Alto.

        Day 2 of 2: L’Alto to A Pena
        400 m

             km
          0.000  Leave L’Alto heading north (0°).
                 Walk 400 m.
          0.400  Arrive at A Pena.
        """,
    )
  })
}
