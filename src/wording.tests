test "every name that's printed is searched for each one-way word" {
  word = each(
    "left right up down uphill downhill climb ascent descent Izquierda DERECHA subida bajada".words()
      .list()
  )
  start = each("place", "junction", "alternative", "walk 5 m, bearing 0, on", "landmark 5 m, here,")
  expect warnings("# left\n\n{start} the {word} one") == [
    Warning {
      line_number: 3,
      message: "\"{word}\" in \"the {word} one\" won't change on the walk home",
    },
  ]
}

test "the words that are mirrored on the walk home get no warning" {
  expect warnings("walk 5 m, bearing 0, up 1 m, down 1 m\nlandmark 1 m, left, a well").is_empty()
}

test "the title is printed on the walk home, so it's searched too" {
  expect warnings("trail Subida a O Cebreiro").map(warning => warning.line_number) == [1]
}
