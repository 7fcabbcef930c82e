import random
import server/scenarios
import ./main { expect_output, with_trail }
import ./model
import ./reader
import ./samples { long_way, sea, valley }
import ./sketches

test "list names just the alternatives that can't be walked together" (seed: u64) {
  var rng = random.new(seed)
  sketch = sketches.generate(edit rng, main_legs: 8, detours: 6)
  listed = write(reader.read(sketch.file()))
  names = sketch.detours.map(detour => detour.name)
  for name in names {
    (_, some(rest)) = listed.cut_text("Alternative \"{name}\"") else panic("{name} isn't listed")
    (_, clashes) = rest.cut_text("\n\n").0.cut_text("Can't be chosen with ")
    expect (clashes else "").replace(";", "").words().map(word => "{word}").sorted()
      == names.filter(other => model.walk_out(sketch, [name, other]) is none)
  }
}

test "list gives each place's distance, and each path's totals on the walk out" (seed: u64) {
  var rng = random.new(seed)
  sketch = sketches.generate(edit rng, main_legs: 8, detours: 3)
  listed = write(reader.read(sketch.file()))
  expect listed.contains("Main path: {model.totals(sketch.main)}\n")
  for id, spot in sketch.spots[..sketch.main.size + 1] {
    mark = model.km(sketch.main[..id].sum(hop => hop.meters))
    beds = if spot.has_beds { " (beds)" } else { "" }
    expect spot.name.is_empty() or listed.contains(" {mark}  {spot.name}{beds}\n")
  }

  for detour in sketch.detours {
    hops = if detour.from <= detour.to { detour.hops } else { model.backward(detour.hops) }
    expect listed.contains("Alternative \"{detour.name}\": {model.totals(hops)}\n")
  }
}

test "list shows what there is to choose from" with scenarios {
  with_trail(valley, () => {
    expect_output(
      "list t",
      """
        Along the valley

        Main path: 3 km
          0.000  Aldea
          1.000  Barrio
          2.000  Castro
          3.000  Dehesa

        Alternative "Ridge": 2.5 km, up 300 m, down 300 m
          Replaces the 2 km from Aldea to Castro
          Passes Alto
          Can't be chosen with Chapel; Río

        Alternative "Chapel": 300 m
          A side trip from Barrio
          Passes the chapel
          Can't be chosen with Ridge

        Alternative "Río": 2.1 km
          Replaces the 2 km from Barrio to Dehesa
          Can't be chosen with Ridge; Meadow

        Alternative "Meadow": 1.2 km
          Replaces the 1 km from Castro to Dehesa
          Can't be chosen with Río
        """,
    )
  })
}

test "list says where there are beds" with scenarios {
  with_trail(long_way, () => {
    expect_output(
      "list t",
      """
        The long way

        Main path: 32 km, up 330 m, down 200 m
           0.000  Aldea
           6.000  Borda (beds)
          11.000  the cross
          14.000  Castro (beds)
          23.500  Dehesa (beds)
          26.000  Ermida (beds)
          32.000  Fonte

        Alternative "By the river": 9 km, up 170 m, down 20 m
          Replaces the 8 km from Borda to Castro
          Passes Molino (beds)

        Alternative "Hermitage": 4 km, up 80 m, down 80 m
          A side trip from Castro
          Passes San Roque
        """,
    )
  })
}

test "list has the alternatives in the trail's order and direction" with scenarios {
  with_trail(sea, () => {
    expect_output(
      "list t",
      """
        Three ways to the sea

        Main path: 6 km, up 40 m, down 60 m
          0.000  Aldea
          2.000  Borda (beds)
          3.500  Castro
          6.000  Dorna

        Alternative "Ridge": 4.2 km, up 300 m, down 260 m
          Replaces the 3.5 km from Aldea to Castro
          Passes Alto (beds)
          Can't be chosen with Marsh

        Alternative "Marsh": 4.3 km, up 10 m, down 70 m
          Replaces the 4 km from Borda to Dorna
          Can't be chosen with Ridge; Spring

        Alternative "Spring": 500 m, up 15 m, down 15 m
          A side trip from Castro
          Passes the spring
          Can't be chosen with Marsh
        """,
    )
  })
}
