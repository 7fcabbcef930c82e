import random
import ./model
import ./reader
import ./sketches

test "list names just the alternatives that can't be walked together" (seed: u64) {
  var rng = random.new(seed)
  sketch = sketches.generate(edit rng, main_legs: 8, detours: 6)
  listed = write(reader.read(sketch.file()))
  names = sketch.detours.map(detour => detour.name)
  for name in names {
    (_, some(rest)) = listed.cut_text("Alternative \"{name}\"") else panic("{name} isn't listed")
    (_, clashes) = rest.cut_text("\n\n").0.cut_text("Can't be chosen with ")
    expect (clashes else "").replace(";", "").words().map(word => "{word}").sorted()
      == names.filter(other => model.walk_out(sketch, [name, other]) is none)
  }
}

test "list gives each place's distance, and each path's totals on the walk out" (seed: u64) {
  var rng = random.new(seed)
  sketch = sketches.generate(edit rng, main_legs: 8, detours: 3)
  listed = write(reader.read(sketch.file()))
  expect listed.contains("Main path: {model.totals(sketch.main)}\n")
  for id, spot in sketch.spots[..sketch.main.size + 1] {
    mark = model.km(sketch.main[..id].sum(hop => hop.meters))
    beds = if spot.has_beds { " (beds)" } else { "" }
    expect spot.name.is_empty() or listed.contains(" {mark}  {spot.name}{beds}\n")
  }

  for detour in sketch.detours {
    hops = if detour.from <= detour.to { detour.hops } else { model.backward(detour.hops) }
    expect listed.contains("Alternative \"{detour.name}\": {model.totals(hops)}\n")
  }
}
