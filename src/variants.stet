// Finds the variant of the trail that a walker chose.
import ./alternatives { Alternative }
import ./choices { are_known, chosen_by, chosen_positions, find_alternatives, is_chosen }
import ./refusals
import ./route { Leg, leads }
import ./trail { Trail }

// The whole trail from its start to its end, by the chosen alternatives.
pub data Variant { chosen: List<Alternative>, legs: List<Leg> }

// Refuses a name that's unknown, and then two alternatives that overlap.
pub fn find(trail: Trail, via: [Text]) -> Variant {
  claim succeeds == (are_known(trail, via) and not has_overlap(trail, via))
  claim if succeeds {
    result.chosen == chosen_by(trail, via) and result.legs == walk_out(trail, via)
  }

  claim if succeeds { leads(result.legs, 0, trail.main.size) }
  claim if succeeds { walks_each(result.legs, result.chosen) }

  chosen = find_alternatives(trail, via)

  // Splicing needs them in rank order, and fails just if two of them overlap.
  proof choosing_keeps_order_and_overlaps(trail, via)
  legs = alternatives.splice(trail.main, chosen) catch e { fail refusals.overlap(trail, e) }

  // An alternative's first leg bears its name.
  prove every each in chosen { legs.has(each.legs[0]) }
  Variant { chosen, legs }
}

// The chosen route, from the start of the trail to its end.
pub spec fn walk_out(trail: Trail, via: [Text]) -> [Leg] {
  alternatives.spliced(trail.main, chosen_by(trail, via), trail.main.size)
}

pub spec fn has_overlap(trail: Trail, via: [Text]) -> Bool {
  any i, a in trail.alternatives, j, b in trail.alternatives {
    i != j and is_chosen(trail, via, i) and is_chosen(trail, via, j) and alternatives.overlap(a, b)
  }
}

pub spec fn walks_each(legs: [Leg], chosen: [Alternative]) -> Bool {
  every each in chosen {
    any leg in legs { leg.alternative == each.name }
  }
}

proof fn choosing_keeps_order_and_overlaps(trail: Trail, via: [Text]) {
  spec chosen = chosen_by(trail, via)

  claim every each in chosen { each.end <= trail.main.size }
  claim every i in 1..chosen.size { chosen[i - 1].rank() <= chosen[i].rank() }
  claim has_overlap(trail, via)
    == any j in 0..chosen.size, i in 0..j { alternatives.overlap(chosen[i], chosen[j]) }

  spec positions = chosen_positions(trail, via)
  spec all = trail.alternatives
  prove every j in 0..all.size, i in 0..j { all[i].rank() <= all[j].rank() }
  prove if has_overlap(trail, via) {
    any j in 0..chosen.size, i in 0..j {
      alternatives.overlap(all[positions[i]], all[positions[j]])
    }
  }
}
