// The plan for the walk home mirrors the plan for the walk out.
part of itinerary

// Compares the two plans that a walker gets for one section, wherever they stop.
pub proof fn the_walk_home_mirrors_the_walk_out(trail: Trail, there: Choices, back: Choices) {
  require there.via == back.via, not there.is_reversed, back.is_reversed
  require there.from == back.to, there.to == back.from

  claim if plan(trail, there) returns out and plan(trail, back) returns home {
    route.retraces_all(legs_in(home.days), legs_in(out.days)) and mirrors(home.days, out.days)
  }

  if plan(trail, there) returns out and plan(trail, back) returns home {
    retracing_mirrors_the_moves(home.days, out.days, trail.junctions)
  }
}

// Says whether two walks are equally long, with climb for descent and left for right.
pub spec fn mirrors(home: [Day], out: [Day]) -> Bool {
  (back, there) = (moves_in(home), moves_in(out))
  legs_in(home).sum(leg => leg.meters) == legs_in(out).sum(leg => leg.meters)
    and legs_in(home).sum(leg => leg.climb) == legs_in(out).sum(leg => leg.descent)
    and legs_in(home).sum(leg => leg.descent) == legs_in(out).sum(leg => leg.climb)
    and back.size == there.size
    and every i in 1..there.size {
      there[i].turn is some(one)
        and back[there.size - i].turn is some(other)
        and compass.are_mirror_images(one, other)
    }
}

pub proof fn retracing_mirrors_the_moves(home: [Day], out: [Day], junctions: [Junction]) {
  require route.retraces_all(legs_in(home), legs_in(out))
  require moves.follows(moves_in(home), legs_in(home), junctions)
  require moves.follows(moves_in(out), legs_in(out), junctions)

  claim mirrors(home, out)

  route.retracing_swaps_the_totals(legs_in(home), legs_in(out))
  spec back = moves_in(home)
  spec there = moves_in(out)
  prove every i in 1..there.size {
    there[i].turn is some(one)
      and back[there.size - i].turn is some(other)
      and compass.are_mirror_images(one, other)
  } by {
    spec j = there.size - i
    prove route.retraces(legs_in(home)[j], legs_in(out)[i - 1])
    prove route.retraces(legs_in(home)[j - 1], legs_in(out)[i])
    compass.walking_back_mirrors_the_turn(there[i - 1].leg.arriving, there[i].leg.leaving)
  }
}
