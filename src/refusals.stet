// Tells the walker why they can't have what they asked for.
import ./alternatives { Overlap }
import ./nights { Stretch }
import ./route { JunctionId }
import ./trail { Trail }
import ./units

pub data Refusal { message: Text }

pub fn unknown_alternative(name: Str) -> Refusal {
  Refusal { message: "no alternative is named \"{name}\"" }
}

pub fn unknown_place(name: Str) -> Refusal { Refusal { message: "no place is named \"{name}\"" } }

pub fn overlap(trail: Trail, both: Overlap) -> Refusal {
  (first, second) = (both.first, both.second)
  start = trail.name_of(second.start)
  end = trail.name_of(min(first.end, second.end))
  reason = if second.start == second.end {
    "the first bypasses {start}, where the second begins"
  } else {
    "both replace the main path from {start} to {end}"
  }

  Refusal { message: "\"{first.name}\" and \"{second.name}\" can't both be chosen: {reason}" }
}

pub fn missed_place(trail: Trail, id: JunctionId) -> Refusal {
  reason = if id <= trail.main.size {
    "an alternative that you chose bypasses it"
  } else {
    holder = trail.alternatives.first_where(each => each.legs.any(leg => leg.to == id))
      else panic("a junction that's off the main path is on an alternative")
    "it's on the alternative \"{holder.name}\""
  }

  Refusal { message: "\"{trail.name_of(id)}\" isn't on your route: {reason}" }
}

pub fn empty_section(trail: Trail, from: JunctionId, to: JunctionId) -> Refusal {
  hint = "its ends are in walking order, which --reverse turns around"
  Refusal { message: "{section(trail, from, to)} doesn't end after it begins: {hint}" }
}

pub fn stop_outside(trail: Trail, stop: JunctionId, from: JunctionId, to: JunctionId) -> Refusal {
  Refusal { message: "the stop \"{trail.name_of(stop)}\" is outside {section(trail, from, to)}" }
}

pub fn alternative_outside(trail: Trail, name: Str, from: JunctionId, to: JunctionId) -> Refusal {
  Refusal { message: "the alternative \"{name}\" is outside {section(trail, from, to)}" }
}

fn section(trail: Trail, from: JunctionId, to: JunctionId) -> Text {
  "your section from \"{trail.name_of(from)}\" to \"{trail.name_of(to)}\""
}

pub fn lack_of_beds(trail: Trail, stretch: Stretch) -> Refusal {
  ends = "{trail.name_of(stretch.from)} and {trail.name_of(stretch.to)}"
  Refusal { message: "no beds in the {units.distance(stretch.meters)} between {ends}" }
}
