// Chooses among the halts along a walk, so that it takes the fewest days, and the most even ones.

// Somewhere that a day can begin or end.
pub data Halt {
  at: Size,        // How many legs come before it.
  mark: Int,       // How many meters do.
  is_fixed: Bool,  // It's an end or one of the walker's own stops, so no day goes past it.
}

// The best way from a halt to the last one.
data Onward {
  next: Size,  // The halt where its first day ends.
  days: Size,
  // The sum of the squares of its days' meters, which is at most the total's square.
  squares: i128,
}

pub spec fn are_in_order(halts: [Halt]) -> Bool {
  halts.size >= 2 and every j in 0..halts.size, i in 0..j {
    halts[i].at < halts[j].at and halts[i].mark <= halts[j].mark
  }
}

pub spec fn gap(halts: [Halt], from: Int) -> Int {
  if 0 <= from < halts.size - 1 { halts[from + 1].mark - halts[from].mark } else { 0 }
}

pub spec fn is_day(halts: [Halt], from: Int, to: Int, limit: Int) -> Bool {
  0 <= from < to < halts.size
    and halts[to].mark - halts[from].mark <= limit
    and every k in from + 1..to { not halts[k].is_fixed }
}

// Says whether the chosen halts lead from the first one to `end`, a day at a time.
pub spec fn reaches(chosen: [Int], halts: [Halt], end: Int, limit: Int) -> Bool {
  chosen.size >= 1
    and chosen[0] == 0
    and chosen[chosen.size - 1] == end
    and (every each in chosen { 0 <= each < halts.size })
    and every d in 1..chosen.size { is_day(halts, chosen[d - 1], chosen[d], limit) }
}

pub spec fn marks_of(chosen: [Int], halts: [Halt]) -> [Int] {
  chosen.map(each => halts.get(each)?.mark else 0)
}

spec fn square(n: Int) -> Int {
  opaque
  n * n
}

// Adds up the squares of the days' meters, given the marks where the days begin and end.
spec fn squares(marks: [Int]) -> Int {
  last = marks.size - 1
  if last < 1 {
    0
  } else {
    squares(marks[..last]) + square(marks[last] - marks[last - 1])
  }
}

// Says whether a plan has fewer days than the other, or as many and is at least as even.
pub spec fn is_no_worse(marks: [Int], other: [Int]) -> Bool {
  marks.size < other.size or (marks.size == other.size and squares(marks) <= squares(other))
}

pub proof fn no_gap_is_over_the_limit(chosen: [Int], halts: [Halt], end: Int, limit: Int) {
  require are_in_order(halts), reaches(chosen, halts, end, limit)

  claim every from in 0..end { gap(halts, from) <= limit }

  last = chosen.size - 1
  if last > 0 {
    no_gap_is_over_the_limit(chosen[..last], halts, chosen[last - 1], limit)
  }
}

pub proof fn no_fixed_halt_is_passed(chosen: [Int], halts: [Halt], end: Int, limit: Int) {
  require reaches(chosen, halts, end, limit)

  claim every j in 0..chosen.size, i in 0..j { chosen[i] < chosen[j] }
  claim every k in 0..end {
    if halts[k].is_fixed { chosen.has(k) }
  }

  last = chosen.size - 1
  if last > 0 {
    no_fixed_halt_is_passed(chosen[..last], halts, chosen[last - 1], limit)
  }
}

// Returns the position of the halt that's farthest from the next, and the first if they tie.
pub fn longest_gap(halts: [Halt]) -> Size {
  proved require halts.size >= 2

  claim result < halts.size - 1
  claim every from in 0..halts.size - 1 { gap(halts, from) <= gap(halts, result) }
  claim every from in 0..result { gap(halts, from) < gap(halts, result) }

  var longest = 0
  for from in 1..halts.size - 1 {
    if halts[from + 1].mark - halts[from].mark > halts[longest + 1].mark - halts[longest].mark {
      longest = from
    }
  }

  longest
}

// Returns the positions of the halts where the days begin and end, from the first to the last.
pub fn choose(halts: [Halt], limit: Int) -> List<Int> {
  proved require are_in_order(halts)
  proved require every from in 0..halts.size - 1 { gap(halts, from) <= limit }

  claim reaches(result, halts, halts.size - 1, limit)
  claim every other: List<Int> {
    if reaches(other, halts, halts.size - 1, limit) {
      is_no_worse(marks_of(result, halts), marks_of(other, halts))
    }
  }

  last = halts.size - 1
  var best = List.filled(halts.size, Onward { next: last, days: 0, squares: 0 })
  for from in reverse 0..last {
    // No days are left at the last halt, and each plan is built on that.
    invariant best.size == halts.size and best[last].days == 0 and best[last].squares == 0
    invariant every k in from..last { is_best(best[k], halts, best, k, limit) }

    best[from] = best_from(halts, best, from, limit)
  }

  var chosen: List<Int> = [0], reached = 0
  while reached < last {
    invariant reaches(chosen, halts, reached, limit)
    invariant best[0].days == chosen.size - 1 + best[reached].days
    invariant best[0].squares == squares(marks_of(chosen, halts)) + best[reached].squares

    reached = best[reached].next
    chosen.push(reached)

    // The squares so far grow by as much as the best way onward loses.
    proof last_day_adds_its_square(chosen, halts)
  }

  prove every other: List<Int> {
    if reaches(other, halts, last, limit) {
      is_no_worse(marks_of(chosen, halts), marks_of(other, halts))
    }
  } by {
    no_start_beats_the_best(other, halts, best, last, limit)
  }

  chosen
}

// `best` has to be filled in for the halts after `from`.
fn best_from(halts: [Halt], best: [Onward], from: Size, limit: Int) -> Onward {
  proved require are_in_order(halts) and best.size == halts.size
  proved require from < halts.size - 1 and gap(halts, from) <= limit

  claim is_best(result, halts, best, from, limit)

  var found = by_way_of(halts, best, from, from + 1)
  for next in from + 2..halts.size {
    // What's been found is always a real way onward.
    invariant is_way(found, halts, best, from, limit)

    // No earlier end for the first day does better.
    invariant every to in from + 1..next { is_no_worse_than(found, halts, best, from, to) }

    if halts[next - 1].is_fixed or halts[next].mark - halts[from].mark > limit { break }
    option = by_way_of(halts, best, from, next)

    // A tie goes to the later halt, which makes the first day longer.
    if (option.days, option.squares) <= (found.days, found.squares) { found = option }
  }

  found
}

fn by_way_of(halts: [Halt], best: [Onward], from: Size, next: Size) -> Onward {
  meters = i128(halts[next].mark - halts[from].mark)
  Onward { next, days: best[next].days + 1, squares: best[next].squares + meters * meters }
}

// The rest is the proof that no plan is better.

// Says whether `way` has a day's walk from `from`, and then goes on by the best way from there.
spec fn is_way(way: Onward, halts: [Halt], best: [Onward], from: Int, limit: Int) -> Bool {
  best.size == halts.size
    and is_day(halts, from, way.next, limit)
    and way.days == best[way.next].days + 1
    and way.squares == best[way.next].squares + square(halts[way.next].mark - halts[from].mark)
}

spec fn is_no_worse_than(way: Onward, halts: [Halt], best: [Onward], from: Int, to: Int) -> Bool {
  if not (0 <= from < to < halts.size and best.size == halts.size) { return false }
  way.days < best[to].days + 1
    or (way.days == best[to].days + 1
      and way.squares <= best[to].squares + square(halts[to].mark - halts[from].mark))
}

spec fn is_best(way: Onward, halts: [Halt], best: [Onward], from: Int, limit: Int) -> Bool {
  is_way(way, halts, best, from, limit) and every to in from + 1..halts.size {
    if is_day(halts, from, to, limit) { is_no_worse_than(way, halts, best, from, to) }
  }
}

proof fn last_day_adds_its_square(chosen: [Int], halts: [Halt]) {
  require chosen.size >= 2, every each in chosen { 0 <= each < halts.size }

  spec last = chosen.size - 1

  claim squares(marks_of(chosen, halts))
    == squares(marks_of(chosen[..last], halts))
      + square(halts[chosen[last]].mark - halts[chosen[last - 1]].mark)
}

// However a walker gets to `end`, going on from there is no better than the best way from the
// start.
proof fn no_start_beats_the_best(
  other: [Int],
  halts: [Halt],
  best: [Onward],
  end: Int,
  limit: Int,
) {
  require best.size == halts.size, reaches(other, halts, end, limit)
  require every k in 0..halts.size - 1 { is_best(best[k], halts, best, k, limit) }

  claim best[0].days < other.size - 1 + best[end].days
    or (best[0].days == other.size - 1 + best[end].days
      and best[0].squares <= squares(marks_of(other, halts)) + best[end].squares)

  if other.size > 1 {
    spec before = other[other.size - 2]
    no_start_beats_the_best(other[..other.size - 1], halts, best, before, limit)
  }
}
