// Chooses among the halts along a walk, so that it takes the fewest days, and the most even ones.

// Somewhere that a day can begin or end.
pub data Halt {
  at: Size,        // How many legs come before it.
  mark: Int,       // How many meters do.
  is_fixed: Bool,  // It's an end or one of the walker's own stops, so no day goes past it.
}

// The best way from a halt to the last one.
data Onward {
  next: Size,  // The halt where its first day ends.
  days: Size,
  // The sum of the squares of its days' meters, which is at most the total's square.
  squares: i128,
}

// Returns the position of the halt that's farthest from the next, and the first if they tie.
pub fn longest_gap(halts: [Halt]) -> Size {
  var longest = 0
  for from in 1..halts.size - 1 {
    if halts[from + 1].mark - halts[from].mark > halts[longest + 1].mark - halts[longest].mark {
      longest = from
    }
  }

  longest
}

// Returns the positions of the halts where the days begin and end, from the first to the last.
// Each halt has to be within the limit of the next.
pub fn choose(halts: [Halt], limit: Int) -> List<Int> {
  last = halts.size - 1
  var best = List.filled(halts.size, Onward { next: last, days: 0, squares: 0 })
  for from in reverse 0..last { best[from] = best_from(halts, best, from, limit) }

  var chosen: List<Int> = [0], reached = 0
  while reached < last {
    reached = best[reached].next
    chosen.push(reached)
  }

  chosen
}

// `best` has to be filled in for the halts after `from`.
fn best_from(halts: [Halt], best: [Onward], from: Size, limit: Int) -> Onward {
  var found = by_way_of(halts, best, from, from + 1)
  for next in from + 2..halts.size {
    if halts[next - 1].is_fixed or halts[next].mark - halts[from].mark > limit { break }
    option = by_way_of(halts, best, from, next)

    // A tie goes to the later halt, which makes the first day longer.
    if (option.days, option.squares) <= (found.days, found.squares) { found = option }
  }

  found
}

fn by_way_of(halts: [Halt], best: [Onward], from: Size, next: Size) -> Onward {
  meters = i128(halts[next].mark - halts[from].mark)
  Onward { next, days: best[next].days + 1, squares: best[next].squares + meters * meters }
}
