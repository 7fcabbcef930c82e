import random
import ./model

// Returns each day's meters, for halts that are these distances apart.
fn days_for(gaps: [Int], limit: Int, fixed: [Int] = []) -> List<Int> {
  halts = List.filled_by(gaps.size + 1, at => Halt {
    at,
    mark: gaps[..at].sum(),
    is_fixed: fixed.has(at),
  })

  marks = choose(halts, limit).map(at => halts[at].mark)
  List.filled_by(marks.size - 1, day => marks[day + 1] - marks[day])
}

test "a day may be exactly as long as the limit" {
  expect days_for([4, 6], 10) == [10]
  expect days_for([4, 6], 9) == [4, 6]
}

test "fewer days come before even ones, and even ones before a long first day" {
  expect days_for([5, 5, 1], 11) == [11]
  expect days_for([6, 4, 2], 10) == [6, 6]
}

test "a tie goes to the longest first day, and then the longest second" {
  expect days_for([1, 1, 1, 1, 1], 2) == [2, 2, 1]
  expect days_for([2, 1, 1, 1], 2) == [2, 2, 1]
}

test "no day goes past a stop" {
  expect days_for([1, 1, 1, 1, 1], 9, fixed: [1, 4]) == [1, 3, 1]
}

test "a meter decides, however long the days are" {
  far = Int.max_value() / 2 - 2
  expect days_for([far, 1, 1, far], far + 2) == [far + 1, far + 1]
}

// The gaps are a few meters, so that many plans tie.
test "the plan is the best of all the ways to choose among the halts" (seed: u64) {
  var rng = random.new(seed)
  gaps = List.filled_by(rng.between(1, 11), _ => rng.between(1, 4))
  fixed = List.filled_by(rng.below(3), _ => rng.below(gaps.size))
  limit = rng.between(4, 12)
  expect days_for(gaps, limit, fixed) == model.best_days(gaps, limit, fixed)
}
