// Rounds averages to whole minutes, without losing or inventing any.

pub const most_weeks_averaged = 4

pub type WeekCount = Int where 1 <= it <= most_weeks_averaged

// Divides each total by the count, so that the answers add up to `whole`, which is the exact
// answers' sum rounded either way. They're rounded down, and the largest fractions get what's
// spare.
pub fn averages(totals: [Int], count: WeekCount, whole: Int) -> List<Int> {
  require totals.all(total => total >= 0) and (whole * count - totals.sum()).abs() < count

  claim result.size == totals.size and result.sum() == whole

  // None is out by as much as a minute, so a whole number stays as it is.
  claim every i, total in totals { (result[i] * count - total).abs() < count }

  // One that's rounded up has a larger fraction than any that isn't, or the same and comes first.
  claim every up, total in totals {
    every down, other in totals {
      if result[up] * count > total and result[down] * count <= other {
        total % count > other % count or (total % count == other % count and up < down)
      }
    }
  }

  proof parts_add_up(totals, count)
  var shares = totals.map(total => total / count)
  var owed = totals.map(total => total % count)
  while shares.sum() < whole {
    invariant shares.size == totals.size and owed.size == totals.size and shares.sum() <= whole
    invariant shares.sum() * count + owed.sum() == totals.sum()
    invariant every i, total in totals {
      shares[i] * count + owed[i] == total
        and (owed[i] == total % count or (owed[i] == total % count - count and total % count > 0))
    }

    invariant every up, total in totals {
      every down, other in totals {
        if owed[up] < 0 and owed[down] >= 0 {
          total % count > other % count or (total % count == other % count and up < down)
        }
      }
    }

    at = first_largest(owed)
    prove owed[at] > 0
    shares[at] += 1
    owed[at] -= count
  }

  shares
}

proof fn parts_add_up(totals: [Int], count: WeekCount) {
  require totals.all(total => total >= 0)

  claim totals.map(total => total / count).sum() * count + totals.map(total => total % count).sum()
    == totals.sum()

  if totals.size > 0 { parts_add_up(totals[1..], count) }
}

fn first_largest(numbers: [Int]) -> Size {
  require not numbers.is_empty()

  claim result < numbers.size and every i, it in numbers {
    it < numbers[result] or (it == numbers[result] and i >= result)
  }

  var best: Size = 0
  for i, it in numbers {
    if it > numbers[best] { best = i }
  }

  best
}

test averages {
  [], 1, 0           => []
  [5, 6, 7, 2], 4, 5 => [1, 2, 2, 0]
  [1, 1, 1, 1], 2, 2 => [1, 1, 0, 0]
  [0, 3, 1, 1], 3, 2 => [0, 1, 1, 0]
  [0, 3, 1, 1], 3, 1 => [0, 1, 0, 0]
}
