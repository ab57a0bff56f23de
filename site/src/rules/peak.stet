// Picks the best of a row of totals.

// Where several tie, this picks the middle of their longest run, so that a target has the most
// room for error on either side.
pub fn peak(totals: [Int]) -> Size {
  require totals.size > 0
  claim result < totals.size and every total in totals { total <= totals[result] }

  highest = totals.max() else panic("there's at least one total")
  var found: Size = 0, longest = 0, run = 0
  for at, total in totals {
    invariant 0 <= run <= at and every tied in at - run..at { totals[tied] == highest }
    invariant if longest == 0 { not totals[..at].has(highest) } else { totals[found] == highest }

    run = if total == highest { run + 1 } else { 0 }
    if run > longest { (found, longest) = (at - run / 2, run) }
  }

  found
}

// Where several tie, this picks the first.
pub fn first_peak(totals: [Int]) -> Size {
  require totals.size > 0
  claim result < totals.size and every total in totals { total <= totals[result] }
  claim every earlier in 0..result { totals[earlier] < totals[result] }

  highest = totals.max() else panic("there's at least one total")
  totals.find(highest) else panic("the highest is one of them")
}

// The total falls short of the best by no more than this share of it.
pub spec fn is_within(total: Int, best: Int, percent: Int) -> Bool {
  100 * (best - total) <= percent * best.abs()
}

// The first and last positions of the unbroken run around `top` that's within `percent` of it.
pub fn near_peak(totals: [Int], top: Size, percent: Size) -> (Size, Size) {
  require top < totals.size
  claim result.0 <= top <= result.1 < totals.size
  claim every at in result.0..=result.1 { is_within(totals[at], totals[top], percent) }
  claim result.0 == 0 or not is_within(totals[result.0 - 1], totals[top], percent)
  claim result.1 == totals.size - 1 or not is_within(totals[result.1 + 1], totals[top], percent)

  run_around(totals, top, totals[top].abs() * percent / 100)
}

// The same for the run that falls short of `top` by no more than `slack`.
pub fn run_around(totals: [Int], top: Size, slack: Int) -> (Size, Size) {
  require top < totals.size and slack >= 0
  claim result.0 <= top <= result.1 < totals.size
  claim every at in result.0..=result.1 { totals[top] - totals[at] <= slack }
  claim result.0 == 0 or totals[top] - totals[result.0 - 1] > slack
  claim result.1 == totals.size - 1 or totals[top] - totals[result.1 + 1] > slack

  least = totals[top] - slack
  first = totals[..top].find_last_where(total => total < least).map(at => at + 1) else 0
  length = totals[top..].find_where(total => total < least) else (totals.size - top)
  (first, top + length - 1)
}

expect peak([1, 5, 2]) == 1
expect peak([-3, -3, -3]) == 1
expect peak([9, 1, 9, 9, 9, 2]) == 3
expect peak([9, 9, 1, 9, 9]) == 0
expect near_peak([99, 10, 97, 98, 100, 98, 50], 4, 2) == (3, 5)
expect near_peak([7, 7], 0, 2) == (0, 1)
expect near_peak([145, 146, 147, 149], 3, 2) == (2, 3)
