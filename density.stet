// How wide a table for some runs is, and whether they fill enough of it.

import ./machine { Destination }
import ./merging { Run }

pub type Percent = Int where 1 <= it <= 100

// The number of integers from the start of one run to the end of another. A table for them has an
// entry for each, and a mask has a bit.
pub fn width_between(first: Run, last: Run) -> i128 { i128(last.high) - first.low + 1 }

pub fn width(runs: [Run]) -> i128 { width_between(runs[0], runs[runs.size - 1]) }

// Counts the possible values that don't go to the default.
pub fn filled_count(runs: [Run], default: Destination) -> i128 {
  claim never panics
  claim result == runs.sum(run => run.filled(default))
  claim -runs.size * (1 << 65) <= result <= runs.size * (1 << 64)

  runs.sum(run => if run.destination == default { 0 } else { run.possible_count() })
}

pub fn is_enough(filled: i128, entry_count: i128, min_density: Percent) -> Bool {
  100 * filled >= min_density * entry_count
}

// A search can't afford to ask is_enough of every start with every end, so it compares levels. The
// level at a point is 100 for each possible value of the arms before it, less min_density for each
// integer before it. Some arms in a row are dense just when they end no lower than they start.

// The level just before an arm, where the arms before it have that many possible values.
pub fn start_level(first: Run, filled: i128, min_density: Percent) -> i128 {
  100 * filled - i128(first.low) * min_density
}

// The level just after an arm, where it and the arms before it have that many possible values.
pub fn end_level(last: Run, filled: i128, min_density: Percent) -> i128 {
  100 * filled - (i128(last.high) + 1) * min_density
}

// The rest is for claims. It calls none of the code above, so that one slip can't change both.

pub spec fn meets_threshold(filled: Int, entry_count: Int, min_density: Int) -> Bool {
  100 * filled >= min_density * entry_count
}

pub spec fn width_of(runs: [Run]) -> Int {
  if runs.size == 0 { 0 } else { runs[runs.size - 1].high - runs[0].low + 1 }
}

// Whether some runs in a row, including those that go to the default, fill enough of their table.
pub spec fn are_dense(runs: [Run], default: Destination, min_density: Int) -> Bool {
  meets_threshold(runs.sum(run => run.filled(default)), width_of(runs), min_density)
}

// The number of possible values that some arms have.
pub spec fn value_count(arms: [Run]) -> Int { arms.sum(arm => arm.high - arm.low + 1 - arm.holes) }

// The level at x, after some arms.
pub spec fn level_at(x: Int, before: [Run], min_density: Int) -> Int {
  100 * value_count(before) - x * min_density
}
