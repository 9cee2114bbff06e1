// The cases of a switch, and how they're merged into runs that cover every possible value.

import ./machine { Destination }
import ./values { Range, ValueSet }

// Sends the values from low to high, including both, to a destination. The frequency says how often
// that happens, in any unit. For a range, it's the total for all of its values.
pub data Case { low: Int, high: Int, destination: Destination, frequency: u64 = 1 }

pub fn Case.value(value: Int, destination: Destination, frequency: u64 = 1) -> Case {
  Case { low: value, high: value, destination, frequency }
}

pub fn Case.range(low: Int, high: Int, destination: Destination, frequency: u64 = 1) -> Case {
  Case { low, high, destination, frequency }
}

fn Case.has(self, value: Int) -> Bool { @low <= value <= @high }

// The values that can occur. The code needn't be right for any others.
pub type Possible =
  | every_integer
  // They may be in any order, and may touch or overlap.
  | ranges(List<Range>)
  // Only the values that the cases list, including the cases that go to the default.
  | listed

pub spec fn Possible.has(self, cases: [Case], x: Int) -> Bool {
  match self {
    :every_integer => Int.min_value() <= x <= Int.max_value()
    :ranges(ranges) => any range in ranges { range.low <= x <= range.high }
    :listed => is_listed(cases, x)
  }
}

pub spec fn Possible.has_backward_range(self) -> Bool {
  self is :ranges(ranges) and any range in ranges { range.low > range.high }
}

pub spec fn is_listed(cases: [Case], x: Int) -> Bool {
  any case in cases { case.low <= x <= case.high }
}

// Two cases that send the same value to different destinations, by their indexes in the caller's
// list.
pub data Overlap { first: Int, second: Int, value: Int }

// A range whose low is above its high could be meant as empty, as swapped or as wrapping around, so
// it's refused, with its index.
pub type Refusal =
  | overlap(Overlap)
  | backward_range(Int)
  | backward_possible_range(Int)
  | no_possible_value

Refusal is Shown {
  fn text(self) -> Text {
    match self {
      :overlap(Overlap { first, second, value }) =>
        "cases {first} and {second} send {value} to different destinations"
      :backward_range(index) => "case {index} ends before it starts"
      :backward_possible_range(index) => "possible range {index} ends before it starts"
      :no_possible_value => "no value is possible"
    }
  }
}

// Whether no value is sent to two destinations.
pub spec fn all_agree(cases: [Case]) -> Bool {
  every a in cases {
    every b in cases {
      if max(a.low, b.low) <= min(a.high, b.high) { a.destination == b.destination }
    }
  }
}

pub spec fn are_valid(cases: [Case]) -> Bool {
  all_agree(cases) and every case in cases { case.low <= case.high }
}

spec fn Overlap.is_in(self, cases: [Case]) -> Bool {
  cases.get(@first) is some(a)
    and cases.get(@second) is some(b)
    and a.low <= @value <= a.high
    and b.low <= @value <= b.high
    and a.destination != b.destination
}

// Whether a switch really has the fault that a refusal names.
pub spec fn is_true_of(refusal: Refusal, cases: [Case], possible: Possible) -> Bool {
  match refusal {
    :backward_range(index) => cases.get(index) is some(case) and case.low > case.high
    :overlap(overlap) => overlap.is_in(cases)
    :backward_possible_range(index) =>
      possible is :ranges(ranges) and ranges.get(index) is some(range) and range.low > range.high
    :no_possible_value => every x: Int { not possible.has(cases, x) }
  }
}

// Whether a refusal names the first backward range, or if there's none, the lowest value that's
// sent to two destinations. Faults in the possible values come after those in the cases.
pub spec fn is_first_fault(refusal: Refusal, cases: [Case], possible: Possible) -> Bool {
  match refusal {
    :backward_range(index) => every i, case in cases { i >= index or case.low <= case.high }
    :overlap(overlap) =>
      (every case in cases { case.low <= case.high }) and agree_below(cases, overlap.value)
    :backward_possible_range(index) => are_valid(cases)
      and possible is :ranges(ranges)
      and every i, range in ranges { i >= index or range.low <= range.high }
    :no_possible_value => are_valid(cases) and not possible.has_backward_range()
  }
}

spec fn agree_below(cases: [Case], value: Int) -> Bool {
  every a in cases {
    every b in cases {
      if max(a.low, b.low) <= min(min(a.high, b.high), value - 1) { a.destination == b.destination }
    }
  }
}

// Neighboring values with one destination. Values with only impossible ones between them are
// neighbors, so a run starts and ends at possible values, but may have others inside it.
pub data Run {
  low: Int,
  high: Int,
  destination: Destination,

  // The total of the values' frequencies.
  weight: F64,

  // How many of the integers from low to high are impossible.
  holes: u64 = 0,

  // Whether the run before this one goes to the default.
  follows_default: Bool = false,
}

// The number of integers from low to high, which can be as many as 2^64.
pub fn Run.width(self) -> i128 { i128(@high) - @low + 1 }

pub spec fn Run.has(self, x: Int) -> Bool { @low <= x <= @high }

// How many of a run's values are possible, and don't go to the default.
pub spec fn Run.filled(self, default: Destination) -> Int {
  if @destination == default { 0 } else { @high - @low + 1 - @holes }
}

// Whether runs are in rising order, and no value is in two of them.
pub spec fn are_rising(runs: [Run]) -> Bool {
  (every run in runs { run.low <= run.high }) and every j in 0..runs.size {
    every i in 0..j { runs[i].high < runs[j].low }
  }
}

// Whether there are some runs, and each starts straight after the one before it.
pub spec fn are_unbroken(runs: [Run]) -> Bool {
  runs.size > 0
    and are_rising(runs)
    and every i in 1..runs.size { runs[i].low == runs[i - 1].high + 1 }
}

pub spec fn cover_all(runs: [Run]) -> Bool {
  are_unbroken(runs)
    and runs[0].low == Int.min_value()
    and runs[runs.size - 1].high == Int.max_value()
}

// Whether the switch sends x to a destination.
pub spec fn sends(cases: [Case], default: Destination, x: Int, destination: Destination) -> Bool {
  cases_send(cases, x, destination)
    or (destination == default and every case in cases { not (case.low <= x <= case.high) })
}

spec fn cases_send(cases: [Case], x: Int, destination: Destination) -> Bool {
  any case in cases {
    case.low <= x <= case.high and case.destination == destination
  }
}

pub spec fn runs_send(runs: [Run], x: Int, destination: Destination) -> Bool {
  any run in runs { run.has(x) and run.destination == destination }
}

// What a switch does with its possible values.
pub data Analysis {
  // They're in rising order, and cover every possible value once. No two neighbors have the same
  // destination, and at least one run has some weight.
  runs: List<Run>,
  dead_cases: List<Int>,
  lowest_unlisted: Int?,
}

pub fn analyze(
  cases: [Case],
  default: Destination,
  default_frequency: u64,
  possible: Possible,
) -> Analysis {
  claim if fails Refusal(refusal) { is_true_of(refusal, cases, possible) }
  claim if fails Refusal(refusal) { is_first_fault(refusal, cases, possible) }
  claim if succeeds {
    all_agree(cases) and every case in cases { case.low <= case.high }
  }

  claim if succeeds { cover_all(result.runs) }
  claim if succeeds {
    every run in result.runs {
      every x in run.low..=run.high { sends(cases, default, x, run.destination) }
    }
  }

  if cases.find_where(case => case.low > case.high) is some(index) {
    fail Refusal.backward_range(index)
  }

  // Dead cases can be refused like any others, but mustn't add their frequencies to a run.
  var listed = merge(cases)
  values = possible_values(possible, listed)
  dead_cases = find_dead(cases, values)
  if not dead_cases.is_empty() {
    listed = merge(cases.filter(case => not case.is_dead(values)))
  }

  var runs = fill_gaps(listed, values, default, default_frequency)
  prove every run in runs {
    every x in run.low..=run.high { sends(cases, default, x, run.destination) }
  } by {
    prove every case in cases {
      if case.low <= x <= case.high { runs_send(listed, x, case.destination) }
    }
  }

  if not values.has_every_integer() {
    for edit run in runs {
      run.holes = u64(run.width() - values.count(run.low, run.high))
    }
  }

  // Frequencies that are all 0 say nothing, and there would be no average to take.
  if runs.all(run => run.weight == 0.0) {
    for edit run in runs { run.weight = 1.0 }
  }

  Analysis { runs, dead_cases, lowest_unlisted: lowest_in_gaps(listed, values) }
}

fn possible_values(possible: Possible, listed: [Run]) -> ValueSet {
  ranges: List<Range> = match possible {
    :every_integer => return ValueSet.every_integer()
    :ranges(given) => given
    :listed => listed.map(run => Range(run.low, run.high))
  }

  if ranges.find_where(range => range.low > range.high) is some(index) {
    fail Refusal.backward_possible_range(index)
  }

  if ranges.is_empty() { fail Refusal.no_possible_value }
  ValueSet.of(ranges)
}

fn find_dead(cases: [Case], values: ValueSet) -> List<Int> {
  if values.has_every_integer() { return [] }

  var dead = List<Int>()
  for index, case in cases {
    if case.is_dead(values) { dead.push(index) }
  }

  dead
}

fn Case.is_dead(self, values: ValueSet) -> Bool {
  proved require @low <= @high

  values.trim(@low, @high) is none
}

// Sorts the cases, and joins those that touch or overlap and have the same destination.
fn merge(cases: [Case]) -> List<Run> {
  proved require every case in cases { case.low <= case.high }
  claim if succeeds { all_agree(cases) }
  claim if fails Refusal(refusal) {
    refusal is :overlap(overlap) and overlap.is_in(cases) and agree_below(cases, overlap.value)
  }

  claim if succeeds { are_rising(result) }
  claim if succeeds {
    every x: Int {
      every destination: Destination {
        runs_send(result, x, destination) == cases_send(cases, x, destination)
      }
    }
  }

  var sorted = copy cases
  if not sorted.is_sorted_by(case => case.low) { sorted.sort_by_int(case => case.low) }
  prove every i in 0..sorted.size {
    every j in 0..i { sorted[j].low <= sorted[i].low }
  }

  prove every case in sorted { case.low <= case.high }

  var runs = List<Run>()
  runs.reserve(sorted.size)
  for at, Case { low, high, destination, frequency } in sorted {
    invariant all_agree(sorted[..at])
    invariant (runs.size == 0) == (at == 0)
    invariant if runs.last() is some(last) { is_frontier(last, sorted[..at]) }
    invariant every x: Int {
      every to: Destination { runs_send(runs, x, to) == cases_send(sorted[..at], x, to) }
    }

    if runs.last() is some(last) and low <= last.high and destination != last.destination {
      fail Refusal.overlap(overlap_at(cases, low))
    }

    add_run(edit runs, Run { low, high, destination, weight: F64(frequency) })
  }

  runs
}

// Why a new case only has to be compared with the last run: that run reaches as far as any case so
// far, one of its own cases gets there, and the cases that go elsewhere end before it starts.
spec fn is_frontier(last: Run, done: [Case]) -> Bool {
  (every case in done {
    case.high <= last.high and (case.destination == last.destination or case.high < last.low)
  })
    and (any case in done {
      case.high == last.high and case.destination == last.destination
    })
    and (any case in done { case.low == last.low })
}

// Finds two of the caller's cases that disagree about a value that's known to be disputed.
fn overlap_at(cases: [Case], value: Int) -> Overlap {
  proved require any a in cases {
    any b in cases {
      a.has(value) and b.has(value) and a.destination != b.destination
    }
  }

  claim never panics
  claim result.value == value and result.is_in(cases)

  first = cases.find_where(case => case.has(value)) else panic("a disputed value has a case")
  taken = cases[first].destination
  second = cases.find_where(case => case.has(value) and case.destination != taken)
    else panic("a disputed value has two destinations")

  Overlap { first, second, value }
}

// Adds a run that starts no lower than the last one, and joins the two if it can.
fn add_run(edit runs: List<Run>, run: Run) {
  proved require are_rising(runs), run.low <= run.high
  proved require if runs.last() is some(last) {
    last.low <= run.low and (last.high < run.low or last.destination == run.destination)
  }

  claim are_rising(runs)
  claim every x: Int {
    every to: Destination {
      runs_send(runs, x, to)
        == (runs_send(old runs, x, to) or (run.has(x) and run.destination == to))
    }
  }

  if edit runs.last() is some(last)
      and last.destination == run.destination
      and not has_gap(last, run) {
    last.high = max(last.high, run.high)
    last.weight += run.weight
  } else {
    runs.push(run)
  }
}

fn has_gap(before: Run, after: Run) -> Bool {
  before.high < after.low and before.high + 1 < after.low
}

// Cuts the listed runs down to the possible values, and sends the rest of those to the default. Its
// frequency is shared equally among the gaps.
fn fill_gaps(
  listed: [Run],
  values: ValueSet,
  default: Destination,
  default_frequency: u64,
) -> List<Run> {
  proved require are_rising(listed)
  claim cover_all(result)
  claim are_filled_from(result, listed, default)

  var gap_count = 0
  for index in 0..=listed.size {
    if gap_before(listed, index, values) is not none { gap_count += 1 }
  }

  var runs = List<Run>()
  runs.reserve(listed.size + gap_count)
  for index in 0..listed.size + 1 {
    // The runs so far are right, and reach from the smallest integer to the last listed run passed.
    invariant are_filled_from(runs, listed, default)
    invariant (runs.size == 0) == (index == 0)
    invariant index == 0 or (are_unbroken(runs) and runs[0].low == Int.min_value())
    invariant index == 0
      or runs[runs.size - 1].high == (listed.get(index - 1)?.high else Int.max_value())

    if gap_before(listed, index, values) is some(Range { low, high }) {
      weight = F64(default_frequency) / F64(gap_count)
      add_neighbor(edit runs, Run { low, high, destination: default, weight })
    }

    if listed.get(index) is some(run) and values.trim(run.low, run.high) is some(kept) {
      follows_default = runs.last()?.destination == default
      add_neighbor(edit runs, Run { ..run, low: kept.low, high: kept.high, follows_default })
    }
  }

  runs
}

// Adds a run that starts at the next possible value, and joins it to the last one if it can.
fn add_neighbor(edit runs: List<Run>, run: Run) {
  if edit runs.last() is some(last) and last.destination == run.destination {
    last.high = run.high
    last.weight += run.weight
  } else {
    runs.push(run)
  }
}

// Whether the runs send each value where the listed ones do, or to the default if those lack it.
spec fn are_filled_from(runs: [Run], listed: [Run], default: Destination) -> Bool {
  every x: Int {
    every to: Destination {
      if runs_send(runs, x, to) {
        runs_send(listed, x, to) or (to == default and every run in listed { not run.has(x) })
      }
    }
  }
}

fn lowest_in_gaps(listed: [Run], values: ValueSet) -> Int? {
  for index in 0..listed.size + 1 {
    if gap_before(listed, index, values) is some(gap) { return gap.low }
  }

  none
}

// Returns the lowest and highest possible values of the gap just before a run, if it has any. The
// index after the last run stands for the end of the integers.
fn gap_before(listed: [Run], index: Int, values: ValueSet) -> Range? {
  low = if index > 0 { try listed[index - 1].high.checked_add(1) } else { Int.min_value() }
  high = if index < listed.size { try listed[index].low.checked_sub(1) } else { Int.max_value() }
  if low <= high { values.trim(low, high) } else { none }
}
