// Merges the caller's cases into runs that cover every possible value.

import ./input {
  Case, Overlap, Possible, Refusal, agree_below, all_agree, are_valid, is_first_fault, is_listed,
  is_true_of,
}
import ./machine { Destination }
import ./values { Range, ValueSet }

part proofs/merging

// Neighboring values with one destination. Values with only impossible ones between them are
// neighbors, so a run starts and ends at possible values, but may have others inside it.
//
// An arm is a run that doesn't go to the default. Clusters are looked for in a list of just those.
pub data Run {
  low: Int,
  high: Int,
  destination: Destination,

  // The total of the values' frequencies.
  weight: F64,

  // How many of the integers from low to high are impossible.
  holes: u64 = 0,

  // Whether the run before this arm goes to the default. A list of arms can't otherwise tell if the
  // integers between two of them are the default's or all impossible, which decides whether two
  // destinations need one mask or two.
  follows_default: Bool = false,
}

// The number of integers from low to high, which can be as many as 2^64.
pub fn Run.width(self) -> i128 { i128(@high) - @low + 1 }

pub fn Run.possible_count(self) -> i128 { @width() - @holes }

pub spec fn Run.has(self, x: Int) -> Bool { @low <= x <= @high }

// How many of a run's values are possible, and don't go to the default.
pub spec fn Run.filled(self, default: Destination) -> Int {
  if @destination == default { 0 } else { @high - @low + 1 - @holes }
}

// Whether runs are in rising order, and no value is in two of them.
pub spec fn are_rising(runs: [Run]) -> Bool {
  (every run in runs { run.low <= run.high }) and every j in 0..runs.size {
    every i in 0..j { runs[i].high < runs[j].low }
  }
}

// Whether there are some runs, in rising order, and each has as many holes as it says.
pub spec fn are_runs_of(runs: [Run], values: ValueSet) -> Bool {
  runs.size > 0 and are_rising(runs) and every run in runs { run.has_true_holes(values) }
}

pub spec fn Run.has_true_holes(self, values: ValueSet) -> Bool {
  @holes == @high - @low + 1 - values.count_in(@low, @high + 1)
}

// Whether the switch sends x to a destination.
pub spec fn sends(cases: [Case], default: Destination, x: Int, destination: Destination) -> Bool {
  cases_send(cases, x, destination)
    or (destination == default and every case in cases { not (case.low <= x <= case.high) })
}

spec fn cases_send(cases: [Case], x: Int, destination: Destination) -> Bool {
  any case in cases {
    case.low <= x <= case.high and case.destination == destination
  }
}

pub spec fn runs_send(runs: [Run], x: Int, destination: Destination) -> Bool {
  any run in runs { run.has(x) and run.destination == destination }
}

pub spec fn in_runs(runs: [Run], x: Int) -> Bool {
  any run in runs { run.has(x) }
}

// Whether each possible value is in a run, which sends it where the switch does.
pub spec fn are_right_for(
  runs: [Run],
  cases: [Case],
  values: ValueSet,
  default: Destination,
) -> Bool {
  every x: Int {
    if values.has(x) {
      in_runs(runs, x) and every run in runs {
        if run.has(x) { sends(cases, default, x, run.destination) }
      }
    }
  }
}

// Whether some indexes are those of the cases that have no possible value, in rising order.
pub spec fn are_the_dead(indexes: [Int], cases: [Case], values: ValueSet) -> Bool {
  (every i in 1..indexes.size { indexes[i - 1] < indexes[i] })
    and (every index in indexes { 0 <= index < cases.size })
    and every index, case in cases { indexes.has(index) != is_live(case, values) }
}

spec fn is_live(case: Case, values: ValueSet) -> Bool {
  any x in case.low..=case.high { values.has(x) }
}

pub spec fn is_lowest_unlisted(lowest: Int?, cases: [Case], values: ValueSet) -> Bool {
  (if lowest is some(x) { values.has(x) and not is_listed(cases, x) }) and every x: Int {
    if values.has(x) and not is_listed(cases, x) { lowest is some(found) and found <= x }
  }
}

// What a switch does with its possible values.
pub data Analysis {
  // They're in rising order, and cover every possible value once. No two neighbors have the same
  // destination, and at least one run has some weight.
  runs: List<Run>,
  values: ProofOnly<ValueSet>,
  dead_cases: List<Int>,
  lowest_unlisted: Int?,
}

pub fn analyze(
  cases: [Case],
  default: Destination,
  default_frequency: u64,
  possible: Possible,
) -> Analysis {
  claim if fails Refusal(refusal) { is_true_of(refusal, cases, possible) }
  claim if fails Refusal(refusal) { is_first_fault(refusal, cases, possible) }
  claim if succeeds { are_valid(cases) and possible.is_valid(cases) }
  claim if succeeds {
    every x: Int { result.values.has(x) == possible.has(cases, x) }
  }

  claim if succeeds { are_runs_of(result.runs, result.values) }
  claim if succeeds { are_right_for(result.runs, cases, result.values, default) }
  claim if succeeds { are_the_dead(result.dead_cases, cases, result.values) }
  claim if succeeds { result.dead_cases.size <= cases.size }
  claim if succeeds {
    is_lowest_unlisted(result.lowest_unlisted, cases, result.values)
  }

  if cases.find_where(case => case.low > case.high) is some(index) {
    fail Refusal.backward_range(index)
  }

  // Dead cases can be refused like any others, but mustn't add their frequencies to a run.
  var listed = merge(cases)
  proof runs_list_alike(listed, cases)
  values = possible_values(possible, listed, proof_only(cases))
  dead_cases = find_dead(cases, values)
  if not dead_cases.is_empty() { listed = merge_live(cases, values) }

  var runs = fill_gaps(listed, values, default, default_frequency)
  count_holes(edit runs, values)

  // Frequencies that are all 0 say nothing, and there would be no average to take.
  if runs.all(run => run.weight == 0.0) {
    for edit run in runs { run.weight = 1.0 }
  }

  lowest_unlisted = lowest_in_gaps(listed, values)
  proof gaps_are_unlisted(listed, cases, values)
  Analysis { runs, values: proof_only(values), dead_cases, lowest_unlisted }
}

fn possible_values(possible: Possible, listed: [Run], cases: ProofOnly<List<Case>>) -> ValueSet {
  proved require are_valid(cases), are_rising(listed)
  proved require every x: Int { in_runs(listed, x) == is_listed(cases, x) }
  claim if fails Refusal(refusal) { is_true_of(refusal, cases, possible) }
  claim if fails Refusal(refusal) { is_first_fault(refusal, cases, possible) }
  claim if succeeds { possible.is_valid(cases) }
  claim if succeeds {
    every x: Int { result.has(x) == possible.has(cases, x) }
  }

  ranges: List<Range> = match possible {
    :every_integer => return ValueSet.every_integer()
    :ranges(given) => given
    :listed => listed.map(run => Range(run.low, run.high))
  }

  if ranges.find_where(range => range.low > range.high) is some(index) {
    fail Refusal.backward_possible_range(index)
  }

  if ranges.is_empty() { fail Refusal.no_possible_value }
  prove possible.has(cases, ranges[0].low)
  ValueSet.of(ranges)
}

fn find_dead(cases: [Case], values: ValueSet) -> List<Int> {
  proved require every case in cases { case.low <= case.high }
  claim are_the_dead(result, cases, values) and result.size <= cases.size

  if values.has_every_integer() { return [] }

  var dead = List<Int>()
  for index, case in cases {
    if is_dead(case, values) { dead.push(index) }
  }

  dead
}

fn is_dead(case: Case, values: ValueSet) -> Bool {
  proved require case.low <= case.high
  claim result != is_live(case, values)

  values.trim(case.low, case.high) is none
}

fn merge_live(cases: [Case], values: ValueSet) -> List<Run> {
  proved require are_valid(cases)
  claim succeeds and are_rising(result) and send_alike(result, cases, values)

  live = cases.filter(case => not is_dead(case, values))
  prove every case in live { cases.has(case) }
  prove every case in cases {
    if is_live(case, values) { live.has(case) }
  }

  merge(live)
}

fn count_holes(edit runs: List<Run>, values: ValueSet) {
  proved require are_rising(runs), are_uncounted(runs, values)
  claim never panics
  claim have_same_spans(runs, old runs) and every run in runs { run.has_true_holes(values) }

  if values.has_every_integer() { return }

  for edit run in runs {
    run.holes = u64(run.width() - values.count(run.low, run.high))
  }
}

// Sorts the cases, and joins those that touch or overlap and have the same destination.
fn merge(cases: [Case]) -> List<Run> {
  proved require every case in cases { case.low <= case.high }
  claim if succeeds { all_agree(cases) }
  claim if fails Refusal(refusal) {
    refusal is :overlap(overlap) and overlap.is_in(cases) and agree_below(cases, overlap.value)
  }

  claim if succeeds { are_rising(result) }
  claim if succeeds {
    every x: Int {
      every destination: Destination {
        runs_send(result, x, destination) == cases_send(cases, x, destination)
      }
    }
  }

  var sorted = copy cases
  if not sorted.is_sorted_by(case => case.low) { sorted.sort_by_int(case => case.low) }
  prove every i in 0..sorted.size {
    every j in 0..i { sorted[j].low <= sorted[i].low }
  }

  prove every case in sorted { case.low <= case.high }

  var runs = List<Run>()
  runs.reserve(sorted.size)
  for at, Case { low, high, destination, frequency } in sorted {
    invariant all_agree(sorted[..at])
    invariant (runs.size == 0) == (at == 0)
    invariant if runs.last() is some(last) { is_frontier(last, sorted[..at]) }
    invariant every x: Int {
      every to: Destination { runs_send(runs, x, to) == cases_send(sorted[..at], x, to) }
    }

    if runs.last() is some(last) and low <= last.high and destination != last.destination {
      fail Refusal.overlap(overlap_at(cases, low))
    }

    add_run(edit runs, Run { low, high, destination, weight: F64(frequency) })
  }

  runs
}

// Why a new case only has to be compared with the last run: that run reaches as far as any case so
// far, one of its own cases gets there, and the cases that go elsewhere end before it starts.
spec fn is_frontier(last: Run, done: [Case]) -> Bool {
  (every case in done {
    case.high <= last.high and (case.destination == last.destination or case.high < last.low)
  })
    and (any case in done {
      case.high == last.high and case.destination == last.destination
    })
    and (any case in done { case.low == last.low })
}

// Finds two of the caller's cases that disagree about a value that's known to be disputed.
fn overlap_at(cases: [Case], value: Int) -> Overlap {
  proved require any a in cases {
    any b in cases {
      a.has(value) and b.has(value) and a.destination != b.destination
    }
  }

  claim never panics
  claim result.value == value and result.is_in(cases)

  first = cases.find_where(case => case.has(value)) else panic("a disputed value has a case")
  taken = cases[first].destination
  second = cases.find_where(case => case.has(value) and case.destination != taken)
    else panic("a disputed value has two destinations")

  Overlap { first, second, value }
}

// Adds a run that starts no lower than the last one, and joins the two if it can.
fn add_run(edit runs: List<Run>, run: Run) {
  proved require are_rising(runs), run.low <= run.high
  proved require if runs.last() is some(last) {
    last.low <= run.low and (last.high < run.low or last.destination == run.destination)
  }

  claim are_rising(runs)
  claim every x: Int {
    every to: Destination {
      runs_send(runs, x, to)
        == (runs_send(old runs, x, to) or (run.has(x) and run.destination == to))
    }
  }

  if edit runs.last() is some(last)
      and last.destination == run.destination
      and not has_gap(last, run) {
    last.high = max(last.high, run.high)
    last.weight += run.weight
  } else {
    runs.push(run)
  }
}

fn has_gap(before: Run, after: Run) -> Bool {
  before.high < after.low and before.high + 1 < after.low
}

// Cuts the listed runs down to the possible values, and sends the rest of those to the default. Its
// frequency is shared equally among the gaps.
fn fill_gaps(
  listed: [Run],
  values: ValueSet,
  default: Destination,
  default_frequency: u64,
) -> List<Run> {
  proved require are_rising(listed)
  claim are_rising(result) and are_uncounted(result, values)
  claim are_filled_below(result, listed, values, default, Int.max_value() + 1)

  var gap_count = 0
  for index in 0..=listed.size {
    if gap_before(listed, index, values) is not none { gap_count += 1 }
  }

  var runs = List<Run>()
  runs.reserve(listed.size + gap_count)
  for index in 0..listed.size + 1 {
    // The runs so far are right, and have every possible value up to the last listed run passed.
    invariant are_filled_below(runs, listed, values, default, gap_start(listed, index))

    spec (start, end) = (gap_start(listed, index), gap_end(listed, index))
    if gap_before(listed, index, values) is some(Range { low, high }) {
      gap = Run { low, high, destination: default, weight: F64(default_frequency) / F64(gap_count) }
      spec before = runs
      add_neighbor(edit runs, gap)
      proof neighbor_fills_more(runs, before, gap, listed, values, default, start, end)
    }

    prove are_filled_below(runs, listed, values, default, end)
    if listed.get(index) is some(run)
        and values.trim(run.low, run.high) is some(Range { low, high }) {
      kept = Run {
        low,
        high,
        destination: run.destination,
        weight: run.weight,
        follows_default: runs.last()?.destination == default,
      }

      spec before = runs
      add_neighbor(edit runs, kept)
      proof neighbor_fills_more(runs, before, kept, listed, values, default, end, run.high + 1)
    }
  }

  runs
}

// Adds a run that starts at the next possible value, and joins it to the last one if it can.
fn add_neighbor(edit runs: List<Run>, run: Run) {
  claim is_added(runs, old runs, run)

  if edit runs.last() is some(last) and last.destination == run.destination {
    last.high = run.high
    last.weight += run.weight
  } else {
    runs.push(run)
  }
}

fn lowest_in_gaps(listed: [Run], values: ValueSet) -> Int? {
  proved require are_rising(listed)
  claim if result is some(x) { values.has(x) and not in_runs(listed, x) }
  claim every x: Int {
    if values.has(x) and not in_runs(listed, x) { result is some(found) and found <= x }
  }

  for index in 0..listed.size + 1 {
    invariant every x: Int {
      if values.has(x) and x < gap_start(listed, index) { in_runs(listed, x) }
    }

    if gap_before(listed, index, values) is some(gap) { return gap.low }
  }

  none
}

// Returns the lowest and highest possible values of the gap just before a run, if it has any. The
// index after the last run stands for the end of the integers.
fn gap_before(listed: [Run], index: Int, values: ValueSet) -> Range? {
  proved require are_rising(listed), 0 <= index <= listed.size

  spec start = gap_start(listed, index)
  spec end = gap_end(listed, index)

  claim if result is some(gap) { start <= gap.low <= gap.high < end and values.has(gap.low) }
  claim every x in start..end {
    if values.has(x) { result is some(gap) and gap.has(x) }
  }

  low = if index > 0 { try listed[index - 1].high.checked_add(1) } else { Int.min_value() }
  high = if index < listed.size { try listed[index].low.checked_sub(1) } else { Int.max_value() }
  if low <= high { values.trim(low, high) } else { none }
}
