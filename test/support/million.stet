// Compiles a switch of a million cases, checks the code on every possible case and gap, and prints
// the times.

import random { Rng }
import switches { Case, Compiled, Options, Possible, Range }
import ./wrong { WrongCode }

const case_count = 1_000_000
const default = u32(0)

// Each shape has the most values between two cases, and how many destinations they share.
pub table Shape | widest_gap: Int | destinations: Int {
  dense         | 0               | 1000
  holey         | 3               | 1000
  masks         | 12              | 2
  scattered     | 1 << 40         | 1000
}

pub type Profile = even | skewed

// Which values are possible. Patchy and wide have a range for each case.
pub type Domain = all_integers | listed | patchy | wide

// Whether the case with an index is possible, and whether the gap after it is.
fn Domain.has(self, index: Int) -> (Bool, Bool) {
  match self {
    :all_integers => (true, true)
    :listed => (true, false)
    :patchy => (index % 3 < 2, index % 3 == 0)
    :wide => (index > 0, index > 0)
  }
}

// Returns cases in rising order, with a long gap now and then.
fn make_cases(edit rng: Rng, shape: Shape, profile: Profile) -> List<Case> {
  var cases = List<Case>(), value = Int.min_value()
  for _ in 0..case_count {
    frequency = if profile is :even { 1 } else { (1 << 40) / rng.between(1, case_count).pow(2) }
    cases.push(Case.value(value, u32(rng.between(1, shape.destinations)), u64(frequency)))
    value += 1 + rng.between(0, shape.widest_gap)
    if rng.below(5000) == 0 { value += 1 << 30 }
  }

  cases
}

fn gap_end(sorted: [Case], index: Int) -> Int {
  if sorted.get(index + 1) is some(next) { next.low - 1 } else { Int.max_value() }
}

fn make_possible(edit rng: Rng, sorted: [Case], domain: Domain) -> Possible {
  var ranges = match domain {
    :all_integers => return :every_integer
    :listed => return :listed
    :wide => List.filled_by(case_count, i => Range(sorted[max(i, 1)].low, Int.max_value()))
    :patchy => List.filled_by(case_count, i => match i % 3 {
      0 => Range(sorted[i].low, gap_end(sorted, i))
      1 => Range(sorted[i].low, sorted[i].high)
      else => Range(sorted[i - 1].low, sorted[i - 1].high)
    })
  }

  rng.shuffle(edit ranges)
  :ranges(ranges)
}

// Returns the most tests that a value took.
fn verify(sorted: [Case], domain: Domain, options: Options, compiled: Compiled) -> Int {
  code = compiled.code
  if code.table_size() > options.table_space { fail WrongCode { problem: "too much table space" } }
  for entries in code.tables {
    if entries.count(entry => entry != default) * 100 < entries.size * options.min_density {
      fail WrongCode { problem: "a sparse table" }
    }
  }

  var most_tests = 0, weighted_tests = 0.0, total = 0.0, unlisted: Int? = none
  for index, case in sorted {
    (has_case, has_gap) = domain.has(index)
    if has_case {
      outcome = code.run(case.low)
      if outcome.destination != case.destination { fail WrongCode { problem: "at {case.low}" } }
      weighted_tests += F64(case.frequency) * F64(outcome.tests)
      total += F64(case.frequency)
      most_tests = max(most_tests, outcome.tests)
    }

    if not has_gap or gap_end(sorted, index) == case.high { continue }
    if unlisted is none { unlisted = case.high + 1 }
    for x in [case.high + 1, gap_end(sorted, index)] {
      if code.run(x).destination != default { fail WrongCode { problem: "at {x}" } }
    }
  }

  if compiled.lowest_unlisted != unlisted { fail WrongCode { problem: "the unlisted value" } }

  average = weighted_tests / total
  if (average - compiled.expected_tests).abs() > 1e-6 { fail WrongCode { problem: "the average" } }
  if most_tests > 2 * case_count.bit_width() + 22 { fail WrongCode { problem: "a long chain" } }
  most_tests
}

fn verify_dead_cases(sorted: [Case], shuffled: [Case], domain: Domain, compiled: Compiled) {
  var dead = List<Int>()
  for index, case in shuffled {
    (has_case, _) = domain.has(sorted.partition_point(other => other.low < case.low))
    if not has_case { dead.push(index) }
  }

  if compiled.dead_cases != dead { fail WrongCode { problem: "the dead cases" } }
}

fn verify_unbeaten(compiled: Compiled, plain: Compiled) {
  tests_saved = plain.expected_tests - compiled.expected_tests
  if (compiled.size > plain.size and tests_saved <= 0.0)
      or (compiled.size == plain.size and tests_saved < -1e-6) {
    fail WrongCode { problem: "the plain code beats it" }
  }
}

pub fn time_switch(edit rng: Rng, shape: Shape, profile: Profile, domain: Domain, spaces: [Size]) {
  sorted = make_cases(edit rng, shape, profile)
  var shuffled = copy sorted
  rng.shuffle(edit shuffled)

  possible = make_possible(edit rng, sorted, domain)
  var options = Options { table_space: 0, default_frequency: 0, possible }
  plain = switches.compile(shuffled, default, options)
  for table_space in spaces {
    options.table_space = table_space
    start = Clock.monotonic()
    compiled = switches.compile(shuffled, default, options)
    elapsed = Clock.monotonic() - start
    most_tests = verify(sorted, domain, options, compiled)
    verify_dead_cases(sorted, shuffled, domain, compiled)
    verify_unbeaten(compiled, plain)
    tests = "{compiled.expected_tests.to_fixed(2)} tests on average, {most_tests} at most"
    title = "{shape.name}, {profile.name}, {domain.name}, space {table_space}"
    Console.print("{title}: {elapsed.ms()} ms, {compiled.size} bytes, {tests}")
  }
}
