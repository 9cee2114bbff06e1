// Compiles switches of a million cases, checks the code on every case and gap, and prints the
// times.

import random { Rng }
import switches { Case, Compiled, Options }

const case_count = 1_000_000
const default = u32(0)

// Each shape has the most values between two cases, and how many destinations they share.
table Shape | widest_gap: Int | destinations: Int {
  dense     | 0               | 1000
  holey     | 3               | 1000
  masks     | 12              | 2
  scattered | 1 << 40         | 1000
}

type Profile = even | skewed

data WrongCode { problem: Text }

// Returns cases in rising order, with a long gap now and then.
fn make_cases(edit rng: Rng, shape: Shape, profile: Profile) -> List<Case> {
  var cases = List<Case>(), value = Int.min_value()
  for _ in 0..case_count {
    frequency = if profile is :even { 1 } else { (1 << 40) / rng.between(1, case_count).pow(2) }
    cases.push(Case.value(value, u32(rng.between(1, shape.destinations)), u64(frequency)))
    value += 1 + rng.between(0, shape.widest_gap)
    if rng.below(5000) == 0 { value += 1 << 30 }
  }

  cases
}

// Returns the most tests that a value took.
fn verify(sorted: [Case], options: Options, compiled: Compiled) -> Int {
  code = compiled.code
  if code.table_size() > options.table_space { fail WrongCode { problem: "too much table space" } }
  for entries in code.tables {
    if entries.count(entry => entry != default) * 100 < entries.size * options.min_density {
      fail WrongCode { problem: "a sparse table" }
    }
  }

  var most_tests = 0, weighted_tests = 0.0
  for index, case in sorted {
    outcome = code.run(case.low)
    if outcome.destination != case.destination { fail WrongCode { problem: "at {case.low}" } }
    weighted_tests += F64(case.frequency) * F64(outcome.tests)
    most_tests = max(most_tests, outcome.tests)

    gap_end = if sorted.get(index + 1) is some(next) { next.low - 1 } else { Int.max_value() }
    if gap_end == case.high { continue }
    for x in [case.high + 1, gap_end] {
      if code.run(x).destination != default { fail WrongCode { problem: "at {x}" } }
    }
  }

  average = weighted_tests / sorted.sum(case => F64(case.frequency))
  if (average - compiled.expected_tests).abs() > 1e-6 { fail WrongCode { problem: "the average" } }
  if most_tests > 2 * case_count.bit_width() + 22 { fail WrongCode { problem: "a long chain" } }
  most_tests
}

fn verify_unbeaten(compiled: Compiled, plain: Compiled) {
  tests_saved = plain.expected_tests - compiled.expected_tests
  if (compiled.size > plain.size and tests_saved <= 0.0)
      or (compiled.size == plain.size and tests_saved < -1e-6) {
    fail WrongCode { problem: "the plain code beats it" }
  }
}

fn main() {
  var rng = random.new(1)
  for shape in Shape.all {
    for profile in Profile.all {
      sorted = make_cases(edit rng, shape, profile)
      var shuffled = copy sorted
      rng.shuffle(edit shuffled)
      plain = switches.compile(shuffled, default, Options { table_space: 0, default_frequency: 0 })
      for table_space in [0, 10_000, 1 << 30] {
        options = Options { table_space, default_frequency: 0 }
        start = Clock.monotonic()
        compiled = switches.compile(shuffled, default, options)
        elapsed = Clock.monotonic() - start
        most_tests = verify(sorted, options, compiled)
        verify_unbeaten(compiled, plain)
        tests = "{compiled.expected_tests.to_fixed(2)} tests on average, {most_tests} at most"
        title = "{shape.name}, {profile.name}, space {table_space}"
        Console.print("{title}: {elapsed.ms()} ms, {compiled.size} bytes, {tests}")
      }
    }
  }
}
