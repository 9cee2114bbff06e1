// The shape of the search tree, on cases that are too far apart for any other technique.

import random
import switches { Case, Compiled, Options }
import ./helpers { compiled }
import ./model { Switch }
import ./rules { checked }

fn compared(cases: [Case], default_frequency: u64 = 0) -> Compiled {
  compiled(cases, 0, default_frequency: default_frequency)
}

fn scattered(frequencies: [u64]) -> List<Case> {
  List.filled_by(frequencies.size, i => Case.value(i * 1000, u32(i + 1), frequencies[i]))
}

test "a switch with one destination needs no test" {
  result = compared([])
  expect "{result.code}" == "0: exit 0"
  expect result.size == 5 and result.expected_tests == 0.0
  expect "{compared([Case.range(Int.min_value(), Int.max_value(), 7)]).code}" == "0: exit 7"
}

test "one range takes one test, even if the default is far more common" {
  result = compared([Case.range(3, 9, 1)], 1000)
  expect "{result.code}" == "0: if x within 3..=9 exit 1\n1: exit 0"
  expect result.size == 26 and result.expected_tests == 1.0
}

test "a few cases are tried in order of frequency" {
  result = compared(scattered([10, 30, 60]))
  expect "{result.code}" == """
    0: if x == 2000 exit 3
    1: if x == 1000 exit 2
    2: if x == 0 exit 1
    3: exit 0
    """

  expect result.expected_tests == 1.5
}

test "a case and the default each have a frequency of 1 unless I give another" {
  hot = Case.value(0, 1, frequency: 6)
  plain = each(Case.value(9, 2), Case.range(9, 12, 2), Case { low: 9, high: 9, destination: 2 })
  result = checked(Switch { cases: [hot, plain], options: Options { table_space: 0 } })
  expect result.expected_tests == (6.0 * 1.0 + 1.0 * 2.0 + 1.0 * 2.0) / 8.0
}

test "a merged case counts double, even if each half has the largest frequency" {
  (last, most) = (u32.max_value(), u64.max_value())
  cases = [Case.value(0, last, most), Case.value(1, last, most), Case.value(1000, 1, most)]
  result = compiled(cases, default_frequency: most)
  expect result.code.instructions[0] == :branch(:within(0, 1), :exit(last))
  expect result.size == 39 and result.expected_tests == 1.5
}

test "ranges with no gaps need no checks of their bounds" {
  var cases = List.filled_by(8, i => Case.range(i * 1000, i * 1000 + 999, u32(i + 1)))
  cases[0].low = Int.min_value()
  cases[7].high = Int.max_value()
  expect compared(cases).expected_tests == 3.0
}

test "cases that never occur are still searched by halves" {
  var frequencies = List.filled(256, u64(0))
  frequencies[100] = u64.max_value()
  cases = scattered(frequencies)
  code = compared(cases).code
  expect code.run(100_000).tests == 1
  expect cases.all(case => code.run(case.low).tests <= 11)
}

test "frequencies that keep halving don't make one long chain" {
  cases = scattered(List.filled_by(64, i => u64.max_value() >> i))
  code = compared(cases).code
  expect code.run(0).tests == 1 and code.run(1000).tests == 2
  expect cases.all(case => code.run(case.low).tests <= 22)
}

// The tree is deepest when each case has just enough of what's left to be tested for by itself.
test "nor do those that fall at any other rate, above many cases that never occur" {
  ratio = each(0.55, 0.65, 0.69, 0.699, 0.71, 0.8)
  is_reversed = each(false, true)
  var frequencies =
    List.filled_by(255, i => u64((1e18 * ratio.powi(i)).to_int() else panic("it fits")))
  if is_reversed { frequencies.reverse() }
  cases = scattered(frequencies)
  code = compared(cases).code
  expect cases.all(case => code.run(case.low).tests <= 2 * 8 + 22)
}

// No tree of two-way tests can average less than the entropy.
test "the tree is within a test and a half of the best that's possible" (seed: Int) {
  var rng = random.new(seed)
  spread = rng.between(1, 30)
  frequencies = List.filled_by(rng.between(1, 60), _ => u64(1 + rng.below(1 << rng.below(spread))))
  total = frequencies.sum(count => F64(count))
  entropy = frequencies.sum(count => F64(count) / total * (total / F64(count)).log2())
  expect entropy - 1e-9 <= compared(scattered(frequencies)).expected_tests <= entropy + 1.5
}
