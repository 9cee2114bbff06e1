// How code that may use tables compares with the plain code, which has a table space of 0.

import switches { Case }
import ./helpers { compiled, cost }

// Each row has a value, its destination and its frequency.
fn values(rows: [(Int, u32, u64)]) -> List<Case> {
  rows.map(((value, destination, frequency)) => Case.value(value, destination, frequency))
}

fn even_numbers() -> List<Case> { List.filled_by(32, i => Case.value(2 * i, u32(1 + i % 2))) }

test "short space doesn't buy code that's slower and larger" {
  result = compiled(even_numbers(), 128)
  expect result.size <= 68 and result.expected_tests <= 2.512
}

test "nor does ample space" {
  result = compiled(values([(0, 1, 1), (2, 1, 2), (3, 4, 100), (4, 1, 100)]), 256)
  expect result.size <= 52 and result.expected_tests <= 1.520
}

test "space doesn't buy more bytes for the same tests" {
  result = compiled(values([(0, 2, 1), (3, 2, 1), (6, 2, 1), (8, 3, 1)]), 256, default_frequency: 0)
  expect result.size <= 65 and result.expected_tests <= 2.0
}

test "or more tests for the same bytes" {
  cases = values([(0, 1, 1), (2, 6, 10), (4, 2, 1), (5, 3, 10), (8, 2, 1)])
  result = compiled(cases, 256, default_frequency: 0)
  expect result.size <= 70 and result.expected_tests <= 1.827
}

test "a table may spend bytes to save tests" {
  result = compiled(even_numbers(), 252)
  expect result.code.tables.map(entries => entries.size) == [63]
  expect cost(result) == (286, "1.998")
}

test "a table may spend tests to save bytes" {
  cases = values([(0, 1, 1), (1, 2, 1), (2, 1, 1), (3, 2, 50), (4, 5, 50)])
  result = compiled(cases, 256, default_frequency: 0)
  plain = compiled(cases, 0, default_frequency: 0)
  expect result.code.tables.size == 1 and result.size == 54 and result.expected_tests == 2.0
  expect cost(plain) == (73, "1.573")
}

test "the example in README.md gets the code that it shows" {
  rest = values([(10, 1, 1), (15, 3, 1), (16, 4, 1), (500, 5, 20)])
  masked = [1000, 1007, 1030].map(x => Case.value(x, 6))
  result = compiled(rest + [Case.range(11, 13, 2)] + masked, 256)
  expect "{result.code}" == """
    0: if x == 500 exit 5
    1: if x outside 10..=16 goto 3
    2: exit table0[x - 10]
    3: if x outside 1000..=1030 exit 0
    4: if bit x - 1000 of 0x40000081 exit 6
    5: exit 0
    table0: [1, 2, 2, 2, 0, 3, 4]
    """

  expect result.size == 122 and result.expected_tests.to_fixed(2) == "1.69"
}

test "code that ties with the plain code on both counts is kept" {
  cases = values([(0, 4, 66), (1, 1, 11), (2, 2, 99), (3, 1, 13)])
  result = compiled(cases, 32, default_frequency: 3)
  plain = compiled(cases, 0, default_frequency: 3)
  expect result.size == plain.size and result.expected_tests == plain.expected_tests
  expect result.code != plain.code
}

test "so is code that only rounding makes slower" {
  cases = values([(0, 1, 27), (1, 2, 16), (4, 3, 2), (5, 1, 6)])
  result = compiled(cases, 32, default_frequency: 2)
  plain = compiled(cases, 0, default_frequency: 2)
  expect result.size == plain.size and 0.0 < result.expected_tests - plain.expected_tests < 1e-15
}

// The table's 80 bytes take 2 tests, and the plain code's 70 take 2.0000000000000004.
test "a larger table that only rounding makes faster isn't kept" {
  cases = values([(0, 1, 2), (2, 1, 10), (3, 4, 1), (5, 2, 1), (8, 3, 8)])
  expect compiled(cases, 32) == compiled(cases, 0)
}

test "a real saving counts, even if a very common case makes it tiny" {
  cases = values([(0, 1, 1), (3, 1, 1), (6, 1, 1), (9, 4, 1), (1000, 9, 1_000_000_000_000)])
  result = compiled(cases, 256, default_frequency: 4)
  plain = compiled(cases, 0, default_frequency: 4)
  expect result.size > plain.size and 0.0 < plain.expected_tests - result.expected_tests < 1e-11
}
