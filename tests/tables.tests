// Which clusters get a table, and what's tested ahead of one. A cluster that's too large for the
// space is in hottest_part.tests.

import switches { Case, Options }
import ./helpers { compiled, cost, in_order, spans, tabled }
import ./model { Switch }
import ./rules { checked }

// Each value gets a destination of its own.
fn distinct_cases(values: [Int]) -> List<Case> {
  List.filled_by(values.size, i => Case.value(values[i], u32(i + 1)))
}

test "dense cases become a table behind one range check, and its holes go to the default" {
  result = tabled([Case.value(10, 1), Case.range(11, 13, 2), Case.value(15, 3), Case.value(16, 4)])
  expect "{result.code}" == """
    0: if x outside 10..=16 exit 0
    1: exit table0[x - 10]
    table0: [1, 2, 2, 2, 0, 3, 4]
    """

  expect result.size == 21 + 13 + 7 * 4 and result.expected_tests == 2.0
}

test "a table has to meet the density threshold" {
  cases = distinct_cases([0, 1, 2, 9])
  expect spans(tabled(cases, min_density: 40)) == [(0, 10)]
  expect spans(tabled(cases, min_density: 41)) == []
}

test "the threshold is 40% unless I choose another" {
  options = Options { table_space: 4096 }
  just_enough = distinct_cases(List.filled_by(39, i => i) + [99])
  expect spans(checked(Switch { cases: just_enough, options })) == [(0, 100)]

  too_few = distinct_cases(List.filled_by(39, i => i) + [100])
  expect spans(checked(Switch { cases: too_few, options })) == [(0, 39)]
}

test "cases that go to the default don't make a table denser" {
  expect spans(tabled(distinct_cases([0, 1, 2, 20]) + [Case.range(3, 19, 0)])) == []
}

test "a table has to fit the space that remains" {
  cases = in_order(0, 3) + in_order(1000, 1003)
  expect [0, 15, 16, 31, 32].map(space => spans(tabled(cases, space)).size) == [0, 0, 1, 1, 2]
}

test "tables can hold the smallest and largest values" {
  (low, high) = (Int.min_value(), Int.max_value())
  result = tabled(in_order(low, low + 4) + in_order(high - 4, high), 1 << 56, 1)
  expect spans(result) == [(low, 5), (high - 4, 5)]
  expect result.code.run(low).destination == 1 and result.code.run(high).destination == 5
}

test "what one mask can settle takes no table space" {
  one_destination = List.filled_by(8, i => Case.value(2 * i, 1))
  two_without_gaps = List.filled_by(8, i => Case.value(i, u32(1 + i % 2)))
  whole_word_of_ranges = List.filled_by(4, i => Case.range(16 * i, 16 * i + 15, u32(1 + i % 2)))
  result = tabled(each(one_destination, two_without_gaps, whole_word_of_ranges))
  expect spans(result) == [] and result.expected_tests == 2.0
}

test "what would take two masks gets a table" {
  expect spans(tabled(List.filled_by(8, i => Case.value(2 * i, u32(1 + i % 2))))) == [(0, 15)]
}

test "short space goes to the hotter cluster, wherever it is" {
  expect spans(tabled(in_order(0, 7, 1) + in_order(1000, 1007, 9), 32)) == [(1000, 8)]
  expect spans(tabled(in_order(0, 7, 9) + in_order(1000, 1007, 1), 32)) == [(0, 8)]
}

test "two small clusters get it, if they save more together than a large one" {
  cases = in_order(0, 7, 2) + in_order(1000, 1003, 4) + in_order(2000, 2003, 4)
  expect spans(tabled(cases, 32)) == [(1000, 4), (2000, 4)]
}

test "short space isn't spent on a cluster whose traffic is all one case" {
  var lopsided = in_order(0, 7, 0)
  lopsided[3].frequency = 1000
  expect spans(tabled(lopsided + in_order(1000, 1007, 1), 32)) == [(1000, 8)]
}

test "a case that outweighs all the rest is tested ahead of its table" {
  var cases = in_order(0, 6, 2)
  cases[2].frequency = 60
  cases[5].frequency = 30
  result = tabled(cases)
  expect "{result.code}" == """
    0: if x == 2 exit 3
    1: if x == 5 exit 6
    2: if x outside 0..=6 exit 0
    3: exit table0[x]
    table0: [1, 2, 3, 4, 5, 6, 7]
    """

  expect result.expected_tests == 1.6
}

test "a case with just half of the traffic isn't" {
  var cases = in_order(0, 4, 10)
  cases[2].frequency = 40
  expect tabled(cases).code.instructions.size == 2
}

test "a smaller share is enough, if the rest of its cluster is cold" {
  var cases = in_order(0, 7, 0) + [Case.value(1000, 1, 35), Case.value(2000, 2, 25)]
  cases[2].frequency = 40
  result = tabled(cases)
  expect result.code.run(2).tests == 1 and spans(result) == [(0, 8)]
  expect result.expected_tests == tabled(cases, 0).expected_tests
}

test "a table isn't written if shortcuts leave it nothing to decide" {
  result = tabled(List.filled_by(4, i => Case.value(2 * i, u32(i + 1), [u64(5), 60, 10, 25][i])))
  expect "{result.code}" == """
    0: if x == 2 exit 2
    1: if x == 6 exit 4
    2: if x == 4 exit 3
    3: if x == 0 exit 1
    4: exit 0
    """

  expect result.expected_tests == 1.6
}

test "a hot range at either end of the integers is still checked on both sides" {
  (low, high) = (Int.min_value(), Int.max_value())
  bottom = [Case.range(low, low + 3, 9, 1000)] + in_order(low + 4, low + 7, 10)
  top = bottom.map(case => Case { ..case, low: ~case.high, high: ~case.low })
  cases = each(bottom, top)
  result = compiled(cases)
  expect result.code.instructions[0] == :branch(:within(cases[0].low, cases[0].high), :exit(9))
  expect result.code.tables.map(entries => entries.size) == [4]
  expect cost(result) == (63, "1.078")
}
