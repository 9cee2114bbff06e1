// Switches on values that can't be just any integer.

import switches { Case, Compiled, Condition, Options, Overlap, Possible, Range }
import ./helpers { compiled, in_order, only }
import ./model { Switch }
import ./rules { checked }

fn sent(values: [Int], destination: u32) -> List<Case> {
  values.map(x => Case.value(x, destination))
}

test "a full enum takes one jump through a table, however common one case is" {
  var cases = in_order(0, 7)
  cases[3].frequency = each(u64(1), 1000)
  possible = each(only(0, 7), :listed, :ranges([Range(4, 7), Range(0, 2), Range(2, 3)]))
  result = compiled(cases, 256, possible: possible)
  expect "{result.code}" == "0: exit table0[x]\ntable0: [1, 2, 3, 4, 5, 6, 7, 8]"
  expect result.size == 45 and result.expected_tests == 1.0
  expect result.dead_cases == [] and result.lowest_unlisted is none
}

test "every integer is possible unless I say otherwise" {
  result = checked(Switch { cases: in_order(0, 7), options: Options { table_space: 256 } })
  expect result.size == 66 and result.lowest_unlisted == Int.min_value()
}

test "the first byte of a UTF-8 character needs no check that it's a byte" {
  cases = [
    Case.range(0, 127, 1, 90),
    Case.range(128, 191, 2, 1),
    Case.range(192, 223, 3, 5),
    Case.range(224, 239, 4, 3),
    Case.range(240, 247, 5, 1),
    Case.range(248, 255, 6, 0),
  ]

  result = compiled(cases, 0, possible: only(0, 255))
  expect result.size <= 86 and result.expected_tests <= 1.18
  expect compiled(cases, 0, possible: :every_integer).size == 131
}

test "cases merge across impossible values, however far apart they are" {
  (low, high) = ([Int.min_value(), 1, 1000], [5000, Int.max_value()])
  two = compiled(sent(low, 1) + sent(high, 2), 256, possible: :listed)
  expect two.size == 18 and two.expected_tests == 1.0

  one = compiled(sent(low, 1) + sent(high, 1), 256, possible: :listed)
  expect "{one.code}" == "0: exit 1" and one.size == 5 and one.expected_tests == 0.0
}

test "impossible values alone are no gap for a bit test" {
  result = compiled(sent([0, 4, 8], 1) + sent([2, 6, 10], 2), 256, possible: :listed)
  expect "{result.code}" == "0: if bit x of 0x111 exit 1\n1: exit 2"
  expect result.size == 26 and result.expected_tests == 1.0
}

test "an impossible value's entry is empty, even inside a merged case" {
  cases = sent([0, 9], 1) + [Case.value(10, 2), Case.value(20, 3), Case.value(30, 4)]
  dense = compiled(cases, 256, min_density: 16, possible: :listed)
  expect dense.code.tables.map(entries => entries.size) == [31]
  expect dense.size == 137 and dense.expected_tests == 1.0

  sparse = compiled(cases, 256, min_density: 17, possible: :listed)
  expect sparse.code.tables == [] and sparse.size <= 44 and sparse.expected_tests <= 2.0
}

test "impossible values count toward the 64 that a table allows one case" {
  high = each(63, 64)
  cases = sent([0, high], 1) + [2, 3, 4].map(i => Case.value(high + i, u32(i)))
  result = compiled(cases, 1000, min_density: 1, possible: :listed)
  expect result.code.tables.is_empty() == (high == 64)
}

test "a hot range at either end of the possible values checks just its other bound" {
  (hot, check) = each((0, Condition.at_most(3)), (7, Condition.at_least(1028)))
  var cases = List.filled_by(8, i => {
    low = 1000 * (i / 4) + 4 * i
    Case.range(low, low + 3, u32(1 + i % 2))
  })

  cases[hot].frequency = 1000
  code = compiled(cases, 256, possible: :listed).code
  expect code.instructions[0] == :branch(check, :exit(cases[hot].destination))
}

test "dead cases are dropped and reported, and the others keep their whole frequencies" {
  cases = [
    Case.value(-1, 1, 1000),
    Case.value(0, 2, 3),
    Case.range(250, 300, 3, 1),
    Case.value(400, 2, 7),
  ]

  result = compiled(cases, 256, default_frequency: 4, possible: only(0, 255))
  expect result.dead_cases == [0, 3] and result.lowest_unlisted == 1
  expect result.size <= 39 and result.expected_tests == 1.5

  code = result.code
  expect 3 * code.run(0).tests + 4 * code.run(1).tests + code.run(250).tests == 12

  more = cases[..] + [Case.range(1, 9, 0)]
  expect compiled(more, 256, default_frequency: 4, possible: only(0, 255)).lowest_unlisted == 10
}

test "with no live case, everything goes to the default" {
  empty = compiled([], 256, possible: only(5, 5))
  dead = compiled([Case.value(6, 1)], 256, possible: only(5, 5))
  expect "{empty.code}" == "0: exit 0" and empty.lowest_unlisted == 5 and empty.dead_cases == []
  expect dead == Compiled { ..empty, dead_cases: [0] }
}

fn compile(cases: [Case], possible: Possible) -> Compiled {
  switches.compile(cases, 0, Options { table_space: 256, possible })
}

test "the first backward possible range is refused" {
  possible = Possible.ranges([Range(0, 9), Range(5, 3), Range(8, 7)])
  expect compile([Case.value(1, 1)], possible) fails :backward_possible_range(1)
}

test "a switch with no possible value is refused" {
  expect compile([Case.value(1, 1)], :ranges([])) fails :no_possible_value
  expect compile([], :listed) fails :no_possible_value
}

test "a fault in the cases comes first, even if they're dead" {
  possible = each(only(0, 9), only(5, 3), :ranges([]), :listed)
  expect compile([Case.value(100, 1), Case.value(100, 2)], possible) fails :overlap(Overlap {
    first: 0,
    second: 1,
    value: 100,
  })

  expect compile([Case.range(101, 100, 1)], possible) fails :backward_range(0)
}
