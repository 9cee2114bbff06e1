import switches { Case, Code, Compiled }
import ./helpers { compiled, in_order }

fn masked(cases: [Case]) -> Compiled { compiled(cases, 0, default_frequency: 0) }

fn mask_count(code: Code) -> Int {
  code.instructions.count(instruction => instruction is :branch(:bit_set(_, _), _))
}

test "a set of close values takes a range check and one bit test" {
  result = masked([Case.range('\t', '\n', 1), Case.value('\r', 1), Case.value(' ', 1)])
  expect "{result.code}" == """
    0: if x outside 9..=32 exit 0
    1: if bit x - 9 of 0x800013 exit 1
    2: exit 0
    """

  expect result.size == 47 and result.expected_tests == 2.0
}

test "the commonest destination is tested first, and the last needs no test" {
  frequencies = [u64(1), 5, 4]
  result = masked(List.filled_by(9, i => Case.value(i, u32(1 + i % 3), frequencies[i % 3])))
  expect "{result.code}" == """
    0: if x outside 0..=8 exit 0
    1: if bit x of 0x92 exit 2
    2: if bit x of 0x124 exit 3
    3: exit 1
    """

  expect result.expected_tests == 2.5
}

test "a destination that's been tested ahead of its cluster gets no mask" {
  result = masked([Case.value(0, 2, 96)] + [10, 20, 30, 40].map(x => Case.value(x, 1)))
  expect "{result.code}" == """
    0: if x == 0 exit 2
    1: if x outside 0..=40 exit 0
    2: if bit x of 0x10040100400 exit 1
    3: exit 0
    """

  expect result.size == 60 and result.expected_tests == 1.08
}

test "a mask holds 64 values and no more, anywhere among the integers" {
  low = each(Int.min_value(), -32, Int.max_value() - 64)
  expect mask_count(masked([low, low + 9, low + 63].map(x => Case.value(x, 1))).code) == 1
  expect mask_count(masked([low + 1, low + 9, low + 64].map(x => Case.value(x, 1))).code) == 1
  expect mask_count(masked([low, low + 9, low + 64].map(x => Case.value(x, 1))).code) == 0
}

test "cases get bit tests before, between and after the dense clusters" {
  var cases = List<Case>()
  for low in [0, 2000, 4000] { cases.extend([0, 20, 40].map(x => Case.value(low + x, 1))) }
  for low in [1000, 3000] { cases.extend(in_order(low, low + 3)) }

  code = compiled(cases, 32).code
  bases = code.instructions.filter_map(each => {
    if each is :branch(:bit_set(base, _), _) { base } else { none }
  })

  expect bases.sorted() == [0, 2000, 4000] and code.tables.size == 2
}

test "a cluster of bit tests can start at the case after another's last" {
  expect mask_count(masked([0, 20, 40, 100, 120, 140].map(x => Case.value(x, 1))).code) == 2
}

test "a cluster at either end of the integers checks just its other bound" {
  (low, high) = (Int.min_value(), Int.max_value())
  lowest = masked([low, low + 9, low + 20].map(x => Case.value(x, 1))).code
  expect lowest.instructions[0] == :branch(:at_least(low + 21), :exit(0))

  highest = masked([high - 20, high - 9, high].map(x => Case.value(x, 1))).code
  expect highest.instructions[0] == :branch(:at_most(high - 21), :exit(0))
}

// The masks for cases that are 5 apart, and take turns among some destinations.
fn masks_for(case_count: Size, destinations: Int) -> Int {
  mask_count(
    masked(List.filled_by(case_count, i => Case.value(i * 5, u32(1 + i % destinations)))).code
  )
}

test masks_for {
  2, 1  => 0
  3, 1  => 1
  4, 2  => 0
  5, 2  => 2
  5, 3  => 0
  6, 3  => 3
  12, 4 => 0
}
