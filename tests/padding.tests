// Tables that are padded out to every possible value.

import switches { Case, Compiled, Range }
import ./helpers { compiled, in_order, only }

// Expects one jump through a table, and returns its entries.
fn one_jump(result: Compiled, base: Int, size: Int) -> List<u32> {
  expect result.code.instructions == [:jump_table(base, 0)] and result.code.tables.size == 1
  expect result.size == size and result.expected_tests == 1.0
  result.code.tables[0]
}

test "an enum of 8 with 7 listed takes one jump, however common one case is" {
  var cases = in_order(0, 6)
  cases[3].frequency = each(u64(1), 1000)
  result = compiled(cases, possible: only(0, 7))
  expect one_jump(result, 0, 45) == [1, 2, 3, 4, 5, 6, 7, 0]
  expect result.lowest_unlisted == 7
}

test "a listed case that goes to the default is padded over, and the switch is still exhaustive" {
  result = compiled(in_order(0, 6) + [Case.value(7, 0)], possible: :listed)
  expect one_jump(result, 0, 45) == [1, 2, 3, 4, 5, 6, 7, 0]
  expect result.lowest_unlisted is none
}

test "a table is padded at both ends" {
  result = compiled(in_order(1, 6), possible: only(0, 7))
  expect one_jump(result, 0, 45) == [0, 1, 2, 3, 4, 5, 6, 0]
  expect result.lowest_unlisted == 0
}

test "a byte with 200 opcodes takes one jump" {
  expect one_jump(compiled(in_order(0, 199), possible: only(0, 255)), 0, 1037).size == 256
}

test "padding adds at most 64 entries, at both ends together" {
  expect one_jump(compiled(in_order(32, 223), possible: only(0, 255)), 0, 1037).size == 256
  expect compiled(in_order(32, 222), possible: only(0, 255)).size == 798
}

test "padding can reach the largest and the smallest integer" {
  (low, high) = (Int.min_value(), Int.max_value())
  top = compiled(in_order(high - 7, high - 1), possible: only(high - 7, high))
  expect one_jump(top, high - 7, 45) == [1, 2, 3, 4, 5, 6, 7, 0]

  bottom = compiled(in_order(low + 1, low + 7), possible: only(low, low + 7))
  expect one_jump(bottom, low, 45) == [0, 1, 2, 3, 4, 5, 6, 7]
}

test "the new entries for impossible values go to the default too" {
  above = compiled(in_order(0, 6), possible: :ranges([Range(0, 6), Range(9, 9)]))
  expect one_jump(above, 0, 53) == [1, 2, 3, 4, 5, 6, 7, 0, 0, 0]
  expect above.lowest_unlisted == 9

  below = compiled(in_order(0, 6), possible: :ranges([Range(-3, -3), Range(0, 6)]), default: 99)
  expect one_jump(below, -3, 53) == [99, 99, 99, 1, 2, 3, 4, 5, 6, 7]
}

test "those entries count toward the 64" {
  last = each(163, 164)
  result = compiled(in_order(0, 99), possible: :ranges([Range(0, 99), Range(last, last)]))
  expect result.code.tables[0].size == if last == 163 { 164 } else { 100 }
}

test "a table isn't padded part of the way" {
  far = Range(Int.max_value(), Int.max_value())
  expect compiled(in_order(0, 6), possible: :ranges([Range(0, 7), far])).size == 54
  expect compiled(in_order(0, 6), possible: :every_integer).size == 62
}

test "a dead case doesn't stop the padding, but a live one outside the table does" {
  cases = in_order(0, 6) + [Case.value(1000, 8)]
  result = compiled(cases, possible: only(0, 7))
  expect one_jump(result, 0, 45) == [1, 2, 3, 4, 5, 6, 7, 0]
  expect result.dead_cases == [7]
  expect compiled(cases, possible: :ranges([Range(0, 7), Range(1000, 1000)])).size == 72
}

test "so does one that's within 64 of the table" {
  cases = in_order(0, 6) + [Case.value(each(-30, 30), 8)]
  expect compiled(cases, possible: :listed).code.tables == [[1, 2, 3, 4, 5, 6, 7]]
}

test "masks and comparisons aren't padded" {
  masked = compiled([0, 2, 4, 6].map(x => Case.value(x, 1)), possible: only(0, 7))
  expect masked.size == 39 and masked.code.instructions[1] is :branch(:bit_set(0, _), _)

  compared = compiled(in_order(0, 2), possible: only(0, 3))
  expect compared.size == 49 and compared.code.tables == []
}

test "a padded table has to fit the space" {
  result = compiled(in_order(0, 6), 32, possible: only(0, 7))
  expect one_jump(result, 0, 45).size == 8

  short = compiled(in_order(0, 6), 31, possible: only(0, 7))
  expect short.size == 54 and short.expected_tests == 1.875
}

test "a padded table has to meet the density threshold" {
  expect one_jump(compiled(in_order(0, 3), possible: only(0, 9)), 0, 53).size == 10
  expect compiled(in_order(0, 3), possible: only(0, 10)).code.tables == [[1, 2, 3, 4]]
}

test "so a threshold of 100 rules out all padding" {
  result = compiled(in_order(0, 6), min_density: 100, possible: only(0, 7))
  expect result.code.tables == [[1, 2, 3, 4, 5, 6, 7]]
  expect result.size == 54 and result.expected_tests == 1.875
}

test "impossible values inside a merged case don't help a padded table meet the threshold" {
  cases = [Case.value(0, 9), Case.value(3, 9)] + in_order(4, 6)
  last = each(11, 12)
  result = compiled(cases, possible: :ranges([Range(0, 0), Range(3, last)]))
  expect result.code.tables[0].size == if last == 11 { 12 } else { 7 }
}

// With all the traffic on one case, the plain code takes 1 test too.
test "a padded table that the plain code beats gives way to the unpadded one" {
  var cases = in_order(0, 6).map(case => Case { ..case, frequency: 0 })
  cases[3].frequency = 1
  plain = compiled(cases, 0, min_density: 1, default_frequency: 0, possible: only(0, 70))
  expect plain.expected_tests == 1.0 and plain.size < 13 + 4 * 71

  result = compiled(cases, min_density: 1, default_frequency: 0, possible: only(0, 70))
  expect result.code.tables == [[1, 2, 3, 4, 5, 6, 7]] and result.size == 67
}

test "a table is padded even if the plain code would beat it unpadded" {
  cases = [Case.value(0, 2), Case.value(3, 2), Case.value(6, 2), Case.value(8, 3)]
  expect compiled(cases, 39, default_frequency: 0, possible: only(0, 9)).code.tables == []

  padded = compiled(cases, default_frequency: 0, possible: only(0, 9))
  expect one_jump(padded, 0, 53) == [2, 0, 0, 2, 0, 0, 2, 0, 3, 0]
}

test "or if hot cases would leave it nothing to decide" {
  cases = List.filled_by(4, i => Case.value(2 * i, u32(i + 1), [u64(5), 60, 10, 25][i]))
  expect compiled(cases, 31, default_frequency: 0, possible: only(0, 7)).code.tables == []

  padded = compiled(cases, default_frequency: 0, possible: only(0, 7))
  expect one_jump(padded, 0, 45) == [1, 0, 2, 0, 3, 0, 4, 0]
}
