// Tables whose first or last cases are tested ahead of them.

import switches { Case }
import ./helpers { compiled, cost, in_order, only, spans }

test "a table doesn't reach out to a distant case that's tested ahead of it" {
  hot = each(600, -345)
  result = compiled(in_order(0, 255, 100) + [Case.value(hot, 257, 30_000)])
  expect result.code.instructions
    == [:branch(:equal(hot), :exit(257)), :branch(:outside(0, 255), :exit(0)), :jump_table(0, 0)]
  expect cost(result) == (1071, "1.921")
}

test "it does reach one that isn't tested ahead" {
  result = compiled(in_order(0, 255, 100) + [Case.value(600, 257, 100)])
  expect spans(result) == [(0, 601)] and result.size == 2438
}

test "a neighbor that's tested ahead is left out too, unless the table is padded" {
  cases = in_order(0, 5, 10) + [Case.value(6, 7, 1000)]
  result = compiled(cases)
  expect result.code.instructions
    == [:branch(:equal(6), :exit(7)), :branch(:outside(0, 5), :exit(0)), :jump_table(0, 0)]
  expect result.size == 71

  padded = compiled(cases, possible: only(0, 7))
  expect padded.size == 45 and padded.expected_tests == 1.0
}

test "a table keeps such a case if it would have fewer than 4 without it" {
  result = compiled(in_order(0, 2, 10) + [Case.value(3, 4, 1000)])
  expect spans(result) == [(0, 4)] and result.size == 63
}

test "it still loses as many as it can" {
  result =
    compiled(in_order(0, 2, 10) + [Case.value(3, 4, 1000), Case.value(4, 5, each(u64(200), 5000))])
  expect spans(result) == [(0, 4)]
}

test "it keeps one that the rest would be too sparse without" {
  cases = List.filled_by(8, i => Case.value(3 * i, u32(i + 1), 10)) + [Case.range(22, 29, 9, 1000)]
  expect spans(compiled(cases, min_density: 37)) == [(0, 30)]
  expect spans(compiled(cases, min_density: 36)) == [(0, 22)]
}

test "it loses both ends, even if it would be too sparse without just the hotter one" {
  cases = [Case.range(-20, -1, 20, 10_000)] + in_order(0, 7, 10) + [Case.value(40, 21, 1000)]
  expect spans(compiled(cases)) == [(0, 8)]
}

test "a gap that it loses still goes to the default, with no other gap to join" {
  (low, high) = (Int.min_value(), Int.max_value())
  sides = [Case.range(low, -1, 20), Case.range(16, high, 21)]
  result = compiled(in_order(0, 7, 10) + [Case.value(15, 9, 1000)] + sides)
  expect spans(result) == [(0, 8)] and result.code.run(10).destination == 0
}

test "a table isn't written if it has nothing to decide once it's trimmed" {
  cases = [(0, 1), (1, 30), (2, 100), (3, 300), (8, 1000)].map(
    ((x, frequency)) => Case.value(x, u32(x + 1), u64(frequency))
  )
  result = compiled(cases + in_order(1000, 1099, 0))
  expect [8, 3, 2, 1].map(x => result.code.run(x).tests) == [1, 2, 3, 4]
  expect spans(result) == [(1000, 100)]
}

test "the bytes that trimming saves aren't passed on to another table" {
  cases = in_order(0, 7, 100) + [Case.value(15, 9, 3000)] + in_order(1000, 1003, first: 20)
  short = compiled(cases, 64)
  expect spans(short) == [(0, 8)] and cost(short) == (154, "1.425")

  enough = compiled(cases, 80)
  expect spans(enough) == [(0, 8), (1000, 4)] and cost(enough) == (129, "1.424")
}

test "a trimmed table stays a table, even if one mask would now settle it" {
  by_turns = List.filled_by(8, x => Case.value(x, u32(1 + x % 2), 10))
  result = compiled(by_turns + [Case.value(8, 3, 1000)] + in_order(1000, 1007, 10, first: 20))
  expect result.code.instructions[0] == :branch(:equal(8), :exit(3))
  expect spans(result) == [(0, 8), (1000, 8)] and cost(result) == (145, "1.346")
}
