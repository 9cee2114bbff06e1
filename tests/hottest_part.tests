// Which cases get a table when their cluster is too large for the space.

import switches { Case, Compiled, Options, Possible }
import ./helpers { compiled, cost, in_order, only, spans, tabled }

// The values from 0 go to 1, 2, 3 and so on. Each busy part has its first value, its last value and
// the frequency of each.
fn busy_cluster(count: Size, busy: [(Int, Int, u64)], others: u64 = 0) -> List<Case> {
  in_order(0, count - 1).map(case => {
    frequency = busy.first_where(((low, high, _)) => low <= case.low <= high).map(part => part.2)
    Case { ..case, frequency: frequency else others }
  })
}

fn has_table_for(result: Compiled, low: Int, high: Int) -> Bool {
  spans(result).any(((base, size)) => base <= low and high <= base + (size - 1))
}

test "a cluster that's too large keeps a table for its hottest part" {
  cases = in_order(0, 36, 1) + in_order(37, 46, 50) + in_order(47, 99, 1)
  expect spans(tabled(cases, 40)) == [(37, 10)]
}

test "that part can be the smallest table, and start with its coldest case" {
  cases = in_order(0, 8, 0) + [Case.value(9, 50, 10)] + in_order(10, 12, 11) + in_order(13, 21, 0)
  expect spans(tabled(cases, 16)) == [(9, 4)]
}

test "that part outranks a cluster that's warmer than the whole" {
  cases = in_order(0, 199, 0) + in_order(200, 209, 50) + in_order(5000, 5009, 20)
  expect spans(tabled(cases, 40)) == [(200, 10)]
}

test "what one cluster leaves goes to part of the next" {
  cases = in_order(0, 19, 1) + in_order(1000, 1019, 9)
  expect spans(tabled(cases, 120)) == [(0, 10), (1000, 20)]
}

test "and to the hottest part of it" {
  cases = in_order(0, 11, 1) + in_order(12, 19, 3) + in_order(1000, 1019, 9)
  expect spans(tabled(cases, 112)) == [(12, 8), (1000, 20)]
}

test "a part has to meet the density threshold by itself" {
  var cases = in_order(0, 29, 0)
  for i in 0..4 { cases.push(Case.value(40 + 5 * i, u32(i + 1), 100)) }
  expect spans(tabled(cases)) == [(0, 56)]
  expect spans(tabled(cases, 64)) == [(0, 16)]
}

fn two_busy_parts() -> List<Case> { busy_cluster(256, [(120, 135, 100), (0, 15, 20)]) }

test "cases that never occur don't take the hottest part's space" {
  result = compiled(two_busy_parts(), 512, possible: each(Possible.every_integer, only(0, 255)))
  expect has_table_for(result, 120, 135) and result.expected_tests <= 2.524
}

test "the hottest part has one table at every limit that it fits" {
  for table_space in 64..=1024 {
    result = switches.compile(two_busy_parts(), 0, Options { table_space })
    expect (table_space, has_table_for(result, 120, 135)) == (table_space, true)
  }
}

test "small warm parts don't crowd it out, even at the ends of the integers" {
  base = each(0, Int.min_value(), Int.max_value() - 39)
  cases = busy_cluster(40, [(4, 7, 100), (32, 35, 20), (36, 39, 30)])
    .map(case => Case.value(base + case.low, case.destination, case.frequency))
  result = compiled(cases, 128)
  expect has_table_for(result, base + 4, base + 7) and result.expected_tests <= 2.773
}

test "nor do they if every case occurs" {
  result = compiled(busy_cluster(100, [(0, 7, 40), (24, 31, 10), (60, 67, 100)], others: 1), 256)
  expect has_table_for(result, 60, 67) and result.expected_tests <= 3.470
}

test "it keeps its table if another cluster takes some of the space" {
  other = in_order(5000, 5007, 30, first: 300)
  result = compiled(two_busy_parts() + other, each(540, 544))
  expect has_table_for(result, 120, 135) and result.expected_tests <= 2.971
}

test "one distant case doesn't cost a cluster its table" {
  result = compiled(in_order(0, 5, 10) + [Case.value(14, 7, 31)], each(44, 48, 52))
  expect spans(result) == [(0, 6)]
  expect cost(result) == (76, "2.000")
}

test "a lone hot case needs no table" {
  result = compiled(busy_cluster(100, [(5, 5, 10_000), (64, 71, 100)]), 32)
  expect spans(result) == [(64, 8)]
  expect cost(result) == (1430, "1.149")
}

test "nor does it pull the table toward it, however near or hot it is" {
  lone = each(5, 60, 63, 72, 75, 99)
  cases = busy_cluster(100, [(lone, lone, each(10_000, u64.max_value())), (64, 71, 100)])
  expect spans(compiled(cases, 32)) == [(64, 8)]
}

test "a case that's only a little hotter than its neighbors does" {
  expect has_table_for(compiled(busy_cluster(100, [(50, 50, 20)], others: 10), 32), 50, 50)
}

test "a tie between parts of one length goes to the lower" {
  result = compiled(busy_cluster(40, [(8, 11, 10), (28, 31, 10)]), 16)
  expect spans(result) == [(8, 4)] and cost(result) == (591, "2.778")
}

test "any other tie goes to the part with more cases" {
  sparse = List.filled_by(4, i => Case.value(2 * i, u32(i + 1), 10))
  result = compiled(sparse + in_order(7, 26, 0, first: 5) + in_order(27, 30, 10, first: 25), 28)
  expect spans(result) == [(24, 7)] and cost(result) == (406, "2.773")
}

test "what the hottest part leaves goes to the next hottest, ahead of a colder cluster" {
  hot = in_order(0, 3, 100) + in_order(100, 103, 100)
  (cold, other) = (in_order(200, 399, 0), in_order(5000, 5003, 1))
  expect spans(compiled(hot + cold + other, 32)) == [(0, 4), (100, 4)]
}

// The hot part has two thirds of the traffic, so this holds however parts are ranked.
test "a plainly hottest part gets one table, wherever it is and whatever the limit" {
  warm = each(0, 16, 32)
  for low in 0..=36 {
    cases = busy_cluster(40, [(low, low + 3, 100), (warm, warm + 7, 24)])
    for table_space in 16..=160 by 4 {
      expect has_table_for(switches.compile(cases, 0, Options { table_space }), low, low + 3)
    }
  }
}

test "a part that's cut from a larger cluster takes no space, if one mask can settle it" {
  hot = List.filled_by(8, i => Case.value(20 + i, u32(101 + i % 2), 50))
  result = tabled(in_order(0, 19) + hot, 32)
  expect spans(result) == [(0, 8)]
  expect result.code.instructions.any(each => each is :branch(:bit_set(_, _), :exit(101 | 102)))
}

test "such a part gets its mask, even if it's as small as a table can be" {
  hot = List.filled_by(4, i => Case.value(20 + i, u32(101 + i % 2), 50))
  expect tabled(in_order(0, 19, 0) + hot, 16).expected_tests == 2.0
}

test "what one mask can settle isn't left to comparisons, wherever it is in a larger cluster" {
  // They have one destination and gaps between them, or two destinations and no gaps.
  (destinations, gap) = each((1, 1), (2, 0))
  (count, width, low) = (each(4..9), each(1, 3), each(0, 1, 20))
  hot = List.filled_by(count, i => {
    first = low + i * (width + gap)
    Case.range(first, first + width - 1, u32(101 + i % destinations), 50)
  })

  end = hot[count - 1].high + 1
  code = tabled(
    in_order(0, low - 1, 0) + hot + in_order(end, end + 19, 0),
    each(0, 4 * (end - low)),
  ).code
  expect code.instructions.all(instruction => {
    if instruction is :branch(check, :exit(101 | 102)) { check is :bit_set(_, _) } else { true }
  })
}
