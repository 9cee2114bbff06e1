const lowest = Int.min_value()
const highest = Int.max_value()

fn runs_of(
  cases: [Case],
  default_frequency: u64 = 0,
  possible: Possible = :every_integer,
) -> List<(Int, Int, Destination, F64)> {
  analyze(cases, 0, default_frequency, possible).runs
    .map(run => (run.low, run.high, run.destination, run.weight))
}

test "with no cases, everything goes to the default" {
  expect runs_of([], 5) == [(lowest, highest, 0, 5.0)]
}

test "neighbors, repeats and overlaps with one destination are merged, in any order" {
  cases = [
    Case.value(7, 1, 1),
    Case.range(1, 6, 1, 2),
    Case.value(9, 1, 4),
    Case.range(2, 3, 1, 8),
    Case.value(10, 2, 16),
    Case.value(7, 1, 32),
  ]

  expect runs_of(cases, 9) == [
    (lowest, 0, 0, 3.0),
    (1, 7, 1, 43.0),
    (8, 8, 0, 3.0),
    (9, 9, 1, 4.0),
    (10, 10, 2, 16.0),
    (11, highest, 0, 3.0),
  ]
}

test "a case that goes to the default joins the gaps beside it, and keeps its frequency" {
  expect runs_of([Case.value(5, 0, 100), Case.range(9, highest, 1)], 2)
    == [(lowest, 8, 0, 102.0), (9, highest, 1, 1.0)]
}

test "the smallest and largest values aren't neighbors" {
  expect runs_of([Case.value(highest, 1), Case.value(lowest, 1), Case.value(highest, 1)], 7)
    == [(lowest, lowest, 1, 1.0), (lowest + 1, highest - 1, 0, 7.0), (highest, highest, 1, 2.0)]
}

test "a default that nothing reaches has no weight" {
  expect runs_of([Case.range(lowest, highest, 1)], 7) == [(lowest, highest, 1, 1.0)]
}

test "if every frequency is 0, the runs count equally" {
  expect runs_of([Case.range(0, highest, 1, 0)]) == [(lowest, -1, 0, 1.0), (0, highest, 1, 1.0)]
  expect runs_of([Case.value(0, 1, 0), Case.value(1, 2, 0), Case.value(2, 2, 0)])
    == [(lowest, -1, 0, 1.0), (0, 0, 1, 1.0), (1, 2, 2, 1.0), (3, highest, 0, 1.0)]
}

test "they don't if just the default occurs, however thinly it's shared" {
  expect runs_of([Case.value(0, 1, 0)], 1)
    == [(lowest, -1, 0, 0.5), (0, 0, 1, 0.0), (1, highest, 0, 0.5)]
}

test "cases and gaps are cut down to their possible values, and merge across the others" {
  cases = [Case.range(-5, 1, 1, 2), Case.range(9, 11, 1, 3), Case.value(25, 2, 50)]
  possible = Possible.ranges([Range(0, 1), Range(10, 19), Range(30, 39)])
  expect runs_of(cases, 4, possible) == [(0, 11, 1, 5.0), (12, 39, 0, 4.0)]
}

test "a dead case's frequency is dropped, even where it touches or overlaps a live one" {
  cases = [Case.range(0, 5, 1, 2), Case.value(each(3, 6), 1, 100), Case.value(9, 2)]
  possible = Possible.ranges([Range(0, 0), Range(5, 5), Range(9, 9)])
  expect runs_of(cases, 7, possible) == [(0, 5, 1, 2.0), (9, 9, 2, 1.0)]
}

test "the runs count equally if only dead cases and an impossible default have frequencies" {
  cases = [Case.value(0, 1, 0), Case.value(1, 2, 0), Case.value(2, 3, 100)]
  expect runs_of(cases, 7, :ranges([Range(0, 1)])) == [(0, 0, 1, 1.0), (1, 1, 2, 1.0)]
}

test "an overlap is found behind a shorter case, and named by the caller's indexes" {
  cases = [Case.value(50, 2), Case.value(3, 1), Case.range(0, 50, 1)]
  expect runs_of(cases) fails :overlap(Overlap { first: 0, second: 2, value: 50 })
}

test "a case that goes to the default can overlap too" {
  expect runs_of([Case.range(lowest, highest, 0), Case.value(highest, 1)]) fails :overlap(Overlap {
    first: 0,
    second: 1,
    value: highest,
  })
}

test "a backward range is refused" {
  expect runs_of([Case.value(1, 1), Case.range(5, 4, 1)]) fails :backward_range(1)
}

test "of several faults, the first backward range is named" {
  cases = [Case.value(1, 1), Case.value(1, 2), Case.range(9, 8, 1), Case.range(5, 4, 1)]
  expect runs_of(cases) fails :backward_range(2)
}

test "of several overlaps, the one at the lowest value is named" {
  cases = [Case.value(9, 1), Case.value(9, 2), Case.range(0, 5, 3), Case.range(4, 6, 4)]
  expect runs_of(cases) fails :overlap(Overlap { first: 2, second: 3, value: 4 })
}

test "a refusal says what's wrong" {
  overlap = Refusal.overlap(Overlap { first: 0, second: 2, value: -5 })
  expect "{overlap}" == "cases 0 and 2 send -5 to different destinations"
  expect "{Refusal.backward_range(3)}" == "case 3 ends before it starts"
  expect "{Refusal.backward_possible_range(3)}" == "possible range 3 ends before it starts"
  expect "{Refusal.no_possible_value}" == "no value is possible"
}
