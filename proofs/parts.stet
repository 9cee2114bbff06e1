// Why the parts that the levels pick are dense.

part of parts

// Whether an end has its true level, and a table from a start up to it would fit the space.
spec fn End.suits(
  self,
  cases: [Run],
  within: Stretch,
  start: Int,
  space: Int,
  min_density: Int,
) -> Bool {
  within.start < @index <= within.end <= cases.size
    and @level
      == 100 * value_count(cases[within.start..@index]) - (cases[@index - 1].high + 1) * min_density
    and if cases.get(start) is some(first) { 4 * (cases[@index - 1].high - first.low + 1) <= space }
}

// Whether a number counts the possible values of some cases. The bounds show that it can't
// overflow.
spec fn is_filled(count: Int, cases: [Run]) -> Bool {
  count == value_count(cases) and -cases.size * (1 << 65) <= count <= cases.size * (1 << 64)
}

proof fn end_shows_density(
  cases: [Run],
  within: Stretch,
  start: Size,
  end: End,
  space: Int,
  min_density: Int,
) {
  require end.suits(cases, within, start, space, min_density), within.start <= start < within.end
  require end.level
    >= 100 * value_count(cases[within.start..start]) - cases[start].low * min_density
  claim end.index - start < dense.fewest_cases
    or is_dense(cases, Stretch { start, end: end.index }, min_density)
}
