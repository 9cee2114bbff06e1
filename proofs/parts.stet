// Why the parts that the levels pick are dense.

part of parts

// Whether an end has its true level, and a table from a start up to it would fit the space.
spec fn End.suits(
  self,
  arms: [Run],
  within: Stretch,
  start: Int,
  space: Int,
  min_density: Int,
) -> Bool {
  within.start < @index <= within.end <= arms.size
    and @level == level_at(arms[@index - 1].high + 1, arms[within.start..@index], min_density)
    and if arms.get(start) is some(first) { 4 * (arms[@index - 1].high - first.low + 1) <= space }
}

// Whether a number counts the possible values of some arms. The bounds show that it can't
// overflow.
spec fn is_filled(count: Int, arms: [Run]) -> Bool {
  count == value_count(arms) and -arms.size * (1 << 65) <= count <= arms.size * (1 << 64)
}

proof fn end_shows_density(
  arms: [Run],
  within: Stretch,
  start: Size,
  end: End,
  space: Int,
  min_density: Int,
) {
  require end.suits(arms, within, start, space, min_density), within.start <= start < within.end
  require end.level >= level_at(arms[start].low, arms[within.start..start], min_density)
  claim end.index - start < dividing.fewest_for_table
    or is_dense(arms, Stretch { start, end: end.index }, min_density)
}
