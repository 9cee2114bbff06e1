// Why the stretches that the levels pick are dense.

part of dividing

spec fn level_before(arms: [Run], start: Int, min_density: Int) -> Int {
  require 0 <= start < arms.size

  level_at(arms[start].low, arms[..start], min_density)
}

// Whether a node of the tree is unused, or has a start that's far enough from an end.
spec fn is_start_for(node: Start, arms: [Run], end: Int, min_density: Int) -> Bool {
  node.level == i128.max_value()
    or (node.index + fewest_for_table <= end <= arms.size
      and node.level == level_before(arms, node.index, min_density))
}

// Whether the arms from start up to end are a single one, or a dense stretch.
spec fn is_group(arms: [Run], start: Size, end: Size, min_density: Int) -> Bool {
  start + 1 == end or is_dense(arms, Stretch { start, end }, min_density)
}

// Whether a stretch has several arms, and is the last group of the best division that ends with it.
spec fn is_last_group(best: [Division], stretch: Stretch) -> Bool {
  stretch.start + 1 < stretch.end < best.size and best[stretch.end].last_start == stretch.start
}

proof fn levels_show_density(arms: [Run], start: Size, end: Size, min_density: Int) {
  require start + fewest_for_table <= end <= arms.size
  require level_before(arms, start, min_density)
    <= level_at(arms[end - 1].high + 1, arms[..end], min_density)
  claim is_dense(arms, Stretch { start, end }, min_density)
}
