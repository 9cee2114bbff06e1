// Divides arms into as few groups as possible, where a group is one arm or a dense stretch.
//
// A stretch's subset needn't be dense, so taking the longest one first can lose. The usual exact
// method tries every start for every end. Here each start and each end gets a level, as
// density.stet explains, and a Fenwick tree finds the best start in logarithmic time.

import ./density { Percent, level_at, meets_threshold, value_count, width_of }
import ./machine { entry_size }
import ./merging { Run }

part proofs/dividing

// Comparisons settle fewer arms than this about as quickly as a table does.
pub const fewest_for_table = 4

// A wider range would fill hundreds of bytes with one destination, to save a comparison or two.
const widest_range = 64

// The arms from index start up to, but not including, index end.
pub data Stretch { start: Size, end: Size }

pub spec fn Stretch.lies_in(self, arms: [Run]) -> Bool { @start < @end <= arms.size }

pub spec fn Stretch.holds(self, other: Stretch) -> Bool {
  @start <= other.start <= other.end <= @end
}

// How many times a stretch has the arm with this index, which is 0 or 1.
pub spec fn Stretch.times(self, index: Int) -> Int {
  if @start <= index < @end { 1 } else { 0 }
}

// How many of the stretches have the arm with this index. If that's never more than 1, none of
// them overlap, whatever order they're in.
pub spec fn times_in(stretches: [Stretch], index: Int) -> Int {
  stretches.sum(stretch => stretch.times(index))
}

// Whether a stretch has enough arms for a table, and they fill enough of it.
pub spec fn is_dense(arms: [Run], stretch: Stretch, min_density: Int) -> Bool {
  if not (stretch.start + fewest_for_table <= stretch.end <= arms.size) { return false }

  held = arms[stretch.start..stretch.end]
  meets_threshold(value_count(held), width_of(held), min_density)
}

// The bytes that a stretch's table would take.
pub fn table_size(arms: [Run], stretch: Stretch) -> i128 {
  density.width_between(arms[stretch.start], arms[stretch.end - 1]) * entry_size
}

// Returns the dense stretches of some arms. Both are in rising order.
pub fn find(arms: [Run], min_density: Percent) -> List<Stretch> {
  claim never panics
  claim every stretch in result { is_dense(arms, stretch, min_density) }
  claim every index: Int {
    times_in(result, index) <= if 0 <= index < arms.size { 1 } else { 0 }
  }

  var found = List<Stretch>(), start = 0
  for end in 0..arms.size + 1 {
    invariant 0 <= start <= end
    invariant every index: Int {
      times_in(found, index) <= if 0 <= index < start { 1 } else { 0 }
    }

    if end < arms.size and arms[end].width() <= widest_range { continue }
    if end - start >= fewest_for_table {
      spec earlier = found
      stretches = partition(arms[start..end], min_density)
      for at, one in stretches {
        invariant every index: Int {
          times_in(found, index)
            == times_in(earlier, index) + times_in(stretches[..at], index - start)
        }

        found.push(Stretch { start: start + one.start, end: start + one.end })
      }
    }

    start = end + 1
  }

  found
}

// The best division of the arms before some index: its number of groups, and where the last starts.
data Division { groups: Size, last_start: Size }

fn partition(arms: [Run], min_density: Percent) -> List<Stretch> {
  claim never panics
  claim every stretch in result { is_dense(arms, stretch, min_density) }
  claim every index: Int {
    times_in(result, index) <= if 0 <= index < arms.size { 1 } else { 0 }
  }

  var start_levels = [i128(0); fewest_for_table], filled = i128(0)
  var starts = Starts.new(arms.size)
  var best = List.filled(arms.size + 1, Division { groups: 0, last_start: 0 })
  for index, arm in arms {
    invariant filled == value_count(arms[..index])
    invariant -index * (1 << 65) <= filled <= index * (1 << 64)
    invariant every start in max(index - fewest_for_table, 0)..index {
      start_levels[start % fewest_for_table] == level_before(arms, start, min_density)
    }

    invariant every node in starts.nodes { is_start_for(node, arms, index, min_density) }
    invariant starts.most_groups <= index
    invariant best.size == arms.size + 1 and every end in 0..index + 1 { best[end].groups <= end }
    invariant every end in 1..index + 1 { is_group(arms, best[end].last_start, end, min_density) }

    start_levels[index % fewest_for_table] = density.start_level(arm, filled, min_density)
    filled += arm.possible_count()
    end_level = density.end_level(arm, filled, min_density)

    // A start is held back until a stretch from it would have enough arms.
    if Size.of(index + 1 - fewest_for_table) is some(start) {
      starts.add(best[start].groups, Start {
        level: start_levels[start % fewest_for_table],
        index: start,
      })
    }

    prove every node in starts.nodes { is_start_for(node, arms, index + 1, min_density) }
    best[index + 1] = Division { groups: best[index].groups + 1, last_start: index }
    if starts.first_at_most(end_level) is some(start) and best[start].groups < best[index].groups {
      proof levels_show_density(arms, start, index + 1, min_density)
      best[index + 1] = Division { groups: best[start].groups + 1, last_start: start }
    }
  }

  stretches_of(best)
}

// Follows the best divisions back from the end.
fn stretches_of(best: [Division]) -> List<Stretch> {
  proved require best.size > 0, every end in 1..best.size { best[end].last_start < end }
  claim every stretch in result { is_last_group(best, stretch) }
  claim every index: Int {
    times_in(result, index) <= if 0 <= index < best.size - 1 { 1 } else { 0 }
  }

  var stretches = List<Stretch>(), end = best.size - 1
  while end > 0 {
    invariant every index: Int {
      times_in(stretches, index) <= if end <= index < best.size - 1 { 1 } else { 0 }
    }

    decreases end

    start = best[end].last_start
    if end - start > 1 { stretches.push(Stretch { start, end }) }
    end = start
  }

  stretches.reverse()
  stretches
}

data Start { level: i128, index: Size }

// A Fenwick tree of the lowest start, by the number of groups before it. Node n, from 1, covers the
// numbers from n less its lowest bit, up to n - 1.
type Starts { nodes: List<Start>, most_groups: Size = 0 }

fn Starts.new(arm_count: Size) -> Starts {
  unused = Start { level: i128.max_value(), index: 0 }
  Starts { nodes: List.filled((1 << arm_count.bit_width()) + 1, unused) }
}

fn Starts.add(edit self, groups_before: Size, start: Start) {
  claim @nodes.size == old @nodes.size and @most_groups == max(old @most_groups, groups_before)
  claim every i, node in @nodes { node == start or node == (old @nodes)[i] }

  @most_groups = max(@most_groups, groups_before)
  var node = groups_before + 1
  while node < @nodes.size and start.level < @nodes[node].level {
    @nodes[node] = start
    node += node & -node
  }
}

// Of the starts that are no higher than a level, returns one with the fewest groups before it.
fn Starts.first_at_most(self, level: i128) -> Size? {
  proved require 1 << @most_groups.bit_width() < @nodes.size
  claim never panics
  claim if result is some(index) {
    any node in @nodes { node.index == index and node.level <= level }
  }

  height = @most_groups.bit_width()
  var found = @nodes[1 << height], passed = 0
  if found.level > level { return none }

  for bit in reverse 0..height {
    node = passed + (1 << bit)
    if @nodes[node].level <= level { found = @nodes[node] } else { passed = node }
  }

  found.index
}
