// Trims the ends of a table, where its arms are tested ahead of it and never arrive.

import ./density { Percent, are_dense, filled_count, width_of }
import ./dividing { fewest_for_table }
import ./machine { Destination }
import ./merging { Run, are_rising }

// Of the runs from start up to end, returns those of the narrowest table that has every arm that
// still arrives, or none if it needs them all. The shortcuts are the indexes of the runs that
// don't.
pub fn narrowest(
  runs: [Run],
  start: Size,
  end: Size,
  shortcuts: Set<Int>,
  default: Destination,
  min_density: Percent,
) -> (Size, Size)? {
  proved require are_rising(runs), start < end <= runs.size
  claim never panics
  claim if result is some((from, to)) {
    start <= from < to <= end
      and width_of(runs[from..to]) < width_of(runs[start..end])
      and are_dense(runs[from..to], default, min_density)
  }

  var core_start = start, core_end = end
  while core_start < end and is_spare(runs, core_start, shortcuts, default) { core_start += 1 }
  while core_start < core_end and is_spare(runs, core_end - 1, shortcuts, default) { core_end -= 1 }
  if core_start == start and core_end == end { return none }

  // Losing one arm may leave a table too sparse where losing two doesn't, so every pair of ends is
  // tried. There are few, since each shortcut takes much of the traffic.
  core_filled = filled_count(runs[core_start..core_end], default)
  var best: (Size, Size)? = none, best_width = density.width(runs[start..end])
  for from in start..core_start + 1 {
    invariant best_width <= width_of(runs[start..end])

    for to in core_end..end + 1 {
      invariant best_width <= width_of(runs[start..end])
      invariant if best is some((low, high)) {
        start <= low < high <= end
          and width_of(runs[low..high]) < width_of(runs[start..end])
          and are_dense(runs[low..high], default, min_density)
      }

      if not has_arms_for_table(runs[from..to], default) { continue }

      width = density.width(runs[from..to])
      filled = filled_count(runs[from..core_start], default)
        + core_filled
        + filled_count(runs[core_end..to], default)
      if width < best_width and density.is_enough(filled, width, min_density) {
        (best, best_width) = ((from, to), width)
      }
    }
  }

  best
}

fn is_spare(runs: [Run], index: Int, shortcuts: Set<Int>, default: Destination) -> Bool {
  runs[index].destination == default or shortcuts.has(index)
}

// Whether some runs have enough arms, with one at each end.
fn has_arms_for_table(runs: [Run], default: Destination) -> Bool {
  // Neighbors never both go to the default, so it's enough to count the first few.
  runs.first_items(2 * fewest_for_table).count(run => run.destination != default)
      >= fewest_for_table
    and runs[0].destination != default
    and runs[runs.size - 1].destination != default
}
