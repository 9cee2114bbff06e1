// Pads a switch's only table out to every possible value, so that it needs no range check.

import ./clusters { Cluster }
import ./density { Percent, are_dense, filled_count, width_of }
import ./machine { Code, Destination, entry_size }
import ./merging { Run, are_rising }
import ./tables

// The most entries that padding may add, at both ends together.
const most_added = 64

// Returns one jump through a padded table, if the clusters are one table that has every case and
// may be padded.
pub fn padded_code(
  runs: [Run],
  found: [Cluster],
  default: Destination,
  table_space: Size,
  min_density: Percent,
) -> Code? {
  proved require runs.size > 0, are_rising(runs)
  proved require every cluster in found { cluster.suits(runs, default, min_density) }
  claim never panics

  // The table is right for every run, fits the space and is dense enough.
  claim if result is some(code) {
    code.tables is [entries]
      and code.instructions == [:jump_table(runs[0].low, 0)]
      and entries.size == width_of(runs)
      and 4 * entries.size <= table_space
      and are_dense(runs, default, min_density)
      and entries.count(entry => entry != default) >= runs.sum(run => run.filled(default))
      and every run in runs {
        every x in run.low..=run.high { entries.get(x - runs[0].low) == run.destination }
      }
  }

  [Cluster { technique: :jump_table, start, end }] = found else return none
  if not (are_default(runs[..start], default) and are_default(runs[end..], default)) { return none }

  size = density.width(runs)
  added = size - density.width(runs[start..end])
  if added == 0 or added > most_added { return none }

  // The new entries take space, and count as empty.
  if size * entry_size > table_space { return none }
  if not density.is_enough(filled_count(runs, default), size, min_density) { return none }

  lowest = runs[0].low
  var entries = List.filled(runs[start].low - lowest, default)
  entries.append(tables.entries(runs[start..end]))
  entries.grow_to(Int(size), default)
  Code { instructions: [:jump_table(lowest, 0)], tables: [entries] }
}

fn are_default(runs: [Run], default: Destination) -> Bool {
  runs.all(run => run.destination == default)
}
