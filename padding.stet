// Pads a switch's only table out to every possible value, so that it needs no range check.

import ./clusters { Cluster }
import ./density { filled_count, width_of }
import ./drafts { Draft, Goal, table_bytes }
import ./machine { Code, Destination, entry_size }
import ./merging { Run, are_runs_of }
import ./tables

// The most entries that padding may add, at both ends together.
const most_added = 64

// Every possible value takes the jump through the table, and no other test.
const padded_tests = 1.0

// Returns one jump through a padded table, if the clusters are one table that has every arm and may
// be padded.
pub fn write_draft(goal: Goal, found: [Cluster], table_space: Size) -> Draft? {
  proved require are_runs_of(goal.runs, goal.values)
  proved require every cluster in found { cluster.suits(goal) }
  claim never panics
  claim if result is some(draft) {
    goal.is_met_by(draft)
      and draft.size == draft.code.size()
      and table_bytes(draft.code) <= table_space
  }

  // It's one jump, through a table that reaches from the first run to the last.
  claim if result is some(draft) {
    draft.code.instructions == [:jump_table(goal.runs[0].low, 0)]
      and draft.code.tables is [entries]
      and entries.size == width_of(goal.runs)
  }

  Goal { runs, default, min_density, .. } = goal
  [Cluster { technique: :jump_table, start, end }] = found else return none
  if not (are_default(runs[..start], default) and are_default(runs[end..], default)) { return none }

  size = density.width(runs)
  added = size - density.width(runs[start..end])
  if added == 0 or added > most_added { return none }

  // The new entries take space, and count as empty.
  if size * entry_size > table_space { return none }
  if not density.is_enough(filled_count(runs, default), size, min_density) { return none }

  lowest = runs[0].low
  var entries = List.filled(runs[start].low - lowest, default)
  entries.append(tables.entries(runs[start..end]))
  entries.grow_to(Int(size), default)
  proof tables.runs_are_used(runs, entries, lowest, goal.values, default)
  Draft(Code { instructions: [:jump_table(lowest, 0)], tables: [entries] }, padded_tests)
}

fn are_default(runs: [Run], default: Destination) -> Bool {
  runs.all(run => run.destination == default)
}
