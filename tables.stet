// Builds a jump table's entries, and counts those that are in use.

import ./density { width_of }
import ./input { Case, Possible }
import ./machine { Destination }
import ./merging { Run, are_rising }
import ./values { ValueSet }

part proofs/tables

// Returns a table's entries, from its runs including those that go to the default. The impossible
// values between two runs go where the second one does.
pub fn entries(runs: [Run]) -> List<Destination> {
  proved require are_rising(runs), runs.size > 0, width_of(runs) <= Size.largest()
  claim never panics
  claim result.size == width_of(runs)
  claim every run in runs {
    every x in run.low..=run.high { result.get(x - runs[0].low) == run.destination }
  }

  var filled = List<Destination>()
  for at, run in runs {
    invariant filled.size == if at == 0 { 0 } else { runs[at - 1].high - runs[0].low + 1 }

    // Each value of the runs so far has its own entry.
    invariant every done in runs[..at] {
      every x in done.low..=done.high { filled.get(x - runs[0].low) == done.destination }
    }

    filled.grow_to(run.high - runs[0].low + 1, run.destination)
  }

  filled
}

// How many of a table's entries are for possible values, and don't go to the default.
pub spec fn filled_entries(
  entries: [Destination],
  base: Int,
  switch: [Case],
  default: Destination,
  possible: Possible,
) -> Int {
  range_list(0, entries.size)
    .count(i => possible.has(switch, base + i) and entries.get(i) != default)
}

// How many of a table's entries before an index are for possible values, and don't go to the
// default.
pub spec fn used_count(
  entries: [Destination],
  base: Int,
  end: Int,
  values: ValueSet,
  default: Destination,
) -> Int {
  range_list(0, end).count(i => values.has(base + i) and entries.get(i) != default)
}
