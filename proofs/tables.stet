// Why a table has as many entries in use as its runs say that they fill.

part of tables

pub proof fn runs_are_used(
  runs: [Run],
  entries: [Destination],
  base: Int,
  values: ValueSet,
  default: Destination,
) {
  require runs.size > 0, are_rising(runs), runs[0].low == base
  require every run in runs { run.has_true_holes(values) }
  require every run in runs {
    every x in run.low..=run.high { entries.get(x - base) == run.destination }
  }

  spec last = runs[runs.size - 1]

  claim used_count(entries, base, last.high + 1 - base, values, default)
    >= runs.sum(run => run.filled(default))

  decreases runs.size

  spec (start, end) = (last.low - base, last.high + 1 - base)

  more_are_used(entries, base, start, end, values, default)
  if runs.size > 1 {
    runs_are_used(runs[..runs.size - 1], entries, base, values, default)
  }
}

proof fn more_are_used(
  entries: [Destination],
  base: Int,
  start: Int,
  end: Int,
  values: ValueSet,
  default: Destination,
) {
  require 0 <= start <= end

  spec added = used_count(entries, base, end, values, default)
    - used_count(entries, base, start, values, default)

  claim added >= 0
  claim if (every i in start..end { entries.get(i) != default }) {
    added == values.count_in(base + start, base + end)
  }

  decreases end - start

  if start < end {
    more_are_used(entries, base, start, end - 1, values, default)
  }
}

pub proof fn entries_are_counted_alike(
  values: ValueSet,
  switch: [Case],
  default: Destination,
  possible: Possible,
) {
  require every x: Int { values.has(x) == possible.has(switch, x) }
  claim every entries: List<Destination> {
    every base: Int {
      used_count(entries, base, entries.size, values, default)
        == filled_entries(entries, base, switch, default, possible)
    }
  }
}
