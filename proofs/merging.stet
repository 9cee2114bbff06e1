// Why the runs are right for every possible value, though they're cut down and joined across
// others.

part of merging

// Whether some runs and some cases send each possible value to the same place, or both lack it.
spec fn send_alike(runs: [Run], cases: [Case], values: ValueSet) -> Bool {
  every x: Int {
    every to: Destination {
      if values.has(x) { runs_send(runs, x, to) == cases_send(cases, x, to) }
    }
  }
}

proof fn runs_list_alike(runs: [Run], cases: [Case]) {
  require every x: Int {
    every to: Destination { runs_send(runs, x, to) == cases_send(cases, x, to) }
  }

  claim every x: Int { in_runs(runs, x) == is_listed(cases, x) } by { senders_have(runs, cases, x) }
}

proof fn gaps_are_unlisted(runs: [Run], cases: [Case], values: ValueSet) {
  require send_alike(runs, cases, values)
  claim every x: Int {
    if values.has(x) { in_runs(runs, x) == is_listed(cases, x) }
  } by {
    senders_have(runs, cases, x)
  }
}

proof fn senders_have(runs: [Run], cases: [Case], x: Int) {
  claim every run in runs {
    if run.has(x) { runs_send(runs, x, run.destination) }
  }

  claim every case in cases {
    if case.low <= x <= case.high { cases_send(cases, x, case.destination) }
  }
}

// Filling the gaps.

// The gap before a listed run is the integers from its start up to, but not including, its end.
spec fn gap_start(listed: [Run], index: Int) -> Int {
  if index == 0 { Int.min_value() } else { (listed.get(index - 1)?.high else Int.max_value()) + 1 }
}

spec fn gap_end(listed: [Run], index: Int) -> Int {
  if listed.get(index) is some(run) { run.low } else { Int.max_value() + 1 }
}

// Whether each run starts at a possible value, and hasn't had its holes counted.
spec fn are_uncounted(runs: [Run], values: ValueSet) -> Bool {
  every run in runs { values.has(run.low) and run.holes == 0 }
}

// Whether the listed runs send x to a destination, or lack it and that's the default.
spec fn is_owed(listed: [Run], default: Destination, x: Int, to: Destination) -> Bool {
  runs_send(listed, x, to) or (to == default and not in_runs(listed, x))
}

// Whether some runs stop below an end, and are right for every possible value below it.
spec fn are_filled_below(
  runs: [Run],
  listed: [Run],
  values: ValueSet,
  default: Destination,
  end: Int,
) -> Bool {
  are_rising(runs)
    and are_uncounted(runs, values)
    and (every run in runs { run.high < end })
    and (every x: Int {
      if values.has(x) and x < end { in_runs(runs, x) }
    })
    and every run in runs {
      every x: Int {
        if values.has(x) and run.has(x) { is_owed(listed, default, x, run.destination) }
      }
    }
}

// Whether some runs are others and then one more, which may be joined to the last of those.
spec fn is_added(runs: [Run], before: [Run], run: Run) -> Bool {
  identical(runs, before + [run])
    or (before.last() is some(last)
      and runs.size == before.size
      and last.destination == run.destination
      and identical(runs, before.with_item_at(before.size - 1, Run {
        ..last,
        high: run.high,
        weight: runs[runs.size - 1].weight,
      })))
}

proof fn neighbor_fills_more(
  runs: [Run],
  before: [Run],
  run: Run,
  listed: [Run],
  values: ValueSet,
  default: Destination,
  start: Int,
  end: Int,
) {
  require are_filled_below(before, listed, values, default, start), is_added(runs, before, run)
  require start <= run.low <= run.high < end, values.has(run.low), run.holes == 0
  require every x in start..end {
    if values.has(x) { run.has(x) and is_owed(listed, default, x, run.destination) }
  }

  claim are_filled_below(runs, listed, values, default, end)
}

// Counting holes, and changing weights.

spec fn have_same_spans(a: [Run], b: [Run]) -> Bool {
  a.size == b.size and every i in 0..a.size {
    a[i].low == b[i].low and a[i].high == b[i].high and a[i].destination == b[i].destination
  }
}
