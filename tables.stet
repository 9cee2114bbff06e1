// Decides which dense stretches of cases get the table space.

import ./bit_tests
import ./cases { Case, Possible, Run, are_rising }
import ./dense { Percent, Stretch, is_dense, times_in }
import ./machine { Destination, entry_size }
import ./values { ValueSet }

part proofs/tables

// Returns the stretches that become tables, in no particular order. If the space is short, it goes
// to those that save the most tests for each byte, and a stretch that's too large is cut up.
pub fn choose(
  cases: [Run],
  candidates: [Stretch],
  space: Size,
  min_density: Percent,
) -> List<Stretch> {
  proved require are_rising(cases), all_dense(cases, candidates, min_density)
  claim never panics
  claim result.sum(stretch => bytes_needed(cases, stretch)) <= space
  claim all_dense(cases, result, min_density)
  claim every index: Int { times_in(result, index) <= times_in(candidates, index) }

  if candidates.sum(stretch => table_size(cases, stretch)) <= space { return candidates }

  // Cutting comes before ranking, so that a large cold stretch doesn't hide a hot part.
  var parts = List<Stretch>()
  for at, stretch in candidates {
    invariant all_dense(cases, parts, min_density)
    invariant every index: Int { times_in(parts, index) <= times_in(candidates[..at], index) }

    parts.append(cut_to_fit(cases, stretch, space, min_density))
  }

  ranked = best_first(cases, parts)
  var chosen = List<Stretch>(), left = space
  for at, part in ranked {
    invariant chosen.sum(stretch => bytes_needed(cases, stretch)) + left == space
    invariant all_dense(cases, chosen, min_density)
    invariant every index: Int { times_in(chosen, index) <= times_in(ranked[..at], index) }

    spec earlier = chosen
    cuts = best_first(cases, cut_to_fit(cases, part, left, min_density))
    for cut, stretch in cuts {
      invariant chosen.sum(each => bytes_needed(cases, each)) + left == space
      invariant every index: Int {
        times_in(chosen, index) <= times_in(earlier, index) + times_in(cuts[..cut], index)
      }

      size = table_size(cases, stretch)
      if size <= left {
        chosen.push(stretch)
        left = Size(left - size)
      }
    }
  }

  chosen
}

fn best_first(cases: [Run], stretches: [Stretch]) -> List<Stretch> {
  proved require every stretch in stretches { stretch.lies_in(cases) }
  claim never panics
  claim every stretch in result { stretches.has(stretch) }
  claim every index: Int { times_in(result, index) == times_in(stretches, index) }

  var ranked = stretches.map(stretch => {
    (tests_saved(cases[stretch.start..stretch.end]) / F64(table_size(cases, stretch)), stretch)
  })

  ranked.sort_by(((saving, _)) => -saving)
  ranked.map(((_, stretch)) => stretch)
}

// Estimates the comparisons that it would take to tell some cases apart, from their entropy.
fn tests_saved(cases: [Run]) -> F64 {
  total = cases.sum(case => case.weight)
  cases.sum(case => if case.weight > 0.0 {
    case.weight * (total / case.weight).log2()
  } else {
    0.0
  })
}

// Returns dense parts of a stretch that would each fit the space. No cut falls in the heaviest
// window that fits.
fn cut_to_fit(cases: [Run], stretch: Stretch, space: Size, min_density: Percent) -> List<Stretch> {
  proved require is_dense(cases, stretch, min_density)
  claim never panics
  claim all_dense(cases, result, min_density)
  claim every index: Int { times_in(result, index) <= stretch.times(index) }

  if table_size(cases, stretch) <= space { return [stretch] }
  if space < dense.fewest_cases * entry_size { return [] }

  heaviest = heaviest_window_start(cases, stretch, space)
  var parts = List<Stretch>(), start = stretch.start
  for end in stretch.start + 1..stretch.end + 1 {
    invariant stretch.start <= start < end
    invariant all_dense(cases, parts, min_density)
    invariant every index: Int {
      times_in(parts, index) <= if index < start { stretch.times(index) } else { 0 }
    }

    if end == heaviest
        or end == stretch.end
        or table_size(cases, Stretch { start, end: end + 1 }) > space {
      parts.append(dense.find(cases, Stretch { start, end }, min_density))
      start = end
    }
  }

  // A part that has come down to one mask is left to the bit tests.
  parts.retain(part => not bit_tests.fit_one_mask(cases[part.start..part.end]))
  parts
}

// Slides a window as wide as the space along a stretch, and returns where it holds the most weight.
fn heaviest_window_start(cases: [Run], stretch: Stretch, space: Size) -> Size {
  proved require stretch.lies_in(cases)
  claim never panics

  var start = stretch.start, weight = 0.0, best_start = start, best_weight = 0.0
  for last in stretch.start..stretch.end {
    invariant stretch.start <= start <= last

    weight += cases[last].weight
    while start <= last and table_size(cases, Stretch { start, end: last + 1 }) > space {
      weight -= cases[start].weight
      start += 1
    }

    if weight > best_weight { (best_start, best_weight) = (start, weight) }
  }

  best_start
}

// The bytes that a stretch's table would take.
fn table_size(cases: [Run], stretch: Stretch) -> i128 {
  (i128(cases[stretch.end - 1].high) - cases[stretch.start].low + 1) * entry_size
}

// Returns a table's entries, from its runs including those that go to the default. The impossible
// values between two runs go where the second one does.
pub fn entries(runs: [Run]) -> List<Destination> {
  proved require are_rising(runs), runs[runs.size - 1].high - runs[0].low < Size.largest()
  claim never panics
  claim result.size == runs[runs.size - 1].high - runs[0].low + 1
  claim every run in runs {
    every x in run.low..=run.high { result.get(x - runs[0].low) == run.destination }
  }

  claim every default: Destination {
    result.count(entry => entry != default) >= runs.sum(run => run.filled(default))
  }

  var filled = List<Destination>()
  for at, run in runs {
    invariant filled.size == if at == 0 { 0 } else { runs[at - 1].high - runs[0].low + 1 }

    // Each value of the runs so far has its own entry.
    invariant every done in runs[..at] {
      every x in done.low..=done.high { filled.get(x - runs[0].low) == done.destination }
    }

    invariant every default: Destination {
      filled.count(entry => entry != default) >= runs[..at].sum(done => done.filled(default))
    }

    filled.grow_to(run.high - runs[0].low + 1, run.destination)
  }

  filled
}

// How many of a table's entries are for possible values, and don't go to the default.
pub spec fn filled_entries(
  entries: [Destination],
  base: Int,
  switch: [Case],
  default: Destination,
  possible: Possible,
) -> Int {
  range_list(0, entries.size)
    .count(i => possible.has(switch, base + i) and entries.get(i) != default)
}

// How many of a table's entries before an index are for possible values, and don't go to the
// default.
pub spec fn used_count(
  entries: [Destination],
  base: Int,
  end: Int,
  values: ValueSet,
  default: Destination,
) -> Int {
  range_list(0, end).count(i => values.has(base + i) and entries.get(i) != default)
}

pub spec fn all_dense(cases: [Run], stretches: [Stretch], min_density: Int) -> Bool {
  every stretch in stretches { is_dense(cases, stretch, min_density) }
}

pub spec fn bytes_needed(cases: [Run], stretch: Stretch) -> Int {
  first = cases.get(stretch.start) else return 0
  last = cases.get(stretch.end - 1) else return 0
  4 * (last.high - first.low + 1)
}
