// Decides which dense stretches of arms get the table space.

import ./bit_tests
import ./density { Percent, width_of }
import ./dividing { Stretch, is_dense, table_size, times_in }
import ./machine { entry_size }
import ./merging { Run, are_rising }
import ./parts

// The bytes that the smallest table takes.
const least_space = dividing.fewest_for_table * entry_size

// A stretch that wants a table, and the tests that it would save for each byte.
data Bid { stretch: Stretch, saving: F64 }

// The part of a stretch that gets a table, and what's left to bid for more.
data Cut { tabled: Stretch, rest: List<Stretch> }

// Returns the stretches that become tables, in no particular order. If the space is short, it goes
// to those that save the most tests for each byte, and each spends it on its hottest part first.
pub fn choose(
  arms: [Run],
  candidates: [Stretch],
  space: Size,
  min_density: Percent,
) -> List<Stretch> {
  proved require are_rising(arms), all_dense(arms, candidates, min_density)
  claim never panics
  claim result.sum(stretch => bytes_needed(arms, stretch)) <= space
  claim all_dense(arms, result, min_density)
  claim every index: Int { times_in(result, index) <= times_in(candidates, index) }

  if candidates.sum(stretch => table_size(arms, stretch)) <= space { return candidates }
  if space < least_space { return [] }

  var bids = Heap<Bid>()
  add_bids(edit bids, arms, candidates, space, min_density)

  var chosen = List<Stretch>(), left = space
  while left >= least_space and bids.pop(goes_first) is some(bid) {
    invariant chosen.sum(stretch => bytes_needed(arms, stretch)) + left == space
    invariant are_bids_for(bids.items(), arms)

    // No arm is in two tables or bids.
    invariant every index: Int {
      times_in(chosen, index) + times_bid(bids.items(), index) <= times_in(candidates, index)
    }

    decreases (left, bids.size)

    // Others may have taken space since the bid, so all of its stretch is searched again.
    Cut { tabled, rest } = cut(arms, bid.stretch, left, min_density) else continue
    chosen.push(tabled)
    left = Size(left - table_size(arms, tabled))
    spec earlier = bids.items()
    for at, stretch in rest {
      invariant every index: Int {
        times_bid(bids.items(), index) <= times_bid(earlier, index) + times_in(rest[..at], index)
      }

      add_bids(edit bids, arms, shortened(stretch, bid.stretch), left, min_density)
    }
  }

  chosen
}

// A stretch bids with just its next table, so that a large cold one doesn't hide a hot part.
fn add_bids(
  edit bids: Heap<Bid>,
  arms: [Run],
  stretches: [Stretch],
  space: Size,
  min_density: Percent,
) {
  proved require are_rising(arms), are_bids_for(bids.items(), arms)
  proved require every stretch in stretches { stretch.start <= stretch.end <= arms.size }
  claim never panics
  claim are_bids_for(bids.items(), arms)
  claim every index: Int {
    times_bid(bids.items(), index)
      <= times_bid((old bids).items(), index) + times_in(stretches, index)
  }

  for at, stretch in stretches {
    invariant every index: Int {
      times_bid(bids.items(), index)
        <= times_bid((old bids).items(), index) + times_in(stretches[..at], index)
    }

    Cut { tabled, .. } = cut(arms, stretch, space, min_density) else continue
    saving = tests_saved(arms[tabled.start..tabled.end]) / F64(table_size(arms, tabled))
    bids.push(Bid { stretch, saving }, goes_first)
  }
}

fn goes_first(a: Bid, b: Bid) -> Bool {
  (-a.saving, a.stretch.start) < (-b.saving, b.stretch.start)
}

// Estimates the comparisons that it would take to tell some arms apart, from their entropy.
fn tests_saved(arms: [Run]) -> F64 {
  total = arms.sum(arm => arm.weight)
  arms.sum(arm => if arm.weight > 0.0 { arm.weight * (total / arm.weight).log2() } else { 0.0 })
}

// Cuts a table from a stretch, for its hottest part. If one mask settles that, it's left to the bit
// tests, and the table is for the hottest part outside it that needs one.
fn cut(arms: [Run], stretch: Stretch, space: Size, min_density: Percent) -> Cut? {
  proved require are_rising(arms), stretch.start <= stretch.end <= arms.size
  claim never panics
  claim if result is some(Cut { tabled, rest }) {
    parts.is_part(arms, tabled, stretch, space, min_density)
      and (every other in rest { stretch.holds(other) })
      and every index: Int {
        tabled.times(index) + times_in(rest, index) <= stretch.times(index)
      }
  }

  hottest = try parts.hottest(arms, parts.longest(arms, stretch, space, min_density))
  (below, above) = around(hottest, stretch)
  if not bit_tests.fit_one_mask(arms[hottest.start..hottest.end]) {
    return Cut { tabled: hottest, rest: [below, above] }
  }

  var others = parts.longest(arms, below, space, min_density)
  others.append(parts.longest(arms, above, space, min_density))
  others.retain(part => not bit_tests.fit_one_mask(arms[part.start..part.end]))
  tabled = try parts.hottest(arms, others)
  (side, other_side) = if tabled.end <= below.end { (below, above) } else { (above, below) }
  (before, after) = around(tabled, side)
  Cut { tabled, rest: [before, after, other_side] }
}

// Returns what a stretch has below one of its parts, and above it. Either may be empty.
fn around(part: Stretch, whole: Stretch) -> (Stretch, Stretch) {
  (Stretch { start: whole.start, end: part.start }, Stretch { start: part.end, end: whole.end })
}

// Halves what's left of a stretch, if it's still most of it. Otherwise each of many small tables
// could cost a search of nearly all the arms.
fn shortened(rest: Stretch, whole: Stretch) -> List<Stretch> {
  proved require whole.holds(rest)
  claim every half in result { rest.holds(half) }
  claim every index: Int { times_in(result, index) == rest.times(index) }

  Stretch { start, end } = rest
  if 4 * (end - start) <= 3 * (whole.end - whole.start) { return [rest] }

  middle = (start + end) / 2
  [Stretch { start, end: middle }, Stretch { start: middle, end }]
}

spec fn are_bids_for(bids: [Bid], arms: [Run]) -> Bool {
  every bid in bids { bid.stretch.start <= bid.stretch.end <= arms.size }
}

spec fn times_bid(bids: [Bid], index: Int) -> Int { bids.sum(bid => bid.stretch.times(index)) }

pub spec fn all_dense(arms: [Run], stretches: [Stretch], min_density: Int) -> Bool {
  every stretch in stretches { is_dense(arms, stretch, min_density) }
}

pub spec fn bytes_needed(arms: [Run], stretch: Stretch) -> Int {
  if stretch.lies_in(arms) { 4 * width_of(arms[stretch.start..stretch.end]) } else { 0 }
}
