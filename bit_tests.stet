// Bit tests settle a cluster of close arms that have few destinations, and need no table space.

import ./density { width, width_between, width_of }
import ./dividing
import ./machine { Destination, has_bit, mask_bits }
import ./merging { Run, are_rising, runs_send }

// How many arms a cluster needs before bit tests beat comparisons, if it has one destination, two
// or three. With more destinations they seldom do. These are the numbers that LLVM uses.
const fewest_for_masks = [3, 5, 6]

// The values in a cluster that go to one destination. Bit 0 is the cluster's lowest value.
pub data Mask { bits: u64, destination: Destination, weight: F64 }

pub spec fn fit_a_word(runs: [Run]) -> Bool { runs.size > 0 and width_of(runs) <= mask_bits }

// Returns how many arms, from the first on, are worth making into one cluster of bit tests. The
// arms have to be in rising order.
pub fn cluster_size(arms: [Run]) -> Int? {
  claim if result is some(size) { 0 < size <= arms.size and fit_a_word(arms[..size]) }

  var seen = [Destination(0); 3], seen_count = 0, best: Int? = none
  for index, arm in arms {
    if width_between(arms[0], arm) > mask_bits { break }
    if not seen[..seen_count].has(arm.destination) {
      if seen_count == seen.size { break }
      seen[seen_count] = arm.destination
      seen_count += 1
    }

    // Arms that would be enough for a table are enough for the one mask that can replace it.
    count = index + 1
    if count >= fewest_for_masks[seen_count - 1]
        or (count >= dividing.fewest_for_table and fit_one_mask(arms[..count])) {
      best = count
    }
  }

  best
}

// Whether a single bit test settles all of these arms. It does if they have one destination, or
// have two and leave no gap for the default.
pub fn fit_one_mask(arms: [Run]) -> Bool {
  claim if result { fit_a_word(arms) }

  if width(arms) > mask_bits { return false }

  first = arms[0].destination
  other = arms.first_where(arm => arm.destination != first) else return true
  not arms[1..].any(arm => arm.follows_default)
    and arms.all(arm => arm.destination == first or arm.destination == other.destination)
}

// Whether some masks send the same values to the same destinations as some runs, if bit 0 is base.
pub spec fn are_masks_of(masks: [Mask], runs: [Run], base: Int) -> Bool {
  every bit in 0..mask_bits {
    every to: Destination {
      masks_send(masks, bit, to) == runs_send(runs, base + bit, to)
    }
  }
}

pub spec fn masks_send(masks: [Mask], bit: Int, destination: Destination) -> Bool {
  any mask in masks { has_bit(mask.bits, bit) and mask.destination == destination }
}

// Returns a mask for each destination of a cluster's runs, including the default, heaviest first.
// A run that has a shortcut keeps its bits, but never arrives, so it adds no weight.
pub fn masks(runs: [Run], has_shortcut: [Bool]) -> List<Mask> {
  proved require are_rising(runs), fit_a_word(runs), has_shortcut.size == runs.size
  claim result.size > 0
  claim are_masks_of(result, runs, runs[0].low)

  var found = List<Mask>()
  for at, Run { low, high, destination, .. } in runs {
    invariant are_masks_of(found, runs[..at], runs[0].low)

    weight = if has_shortcut[at] { 0.0 } else { runs[at].weight }
    bits = bit_range(low - runs[0].low, high - runs[0].low)
    if edit found.first_where(mask => mask.destination == destination) is some(mask) {
      mask.bits |= bits
      mask.weight += weight
    } else {
      found.push(Mask { bits, destination, weight })
    }
  }

  found.sort_by(mask => -mask.weight)
  found
}

// Returns a word with the bits from low to high set, including both.
fn bit_range(low: Int, high: Int) -> u64 {
  require 0 <= low <= high < mask_bits
  claim every bit in 0..64 { has_bit(result, bit) == (low <= bit <= high) }

  (u64.max_value() <<% low) & (u64.max_value() >> (mask_bits - 1 - high))
}
