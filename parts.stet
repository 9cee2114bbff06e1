// Finds the hottest part of a stretch of arms, in linear time. A part is some arms in a row that
// are enough for a table, meet the density threshold and fit the space.

import ./density { Percent, level_at, value_count, width_of }
import ./dividing { Stretch, is_dense, table_size }
import ./merging { Run, are_rising }

part proofs/parts

// Where a part might end, and its level there, which density.stet explains.
data End { index: Size, level: i128 }

// The weight of some arms' heaviest, and of all the rest.
data Heat { heaviest: F64 = 0.0, rest: F64 = 0.0 }

pub spec fn is_part(
  arms: [Run],
  part: Stretch,
  within: Stretch,
  space: Int,
  min_density: Int,
) -> Bool {
  within.holds(part)
    and is_dense(arms, part, min_density)
    and 4 * width_of(arms[part.start..part.end]) <= space
}

// Returns the parts of a stretch that lie in no longer one. Both their starts and their ends rise.
// One more arm never makes a part colder, so the hottest is among them.
pub fn longest(arms: [Run], within: Stretch, space: Size, min_density: Percent) -> List<Stretch> {
  proved require are_rising(arms), within.start <= within.end <= arms.size
  claim never panics
  claim every part in result { is_part(arms, part, within, space, min_density) }

  // These ends fit the space, lie beyond the last part, and are each higher than all the later
  // ones.
  var ends = Deque<End>(), reach = within.start
  var found = List<Stretch>(), filled_to_start = i128(0), filled_to_reach = i128(0)
  for start in within.start..within.end {
    invariant is_filled(filled_to_reach, arms[within.start..reach])
    invariant every end in ends.items() { end.suits(arms, within, start, space, min_density) }

    while reach < within.end and table_size(arms, Stretch { start, end: reach + 1 }) <= space {
      invariant is_filled(filled_to_reach, arms[within.start..reach])
      invariant every end in ends.items() { end.suits(arms, within, start, space, min_density) }

      filled_to_reach += arms[reach].possible_count()
      level = density.end_level(arms[reach], filled_to_reach, min_density)
      while ends.last() is some(last) and last.level <= level { ends.pop_back() }

      reach += 1
      ends.push_back(End { index: reach, level })
    }

    start_level = density.start_level(arms[start], filled_to_start, min_density)
    var end = start
    while ends.first() is some(first) and first.level >= start_level {
      invariant every each in ends.items() { each.suits(arms, within, start, space, min_density) }
      invariant end - start < dividing.fewest_for_table
        or is_part(arms, Stretch { start, end }, within, space, min_density)

      proof end_shows_density(arms, within, start, first, space, min_density)
      end = first.index
      ends.pop_front()
    }

    if end - start >= dividing.fewest_for_table { found.push(Stretch { start, end }) }
    filled_to_start += arms[start].possible_count()
  }

  found
}

// Returns the part with the most weight apart from its heaviest arm, which one comparison could
// settle. That arm breaks a tie, unless it outweighs the rest and so may never arrive. After that,
// the most arms win, and then the first part. The parts' starts and ends both have to rise.
pub fn hottest(arms: [Run], parts: [Stretch]) -> Stretch? {
  proved require every part in parts { part.lies_in(arms) }
  claim never panics
  claim if result is some(part) { parts.has(part) } else { parts.size == 0 }

  // A sliding total would lose small weights to rounding once it had passed a huge one. So a part's
  // heat is joined from two sides of a pivot. Entry i of `below` is for the i arms just below it.
  var pivot = 0, below = List<Heat>(), above = Heat {}, done = 0
  var best: Stretch? = none, best_rank = (0.0, 0.0, 0)
  for part in parts {
    if not (0 <= pivot - part.start < below.size) {
      (pivot, done, above) = (part.end, part.end, Heat {})
      below.clear()
      below.push(Heat {})
      for arm in reverse arms[part.start..pivot] { below.push(below[below.size - 1].with_arm(arm)) }
    }

    for index in done..part.end { above = above.with_arm(arms[index]) }
    done = part.end
    heat = below[pivot - part.start].join(above)
    tie_breaker = if heat.heaviest > heat.rest { 0.0 } else { heat.heaviest }
    rank = (heat.rest, tie_breaker, part.end - part.start)
    if best is none or rank > best_rank { (best, best_rank) = (part, rank) }
  }

  best
}

fn Heat.with_arm(self, arm: Run) -> Heat { @join(Heat { heaviest: arm.weight }) }

fn Heat.join(self, other: Heat) -> Heat {
  rest = @rest + other.rest + min(@heaviest, other.heaviest)
  Heat { heaviest: max(@heaviest, other.heaviest), rest }
}
