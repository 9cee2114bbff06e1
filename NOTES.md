# Notes

## Open questions
None.

## Rules that must always hold
1. Every possible value reaches its own case, or else the default. Unless I say otherwise, every
   integer is possible, including the smallest and the largest.
2. A possible value always gets there, and never reads outside a table or a mask. The code never
   loops, even on an impossible value.
3. Cases that overlap and have different destinations are refused, and the refusal names two that
   really do. A switch with no such overlap, no backward range and some possible value is never
   refused.
4. No table is less dense than I asked for. An impossible value's entry counts as empty, and so does
   padding.
5. All the tables together, with any padding, never take more space than I allowed.
6. The size and the expected number of tests are those of the code that I was given.
7. Common cases take few tests, and a rare case is never left at the end of a long chain.
8. If allowing table space makes my code slower than allowing none, it makes it smaller. If it makes
   it larger, it makes it faster.
9. Nothing is spent on guarding against impossible values. Some possible value reaches each
   instruction, and possible values take each branch both ways.
10. The dead cases and the lowest unlisted value that I'm told of are exactly right. Padding doesn't
    change them.
11. The code depends on which values are possible, and not on how I wrote them.
12. A cluster that's too large never spends its space on colder cases, or leaves it unused, while
    its hottest part goes without a table. The exceptions are a part that one mask settles, a table
    that's left nothing to decide, and code that the plain code beats. README.md says which part is
    hottest.

## Other rules that a user would notice
- Each instruction that chooses where to go is one test, including a jump through a table. So a
  table behind a range check costs two.
- Density is the share of a table's entries that are possible and don't go to the default. A range
  counts once for each of its possible values.
- The default's frequency is shared equally among the gaps between the cases that have a possible
  value, including the two at the ends. If there's none, it's ignored. A caller who knows better can
  list cases that go to the default.
- Cases that have one destination and no possible value between them are merged, and their
  frequencies are added. The counts below are of merged cases, without those that go to the default.
- If all the frequencies that can occur are 0, each merged case and each gap counts as 1.
- If a switch has several faults, its first backward case is named, or else the overlap at the
  lowest value, even an impossible one. A fault in the possible values comes after those.
- The code with tables is kept unless the plain code beats it, so it's kept in a tie. The rules
  below say how each of the two is written.
- Two limits on table space that are both above 0 aren't compared with each other.
- Two averages count as equal if they differ by at most 8(n + 1) / 2^52 of the larger, where n
  counts the cases as they were listed, without the dead ones. Rounding can't explain more than
  that.
- A table needs at least 4 cases, and never holds one that spans more than 64 integers. Impossible
  values inside a merged case count toward the 64.
- A table that's picked for all the cases is padded to run from the lowest possible value to the
  highest, if that adds at most 64 entries at both ends together. Entries for impossible values
  count, and every new entry goes to the default. The code is then one jump, with nothing tested
  ahead of it. A table is padded all the way or not at all, and a mask never is.
- A table isn't padded if that would break rule 4, 5 or 8. So 0 to 3 in order isn't padded to 0 to
  15 at the usual density, and a density of 100 rules out all padding.
- A table is padded if the plain code only beats it unpadded. It counts as picked once its cluster
  is given the space, before any hot case is tested ahead of it.
- If the plain code beats a padded table, the unpadded code is still kept unless it's beaten too.
- Bit tests span at most 64 integers. They need 3 cases for one destination, 5 for two and 6 for
  three. 4 are enough for two destinations if they leave no gap, since one bit test settles those.
  Impossible values alone are no gap.
- A dense cluster that one bit test settles gets that test, even if there's space for a table.
- A part that's cut from a cluster that's too large gets no table either, if one bit test would
  settle it. It's left to the usual rule for bit tests, which works upward from the lowest case. So
  its neighbors may join it or split it, and then it gets more than one, or some comparisons.
  Even a hot part isn't promised its one mask. If it's the hottest part, the space goes first to the
  hottest one outside it that needs a table.
- A case that has much of the traffic is tested ahead of its cluster. If that leaves the cluster
  nothing to decide, it isn't written. Nothing is tested ahead of a cluster that has every possible
  value.
- A table doesn't begin or end with a case that's tested ahead of it, unless the rest would have
  fewer than 4 cases or miss the density threshold. It's trimmed to the narrowest that those allow,
  even where that costs a branch, and stays a table even if one mask would now settle it.
- A table that's trimmed, or isn't written, doesn't pass its space on, so some space may go unused
  while colder cases get comparisons.
- A destination whose cases were all tested ahead of their cluster gets no bit test.
- The tree is a heuristic, and these two bounds are all that rule 7 asks of it.
  - With n cases, no possible value takes more than 2b + 22 tests, where n has b bits.
  - A case that has a share p of the traffic never takes more than 2 log2(1/p) + 4 tests.
