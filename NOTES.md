# Notes

## Open questions
None.

## Rules that must always hold
1. Every possible value reaches its own case, or else the default, and never reads outside a table
   or a mask. Unless I say otherwise, every integer is possible, including the smallest and the
   largest.
2. The code never loops, even on an impossible value.
3. Cases that overlap and have different destinations are refused, and the refusal names two that
   really do. A switch with no such overlap, no backward range and some possible value is never
   refused.
4. No table is less dense than I asked for. An impossible value's entry counts as empty, and so does
   padding.
5. All the tables together, with any padding, never take more space than I allowed.
6. The size and the expected number of tests are those of the code that I was given.
7. Common cases take few tests, and a rare case is never left at the end of a long chain. The tree
   is a heuristic, and these two bounds are all that I ask of it:
   - A case that has a share p of the traffic never takes more than 2 log2(1/p) + 4 tests.
   - With n merged cases, no possible value takes more than 2b + 22 tests, where n has b bits.
8. If allowing table space makes my code slower than allowing none, it makes it smaller. If it makes
   it larger, it makes it faster. Two averages count as equal if they differ by at most
   8(n + 1) / 2^52 of the larger, which is all that rounding can explain. This n counts the cases as
   they were listed, without the dead ones.
9. Nothing is spent on guarding against impossible values. Some possible value reaches each
   instruction, and possible values take each branch both ways.
10. The dead cases and the lowest unlisted value that I'm told of are exactly right.
11. The code depends on which values are possible, and not on how I wrote them.
12. A cluster that's too large never spends its space on colder cases, or leaves it unused, while
    its hottest part goes without a table. README.md says which part is hottest, and gives the three
    exceptions.

## Other rules that a user would notice
- Cases that have one destination and no possible value between them are merged, and their
  frequencies are added. A count of cases, as in rule 7 or for a table or a mask, is of merged ones,
  without those that go to the default.
- The default's frequency is shared equally among the gaps between the cases that have a possible
  value, including the two at the ends. If there's none, it's ignored. A caller who knows better can
  list cases that go to the default.
- If all the frequencies that can occur are 0, each merged case and each gap counts as 1.
- A table needs at least 4 cases, and never holds one that spans more than 64 integers. Impossible
  values inside a merged case count toward the 64.
- Bit tests span at most 64 integers. They need 3 cases for one destination, 5 for two and 6 for
  three. 4 are enough for two destinations if they leave no gap, since one bit test settles those.
  Impossible values alone are no gap.
- A dense cluster that one bit test settles gets that test, even if there's space for a table. A
  part of a larger cluster isn't promised its one mask, however hot it is. Bit tests are picked
  upward from the lowest case, so its neighbors may join it or split it, and then it gets more than
  one, or some comparisons.
- A case that has much of the traffic is tested ahead of its cluster, unless that cluster has every
  possible value. A destination whose cases are all tested ahead gets no bit test, and a cluster
  that's left nothing to decide isn't written.
- A range that's tested ahead of its cluster has both of its bounds checked if it reaches the
  smallest or the largest integer.
