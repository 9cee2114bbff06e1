# Notes

## Open questions
This has the answer that the package uses for now.

- **Is it enough that compiling takes the time with tables plus the time without?** Yes. That's
  about twice as long as writing the code once. But tables are quick to write, so a switch that's
  nearly all table takes 2 to 3 times as long with 10 to 100 cases, and 3 to 4 times with 10,000 or
  more: 230 ms and not 55 for a million sorted ones. The alternative is to skip the plain code when
  a bound shows that it can't win. Rule 8 would then rest on that bound, which would need a proof.

## Rules that must always hold
1. Every integer reaches its own case, or else the default, including the smallest and the largest.
2. The code always gets there. It never loops, or reads outside a table or a mask.
3. Cases that overlap and have different destinations are refused, and the refusal names two that
   really do. A switch with no such overlap and no backward range is never refused.
4. No table is less dense than I asked for.
5. All the tables together never take more space than I allowed.
6. The size and the expected number of tests are those of the code that I was given.
7. Common cases take few tests, and a rare case is never left at the end of a long chain.
8. If allowing table space makes my code slower than allowing none, it makes it smaller. If it makes
   it larger, it makes it faster.

## Other rules that a user would notice
- Each instruction that chooses where to go is one test, including a jump through a table. So a
  table behind a range check costs two.
- Density is the share of a table's entries that don't go to the default. A range counts once for
  each of its values.
- The default's frequency is shared equally among the gaps between the cases, including the two at
  the ends. A caller who knows better can list cases that go to the default.
- Cases that touch or overlap and have one destination are merged, and their frequencies are added.
  The counts below are of merged cases, without those that go to the default.
- If all the frequencies that can occur are 0, each merged case and each gap counts as 1.
- If a switch has several faults, its first backward range is named. Otherwise the overlap at the
  lowest value is.
- The code with tables is kept unless the plain code beats it, so it's kept in a tie. The rules
  below say how each of the two is written.
- Two averages count as equal if they differ by at most 8(n + 1) / 2^52 of the larger, where n counts
  the cases as they were listed. Rounding can't explain more than that.
- A table needs at least 4 cases, and never holds a range of more than 64 values.
- Bit tests span at most 64 values. They need 3 cases for one destination, 5 for two and 6 for
  three. 4 are enough for two destinations if they leave no gap, since one bit test settles those.
- A dense cluster that one bit test settles gets that test, even if there's space for a table.
- A part that's cut from a cluster that's too large gets no table either, if one bit test would
  settle it. It's left to the usual rule for bit tests, which works upward from the lowest case. So
  its neighbors may join it or split it, and then it gets more than one, or some comparisons.
  Even a hot part isn't promised its one mask.
- A case that has much of the traffic is tested ahead of its cluster. If that leaves the cluster
  nothing to decide, it isn't written.
- A table that isn't written doesn't pass its space on, so some space may go unused while a colder
  cluster gets comparisons.
- Some value reaches each instruction, and each branch can go both ways. So a destination whose
  cases were all tested ahead of their cluster gets no bit test.
- A switch of n cases never takes more than 2b + 22 tests, where b is the number of bits in n.
- A case that has a share p of the traffic never takes more than 2 log2(1/p) + 4 tests.
