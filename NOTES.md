# Notes

## Open questions
SPEC.md leaves these open. Each has the answer that the package uses for now.

- **Is a jump through a table a test?** Yes. Each instruction that chooses where to go counts as one,
  so a table behind a range check costs two.
- **What is density?** The share of a table's entries that lead somewhere other than the default. A
  range counts once for each of its values.
- **Where does the default's frequency fall?** It's shared equally among the gaps between the cases,
  including the two at the ends. A caller who knows better can list cases that go to the default.

## Rules that must always hold
1. Every integer reaches its own case, or else the default, including the smallest and the largest.
2. The code always gets there. It never loops, or reads outside a table or a mask.
3. Cases that overlap and have different destinations are refused, and the refusal names two that
   really do. A switch with no such overlap and no backward range is never refused.
4. No table is less dense than I asked for.
5. All the tables together never take more space than I allowed.
6. The size and the expected number of tests are those of the code that I was given.
7. Common cases take few tests, and a rare case is never left at the end of a long chain.
