# Reviews

## 2027-01-07, at f3d5603
**No bug found.**

### What I tried
I added the package to a new project, and judged its listings with an interpreter and a model of my
own, in exact arithmetic. None of that is committed.
- README.md's example, switches from each of the padding ticket's eight cases, and each refusal.
- About 650,000 random switches, with both ends of the integers, repeated and dead cases, all three
  forms of `possible`, frequencies from all 0 to the largest u64, and table space at the edge of
  fitting. About 28,000 came down to one jump. I checked destinations, size, average, density, space,
  unneeded instructions, both bounds on tests, dead cases, the unlisted value, the plain code and
  when a table is padded. Reversing the cases and rewriting the possible values changed no code.
- A search that changed switches step by step to break NOTES.md's two bounds on tests. It came no
  closer than 3 tests to the bound by share, and 10 to the bound by number of cases.
- 10,000 clusters with short table space, each with a hot part planted in it. That part always got
  a table.
- A million cases in eight shapes, including ties, ranges that all overlap and a million possible
  ranges, with table space from 0 to 2^56. Each compiled in under a second.

### For the owner to decide
README.md or NOTES.md already names each of these, so none is a bug. The default is 0, and what
isn't given is as usual.
1. **Some tables that meet the ticket's two conditions aren't padded,** and the caller isn't told.
   With ample space, 0 to 5 in order with 0 to 15 possible keeps its range check, at 50 bytes and
   1.857 tests. So does 0 to 24 with 0 to 63 possible. Padded, each would be under 40% dense. Should
   padding be exempt from the threshold? This is NOTES.md's first open question.
2. **More table space can give code that's slower and larger.** Take 0 → 5, 3 → 4, 6 → 5, 9 → 1,
   12 → 5, 14 → 3, 17 → 5 and 19 → 5, where 6 and 9 each have a frequency of 100. A space of 32 gives
   123 bytes and 1.593 tests, and 64 gives 125 bytes and 2.007. You allowed this in the ticket on
   table space. Is a quarter more tests within what you meant?
3. **Hot cases can wait behind one that never occurs,** since the tree is a heuristic. Take 2 to 3
   → 1 (frequency 1,000), 8 to 9 → 0 (1,000), and with a frequency of 0, 11 → 2, 12 → 1, 14 → 2,
   16 → 1 and 87 → 8. With only those possible and no table space, the code tests for 87 first and
   averages 2.5 tests. Testing for the two hot cases first would average 1.5. That's inside
   NOTES.md's bound of 6 tests for a case with half the traffic. Is that bound tight enough?
