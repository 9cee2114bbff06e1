# Reviews

## 2027-01-07, at f3d5603
**No bug found.**

### What I tried
I added the package to a new project, and judged its listings with an interpreter and a model of my
own, in exact arithmetic. None of that is committed.
- README.md's example, switches from each of the padding ticket's eight cases, and each refusal.
- About 650,000 random switches, with both ends of the integers, repeated and dead cases, all three
  forms of `possible`, frequencies from all 0 to the largest u64, and table space at the edge of
  fitting. About 28,000 came down to one jump. I checked destinations, size, average, density, space,
  unneeded instructions, both bounds on tests, dead cases, the unlisted value, the plain code and
  when a table is padded. Reversing the cases and rewriting the possible values changed no code.
- A search that changed switches step by step to break NOTES.md's two bounds on tests. It came no
  closer than 3 tests to the bound by share, and 10 to the bound by number of cases.
- 10,000 clusters with short table space, each with a hot part planted in it. That part always got
  a table.
- A million cases in eight shapes, including ties, ranges that all overlap and a million possible
  ranges, with table space from 0 to 2^56. Each compiled in under a second.

### For the owner to decide
README.md or NOTES.md already names each of these, so none is a bug. The default is 0, and what
isn't given is as usual.
1. **Some tables that meet the ticket's two conditions aren't padded,** and the caller isn't told.
   With ample space, 0 to 5 in order with 0 to 15 possible keeps its range check, at 50 bytes and
   1.857 tests. So does 0 to 24 with 0 to 63 possible. Padded, each would be under 40% dense. Should
   padding be exempt from the threshold? This is NOTES.md's first open question.
2. **More table space can give code that's slower and larger.** Take 0 → 5, 3 → 4, 6 → 5, 9 → 1,
   12 → 5, 14 → 3, 17 → 5 and 19 → 5, where 6 and 9 each have a frequency of 100. A space of 32 gives
   123 bytes and 1.593 tests, and 64 gives 125 bytes and 2.007. You allowed this in the ticket on
   table space. Is a quarter more tests within what you meant?
3. **Hot cases can wait behind one that never occurs,** since the tree is a heuristic. Take 2 to 3
   → 1 (frequency 1,000), 8 to 9 → 0 (1,000), and with a frequency of 0, 11 → 2, 12 → 1, 14 → 2,
   16 → 1 and 87 → 8. With only those possible and no table space, the code tests for 87 first and
   averages 2.5 tests. Testing for the two hot cases first would average 1.5. That's inside
   NOTES.md's bound of 6 tests for a case with half the traffic. Is that bound tight enough?

## 2027-01-07, at 24a1ac3
**One bug found,** in how short table space is shared. It costs speed, and sends no value to the
wrong place. Below, the default is 0, "in order" means that the values go to 1, 2, 3 and so on, and
what isn't given is as usual.

### Bug: a cluster's hottest part gets no table, while cases that never occur get the space
**Input.** 0 to 255 in order, with a table space of 512. 120 to 135 each have a frequency of 100,
0 to 15 each have 20, and the rest have 0.
```stet
cases = List.filled_by(256, i => {
  Case.value(i, u32(i + 1), if 120 <= i <= 135 { 100 } else if i <= 15 { 20 } else { 0 })
})
compiled = switches.compile(cases, 0, Options { table_space: 512 })
```

**The right answer** has a table for 120 to 135, which have 83% of the traffic and need 64 bytes.
README.md's step 3 says that space goes to the stretches that save the most tests for each byte, "and
one that's too large keeps a table for its hottest part". A space of 64 or 128 does give them one,
and averages 2.524 tests. README.md calls that step a heuristic, and promises nothing between two
limits. But this result contradicts that sentence by itself, with no other limit to compare.

**What it did.** It made tables for 0 to 7, 8 to 15 and 136 to 247. So 448 of the 512 bytes go to
cases that never occur, and each hot case takes 4 or 5 comparisons. The code is 2,548 bytes and
averages 4.501 tests, which is little better than the 4.803 with no table space at all.

Two more inputs, of which the first is small and the second has no frequency of 0:

| Cases, in order | Frequency of each | Space | Tables made | Tests | With just the hottest part's table |
|-|-|-|-|-|-|
| 0 to 39 | **4 to 7: 100**, 32 to 35: 20, 36 to 39: 30, others: 0 | 128 | 0 to 3, 32 to 35, 36 to 39, with 80 bytes unused | 3.270 | 2.773, at a space of 16 |
| 0 to 99 | 0 to 7: 40, 24 to 31: 10, **60 to 67: 100**, others: 1 | 256 | 0 to 3, 4 to 7, 68 to 99 | 4.504 | 3.470, at a space of 32 |

It's rare, and needs an unlucky limit. It hit 169 of 150,000 generated clusters with two or three
busy parts. The first input only shows it at 512. But of the 225 places where its hot part could
start, 121 show it at some space from 64 to 1,024.

### What else I tried
I used a caller of my own, which isn't committed, and found no bug in any of these.
- Each ticket's promise that other switches keep their code, on 100,000 random switches against
  each of 02a21bb, 8656271 and ee35f5b. Code only changed to one jump, or to plain code that beat it.
- The time to compile 8, 200 and 200,000 cases against those versions. Padding added at most 4%,
  and possible values at most 14%, which is 0.08 microseconds on the smallest.
- `stet release` of the caller, and running it as JavaScript. Both gave the same code, size and
  average as a plain build, on 10,000 switches.
- Four Unicode properties, with frequencies from real text. Each gave the same code as ranges and
  as 1,114,112 single values.
- A search for scattered cases that average over 1.5 tests more than their entropy, with a default
  frequency of 0. The worst was 1 more.

### For the owner to decide
1. **One warm case at a distance can cost a cluster its table.** Take 0 to 5 in order, each with a
   frequency of 10, and 14 → 7 with 31. A space of 24 or 44 gives a table for 0 to 5, at 76 bytes
   and 2 tests. A space of 48 gives no table at all, at 114 bytes and 3 tests. I don't count it as
   the bug, since the hottest part that fits, 3 to 14, isn't dense enough. Should the hottest part
   that is dense enough get the table?
2. **Ample space is spent even where it saves nothing.** Take 0 to 255 in order, each with a
   frequency of 100, and 600 → 257 with 30,000. A space of 1,024 gives 1,071 bytes, and 4,096 gives
   2,451, with a table of 601 entries. Both average 1.921 tests. Unicode's general category took
   30,818 bytes with a space of 512, and 84,983 with 2^20, both at 1.651 tests. Should a table have
   to save something to be given its space?
