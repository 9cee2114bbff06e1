# switches
This package is for people who write compilers. It compiles a *switch*, which picks one destination
from a 64-bit integer, into a mix of jump tables, bit tests and comparisons. The more often a case
occurs, the fewer tests it tends to take.

You give it the cases, their frequencies if you know them, and a limit on the space for tables. It
returns code for a small invented machine, which you translate for your own target. It also tells
you the code's size, and how many tests it runs on average.

## Compiling a switch
Make a project, and add this folder to it:
```sh
stet new example tool empty
cd example
stet add PATH/TO/THIS/FOLDER local/switches
```

Put this program in src/main.stet:
```stet
import local/switches { Case, Options }

fn main() {
  cases = [
    Case.value(10, 1),  // 10 goes to destination 1.
    Case.range(11, 13, 2),
    Case.value(15, 3),
    Case.value(16, 4),
    Case.value(500, 5, frequency: 20),
    Case.value(1000, 6),
    Case.value(1007, 6),
    Case.value(1030, 6),
  ]

  compiled = switches.compile(cases, default: 0, options: Options { table_space: 256 })
  Console.print("{compiled.code}")
  Console.print("{compiled.size} bytes, {compiled.expected_tests.to_fixed(2)} tests on average")
  Console.print("12 goes to {compiled.code.run(12).destination}")
}
```

Then `stet run` prints this:
```text
0: if x == 500 exit 5
1: if x outside 10..=16 goto 3
2: exit table0[x - 10]
3: if x outside 1000..=1030 exit 0
4: if bit x - 1000 of 0x40000081 exit 6
5: exit 0
table0: [1, 2, 2, 2, 0, 3, 4]
122 bytes, 1.69 tests on average
12 goes to 2
```

The most common case is tested first, 10 to 16 get a jump table, and the three values that go to 6
share one bit test. Any other value goes to the default, which is 0 here.

For a larger example, demo/main.stet compiles a lexer's switch with and without table space. Build
and run it with `stet build demo/main.stet -o tmp/demo && tmp/demo`.

## What you give it
Cases may be in any order, and may overlap where they agree. A range includes both ends, and a
destination is any u32. A frequency is a count in any unit, and is 1 if you leave it out.

| Option | What it says | Default |
|-|-|-|
| `table_space` | The most bytes for all the tables together, at 4 for each entry, from 0 to 2^56 | Required |
| `min_density` | The least percentage of a table's entries that are possible and don't go to the default, from 1 to 100 | 40 |
| `default_frequency` | How often no case matches | 1 |
| `possible` | Which values can occur, as below | `:every_integer` |

`compile` fails with `:overlap`, which names two cases and a value that they send to different
destinations, or with `:backward_range`, which names a case whose low is above its high. After
those, it fails with `:backward_possible_range`, which names the first such range in `possible`, or
with `:no_possible_value`.

## What you get back
| Field | What it holds |
|-|-|
| `code` | The instructions and the tables, for the machine below |
| `size` | The bytes that those take together |
| `expected_tests` | The tests that a value runs, averaged by frequency |
| `dead_cases` | The indexes of the cases that have no possible value, in rising order |
| `lowest_unlisted` | The lowest possible value that no case lists, or none if the switch is exhaustive |

The last two are for warning your own users. A case that goes to the default does list its values.

## The machine
The machine has one register, x, which holds the value. It starts at instruction 0, and only jumps
forward. Translate `code.instructions` and `code.tables` for your own target, or try a value with
`code.run(x)`. A branch's target is `:exit(destination)` or `:instruction(index)`. If its condition
doesn't hold, the machine goes on to the next instruction.

| Instruction | What it does | Bytes | Tests |
|-|-|-|-|
| `:branch(:equal(v), target)`, `:at_most(v)`, `:at_least(v)` | Compares x with v, as signed numbers | 13 | 1 |
| `:branch(:within(low, high), target)`, `:outside(low, high)` | Checks a range | 21 | 1 |
| `:branch(:bit_set(base, mask), target)` | Tests bit x - base of a 64-bit mask | 21 | 1 |
| `:jump_table(base, index)` | Leaves for entry x - base of a table | 13 | 1 |
| `:exit(destination)` | Leaves the switch | 5 | 0 |

Tables and masks have no bounds checks of their own, since earlier branches keep a possible x in
range. So a table behind a range check costs two tests.

## Saying which values can occur
If you switch on an enum's tag or a byte, say so, and the code won't guard against other values.

| `possible` | The possible values |
|-|-|
| `:every_integer` | All of them |
| `:ranges([Range(0, 255)])` | Those in any of the ranges, which include both ends. They may be in any order, and may touch or overlap |
| `:listed` | Only those that the cases list, including the cases that go to the default |

A full enum of 8 takes 66 bytes and 2 tests by default. With
`Options { table_space: 256, possible: :listed }` it takes 45 bytes and 1 test:
```text
0: exit table0[x]
table0: [1, 2, 3, 4, 5, 6, 7, 8]
```

**Warning: an impossible value may reach any destination, or read outside a table or a mask.** The
code still never loops. `code.run` reports such a read as a `Fault`, but on a real processor it
could jump anywhere. So only rule out values that really can't occur, and check untrusted input.

A case with no possible value is *dead*, and is dropped along with its frequency. Any other is cut
down to its possible values, and keeps its whole frequency. Values with only impossible ones between
them are neighbors, so their cases can merge. A table's entry for an impossible value takes its 4
bytes, and counts as empty whatever it holds.

## What's proved
These hold for every switch and every choice of options. They're claims on `compile`, in
switches.stet and proved.stet, about what it returns.
- Every possible value reaches its own case, or else the default, including the smallest and the
  largest. On the way, the code never runs off its end, or reads outside a table or a mask.
- Every branch goes forward, so not even an impossible value can loop.
- The dead cases and the lowest unlisted value are exactly right.
- Every table has a jump through it, and meets the density threshold, with impossible values counted
  as empty. All the tables together fit the table space, at 4 bytes for each entry.
- Table space does no harm. The *plain code* is what you'd get with a table space of 0. Code that's
  larger than that is faster, and code that's slower by more than rounding is smaller, going by the
  returned `size` and `expected_tests`. That the larger code is faster by more than rounding is only
  tested. NOTES.md gives the margin for rounding.
- A switch is refused just when it has a backward range, overlapping cases with different
  destinations, or no possible value. The refusal names a fault that's really there: the first
  backward case, or else two cases that disagree at the lowest disputed value (even an impossible
  one), or else the first backward possible range, or else that nothing is possible.
- `compile` always ends, and never panics unless it runs out of stack. So it returns code for every
  valid switch that it has the stack and the memory for.

`code.run(x)` also ends and never panics, on any code. It fails with a `Fault` just when that x runs
off the end of the code, takes a branch that doesn't go forward, or reads outside a table or a mask.
It can't tell that a destination is wrong, or that x is impossible.

`stet add` reports guards, panics and loops that its quick check couldn't rule out. The claims above
rule them out for every call of `compile`. Likewise, `stet prove` says it assumes that `code.size()`
and `code.table_size()` return. They do for any code from `compile`, which calls both itself.

The proofs stop here:
- They're about the machine that `code.run` defines. Its listing is only tested, and translating the
  code for a real processor is up to you.
- They allow instructions that no possible value needs. That there are none is only tested.
- That `size` and `expected_tests` are right for the code is only tested. `size` is proved to equal
  `code.size()`, but not to count the bytes listed under "The machine".
- That `compile` needs little stack, even for a large switch, is only tested.
- Nothing else is proved about frequencies, about which technique or part is chosen, or about when a
  table is padded or trimmed. Code with no tables at all would satisfy every claim.

## What's only tested
Generated and handwritten switches are held against a plain list of cases, at every value where
either could change its answer. To find the check for a rule in NOTES.md, look for its number in
tests/rules.tests. Those checks test most of what's proved again, and they also test these:
- The size and the expected number of tests are those of the code.
- Some possible value reaches each instruction, and possible values take each branch both ways. No
  range check has a bound with only impossible values beyond it.
- No possible value takes more than a logarithmic number of tests, and common cases take few.
  NOTES.md has both bounds.
- An impossible value never runs off the end of the code.
- A table has one jump, at least 4 cases, and no case that spans more than 64 integers.
- A table is padded just when the rules below say, and every new entry goes to the default.
- No table begins or ends with a case that never arrives, unless the rest need it.

Other tests check these:
- No part that a cluster had room for is hotter than its hottest table, apart from the exceptions.
  That's held against a search of every part.
- The code doesn't depend on how the possible values are written, or on any dead case.
- The code with tables is kept unless the plain code beats it, judged in exact arithmetic on small
  switches. Rounding decides nothing there, and a real difference of 1e-12 does.
- The cases are divided into the fewest dense stretches and single cases that they can be.
- Scattered cases average within 1.5 tests of their entropy.
- Neighbors are merged, the defaults are those above, and examples get the tables, bit tests and
  shortcuts that this page and NOTES.md describe.

The scripts in test/ check and time switches of a million cases. Among them are some with a million
possible ranges, one whose table is padded, and one that has 20,000 tables cut from one cluster.

## How table space is used
You don't need this section to use the package. It explains why a switch got the tables that it did.
A *cluster* is some neighboring cases that one table, or a few bit tests, could settle.

### What table space promises
The plain code is what you'd get for the same cases, default and other options with a table space of
0. It *beats* other code if it's no worse in size or in expected tests, and better in at least one.
A difference that's only rounding in the average counts as equal.

You get the code with tables unless the plain code beats it, so it's kept in a tie. Tables may spend
bytes to save tests, or tests to save bytes, so you can set one limit for all of your switches.

Nothing is promised between two limits that are both above 0. The larger one may give code that's
both slower and larger.

### When the space is short
Clusters take turns at the space, in order of the tests that their next table would save for each
byte. That order is a heuristic. But whatever a cluster gets goes first to its hottest part, and one
that has a part never goes without a table while the space for it is unspent.

A *part* is 4 or more of a cluster's cases in a row, which meet `min_density` and fit the space
that's left. **The hottest part is the one with the most traffic, not counting its most common
case,** since one comparison can settle a lone hot case. That case does count in a tie, unless it
has over half of its part's traffic. Any other tie goes to the part with the most cases, and then to
the lowest.

There are three exceptions:
- A part that one mask settles is left to the bit tests. If it's the hottest, the space goes first
  to the hottest part outside it that needs a table.
- A table isn't written if the cases that are tested ahead of it leave it nothing to decide.
- No table is kept if the plain code beats the code that has them.

The rule has its limits:
- It goes by traffic, and not by traffic for each byte. So the hottest part may reach across cold
  cases, and take space that would have saved more elsewhere.
- It leaves out just one case, so two very hot ones make a part hot. And a lone one that's next to
  an uneven part can take the place of a case at its far end.
- It doesn't count traffic that goes to the default. Totals above 2^53 are rounded.
- It's only a promise about a cluster's first table. What's left on each side takes its turn like a
  cluster, but is halved first if it has over three quarters of the cases, to keep compiling quick.

### When a table is trimmed
A case that has much of the traffic is tested ahead of its table. If it's at either end, the table
leaves out its entries, and the empty ones that lead to it. The table becomes the narrowest that
still has 4 cases and meets `min_density`, and it stays a table even if one mask would now settle
it.

The code then has to send the values of those empty entries to the default. That's usually free, but
it can cost a branch. A table that's trimmed, or isn't written, doesn't pass its space on to
another, so some space may go unused while colder cases get comparisons.

### When a table is padded
If only 0 to 7 are possible, an enum of 8 with 7 listed takes 45 bytes and 1 test, as the full enum
does. Its table is padded with the default, so that it needs no range check:
```text
0: exit table0[x]
table0: [1, 2, 3, 4, 5, 6, 7, 0]
```

A table is padded when all of these are so:
- That one table is given the space for all the live cases that don't go to the default. It doesn't
  matter if a hot case would be tested ahead of it, or if the plain code would beat it unpadded.
- Making it run from the lowest possible value to the highest adds at most 64 entries, counting both
  ends together. Entries for impossible values count too.
- With the new entries, it still fits `table_space` and meets `min_density`. They count as empty, so
  0 to 3 isn't padded to 0 to 15 at the usual density, and a density of 100 rules out all padding.
- The plain code doesn't beat it, which can only happen if the plain code averages 1 test too. If it
  does, you get the unpadded code, unless that's beaten as well.

The new entries all go to the default, and the code is one jump. Nothing is tested ahead of it, so a
padded table is never trimmed. A table is padded all the way or not at all, and a mask never is.

## How it works
1. The cases are cut down to the possible values, neighbors are merged, and the gaps are given to
   the default (merging.stet).
2. The merged cases are divided into the fewest dense stretches and single cases (dividing.stet).
3. Table space goes to the stretches that save the most tests for each byte, and one that's too
   large keeps a table for its hottest part (bidding.stet and parts.stet). Close cases with few
   destinations get bit tests (bit_tests.stet), and the rest get comparisons (clusters.stet).
4. A search tree joins them. Each node tests for something heavy, or else halves the weight
   (tree.stet and tree/). A table that's padded needs no tree (padding.stet).
5. Steps 2 to 4 are done without table space, and then with it if there is any. `compile` returns
   the padded code, or else the unpadded code, unless the plain code beats it (switches.stet).

Steps 3 and 4 are heuristics, so the average isn't always the lowest possible. Compiling takes
n log n time. A million shuffled cases take 0.2 to 0.7 s with no table space, and 0.3 to 1.3 s with
some. With a million possible ranges too, they take up to about 1.5 s, however wide those are.
