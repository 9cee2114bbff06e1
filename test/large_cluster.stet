// Checks and times one cluster of a million cases that's too large for the space. Its middle has
// many small hot islands, so searching all that's left for each of their tables would take many
// minutes.

import switches { Case, Options }
import ./support/wrong { WrongCode }

const island_count = 50_000
const island_step = 30
const cold_count = 400_000  // On each side.

fn main() {
  var cases = List<Case>()
  for i in 0..cold_count {
    cases.push(Case.value(-island_step - i, u32(i + 1), 0))
    cases.push(Case.value(island_count * island_step + i, u32(i + 1), 0))
  }

  // The cold cases are too far from these islands to share a table with them.
  (first_hot, hot_end) = (island_count / 4, 3 * island_count / 4)
  for island in 0..island_count {
    frequency = if first_hot <= island < hot_end { u64(island) } else { 0 }
    for i in 0..4 {
      cases.push(Case.value(island * island_step + i, u32(i + 1), frequency))
    }
  }

  for table_count in [1, 20_000] {
    start = Clock.monotonic()
    compiled = switches.compile(cases, 0, Options { table_space: 16 * table_count })
    elapsed = Clock.monotonic() - start

    code = compiled.code
    bases =
      code.instructions.filter_map(each => if each is :jump_table(base, _) { base } else { none })
    if not bases.has((hot_end - 1) * island_step) { fail WrongCode { problem: "the hottest part" } }
    if bases.count(base => first_hot <= base / island_step < hot_end) != table_count {
      fail WrongCode { problem: "space that's unspent, or spent on cold cases" }
    }

    for case in cases {
      if code.run(case.low).destination != case.destination {
        fail WrongCode { problem: "at {case.low}" }
      }
    }

    Console.print("{table_count} tables: {elapsed.ms()} ms, {compiled.size} bytes")
  }
}
