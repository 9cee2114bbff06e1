// Checks and times a switch of a million cases whose table is padded, and one that just misses.

import random
import switches { Case, Options, Range }
import ./support/wrong { WrongCode }

const case_count = 1_000_000

fn main() {
  var rng = random.new(1)
  var cases = List.filled_by(case_count, i => Case.value(i, u32(i + 1)))
  rng.shuffle(edit cases)

  for added in [64, 65] {
    (low, high) = (-32, case_count - 1 + added - 32)
    options = Options { table_space: 1 << 30, possible: :ranges([Range(low, high)]) }
    start = Clock.monotonic()
    compiled = switches.compile(cases, 0, options)
    elapsed = Clock.monotonic() - start

    (size, tests) = if added == 64 {
      (13 + 4 * (case_count + 64), 1)
    } else {
      (21 + 13 + 4 * case_count, 2)
    }

    if compiled.size != size { fail WrongCode { problem: "the size" } }
    if compiled.lowest_unlisted != low { fail WrongCode { problem: "the unlisted value" } }
    for x in low..=high {
      (destination, expected_tests) = if 0 <= x < case_count { (x + 1, tests) } else { (0, 1) }
      outcome = compiled.code.run(x)
      if outcome.destination != destination or outcome.tests != expected_tests {
        fail WrongCode { problem: "at {x}" }
      }
    }

    Console.print("{added} entries to add: {elapsed.ms()} ms, {compiled.size} bytes")
  }
}
