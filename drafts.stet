// A draft is one way to write a switch's code: plain, padded or unpadded. This says what each has
// to do, and which of two is better.

import ./density { Percent, meets_threshold }
import ./machine { Code, Destination }
import ./merging { Run, are_rising }
import ./tables
import ./values { ValueSet }

pub data Draft { code: Code, size: Int, expected_tests: F64 }

pub fn Draft.new(take code: Code, expected_tests: F64) -> Draft {
  Draft { size: code.size(), code, expected_tests }
}

// Whether this is no worse than another draft in size or in tests, and better in at least one.
pub fn Draft.beats(self, other: Draft, case_count: Size) -> Bool {
  @size <= other.size
    and not other.is_faster(self, case_count)
    and (@size < other.size or @is_faster(other, case_count))
}

// Whether this takes fewer tests than another draft, by more than rounding could explain. On its
// way into an average, a frequency is rounded at most 8 times for each case and 8 more, by half an
// epsilon each time. A fixed margin would hide real differences where frequencies are large.
fn Draft.is_faster(self, other: Draft, case_count: Size) -> Bool {
  rounding = 8.0 * (F64(case_count) + 1.0) * F64.epsilon() * other.expected_tests
  @expected_tests < other.expected_tests and other.expected_tests - @expected_tests > rounding
}

// What the code is written for. Only the proofs need the possible values, since the runs have been
// cut down to them.
pub data Goal {
  runs: [Run],
  values: ProofOnly<ValueSet>,
  default: Destination,
  min_density: Percent,
}

// Whether a draft sends each run's values to its destination, can't loop, and has only dense
// tables.
pub spec fn Goal.is_met_by(self, draft: Draft) -> Bool {
  (every x: Int {
    every run in @runs {
      if run.has(x) { draft.code.destination_from(0, x) == run.destination }
    }
  })
    and draft.code.jumps_forward_from(0)
    and @has_dense_tables(draft.code)
}

// Whether a table that starts at some value is dense. Entries for impossible values count as empty.
pub spec fn Goal.is_dense_at(self, base: Int, entries: [Destination]) -> Bool {
  opaque

  used = tables.used_count(entries, base, entries.size, @values, @default)
  meets_threshold(used, entries.size, @min_density)
}

// Whether every table has a jump, and is dense for each one that it has.
pub spec fn Goal.has_dense_tables(self, code: Code) -> Bool {
  machine.uses_every_table(code) and every instruction in code.instructions {
    if instruction is :jump_table(base, index) {
      index < code.tables.size and @is_dense_at(base, code.tables[index])
    }
  }
}

pub spec fn table_bytes(code: Code) -> Int { 4 * code.tables.sum(entries => entries.size) }

// The index of the run that has x, or -1 if none does.
pub spec fn Goal.run_at(self, x: Int) -> Int {
  opaque

  claim result == -1 or (0 <= result < @runs.size and @runs[result].has(x))
  claim if are_rising(@runs) {
    every i, run in @runs {
      if run.has(x) { result == i }
    }
  }

  @runs.find_where(run => run.has(x)) else -1
}

// Whether x is in a run. If it isn't, it's impossible, and the code owes it nothing.
pub spec fn Goal.has(self, x: Int) -> Bool { @run_at(x) >= 0 }

// Where x has to go.
pub spec fn Goal.destination(self, x: Int) -> Destination {
  @runs.get(@run_at(x))?.destination else 0
}
