// Rules that compare two calls of compile.

import ./switches { Case, Compiled, Destination, Options, compile }

// Table space never makes the code worse than the plain code, which has a table space of 0.
pub proof fn table_space_does_no_harm(switch: [Case], default: Destination, options: Options) {
  claim if compile(switch, default, options) returns given {
    compile(switch, default, Options { ..options, table_space: 0 }) returns plain
      and (if given.size > plain.size { given.expected_tests < plain.expected_tests })
      and (if is_slower(given, plain, switch.size - given.dead_cases.size) {
        given.size < plain.size
      })
  }
}

// Whether some code takes more tests than other code, by more than the rounding that NOTES.md
// allows.
spec fn is_slower(code: Compiled, other: Compiled, case_count: Size) -> Bool {
  code.expected_tests > other.expected_tests
    and code.expected_tests - other.expected_tests
      > 8.0 * (F64(case_count) + 1.0) * F64.epsilon() * code.expected_tests
}
