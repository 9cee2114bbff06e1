// Helpers for writing a switch in a test, and for reading its code.

import random { Rng }
import switches { Case, Compiled, Destination, Options, Percent, Possible, Range }
import ./model { Switch }
import ./rules { checked }

// The package's own defaults, with ample table space.
const usual = Options { table_space: 4096 }

// Compiles a switch, and expects every rule to hold of the result.
pub fn compiled(
  cases: [Case],
  table_space: Size = usual.table_space,
  min_density: Percent = usual.min_density,
  default_frequency: u64 = usual.default_frequency,
  possible: Possible = usual.possible,
  default: Destination = 0,
) -> Compiled {
  options = Options { table_space, min_density, default_frequency, possible }
  checked(Switch { cases, default, options })
}

// The same, where the default never occurs, so that only the cases shape the code.
pub fn tabled(
  cases: [Case],
  table_space: Size = usual.table_space,
  min_density: Percent = usual.min_density,
) -> Compiled {
  compiled(cases, table_space, min_density, default_frequency: 0)
}

pub fn only(low: Int, high: Int) -> Possible { :ranges([Range(low, high)]) }

// The values from low to high go to 1, 2, 3 and so on, or count up from another first destination.
pub fn in_order(low: Int, high: Int, frequency: u64 = 1, first: Destination = 1) -> List<Case> {
  List.filled_by(high - low + 1, i => Case.value(low + i, u32(first + i), frequency))
}

pub fn pick(edit rng: Rng, choices: [Int]) -> Int { choices[rng.below(choices.size)] }

// The first value and the number of entries of each table, in rising order.
pub fn spans(result: Compiled) -> List<(Int, Int)> {
  code = result.code
  code.instructions
    .filter_map(each => if each is :jump_table(base, index) {
      (base, code.tables[index].size)
    } else {
      none
    })
    .sorted()
}

// The bytes, and the expected tests to three places.
pub fn cost(result: Compiled) -> (Int, Text) { (result.size, result.expected_tests.to_fixed(3)) }
