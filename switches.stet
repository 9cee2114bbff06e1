// Compiles a many-way choice on an integer into jump tables, bit tests and comparisons, shaped by
// how often each case occurs.

pub module

import ./cases
import ./clusters
import ./machine
import ./tree

pub type Case = cases.Case
pub type Overlap = cases.Overlap
pub type Refusal = cases.Refusal

pub type Code = machine.Code
pub type Condition = machine.Condition
pub type Destination = machine.Destination
pub type Fault = machine.Fault
pub type Instruction = machine.Instruction
pub type Outcome = machine.Outcome
pub type Target = machine.Target

pub data Options {
  // How often no case matches, in the same unit as the cases' frequencies.
  default_frequency: u64 = 1,
}

pub data Compiled {
  code: Code,

  // The bytes that the instructions and the tables take together.
  size: Int,

  // The branches and table jumps that a value runs, averaged by frequency.
  expected_tests: F64,
}

// Returns code that sends each value to its case's destination, or else to the default. The cases
// may be in any order, and may overlap where they agree.
pub fn compile(switch: [Case], default: Destination, options: Options) -> Compiled fails Refusal {
  runs = cases.to_runs(switch, default, options.default_frequency)
  (code, expected_tests) = tree.write_code(runs, clusters.find(runs, default))
  Compiled { size: code.size(), code, expected_tests }
}
