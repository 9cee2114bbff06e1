// Compiles a many-way choice on an integer into jump tables, bit tests and comparisons, shaped by
// how often each case occurs.

pub module

import ./cases
import ./clusters
import ./dense
import ./machine
import ./tree

pub type Case = cases.Case
pub type Overlap = cases.Overlap
pub type Percent = dense.Percent
pub type Refusal = cases.Refusal

pub type Code = machine.Code
pub type Condition = machine.Condition
pub type Destination = machine.Destination
pub type Fault = machine.Fault
pub type Instruction = machine.Instruction
pub type Outcome = machine.Outcome
pub type Target = machine.Target

pub data Options {
  // The most bytes that all the jump tables may take together. An entry takes 4.
  table_space: Size,

  // The least share of a table's entries that must lead somewhere other than the default.
  min_density: Percent = 40,

  // How often no case matches, in the same unit as the cases' frequencies.
  default_frequency: u64 = 1,
}

pub data Compiled {
  code: Code,

  // The bytes that the instructions and the tables take together.
  size: Int,

  // The branches and table jumps that a value runs, averaged by frequency.
  expected_tests: F64,
}

// Returns code that sends each value to its case's destination, or else to the default. The cases
// may be in any order, and may overlap where they agree.
pub fn compile(switch: [Case], default: Destination, options: Options) -> Compiled fails Refusal {
  // It always answers, unless the stack runs out. That the tree stays shallow is only tested.
  claim terminates
  claim never panics except ["deep recursion"]

  // It's refused just when it's wrong, and for a true reason.
  claim succeeds == (cases.all_agree(switch) and every case in switch { case.low <= case.high })
  claim if fails Refusal(refusal) { cases.is_true_of(refusal, switch) }
  claim if fails Refusal(refusal) { cases.is_first_fault(refusal, switch) }

  // Every integer reaches its own case, or else the default, and meets no fault on the way.
  claim if succeeds {
    every x: Int {
      result.code.run(x).destination
        == (switch.first_where(case => case.low <= x <= case.high)?.destination else default)
    }
  }

  // The tables fit the space together, and each is dense enough.
  claim if succeeds { result.code.table_size() <= options.table_space }
  claim if succeeds {
    4 * result.code.tables.sum(entries => entries.size) <= options.table_space
  }

  claim if succeeds {
    every entries in result.code.tables {
      100 * entries.count(entry => entry != default) >= options.min_density * entries.size
    }
  }

  claim if succeeds { result.size == result.code.size() }

  runs = cases.to_runs(switch, default, options.default_frequency)
  found = clusters.find(runs, default, options.table_space, options.min_density)
  spec goal = tree.Goal { runs, default, min_density: options.min_density }
  (code, expected_tests) = tree.write_code(runs, found, proof_only(goal))
  Compiled { size: code.size(), code, expected_tests }
}
