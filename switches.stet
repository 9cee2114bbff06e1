// Compiles a many-way choice on an integer into jump tables, bit tests and comparisons, shaped by
// how often each case occurs.

pub module

import ./clusters
import ./density
import ./drafts { Draft, Goal }
import ./input
import ./machine
import ./merging { Analysis }
import ./padding
import ./tables
import ./tree
import ./values

pub type Case = input.Case
pub type Overlap = input.Overlap
pub type Percent = density.Percent
pub type Possible = input.Possible
pub type Range = values.Range
pub type Refusal = input.Refusal

pub type Code = machine.Code
pub type Condition = machine.Condition
pub type Destination = machine.Destination
pub type Fault = machine.Fault
pub type Instruction = machine.Instruction
pub type Outcome = machine.Outcome
pub type Target = machine.Target

pub data Options {
  // The most bytes that all the jump tables may take together. An entry takes 4.
  table_space: Size,

  // The least share of a table's entries that must be possible, and not lead to the default.
  min_density: Percent = 40,

  // How often no case matches, in the same unit as the cases' frequencies.
  default_frequency: u64 = 1,

  // The values that can occur. Any other may reach any destination, or read outside a table or a
  // mask.
  possible: Possible = :every_integer,
}

pub data Compiled {
  code: Code,

  // The bytes that the instructions and the tables take together.
  size: Int,

  // The branches and table jumps that a value runs, averaged by frequency.
  expected_tests: F64,

  // The indexes of the cases that have no possible value, in rising order.
  dead_cases: List<Int>,

  // The lowest possible value that no case lists, or none if the switch is exhaustive.
  lowest_unlisted: Int?,
}

// Returns code that sends each possible value to its case's destination, or else to the default.
// The cases may be in any order, and may overlap where they agree. The code for a table space of 0
// never beats it, as proved.stet claims.
pub fn compile(switch: [Case], default: Destination, options: Options) -> Compiled fails Refusal {
  // It always answers, unless the stack runs out. That the tree stays shallow is only tested.
  claim terminates
  claim never panics except ["deep recursion"]

  // It's refused just when it's wrong, and for a true reason.
  claim succeeds == (input.are_valid(switch) and options.possible.is_valid(switch))
  claim if fails Refusal(refusal) { input.is_true_of(refusal, switch, options.possible) }
  claim if fails Refusal(refusal) { input.is_first_fault(refusal, switch, options.possible) }

  // Every possible value reaches its own case, or else the default, and meets no fault on the way.
  claim if succeeds {
    every x: Int {
      if options.possible.has(switch, x) {
        result.code.run(x).destination
          == (switch.first_where(case => case.low <= x <= case.high)?.destination else default)
      }
    }
  }

  // Even an impossible value can't make it loop.
  claim if succeeds { result.code.jumps_forward_from(0) }

  // The dead cases are just those that have no possible value, in rising order.
  claim if succeeds {
    every index: Int {
      result.dead_cases.has(index)
        == (switch.get(index) is some(case)
          and every x in case.low..=case.high { not options.possible.has(switch, x) })
    }
  }

  claim if succeeds {
    every i in 1..result.dead_cases.size { result.dead_cases[i - 1] < result.dead_cases[i] }
  }

  // The unlisted value is possible and has no case, and no such value is lower or goes unreported.
  claim if succeeds and result.lowest_unlisted is some(x) {
    options.possible.has(switch, x) and not input.is_listed(switch, x)
  }

  claim if succeeds {
    every x: Int {
      if options.possible.has(switch, x) and not input.is_listed(switch, x) {
        result.lowest_unlisted is some(lowest) and lowest <= x
      }
    }
  }

  // The tables fit the space together.
  claim if succeeds { result.code.table_size() <= options.table_space }
  claim if succeeds {
    4 * result.code.tables.sum(entries => entries.size) <= options.table_space
  }

  // Every table is dense enough, with the entries for impossible values counted as empty. Only its
  // jump says which values those are, so this also says that no table is without one.
  claim if succeeds {
    machine.uses_every_table(result.code) and every instruction in result.code.instructions {
      if instruction is :jump_table(base, index) {
        result.code.tables.get(index) is some(entries)
          and 100 * tables.filled_entries(entries, base, switch, default, options.possible)
            >= options.min_density * entries.size
      }
    }
  }

  claim if succeeds { result.size == result.code.size() }

  Options { table_space, min_density, default_frequency, possible } = options
  analysis = merging.analyze(switch, default, default_frequency, possible)
  proof tables.entries_are_counted_alike(analysis.values, switch, default, possible)
  Analysis { runs, values, dead_cases, lowest_unlisted } = take analysis
  goal = Goal { runs, values, default, min_density }
  live_count = switch.size - dead_cases.size
  Draft { code, size, expected_tests } = best_draft(goal, table_space, live_count)
  Compiled { code, size, expected_tests, dead_cases, lowest_unlisted }
}

// Returns the padded draft, or else the unpadded one, unless the plain one beats it. Tables are
// chosen before the tree is shaped, so only the finished code shows if they paid.
fn best_draft(goal: Goal, table_space: Size, live_count: Size) -> Draft {
  proved require merging.are_runs_of(goal.runs, goal.values)
  claim goal.is_met_by(result) and result.size == result.code.size()
  claim drafts.table_bytes(result.code) <= table_space

  plain = tree.write_draft(goal, clusters.find(goal, 0))
  if table_space == 0 { return plain }

  found = clusters.find(goal, table_space)
  if padding.write_draft(goal, found, table_space) is some(padded)
      and not plain.beats(padded, live_count) {
    return padded
  }

  unpadded = tree.write_draft(goal, found)
  if plain.beats(unpadded, live_count) { plain } else { unpadded }
}
