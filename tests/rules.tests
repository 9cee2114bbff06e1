// A check for each rule, which holds a compiled switch against the plain version in model.tests.
// The numbers are those in NOTES.md.
//
// Two rules can't be seen in one result. Rule 11 is tested in generated.tests, by "the result
// doesn't depend on how the possible values are written". Rule 12 is tested against a search of
// every part in ../bidding.tests, and by examples in hottest_part.tests.

import switches { Code, Compiled, Options }
import ./model {
  Step, Switch, bytes_of, could_be_table, destination_of, disagree, has, is_listed, is_possible,
  padded_size, possible_steps, steps_of, telling_values, traffic,
}

// A switch, what it compiled to, and the values to try it on, in rising order.
data Trial {
  switch: read Switch,
  compiled: read Compiled,

  // The values where the switch or the code could change its answer.
  telling: [Int],

  // Those of them that are possible.
  values: [Int],

  // Those again, with a list for each merged case or gap.
  merged: List<[Int]>,
}

// Compiles a switch that's valid, and expects every rule to hold of the result.
pub fn checked(switch: Switch) -> Compiled {
  compiled = switches.compile(switch.cases, switch.default, switch.options)
  plain_options = Options { ..switch.options, table_space: 0 }
  plain = switches.compile(switch.cases, switch.default, plain_options)

  // Values with only impossible ones between them are neighbors here too.
  telling = telling_values(switch, compiled.code)
  values = telling.filter(x => is_possible(switch, x))
  merged = values.chunks_by(x => destination_of(switch, x))
  trial = Trial { switch, compiled, telling, values, merged }

  expect_right_destinations(trial)         // Rule 1
  expect_no_loops(trial)                   // Rule 2
  expect_dense_tables(trial)               // Rule 4
  expect_tables_to_fit(trial)              // Rule 5
  expect_true_size(trial)                  // Rule 6
  expect_true_average(trial)               // Rule 6
  expect_quick_common_cases(trial)         // Rule 7
  expect_no_long_chain(trial)              // Rule 7
  expect_no_harm_from_space(trial, plain)  // Rule 8
  expect_no_waste(trial)                   // Rule 9
  expect_true_reports(trial)               // Rule 10

  expect_cases_to_suit_tables(trial)
  expect_right_trimming(trial)
  expect_right_padding(trial, plain)
  compiled
}

// Rule 1. Reading outside a table or a mask is a fault, which fails the test.
fn expect_right_destinations(trial: Trial) {
  for x in trial.values {
    expect (x, trial.compiled.code.run(x).destination) == (x, destination_of(trial.switch, x))
  }
}

// Rule 2. Even an impossible value never loops, or runs off the end.
fn expect_no_loops(trial: Trial) {
  for x in trial.telling {
    _ = trial.compiled.code.run(x) catch fault {
      expect fault is :outside_table(_) | :outside_mask(_)
    }
  }
}

// Rule 3. This takes any switch, and if it isn't refused, checks the other rules too.
pub fn expect_right_verdict(switch: Switch) {
  cases = switch.cases
  are_valid = cases.all(a => a.low <= a.high and not cases.any(b => disagree(a, b)))
  (backward, is_empty): (Int?, Bool) = match switch.options.possible {
    :every_integer => (none, false)
    :ranges(ranges) => (ranges.find_where(range => range.low > range.high), ranges.is_empty())
    :listed => (none, cases.is_empty())
  }

  _ = switches.compile(cases, switch.default, switch.options) catch refusal {
    match refusal {
      :backward_range(index) => expect cases[index].low > cases[index].high
      :overlap(overlap) => {
        (a, b) = (cases[overlap.first], cases[overlap.second])
        expect a.destination != b.destination
        expect a.low <= overlap.value <= a.high and b.low <= overlap.value <= b.high
      }
      :backward_possible_range(index) => expect are_valid and backward == index
      :no_possible_value => expect are_valid and is_empty
    }

    return
  }

  expect are_valid and backward is none and not is_empty
  _ = checked(switch)
}

// Rule 4.
fn expect_dense_tables(trial: Trial) {
  Trial { switch, compiled, values, .. } = trial
  for index, entries in compiled.code.tables {
    base = base_of(compiled.code, index)
    used = values.filter(x => base <= x <= base + (entries.size - 1)).map(x => entries[x - base])
    filled = used.count(entry => entry != switch.default)
    expect filled * 100 >= entries.size * switch.options.min_density
  }
}

// Rule 5.
fn expect_tables_to_fit(trial: Trial) {
  bytes = trial.compiled.code.tables.sum(entries => entries.size * 4)
  expect bytes <= trial.switch.options.table_space
}

// Rule 6, for the size.
fn expect_true_size(trial: Trial) {
  code = trial.compiled.code
  entry_count = code.tables.sum(entries => entries.size)
  expect trial.compiled.size == code.instructions.sum(bytes_of) + 4 * entry_count
}

// Rule 6, for the expected number of tests.
fn expect_true_average(trial: Trial) {
  code = trial.compiled.code
  for x in trial.values {
    tests = steps_of(code, x).count(step => code.instructions[step.at] is not :exit(_))
    expect code.run(x).tests == tests
  }

  // Otherwise the average would depend on which values of a range or a gap occur.
  for chunk in trial.merged {
    expect chunk.all(x => code.run(x).tests == code.run(chunk[0]).tests)
  }

  shares = traffic(trial.switch, trial.values)
  average = shares.sum(((x, share)) => share * F64(code.run(x).tests))
  expect (trial.compiled.expected_tests - average).abs() < 1e-9
}

// Rule 7's first bound. A good average could hide a common case that's slow.
fn expect_quick_common_cases(trial: Trial) {
  starts = trial.merged.map(chunk => chunk[0])
  var merged_shares = List.filled(starts.size, 0.0)
  for (x, share) in traffic(trial.switch, trial.values) {
    merged_shares[starts.partition_point(start => start <= x) - 1] += share
  }

  for index, x in starts {
    expect F64(trial.compiled.code.run(x).tests) <= 4.0 - 2.0 * merged_shares[index].log2()
  }
}

// Rule 7's second bound, which holds whatever the frequencies are.
fn expect_no_long_chain(trial: Trial) {
  Trial { switch, compiled, values, merged, .. } = trial
  merged_count = merged.count(chunk => destination_of(switch, chunk[0]) != switch.default)
  most_tests = 2 * merged_count.bit_width() + 22
  for x in values { expect compiled.code.run(x).tests <= most_tests }
}

// Rule 8.
fn expect_no_harm_from_space(trial: Trial, plain: Compiled) {
  compiled = trial.compiled
  if compiled.size > plain.size { expect compiled.expected_tests < plain.expected_tests }
  if compiled.expected_tests > plain.expected_tests + 1e-9 { expect compiled.size < plain.size }
}

// Rule 9.
fn expect_no_waste(trial: Trial) {
  (code, values) = (trial.compiled.code, trial.values)

  // A possible value reaches each instruction, and each branch goes both ways.
  var steps_taken = Set<Step>()
  for x in values { steps_taken.extend(steps_of(code, x)) }
  expect possible_steps(code).filter(step => not steps_taken.has(step)) == []

  // Nor does either half of a range check keep out impossible values alone.
  for instruction in code.instructions {
    :branch(:within(low, high) | :outside(low, high), _) = instruction else continue
    expect low == Int.min_value() or values[0] < low
    expect high == Int.max_value() or high < values[values.size - 1]
  }
}

// Rule 10.
fn expect_true_reports(trial: Trial) {
  Trial { switch, compiled, values, .. } = trial
  indexes = List.filled_by(switch.cases.size, i => i)
  expect compiled.dead_cases == indexes.filter(i => not values.any(x => has(switch.cases[i], x)))
  expect compiled.lowest_unlisted == values.filter(x => not is_listed(switch, x)).min()
}

// NOTES.md's rule that a table has at least 4 cases, and none that spans more than 64 integers.
fn expect_cases_to_suit_tables(trial: Trial) {
  for index in 0..trial.compiled.code.tables.size {
    held = held_by(trial, index)
    expect held.size >= 4 and held.all(chunk => chunk[chunk.size - 1] - chunk[0] < 64)
  }
}

// README.md's rule on trimming. A case at either end of a table that never arrives is only there
// because the rest need it.
fn expect_right_trimming(trial: Trial) {
  code = trial.compiled.code
  for index in 0..code.tables.size {
    (base, held) = (base_of(code, index), held_by(trial, index))
    arrivals = held.map(chunk => {
      steps_of(code, chunk[0]).any(step => code.instructions[step.at] == :jump_table(base, index))
    })

    first = arrivals.find(true) else panic("some case reaches each table")
    last = arrivals.find_last_where(arrives => arrives) else first
    for start in 0..=first {
      for end in last + 1..=held.size {
        expect end - start == held.size or not could_be_table(trial.switch, held[start..end])
      }
    }
  }
}

// README.md's rule on padding. A table is padded just when that says, and any other has a case at
// each end.
fn expect_right_padding(trial: Trial, plain: Compiled) {
  Trial { switch, compiled, values, merged, .. } = trial
  code = compiled.code
  if padded_size(switch, merged) is some(size)
      and not beats_one_jump(plain, size, switch.cases.size - compiled.dead_cases.size) {
    expect code.instructions == [:jump_table(values[0], 0)] and code.tables[0].size == size

    listed = values.filter(x => destination_of(switch, x) != switch.default)
    for offset, entry in code.tables[0] {
      is_new = not (listed[0] <= values[0] + offset <= listed[listed.size - 1])
      if is_new { expect entry == switch.default }
    }
  } else {
    for entries in code.tables {
      expect entries[0] != switch.default and entries[entries.size - 1] != switch.default
    }
  }
}

// No code that tells cases apart is faster than one jump, so it has to be smaller and as fast.
fn beats_one_jump(plain: Compiled, entry_count: Int, live_count: Int) -> Bool {
  rounding = 8.0 * F64(live_count + 1) * F64.epsilon() * plain.expected_tests
  plain.size < 13 + 4 * entry_count and plain.expected_tests - 1.0 <= rounding
}

// Returns the value that a table's first entry is for.
fn base_of(code: Code, table_index: Int) -> Int {
  bases = code.instructions.filter_map(each => {
    if each is :jump_table(base, index) and index == table_index { base } else { none }
  })

  [only] = bases else panic("each table has one jump")
  only
}

// Returns the merged cases that a table has entries for.
fn held_by(trial: Trial, index: Int) -> List<[Int]> {
  (base, entries) = (base_of(trial.compiled.code, index), trial.compiled.code.tables[index])
  trial.merged.filter(chunk => {
    base <= chunk[0] <= base + (entries.size - 1)
      and entries[chunk[0] - base] != trial.switch.default
  })
}
