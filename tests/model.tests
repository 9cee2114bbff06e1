// A plain version of a switch, written from the spec, and the checks that hold code against it.

import switches { Case, Code, Compiled, Condition, Destination, Instruction, Options }

pub data Switch { cases: List<Case>, default: Destination = 0, options: Options }

fn has(case: Case, x: Int) -> Bool { case.low <= x and x <= case.high }

fn destination_of(switch: Switch, x: Int) -> Destination {
  switch.cases.first_where(case => has(case, x))?.destination else switch.default
}

// Whether a merged case or a gap starts at x.
fn is_change(switch: Switch, x: Int) -> Bool {
  x == Int.min_value() or destination_of(switch, x - 1) != destination_of(switch, x)
}

pub fn disagree(a: Case, b: Case) -> Bool {
  a.destination != b.destination and a.low <= b.high and b.low <= a.high
}

// Compiles a switch, and expects every rule to hold of the result.
pub fn checked(switch: Switch) -> Compiled {
  compiled = switches.compile(switch.cases, switch.default, switch.options)
  code = compiled.code

  values = telling_values(switch.cases, code)
  starts = values.filter(x => is_change(switch, x)).keys().sorted()

  // This bound holds whatever the frequencies are.
  merged_count = starts.count(x => destination_of(switch, x) != switch.default)
  most_tests = 2 * merged_count.bit_width() + 22
  var steps_taken = Set<Step>()
  for x in values {
    outcome = code.run(x)
    expect (x, outcome.destination) == (x, destination_of(switch, x))
    expect outcome.tests <= most_tests

    // Otherwise the average would depend on which values of a range or a gap occur.
    if not is_change(switch, x) { expect outcome.tests == code.run(x - 1).tests }

    steps = steps_of(code, x)
    expect outcome.tests == steps.count(step => code.instructions[step.at] is not :exit(_))
    steps_taken.extend(steps)
  }

  // Nothing is wasted: some value reaches each instruction, and each branch goes both ways.
  expect possible_steps(code).filter(step => not steps_taken.has(step)) == []

  expect code.tables.sum(entries => entries.size * 4) <= switch.options.table_space
  for entries in code.tables {
    filled = entries.count(entry => entry != switch.default)
    expect filled * 100 >= entries.size * switch.options.min_density

    // Neighboring entries with one destination are one merged case.
    merged = entries.chunks_by(entry => entry).filter(chunk => chunk[0] != switch.default)
    expect merged.size >= 4 and merged.all(chunk => chunk.size <= 64)
  }

  entry_count = code.tables.sum(entries => entries.size)
  expect compiled.size == code.instructions.sum(bytes_of) + 4 * entry_count

  shares = traffic(switch)
  average = shares.sum(((x, share)) => share * F64(code.run(x).tests))
  expect (compiled.expected_tests - average).abs() < 1e-9

  // A good average could hide a common case that's slow.
  var merged_shares = List.filled(starts.size, 0.0)
  for (x, share) in shares {
    merged_shares[starts.partition_point(start => start <= x) - 1] += share
  }

  for index, x in starts {
    expect F64(code.run(x).tests) <= 4.0 - 2.0 * merged_shares[index].log2()
  }

  // Table space only makes the code larger if it makes it faster, and slower if it makes it
  // smaller.
  plain_options = Options { ..switch.options, table_space: 0 }
  plain = switches.compile(switch.cases, switch.default, plain_options)
  if compiled.size > plain.size { expect compiled.expected_tests < plain.expected_tests }
  if compiled.expected_tests > plain.expected_tests + 1e-9 { expect compiled.size < plain.size }

  compiled
}

// An instruction that a value runs, and whether it goes anywhere but on to the next.
data Step { at: Int, jumps: Bool }

fn possible_steps(code: Code) -> List<Step> {
  var steps = List<Step>()
  for at, instruction in code.instructions {
    steps.push(Step { at, jumps: true })
    if instruction is :branch(_, _) { steps.push(Step { at, jumps: false }) }
  }

  steps
}

fn steps_of(code: Code, x: Int) -> List<Step> {
  var steps = List<Step>(), at = 0
  loop {
    match code.instructions[at] {
      :branch(condition, _) if not holds(condition, x) => {
        steps.push(Step { at, jumps: false })
        at += 1
      }
      :branch(_, :instruction(next)) => {
        steps.push(Step { at, jumps: true })
        at = next
      }
      else => return steps + [Step { at, jumps: true }]
    }
  }
}

fn holds(condition: Condition, x: Int) -> Bool {
  match condition {
    :equal(value) => x == value
    :at_most(high) => x <= high
    :at_least(low) => x >= low
    :within(low, high) => low <= x <= high
    :outside(low, high) => not (low <= x <= high)
    :bit_set(base, mask) => (mask >> (x - base)) % 2 == 1
  }
}

// These are the sizes that README.md gives.
table bytes_of(instruction: Instruction) -> Int {
  :exit(_)                                   => 5
  :jump_table(_, _)                          => 13
  :branch(:equal(_) | :at_most(_) | :at_least(_), _) => 13
  :branch(:within(_, _) | :outside(_, _), _) => 21
  :branch(:bit_set(_, _), _)                 => 21
}

// Returns each value where the cases or the code could change their answer, and those on both sides
// of it. Neither changes between two of these, so agreeing on them is agreeing on every integer.
fn telling_values(cases: [Case], code: Code) -> Set<Int> {
  var spans = List<(Int, Int)>()  // Each has a first value and a count.
  for x in [Int.min_value(), Int.max_value()] { spans.push((x, 1)) }
  for case in cases { spans.extend([(case.low, 1), (case.high, 1)]) }
  for instruction in code.instructions {
    match instruction {
      :branch(:equal(x) | :at_most(x) | :at_least(x), _) => spans.push((x, 1))
      :branch(:within(low, high) | :outside(low, high), _) => spans.extend([(low, 1), (high, 1)])
      :branch(:bit_set(base, _), _) => spans.push((base, 64))
      :jump_table(base, index) => spans.push((base, code.tables[index].size))
      :exit(_) => {}
    }
  }

  var values = Set<Int>()
  for (first, count) in spans {
    for offset in -1..=count {
      if first.checked_add(offset) is some(x) { values.add(x) }
    }
  }

  values
}

// Returns a value of each case and each gap, with its share of the traffic.
fn traffic(switch: Switch) -> List<(Int, F64)> {
  var gaps = Set.of(switch.cases.filter_map(case => case.high.checked_add(1)))
  gaps.add(Int.min_value())
  gaps.retain(x => not switch.cases.any(case => has(case, x)))

  var visits = switch.cases.map(case => (case.low, F64(case.frequency)))
  for x in gaps {
    visits.push((x, F64(switch.options.default_frequency) / F64(gaps.size)))
  }

  // If nothing ever occurs, each merged case and each gap counts as 1.
  if visits.all(((_, weight)) => weight == 0.0) {
    starts = Set.of(visits.map(((x, _)) => x)).filter(x => is_change(switch, x))
    visits = starts.map(x => (x, 1.0))
  }

  total = visits.sum(((_, weight)) => weight)
  visits.map(((x, weight)) => (x, weight / total))
}
