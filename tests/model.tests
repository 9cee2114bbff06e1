// A plain version of a switch, written from the spec, and the checks that hold code against it.

import switches { Case, Code, Compiled, Condition, Destination, Instruction, Options }

pub data Switch { cases: List<Case>, default: Destination = 0, options: Options }

fn has(case: Case, x: Int) -> Bool { case.low <= x and x <= case.high }

fn destination_of(switch: Switch, x: Int) -> Destination {
  switch.cases.first_where(case => has(case, x))?.destination else switch.default
}

fn is_possible(switch: Switch, x: Int) -> Bool {
  match switch.options.possible {
    :every_integer => true
    :ranges(ranges) => ranges.any(range => range.low <= x and x <= range.high)
    :listed => is_listed(switch, x)
  }
}

fn is_listed(switch: Switch, x: Int) -> Bool { switch.cases.any(case => has(case, x)) }

pub fn disagree(a: Case, b: Case) -> Bool {
  a.destination != b.destination and a.low <= b.high and b.low <= a.high
}

// Compiles a switch, and expects every rule to hold of the result.
pub fn checked(switch: Switch) -> Compiled {
  compiled = switches.compile(switch.cases, switch.default, switch.options)
  code = compiled.code

  // Values with only impossible ones between them are neighbors here too.
  telling = telling_values(switch, code)
  values = telling.filter(x => is_possible(switch, x))
  merged = values.chunks_by(x => destination_of(switch, x))
  starts = merged.map(chunk => chunk[0])

  indexes = List.filled_by(switch.cases.size, i => i)
  expect compiled.dead_cases == indexes.filter(i => not values.any(x => has(switch.cases[i], x)))
  expect compiled.lowest_unlisted == values.filter(x => not is_listed(switch, x)).min()

  // Otherwise the average would depend on which values of a range or a gap occur.
  for chunk in merged {
    expect chunk.all(x => code.run(x).tests == code.run(chunk[0]).tests)
  }

  // This bound holds whatever the frequencies are.
  merged_count = starts.count(x => destination_of(switch, x) != switch.default)
  most_tests = 2 * merged_count.bit_width() + 22
  var steps_taken = Set<Step>()
  for x in values {
    outcome = code.run(x)
    expect (x, outcome.destination) == (x, destination_of(switch, x))
    expect outcome.tests <= most_tests

    steps = steps_of(code, x)
    expect outcome.tests == steps.count(step => code.instructions[step.at] is not :exit(_))
    steps_taken.extend(steps)
  }

  // Nothing is wasted: a possible value reaches each instruction, and each branch goes both ways.
  expect possible_steps(code).filter(step => not steps_taken.has(step)) == []

  // Nor does either half of a range check keep out impossible values alone.
  for instruction in code.instructions {
    :branch(:within(low, high) | :outside(low, high), _) = instruction else continue
    expect low == Int.min_value() or values[0] < low
    expect high == Int.max_value() or high < values[values.size - 1]
  }

  // Even an impossible value never loops, or runs off the end.
  for x in telling {
    _ = code.run(x) catch fault { expect fault is :outside_table(_) | :outside_mask(_) }
  }

  expect code.tables.sum(entries => entries.size * 4) <= switch.options.table_space
  for index, entries in code.tables {
    [base] = bases_of(code, index) else panic("each table has one jump")
    used = values.filter(x => base <= x <= base + (entries.size - 1)).map(x => entries[x - base])
    filled = used.count(entry => entry != switch.default)
    expect filled * 100 >= entries.size * switch.options.min_density

    held = merged.filter(chunk => {
      base <= chunk[0] <= base + (entries.size - 1) and entries[chunk[0] - base] != switch.default
    })

    expect held.size >= 4 and held.all(chunk => chunk[chunk.size - 1] - chunk[0] < 64)

    // A case at either end that never arrives is only there because the rest need it.
    arrivals = held.map(chunk => {
      steps_of(code, chunk[0]).any(step => code.instructions[step.at] == :jump_table(base, index))
    })

    first = arrivals.find(true) else panic("some case reaches each table")
    last = arrivals.find_last_where(arrives => arrives) else first
    for start in 0..=first {
      for end in last + 1..=held.size {
        expect end - start == held.size or not could_be_table(switch, held[start..end])
      }
    }
  }

  entry_count = code.tables.sum(entries => entries.size)
  expect compiled.size == code.instructions.sum(bytes_of) + 4 * entry_count

  shares = traffic(switch, values)
  average = shares.sum(((x, share)) => share * F64(code.run(x).tests))
  expect (compiled.expected_tests - average).abs() < 1e-9

  // A good average could hide a common case that's slow.
  var merged_shares = List.filled(starts.size, 0.0)
  for (x, share) in shares {
    merged_shares[starts.partition_point(start => start <= x) - 1] += share
  }

  for index, x in starts {
    expect F64(code.run(x).tests) <= 4.0 - 2.0 * merged_shares[index].log2()
  }

  // Table space only makes the code larger if it makes it faster, and slower if it makes it
  // smaller.
  plain_options = Options { ..switch.options, table_space: 0 }
  plain = switches.compile(switch.cases, switch.default, plain_options)
  if compiled.size > plain.size { expect compiled.expected_tests < plain.expected_tests }
  if compiled.expected_tests > plain.expected_tests + 1e-9 { expect compiled.size < plain.size }

  // A table is padded just when the rules say. Any other has a case at each end.
  if padded_size(switch, merged) is some(size)
      and not beats_one_jump(plain, size, switch.cases.size - compiled.dead_cases.size) {
    expect code.instructions == [:jump_table(values[0], 0)] and code.tables[0].size == size

    listed = values.filter(x => destination_of(switch, x) != switch.default)
    for offset, entry in code.tables[0] {
      is_new = not (listed[0] <= values[0] + offset <= listed[listed.size - 1])
      if is_new { expect entry == switch.default }
    }
  } else {
    for entries in code.tables {
      expect entries[0] != switch.default and entries[entries.size - 1] != switch.default
    }
  }

  compiled
}

// Whether some merged cases are enough for a table, and dense enough. Each has all of its possible
// values.
fn could_be_table(switch: Switch, held: [[Int]]) -> Bool {
  values = held.flat_map(chunk => copy chunk)
  width = values[values.size - 1] - values[0] + 1
  held.size >= 4 and 100 * values.size >= switch.options.min_density * width
}

// Returns how many entries the switch's table has once it's padded, if it may be. The chunks are
// the telling values that are possible, with one for each merged case or gap.
fn padded_size(switch: Switch, chunks: [[Int]]) -> Int? {
  spans = chunks.map(chunk => (chunk[0], chunk[chunk.size - 1]))
  held = spans.filter(((low, _)) => destination_of(switch, low) != switch.default)
  if held.size < 4 or held.any(((low, high)) => i128(high) - low >= 64) { return none }

  (first, last) = (held[0].0, held[held.size - 1].1)
  width = i128(last) - first + 1
  destinations = Set.of(held.map(((low, _)) => destination_of(switch, low))).size
  has_gap = spans.count(((low, _)) => first <= low <= last) > held.size
  if width <= 64 and (destinations == 1 or (destinations == 2 and not has_gap)) { return none }

  // If the padded table is dense enough and fits, so was the one that was picked.
  size = i128(spans[spans.size - 1].1) - spans[0].0 + 1
  filled = held.sum(((low, high)) => {
    List.filled_by(high - low + 1, i => low + i).count(x => is_possible(switch, x))
  })

  if size - width > 64 or 4 * size > switch.options.table_space { return none }
  if 100 * filled < size * switch.options.min_density { return none }
  Int(size)
}

// No code that tells cases apart is faster than one jump, so it has to be smaller and as fast.
fn beats_one_jump(plain: Compiled, entry_count: Int, live_count: Int) -> Bool {
  rounding = 8.0 * F64(live_count + 1) * F64.epsilon() * plain.expected_tests
  plain.size < 13 + 4 * entry_count and plain.expected_tests - 1.0 <= rounding
}

fn bases_of(code: Code, table_index: Int) -> List<Int> {
  code.instructions.filter_map(each => {
    if each is :jump_table(base, index) and index == table_index { base } else { none }
  })
}

// An instruction that a value runs, and whether it goes anywhere but on to the next.
data Step { at: Int, jumps: Bool }

fn possible_steps(code: Code) -> List<Step> {
  var steps = List<Step>()
  for at, instruction in code.instructions {
    steps.push(Step { at, jumps: true })
    if instruction is :branch(_, _) { steps.push(Step { at, jumps: false }) }
  }

  steps
}

fn steps_of(code: Code, x: Int) -> List<Step> {
  var steps = List<Step>(), at = 0
  loop {
    match code.instructions[at] {
      :branch(condition, _) if not holds(condition, x) => {
        steps.push(Step { at, jumps: false })
        at += 1
      }
      :branch(_, :instruction(next)) => {
        steps.push(Step { at, jumps: true })
        at = next
      }
      else => return steps + [Step { at, jumps: true }]
    }
  }
}

fn holds(condition: Condition, x: Int) -> Bool {
  match condition {
    :equal(value) => x == value
    :at_most(high) => x <= high
    :at_least(low) => x >= low
    :within(low, high) => low <= x <= high
    :outside(low, high) => not (low <= x <= high)
    :bit_set(base, mask) => (mask >> (x - base)) % 2 == 1
  }
}

// These are the sizes that README.md gives.
table bytes_of(instruction: Instruction) -> Int {
  :exit(_)                                   => 5
  :jump_table(_, _)                          => 13
  :branch(:equal(_) | :at_most(_) | :at_least(_), _) => 13
  :branch(:within(_, _) | :outside(_, _), _) => 21
  :branch(:bit_set(_, _), _)                 => 21
}

// Returns each value where the switch or the code could change its answer, and those on both sides
// of it, in rising order. Neither changes between two of these, so agreeing on them is agreeing on
// every integer.
fn telling_values(switch: Switch, code: Code) -> List<Int> {
  var spans = List<(Int, Int)>()  // Each has a first value and a count.
  for x in [Int.min_value(), Int.max_value()] { spans.push((x, 1)) }
  for case in switch.cases { spans.extend([(case.low, 1), (case.high, 1)]) }
  if switch.options.possible is :ranges(ranges) {
    for range in ranges { spans.extend([(range.low, 1), (range.high, 1)]) }
  }

  for instruction in code.instructions {
    match instruction {
      :branch(:equal(x) | :at_most(x) | :at_least(x), _) => spans.push((x, 1))
      :branch(:within(low, high) | :outside(low, high), _) => spans.extend([(low, 1), (high, 1)])
      :branch(:bit_set(base, _), _) => spans.push((base, 64))
      :jump_table(base, index) => spans.push((base, code.tables[index].size))
      :exit(_) => {}
    }
  }

  var values = Set<Int>()
  for (first, count) in spans {
    for offset in -1..=count {
      if first.checked_add(offset) is some(x) { values.add(x) }
    }
  }

  values.keys().sorted()
}

// Returns a value of each live case and each gap, with its share of the traffic. The values are the
// telling ones that are possible.
fn traffic(switch: Switch, values: [Int]) -> List<(Int, F64)> {
  gaps = values
    .chunks_by(x => is_listed(switch, x))
    .map(chunk => chunk[0])
    .filter(x => not is_listed(switch, x))

  var visits = switch.cases.filter_map(case => {
    (try values.first_where(x => has(case, x)), F64(case.frequency))
  })

  for x in gaps {
    visits.push((x, F64(switch.options.default_frequency) / F64(gaps.size)))
  }

  // If nothing ever occurs, each merged case and each gap counts as 1.
  if visits.all(((_, weight)) => weight == 0.0) {
    visits = values.chunks_by(x => destination_of(switch, x)).map(chunk => (chunk[0], 1.0))
  }

  total = visits.sum(((_, weight)) => weight)
  visits.map(((x, weight)) => (x, weight / total))
}
