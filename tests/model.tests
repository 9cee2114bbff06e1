// A plain version of a switch and of the machine, written from the spec. It calls nothing in the
// package. rules.tests holds the package against it.

import switches { Case, Code, Condition, Destination, Instruction, Options }

pub data Switch { cases: List<Case>, default: Destination = 0, options: Options }

pub fn has(case: Case, x: Int) -> Bool { case.low <= x and x <= case.high }

pub fn destination_of(switch: Switch, x: Int) -> Destination {
  switch.cases.first_where(case => has(case, x))?.destination else switch.default
}

pub fn is_possible(switch: Switch, x: Int) -> Bool {
  match switch.options.possible {
    :every_integer => true
    :ranges(ranges) => ranges.any(range => range.low <= x and x <= range.high)
    :listed => is_listed(switch, x)
  }
}

pub fn is_listed(switch: Switch, x: Int) -> Bool { switch.cases.any(case => has(case, x)) }

pub fn disagree(a: Case, b: Case) -> Bool {
  a.destination != b.destination and a.low <= b.high and b.low <= a.high
}

// Whether some merged cases are enough for a table, and dense enough. Each has all of its possible
// values.
pub fn could_be_table(switch: Switch, held: [[Int]]) -> Bool {
  values = held.flat_map(chunk => copy chunk)
  width = values[values.size - 1] - values[0] + 1
  held.size >= 4 and 100 * values.size >= switch.options.min_density * width
}

// Returns how many entries the switch's table has once it's padded, if it may be. The chunks are
// the telling values that are possible, with one for each merged case or gap.
pub fn padded_size(switch: Switch, chunks: [[Int]]) -> Int? {
  spans = chunks.map(chunk => (chunk[0], chunk[chunk.size - 1]))
  held = spans.filter(((low, _)) => destination_of(switch, low) != switch.default)
  if held.size < 4 or held.any(((low, high)) => i128(high) - low >= 64) { return none }

  (first, last) = (held[0].0, held[held.size - 1].1)
  width = i128(last) - first + 1
  destinations = Set.of(held.map(((low, _)) => destination_of(switch, low))).size
  has_gap = spans.count(((low, _)) => first <= low <= last) > held.size
  if width <= 64 and (destinations == 1 or (destinations == 2 and not has_gap)) { return none }

  // If the padded table is dense enough and fits, so was the one that was picked.
  size = i128(spans[spans.size - 1].1) - spans[0].0 + 1
  filled = held.sum(((low, high)) => {
    List.filled_by(high - low + 1, i => low + i).count(x => is_possible(switch, x))
  })

  if size - width > 64 or 4 * size > switch.options.table_space { return none }
  if 100 * filled < size * switch.options.min_density { return none }
  Int(size)
}

// An instruction that a value runs, and whether it goes anywhere but on to the next.
pub data Step { at: Int, jumps: Bool }

pub fn possible_steps(code: Code) -> List<Step> {
  var steps = List<Step>()
  for at, instruction in code.instructions {
    steps.push(Step { at, jumps: true })
    if instruction is :branch(_, _) { steps.push(Step { at, jumps: false }) }
  }

  steps
}

pub fn steps_of(code: Code, x: Int) -> List<Step> {
  var steps = List<Step>(), at = 0
  loop {
    match code.instructions[at] {
      :branch(condition, _) if not holds(condition, x) => {
        steps.push(Step { at, jumps: false })
        at += 1
      }
      :branch(_, :instruction(next)) => {
        steps.push(Step { at, jumps: true })
        at = next
      }
      else => return steps + [Step { at, jumps: true }]
    }
  }
}

fn holds(condition: Condition, x: Int) -> Bool {
  match condition {
    :equal(value) => x == value
    :at_most(high) => x <= high
    :at_least(low) => x >= low
    :within(low, high) => low <= x <= high
    :outside(low, high) => not (low <= x <= high)
    :bit_set(base, mask) => (mask >> (x - base)) % 2 == 1
  }
}

// These are the sizes that README.md gives.
pub table bytes_of(instruction: Instruction) -> Int {
  :exit(_)                                   => 5
  :jump_table(_, _)                          => 13
  :branch(:equal(_) | :at_most(_) | :at_least(_), _) => 13
  :branch(:within(_, _) | :outside(_, _), _) => 21
  :branch(:bit_set(_, _), _)                 => 21
}

// Returns each value where the switch or the code could change its answer, and those on both sides
// of it, in rising order. Neither changes between two of these, so agreeing on them is agreeing on
// every integer.
pub fn telling_values(switch: Switch, code: Code) -> List<Int> {
  var spans = List<(Int, Int)>()  // Each has a first value and a count.
  for x in [Int.min_value(), Int.max_value()] { spans.push((x, 1)) }
  for case in switch.cases { spans.extend([(case.low, 1), (case.high, 1)]) }
  if switch.options.possible is :ranges(ranges) {
    for range in ranges { spans.extend([(range.low, 1), (range.high, 1)]) }
  }

  for instruction in code.instructions {
    match instruction {
      :branch(:equal(x) | :at_most(x) | :at_least(x), _) => spans.push((x, 1))
      :branch(:within(low, high) | :outside(low, high), _) => spans.extend([(low, 1), (high, 1)])
      :branch(:bit_set(base, _), _) => spans.push((base, 64))
      :jump_table(base, index) => spans.push((base, code.tables[index].size))
      :exit(_) => {}
    }
  }

  var values = Set<Int>()
  for (first, count) in spans {
    for offset in -1..=count {
      if first.checked_add(offset) is some(x) { values.add(x) }
    }
  }

  values.keys().sorted()
}

// Returns a value of each live case and each gap, with its share of the traffic. The values are the
// telling ones that are possible.
pub fn traffic(switch: Switch, values: [Int]) -> List<(Int, F64)> {
  gaps = values
    .chunks_by(x => is_listed(switch, x))
    .map(chunk => chunk[0])
    .filter(x => not is_listed(switch, x))

  var visits = switch.cases.filter_map(case => {
    (try values.first_where(x => has(case, x)), F64(case.frequency))
  })

  for x in gaps {
    visits.push((x, F64(switch.options.default_frequency) / F64(gaps.size)))
  }

  // If nothing ever occurs, each merged case and each gap counts as 1.
  if visits.all(((_, weight)) => weight == 0.0) {
    visits = values.chunks_by(x => destination_of(switch, x)).map(chunk => (chunk[0], 1.0))
  }

  total = visits.sum(((_, weight)) => weight)
  visits.map(((x, weight)) => (x, weight / total))
}
