// Holds many switches of many shapes against the plain version.

import random { Rng }
import switches { Case, Compiled, Options, Possible, Range }
import ./helpers { pick }
import ./model { Switch }
import ./rules { checked, expect_right_verdict }

// Returns stretches of dense, holey and scattered cases, in no order. They may reach either end of
// the integers, and some are repeated or go to the default.
fn random_switch(edit rng: Rng) -> Switch {
  var cases = List<Case>()
  var next = i128(pick(edit rng, [Int.min_value(), Int.min_value() + 1, -100, 0, 1 << 40]))
  profile = rng.below(5)
  for _ in 0..rng.between(1, 5) {
    widest_gap = pick(edit rng, [0, 1, 3, 8, 30, 1 << 55])
    widest_range = pick(edit rng, [0, 0, 2, 100])
    destinations = pick(edit rng, [2, 3, 4, 50])
    for _ in 0..rng.below(25) {
      high = next + rng.between(0, widest_range)
      destination = u32(rng.below(destinations))
      cases.push(Case.range(Int(next), Int(high), destination, frequency(edit rng, profile)))
      next = high + 1 + rng.between(0, widest_gap)
    }

    next += pick(edit rng, [0, 5, 70, 1000])
  }

  if rng.chance(0.5) {
    cases = cases.map(case => Case { ..case, low: ~case.high, high: ~case.low })
  }

  cases.append(rng.sample(cases, min(cases.size, 2)))
  rng.shuffle(edit cases)

  options = Options {
    table_space: rng.below(pick(edit rng, [1, 100, 400, 1 << 56])),
    min_density: pick(edit rng, [1, 10, 40, 40, 75, 100]),
    default_frequency: frequency(edit rng, profile),
  }

  Switch { cases, default: u32(rng.below(2)), options }
}

// Returns some ranges that overlap, swallow, miss and split the cases.
fn random_ranges(edit rng: Rng, cases: [Case]) -> List<Range> {
  ends = cases.flat_map(case => [case.low, case.high]) + [Int.min_value(), 0, Int.max_value()]
  reach = pick(edit rng, [0, 1, 4, 40])
  List.filled_by(pick(edit rng, [1, 3, ends.size, 2 * ends.size]), _ => {
    a = pick(edit rng, ends).saturating_add(rng.between(-reach, reach))
    b = if rng.chance(1.0 / F64(ends.size)) {
      pick(edit rng, ends)
    } else {
      a.saturating_add(rng.between(0, reach))
    }

    Range(min(a, b), max(a, b))
  })
}

fn frequency(edit rng: Rng, profile: Int) -> u64 {
  match profile {
    0 => 1
    1 => u64(rng.below(100))
    2 => u64.max_value() >> rng.below(64)
    3 => 0
    else => if rng.chance(0.1) { 1000 } else { 0 }
  }
}

test "every rule holds for switches of mixed shapes" (seed: Int) {
  var rng = random.new(seed)
  for _ in 0..5 { _ = checked(random_switch(edit rng)) }
}

test "they hold if only some ranges are possible" (seed: Int) {
  var rng = random.new(seed)
  for _ in 0..5 {
    var switch = random_switch(edit rng)
    switch.options.possible = :ranges(random_ranges(edit rng, switch.cases))
    _ = checked(switch)
  }
}

test "they hold if only the listed values are" (seed: Int) {
  var rng = random.new(seed)
  for _ in 0..5 {
    var switch = random_switch(edit rng)
    switch.options.possible = :listed
    expect_right_verdict(switch)
  }
}

// Returns some close cases, with possible values that end near them. Its table is often padded, or
// misses that by one rule.
fn small_enum(edit rng: Rng) -> Switch {
  var cases = List<Case>(), ranges = List<Range>()
  lowest = pick(edit rng, [Int.min_value(), -20, 0])
  reaches = [0, 1, 3, 32, 33, 64]
  var next = lowest + pick(edit rng, reaches)
  (profile, destinations) = (rng.below(5), pick(edit rng, [2, 3, 50, 50]))
  (widest_range, widest_gap) = (pick(edit rng, [0, 0, 3, 70]), pick(edit rng, [0, 0, 2]))
  for _ in 0..rng.between(3, 12) {
    high = next + rng.between(0, widest_range)
    cases.push(Case.range(next, high, u32(rng.below(destinations)), frequency(edit rng, profile)))
    if rng.chance(0.9) { ranges.push(Range(next, high)) }
    next = high + 1 + rng.between(0, widest_gap)
  }

  highest = next - 1 + pick(edit rng, reaches)
  ranges.extend([Range(lowest, lowest), Range(highest, highest)])
  if rng.chance(0.5) { ranges.push(Range(lowest, highest)) }
  if rng.chance(0.5) {
    cases = cases.map(case => Case { ..case, low: ~case.high, high: ~case.low })
    ranges = ranges.map(range => Range(~range.high, ~range.low))
  }

  options = Options {
    table_space: 4 * (highest - lowest + 1) + pick(edit rng, [-1, 0, 4096]),
    min_density: pick(edit rng, [1, 1, 10, 40, 75]),
    default_frequency: frequency(edit rng, profile),
    possible: :ranges(ranges),
  }

  Switch { cases, default: u32(rng.below(2)), options }
}

test "they hold if the possible values end near the cases" (seed: Int) {
  var rng = random.new(seed)
  for _ in 0..20 { _ = checked(small_enum(edit rng)) }
}

// Returns a few clusters whose outer cases are often hot, wide or distant. A cluster's neighbor may
// be a gap, a case or the end of the integers.
fn hot_ends(edit rng: Rng) -> Switch {
  var cases = List<Case>(), next = pick(edit rng, [Int.min_value(), 0])
  for _ in 0..rng.between(1, 3) {
    (count, destinations) = (rng.between(4, 12), pick(edit rng, [4, 50]))
    for index in 0..count {
      is_outer = index < 2 or index >= count - 3
      high = next + if is_outer { pick(edit rng, [0, 0, 9]) } else { 0 }
      weight = if is_outer and rng.chance(0.5) { 1 << rng.below(20) } else { rng.below(10) }
      cases.push(Case.range(next, high, u32(rng.below(destinations)), u64(weight)))
      next = high + 1 + if is_outer { pick(edit rng, [0, 0, 1, 9]) } else { 0 }
    }

    if rng.chance(0.5) {
      cases.push(Case.range(next, next + 999, 99, frequency(edit rng, 1)))
    }

    next += 1000
  }

  if rng.chance(0.5) {
    cases = cases.map(case => Case { ..case, low: ~case.high, high: ~case.low })
  }

  options = Options {
    table_space: pick(edit rng, [64, 4096, 4096]),
    min_density: pick(edit rng, [10, 40, 40, 75]),
    default_frequency: u64(pick(edit rng, [0, 1, 1000])),
    possible: match rng.below(4) {
      0 => :listed
      1 => :ranges(random_ranges(edit rng, cases))
      else => :every_integer
    },
  }

  Switch { cases, options }
}

test "they hold if the cases at a cluster's ends are tested ahead of it" (seed: Int) {
  var rng = random.new(seed)
  for _ in 0..20 { _ = checked(hot_ends(edit rng)) }
}

// Returns the same values as other ranges, some of which touch or overlap.
fn rewritten(edit rng: Rng, ranges: [Range]) -> Possible {
  var parts = List<Range>()
  for Range { low, high } in ranges {
    cut = pick(edit rng, [low, Int((i128(low) + high) / 2), high])
    parts.push(Range(low, cut))
    parts.push(Range(if cut < high { cut + rng.below(2) } else { cut }, high))
  }

  rng.shuffle(edit parts)
  :ranges(parts)
}

fn compile_for(switch: Switch, possible: Possible) -> Compiled {
  switches.compile(switch.cases, switch.default, Options { ..switch.options, possible })
}

test "the result doesn't depend on how the possible values are written" (seed: Int) {
  var rng = random.new(seed)
  switch = random_switch(edit rng)
  all = rewritten(edit rng, [Range(Int.min_value(), Int.max_value())])
  expect compile_for(switch, all) == compile_for(switch, :every_integer)

  ranges = random_ranges(edit rng, switch.cases)
  expect compile_for(switch, rewritten(edit rng, ranges)) == compile_for(switch, :ranges(ranges))

  if switch.cases.is_empty() { return }
  listed = rewritten(edit rng, switch.cases.map(case => Range(case.low, case.high)))
  expect compile_for(switch, listed) == compile_for(switch, :listed)
}

test "dead cases make no difference to the code" (seed: Int) {
  var rng = random.new(seed)
  switch = random_switch(edit rng)
  possible = Possible.ranges(random_ranges(edit rng, switch.cases))
  compiled = compile_for(switch, possible)

  var live = copy switch
  for index in reverse compiled.dead_cases { _ = live.cases.remove(index) }
  expect compile_for(live, possible) == Compiled { ..compiled, dead_cases: [] }
}

// Random frequencies seldom give a cluster so many shortcuts that it joins its neighbors.
test "every rule holds for a small cluster with every mix of cold, warm and hot cases" {
  levels = [u64(0), 10, 100, 1000]
  destinations = each([u32(1), 2, 3, 4], [u32(1), 1, 1, 1], [u32(1), 2, 1, 2])
  step = each(1, 2)
  possible = each(Possible.every_integer, :listed, :ranges([Range(0, 6)]), :ranges([Range(0, 9)]))
  options = Options { table_space: 64, default_frequency: each(u64(0), 3), possible }
  for mix in 0..256 {
    var cases = List.filled_by(4, i => {
      Case.value(step * i, destinations[i], levels[(mix >> (2 * i)) & 3])
    })

    cases.extend([Case.range(-500, -1, 1), Case.value(1000, 5), Case.value(2000, 6)])
    _ = checked(Switch { cases, options })
  }
}

test "a switch is refused just when it's wrong, and for a true reason" (switch: Switch) {
  expect_right_verdict(switch)
}

test "so is every list of three ranges among the extreme values" {
  edges = [Int.min_value(), Int.min_value() + 1, 0, Int.max_value() - 1, Int.max_value()]
  var ranges = List<(Int, Int)>()
  for index, low in edges {
    for high in edges[index..] { ranges.push((low, high)) }
  }

  destinations = each([u32(1), 1, 1], [u32(1), 1, 2], [u32(1), 0, 1], [u32(2), 1, 0])
  for a in ranges {
    for b in ranges {
      for c in ranges {
        cases = List.filled_by(3, i => Case.range([a, b, c][i].0, [a, b, c][i].1, destinations[i]))
        expect_right_verdict(Switch { cases, options: Options { table_space: 64 } })
      }
    }
  }
}
