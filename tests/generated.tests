// Holds many switches of many shapes against the plain version.

import random { Rng }
import switches { Case, Options }
import ./model { Switch, checked, disagree }

// Returns stretches of dense, holey and scattered cases, in no order. They may reach either end of
// the integers, and some are repeated or go to the default.
fn random_switch(edit rng: Rng) -> Switch {
  var cases = List<Case>()
  var next = i128(pick(edit rng, [Int.min_value(), Int.min_value() + 1, -100, 0, 1 << 40]))
  profile = rng.below(5)
  for _ in 0..rng.between(1, 5) {
    widest_gap = pick(edit rng, [0, 1, 3, 8, 30, 1 << 55])
    widest_range = pick(edit rng, [0, 0, 2, 100])
    destinations = pick(edit rng, [2, 3, 4, 50])
    for _ in 0..rng.below(25) {
      high = next + rng.between(0, widest_range)
      destination = u32(rng.below(destinations))
      cases.push(Case.range(Int(next), Int(high), destination, frequency(edit rng, profile)))
      next = high + 1 + rng.between(0, widest_gap)
    }

    next += pick(edit rng, [0, 5, 70, 1000])
  }

  if rng.chance(0.5) {
    cases = cases.map(case => Case { ..case, low: ~case.high, high: ~case.low })
  }

  cases.append(rng.sample(cases, min(cases.size, 2)))
  rng.shuffle(edit cases)

  options = Options {
    table_space: rng.below(pick(edit rng, [1, 100, 400, 1 << 56])),
    min_density: pick(edit rng, [1, 10, 40, 40, 75, 100]),
    default_frequency: frequency(edit rng, profile),
  }

  Switch { cases, default: u32(rng.below(2)), options }
}

fn frequency(edit rng: Rng, profile: Int) -> u64 {
  match profile {
    0 => 1
    1 => u64(rng.below(100))
    2 => u64.max_value() >> rng.below(64)
    3 => 0
    else => if rng.chance(0.1) { 1000 } else { 0 }
  }
}

fn pick(edit rng: Rng, choices: [Int]) -> Int { choices[rng.below(choices.size)] }

test "every rule holds for switches of mixed shapes" (seed: Int) {
  var rng = random.new(seed)
  for _ in 0..5 { _ = checked(random_switch(edit rng)) }
}

// Random frequencies seldom give a cluster so many shortcuts that it joins its neighbors.
test "every rule holds for a small cluster with every mix of cold, warm and hot cases" {
  levels = [u64(0), 10, 100, 1000]
  destinations = each([u32(1), 2, 3, 4], [u32(1), 1, 1, 1], [u32(1), 2, 1, 2])
  step = each(1, 2)
  options = Options { table_space: 64, default_frequency: each(u64(0), 3) }
  for mix in 0..256 {
    var cases = List.filled_by(4, i => {
      Case.value(step * i, destinations[i], levels[(mix >> (2 * i)) & 3])
    })

    cases.extend([Case.range(-500, -1, 1), Case.value(1000, 5), Case.value(2000, 6)])
    _ = checked(Switch { cases, options })
  }
}

test "a switch is refused just when it's wrong, and for a true reason" (switch: Switch) {
  expect_right_verdict(switch)
}

test "so is every list of three ranges among the extreme values" {
  edges = [Int.min_value(), Int.min_value() + 1, 0, Int.max_value() - 1, Int.max_value()]
  var ranges = List<(Int, Int)>()
  for index, low in edges {
    for high in edges[index..] { ranges.push((low, high)) }
  }

  destinations = each([u32(1), 1, 1], [u32(1), 1, 2], [u32(1), 0, 1], [u32(2), 1, 0])
  for a in ranges {
    for b in ranges {
      for c in ranges {
        cases = List.filled_by(3, i => Case.range([a, b, c][i].0, [a, b, c][i].1, destinations[i]))
        expect_right_verdict(Switch { cases, options: Options { table_space: 64 } })
      }
    }
  }
}

fn expect_right_verdict(switch: Switch) {
  cases = switch.cases
  _ = switches.compile(cases, switch.default, switch.options) catch refusal {
    match refusal {
      :backward_range(index) => expect cases[index].low > cases[index].high
      :overlap(overlap) => {
        (a, b) = (cases[overlap.first], cases[overlap.second])
        expect a.destination != b.destination
        expect a.low <= overlap.value <= a.high and b.low <= overlap.value <= b.high
      }
    }

    return
  }

  expect cases.all(a => a.low <= a.high and not cases.any(b => disagree(a, b)))
  _ = checked(switch)
}
