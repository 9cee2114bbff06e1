import random { Rng }

// Returns a few close values in rising order. Their tables and their plain code often tie.
fn close_cases(edit rng: Rng) -> List<Case> {
  var switch = List<Case>(), value = 0
  for _ in 0..rng.between(4, 7) {
    switch.push(Case.value(value, u32(rng.between(1, 4)), u64(rng.between(1, 10))))
    value += rng.between(1, 3)
  }

  // Beside this case, the others make real differences of about 1e-12 in the average.
  if rng.chance(0.2) { switch.push(Case.value(1000, 9, 1_000_000_000_000)) }
  switch
}

// The tests that all the traffic runs, times the number of gaps, so that nothing is rounded.
fn exact_tests(code: Code, switch: [Case], default_frequency: u64) -> Int {
  gaps = [-1] + switch.map(case => case.low + 1).filter(x => not switch.any(case => case.low == x))
  gaps.size * switch.sum(case => Int(case.frequency) * code.run(case.low).tests)
    + Int(default_frequency) * gaps.sum(x => code.run(x).tests)
}

// The code with tables, whether or not the plain code beats it.
fn unpadded(switch: [Case], options: Options) -> Compiled {
  Analysis { runs, values, dead_cases, lowest_unlisted } =
    merging.analyze(switch, 0, options.default_frequency, options.possible)
  goal = Goal { runs, values, default: 0, min_density: options.min_density }
  Draft { code, size, expected_tests } =
    tree.write_draft(goal, clusters.find(goal, options.table_space))
  Compiled { code, size, expected_tests, dead_cases, lowest_unlisted }
}

test "the code with tables is kept unless the plain code beats it in exact arithmetic" (seed: Int) {
  var rng = random.new(seed)
  for _ in 0..100 {
    switch = close_cases(edit rng)
    options = Options { table_space: rng.between(1, 64), default_frequency: u64(rng.below(6)) }
    tabled = unpadded(switch, options)
    plain = compile(switch, 0, Options { ..options, table_space: 0 })

    extra_bytes = tabled.size - plain.size
    extra_tests = exact_tests(tabled.code, switch, options.default_frequency)
      - exact_tests(plain.code, switch, options.default_frequency)
    is_beaten = min(extra_bytes, extra_tests) >= 0 and max(extra_bytes, extra_tests) > 0
    expect compile(switch, 0, options) == if is_beaten { plain } else { tabled }
  }
}
