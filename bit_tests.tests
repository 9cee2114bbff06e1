test "one mask settles two destinations, unless the default comes between their arms" {
  after_default = each(0..4)
  arms = List.filled_by(4, i => Run {
    low: 5 * i,
    high: 5 * i,
    destination: u32(1 + i % 2),
    weight: 1.0,
    follows_default: i == after_default,
  })

  expect fit_one_mask(arms) == (after_default == 0)
}
