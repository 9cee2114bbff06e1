test "the impossible values between runs have entries too" {
  runs = [(-2, -1), (0, 0), (3, 4)].map(((low, high)) => {
    Run { low, high, destination: u32(high + 2), weight: 1.0 }
  })

  expect entries(runs) == [1, 1, 2, 6, 6, 6, 6]
}
