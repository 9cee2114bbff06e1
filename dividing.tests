import random

fn singles(values: [Int]) -> List<Run> { values.map(x => range(x, x)) }

fn range(low: Int, high: Int) -> Run { Run { low, high, destination: 1, weight: 1.0 } }

fn found_in(arms: [Run], min_density: Percent) -> List<(Int, Int)> {
  find(arms, min_density).map(each => (each.start, each.end))
}

test "a stretch that's exactly at the threshold is dense" {
  expect found_in(singles([0, 1, 2, 9]), 40) == [(0, 4)]
  expect found_in(singles([0, 1, 2, 9]), 41) == []
  expect found_in(singles([0, 1, 2, 10]), 40) == []
}

test "the impossible values inside an arm count as empty" {
  arms = [Run { ..range(0, 9), holes: 8 }] + singles([10, 20, 30])
  expect found_in(arms, 16) == [(0, 4)]
  expect found_in(arms, 17) == []
}

test "a stretch stops short, if that lets the next one start" {
  expect found_in(singles([0, 1, 2, 3, 9, 12, 14, 16]), 50) == [(0, 4), (4, 8)]
}

test "the smallest and largest values are far apart" {
  (low, high) = (Int.min_value(), Int.max_value())
  values = [low, low + 1, low + 2, low + 3, high - 3, high - 2, high - 1, high]
  expect found_in(singles(values), 1) == [(0, 4), (4, 8)]
}

test "a wide range is left out" {
  around = singles([0, 1, 2, 3, 69, 70, 71, 72])
  expect found_in(around[..4] + [range(4, 67)] + around[4..], 40) == [(0, 9)]
  expect found_in(around[..4] + [range(4, 68)] + around[4..], 40) == [(0, 4), (5, 9)]
}

fn is_plainly_dense(arms: [Run], min_density: Percent) -> Bool {
  filled = arms.sum(arm => arm.high - arm.low + 1)
  entries = arms[arms.size - 1].high - arms[0].low + 1
  arms.size >= 4 and filled * 100 >= entries * min_density
}

// Tries every start for every end.
fn fewest_groups(arms: [Run], min_density: Percent) -> Int {
  var fewest: List<Int> = [0]
  for end in 1..=arms.size {
    var groups = fewest[end - 1] + 1
    for start in 0..end {
      if is_plainly_dense(arms[start..end], min_density) { groups = min(groups, fewest[start] + 1) }
    }

    fewest.push(groups)
  }

  fewest[arms.size]
}

test "no division has fewer groups" (seed: Int, min_density: Percent) {
  var rng = random.new(seed), arms = List<Run>(), next = -50
  for _ in 0..rng.below(70) {
    high = next + rng.below(2)
    arms.push(range(next, high))
    next = high + 1 + rng.below((if rng.chance(0.2) { 1500 } else { 200 }) / min_density)
  }

  var groups = arms.size, done = 0
  for (start, end) in found_in(arms, min_density) {
    expect start >= done and is_plainly_dense(arms[start..end], min_density)
    groups -= end - start - 1
    done = end
  }

  expect groups == fewest_groups(arms, min_density)
}
