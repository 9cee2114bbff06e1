import random { Rng }
import ./tests/helpers { pick }

// Returns some dense, holey and sparse stretches of arms, each with a typical weight of its own.
fn random_arms(edit rng: Rng) -> List<Run> {
  var arms = List<Run>(), next = -40, gap = 0
  for _ in 0..rng.between(1, 7) {
    (widest_gap, widest_range) = (pick(edit rng, [0, 0, 2, 8]), pick(edit rng, [0, 0, 4]))
    (level, spread) = (pick(edit rng, [0, 0, 1, 20, 100]), pick(edit rng, [0, 0, 30]))
    destinations = pick(edit rng, [2, 50, 50])
    for _ in 0..rng.between(1, 12) {
      width = rng.between(0, widest_range)
      arms.push(Run {
        low: next,
        high: next + width,
        destination: u32(1 + arms.size % destinations),
        weight: if rng.chance(0.03) { 1e12 } else { F64(level + rng.between(0, spread)) },
        holes: u64(rng.between(0, max(width - 1, 0))),
        follows_default: gap > 0,
      })

      gap = if rng.chance(0.03) { 1000 } else { rng.between(0, widest_gap) }
      next += width + 1 + gap
    }
  }

  arms
}

fn bytes_of(arms: [Run], stretch: Stretch) -> Int {
  4 * (arms[stretch.end - 1].high - arms[stretch.start].low + 1)
}

// Tries every start for every end.
fn every_part(arms: [Run], cluster: Stretch, space: Int, min_density: Percent) -> List<Stretch> {
  var found = List<Stretch>()
  for start in cluster.start..cluster.end {
    for end in start + 4..=cluster.end {
      bytes = bytes_of(arms, Stretch { start, end })
      filled = arms[start..end].sum(arm => arm.high - arm.low + 1 - Int(arm.holes))
      if bytes <= space and 400 * filled >= min_density * bytes {
        found.push(Stretch { start, end })
      }
    }
  }

  found
}

// A part's traffic without its most common arm, and then with it unless it has more than half.
fn heat_of(arms: [Run], part: Stretch) -> (F64, F64) {
  weights = arms[part.start..part.end].map(arm => arm.weight).sorted_by(weight => -weight)
  (rest, total) = (weights[1..].sum(), weights.sum())
  (rest, if weights[0] > total / 2.0 { rest } else { total })
}

fn overlap(a: Stretch, b: Stretch) -> Bool { a.start < b.end and b.start < a.end }

test "no part that a cluster had room for is hotter than its hottest table" (seed: Int) {
  var rng = random.new(seed)
  for _ in 0..20 {
    arms = random_arms(edit rng)
    space = rng.below(pick(edit rng, [64, 256, 512]))
    min_density = Percent(pick(edit rng, [10, 40, 40, 75, 100]))
    clusters = dividing.find(arms, min_density)
      .filter(cluster => not bit_tests.fit_one_mask(arms[cluster.start..cluster.end]))

    chosen = choose(arms, clusters, space, min_density)
    unspent = space - chosen.sum(stretch => bytes_of(arms, stretch))
    for cluster in clusters {
      own = chosen.filter(stretch => overlap(stretch, cluster))
      room = unspent + own.sum(stretch => bytes_of(arms, stretch))
      masked = every_part(arms, cluster, space, min_density)
        .filter(part => bit_tests.fit_one_mask(arms[part.start..part.end]))
      expect not own.any(stretch => masked.has(stretch))

      // A part needs no table if a mask settles it, or if that would break up a hotter one's mask.
      spared = masked.filter(part => not own.any(stretch => overlap(stretch, part)))
      for part in every_part(arms, cluster, room, min_density) {
        if masked.has(part) { continue }
        heat = heat_of(arms, part)
        expect own.any(stretch => heat_of(arms, stretch) >= heat)
          or spared.any(other => overlap(other, part) and heat_of(arms, other) >= heat)
      }
    }
  }
}

test "the search finds the part that trying them all does, even in a tie" (seed: Int) {
  var rng = random.new(seed)
  for _ in 0..20 {
    arms = random_arms(edit rng)
    start = rng.between(0, arms.size / 4)
    within = Stretch { start, end: arms.size - rng.between(0, arms.size / 4) }
    space = rng.below(pick(edit rng, [64, 256, 512]))
    min_density = Percent(rng.between(1, 100))
    expected = every_part(arms, within, space, min_density)
      .max_by(part => (heat_of(arms, part), part.end - part.start))
    expect parts.hottest(arms, parts.longest(arms, within, space, min_density)) == expected
  }
}
