// Why what's known of the stretches of arms holds of the clusters of runs.

part of clusters

spec fn all_fit(arms: [Run], picked: [(Stretch, Technique)], min_density: Int) -> Bool {
  every (stretch, technique) in picked {
    is_dense(arms, stretch, min_density)
      and (technique is :jump_table or bit_tests.fit_a_word(arms[stretch.start..stretch.end]))
  }
}

spec fn space_taken(arms: [Run], picked: [(Stretch, Technique)]) -> Int {
  picked.sum(each => if each.1 is :jump_table { bidding.bytes_needed(arms, each.0) } else { 0 })
}

spec fn times_picked(picked: [(Stretch, Technique)], index: Int) -> Int {
  picked.sum(each => each.0.times(index))
}

// Whether each arm has the values of the run at its place, and the places rise.
spec fn are_placed(arms: [Run], places: [Size], runs: [Run]) -> Bool {
  arms.size == places.size and every j, place in places {
    place < runs.size
      and runs[place].low == arms[j].low
      and runs[place].high == arms[j].high
      and every i in 0..j { places[i] < place }
  }
}

// Whether a cluster starts and ends where some arms do.
spec fn Cluster.spans(self, runs: [Run], arms: [Run]) -> Bool {
  arms.size > 0
    and @start < @end <= runs.size
    and runs[@start].low == arms[0].low
    and runs[@end - 1].high == arms[arms.size - 1].high
}

spec fn adds_only_masks(before: [Cluster], after: [Cluster], runs: [Run]) -> Bool {
  after.sum(cluster => cluster.table_size(runs)) == before.sum(cluster => cluster.table_size(runs))
    and before.is_prefix_of(after)
    and every i in before.size..after.size {
      after[i].technique is :bit_tests
        and after[i].start < after[i].end <= runs.size
        and width_of(runs[after[i].start..after[i].end]) <= mask_bits
    }
}

proof fn neighbors_are_counted(picked: [(Stretch, Technique)], i: Int, index: Int) {
  require 0 < i < picked.size
  claim times_picked(picked, index) >= picked[i - 1].0.times(index) + picked[i].0.times(index)
}

spec fn without_default(runs: [Run], default: Destination) -> [Run] {
  runs.filter(run => run.destination != default)
}

proof fn arms_keep_order(runs: [Run], default: Destination) {
  require are_rising(runs)
  claim are_rising(without_default(runs, default))
}

// How many values don't go to the default, in the runs that lie from low to high.
spec fn filled_between(runs: [Run], default: Destination, low: Int, high: Int) -> Int {
  runs.sum(run => if low <= run.low and run.high <= high { run.filled(default) } else { 0 })
}

proof fn default_adds_nothing(runs: [Run], default: Destination, low: Int, high: Int) {
  claim filled_between(without_default(runs, default), default, low, high)
    == filled_between(runs, default, low, high)
}

proof fn filled_is_of_slice(runs: [Run], default: Destination, start: Int, end: Int) {
  require are_rising(runs), 0 <= start < end <= runs.size
  claim filled_between(runs, default, runs[start].low, runs[end - 1].high)
    == runs[start..end].sum(run => run.filled(default))

  spec (low, high) = (runs[start].low, runs[end - 1].high)
  prove filled_between(runs[..start], default, low, high) == 0
}

proof fn cluster_is_filled(runs: [Run], default: Destination, stretch: Stretch, cluster: Cluster) {
  spec arms = without_default(runs, default)

  require are_rising(runs), stretch.lies_in(arms)
  require cluster.spans(runs, arms[stretch.start..stretch.end])

  claim runs[cluster.start..cluster.end].sum(run => run.filled(default))
    == value_count(arms[stretch.start..stretch.end])

  arms_keep_order(runs, default)
  filled_is_of_slice(runs, default, cluster.start, cluster.end)
  default_adds_nothing(runs, default, runs[cluster.start].low, runs[cluster.end - 1].high)
  filled_is_of_slice(arms, default, stretch.start, stretch.end)
}
