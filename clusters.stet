// Finds the clusters of arms that something better than comparisons can settle.

import ./bidding
import ./bit_tests
import ./density { Percent, are_dense, value_count, width_of }
import ./dividing { Stretch, is_dense, times_in }
import ./drafts { Goal }
import ./machine { Destination, mask_bits }
import ./merging { Run, are_rising }

part proofs/clusters

pub type Technique = bit_tests | jump_table

// The runs from index start up to, but not including, index end. It starts and ends with an arm,
// and unlike a Stretch, it has the default's runs between those too.
pub data Cluster { technique: Technique, start: Size, end: Size }

pub spec fn Cluster.table_size(self, runs: [Run]) -> Int {
  if @technique is :jump_table and @start < @end <= runs.size {
    4 * width_of(runs[@start..@end])
  } else {
    0
  }
}

// Whether a cluster has some runs, and its technique may be used for them.
pub spec fn Cluster.suits(self, goal: Goal) -> Bool {
  if not (@start < @end <= goal.runs.size) { return false }

  held = goal.runs[@start..@end]
  match @technique {
    :bit_tests => width_of(held) <= mask_bits
    :jump_table =>
      width_of(held) <= Size.largest() and are_dense(held, goal.default, goal.min_density)
  }
}

// Returns clusters in rising order. The runs that none of them has are left to comparisons.
pub fn find(goal: Goal, table_space: Size) -> List<Cluster> {
  proved require are_rising(goal.runs)
  claim never panics
  claim every cluster in result { cluster.suits(goal) }
  claim result.sum(cluster => cluster.table_size(goal.runs)) <= table_space

  Goal { runs, default, min_density, .. } = goal
  (arms, places) = arms_of(runs, default)
  proof arms_keep_order(runs, default)
  picked = pick(arms, table_space, min_density)

  // The arms that are left between those may still suit bit tests.
  var clusters = List<Cluster>(), done = 0
  for at, (stretch, technique) in picked {
    invariant done == if at == 0 { 0 } else { picked[at - 1].0.end }
    invariant clusters.sum(cluster => cluster.table_size(runs)) == space_taken(arms, picked[..at])

    // A cluster has the same values as its stretch, so it's as dense and as narrow.
    invariant every cluster in clusters { cluster.suits(goal) }

    add_bit_tests(edit clusters, arms, places, done, stretch.start, proof_only(runs))
    cluster = cluster_of(places, stretch, technique)
    proof cluster_is_filled(runs, default, stretch, cluster)
    prove cluster.table_size(runs) <= table_space by {
      prove space_taken(arms, picked[..at + 1]) <= space_taken(arms, picked)
    }

    clusters.push(cluster)
    done = stretch.end
  }

  add_bit_tests(edit clusters, arms, places, done, arms.size, proof_only(runs))
  clusters
}

// Returns the arms, and the index that each has among the runs.
fn arms_of(runs: [Run], default: Destination) -> (List<Run>, List<Size>) {
  claim identical(result.0, without_default(runs, default))
  claim are_placed(result.0, result.1, runs)

  var arms = List<Run>(), places = List<Size>()
  arms.reserve(runs.size)
  places.reserve(runs.size)
  for index, run in runs {
    invariant are_placed(arms, places, runs[..index])

    if run.destination != default {
      arms.push(run)
      places.push(index)
    }
  }

  (arms, places)
}

// Returns the dense stretches that get a table or a single mask, in rising order.
fn pick(arms: [Run], table_space: Size, min_density: Percent) -> List<(Stretch, Technique)> {
  proved require are_rising(arms)
  claim never panics
  claim all_fit(arms, result, min_density)
  claim space_taken(arms, result) <= table_space
  claim every i in 1..result.size { result[i - 1].0.end <= result[i].0.start }

  // One mask takes as few tests as a table, and none of its space.
  var picked = List<(Stretch, Technique)>(), candidates = List<Stretch>()
  found = dividing.find(arms, min_density)
  for at, stretch in found {
    invariant all_fit(arms, picked, min_density) and space_taken(arms, picked) == 0
    invariant every index: Int {
      times_picked(picked, index) + times_in(candidates, index) == times_in(found[..at], index)
    }

    if bit_tests.fit_one_mask(arms[stretch.start..stretch.end]) {
      picked.push((stretch, :bit_tests))
    } else {
      candidates.push(stretch)
    }
  }

  spec masked = picked
  chosen = bidding.choose(arms, candidates, table_space, min_density)
  for at, stretch in chosen {
    invariant every index: Int {
      times_picked(picked, index) == times_picked(masked, index) + times_in(chosen[..at], index)
    }

    picked.push((stretch, :jump_table))
  }

  prove every index: Int { times_picked(picked, index) <= 1 }
  picked.sort_by_int(((stretch, _)) => stretch.start)
  prove all_fit(arms, picked, min_density)
  prove every i in 1..picked.size { picked[i - 1].0.end <= picked[i].0.start } by {
    neighbors_are_counted(picked, i, picked[i].0.start)
  }

  picked
}

// Adds clusters of bit tests for the arms from index first up to index end.
fn add_bit_tests(
  edit clusters: List<Cluster>,
  arms: [Run],
  places: [Size],
  first: Size,
  end: Size,
  runs: ProofOnly<List<Run>>,
) {
  proved require are_placed(arms, places, runs), first <= end <= arms.size
  claim adds_only_masks(old clusters, clusters, runs)

  var start = first
  while start < end {
    decreases end - start

    if bit_tests.cluster_size(arms[start..end]) is some(size) {
      clusters.push(cluster_of(places, Stretch { start, end: start + size }, :bit_tests))
      start += size
    } else {
      start += 1
    }
  }
}

fn cluster_of(places: [Size], stretch: Stretch, technique: Technique) -> Cluster {
  Cluster { technique, start: places[stretch.start], end: places[stretch.end - 1] + 1 }
}
