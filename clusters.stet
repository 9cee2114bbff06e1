// Finds the clusters of arms that something better than comparisons can settle.

import ./bidding
import ./bit_tests
import ./density { Percent, meets_threshold, value_count }
import ./dividing { Stretch, is_dense, times_in }
import ./machine { Destination, mask_bits }
import ./merging { Run, are_rising }

part proofs/clusters

pub type Technique = bit_tests | jump_table

// It starts where one run does, and ends where a later one does.
pub data Cluster { low: Int, high: Int, technique: Technique }

pub spec fn Cluster.table_size(self) -> Int {
  if @technique is :jump_table { 4 * (@high - @low + 1) } else { 0 }
}

// Whether a cluster ends where a run does, and its technique may be used for it.
pub spec fn Cluster.suits(self, runs: [Run], default: Destination, min_density: Int) -> Bool {
  @low <= @high and (any run in runs { run.high == @high }) and match @technique {
    :bit_tests => @high - @low < mask_bits
    :jump_table =>
      meets_threshold(filled_between(runs, default, @low, @high), @high - @low + 1, min_density)
  }
}

// How many values don't go to the default, in the runs that lie from low to high.
pub spec fn filled_between(runs: [Run], default: Destination, low: Int, high: Int) -> Int {
  runs.sum(run => if low <= run.low and run.high <= high { run.filled(default) } else { 0 })
}

// Returns clusters in rising order. The runs that none of them has are left to comparisons.
pub fn find(
  runs: [Run],
  default: Destination,
  table_space: Size,
  min_density: Percent,
) -> List<Cluster> {
  proved require are_rising(runs)
  claim never panics
  claim every cluster in result { cluster.suits(runs, default, min_density) }
  claim result.sum(cluster => cluster.table_size()) <= table_space

  arms = runs.filter(run => run.destination != default)
  proof arms_keep_order(runs, default)
  picked = pick(arms, table_space, min_density)

  // The arms that are left between those may still suit bit tests.
  var clusters = List<Cluster>(), done = 0
  for at, (stretch, technique) in picked {
    invariant done == if at == 0 { 0 } else { picked[at - 1].0.end }
    invariant every cluster in clusters { cluster.suits(arms, default, min_density) }
    invariant clusters.sum(cluster => cluster.table_size()) == space_taken(arms, picked[..at])

    add_bit_tests(edit clusters, arms, done, stretch.start)
    proof if technique is :jump_table {
      filled_is_of_slice(arms, default, stretch.start, stretch.end)
      arms_are_filled(arms[stretch.start..stretch.end], default)
    }

    clusters.push(cluster_of(arms[stretch.start..stretch.end], technique))
    done = stretch.end
  }

  add_bit_tests(edit clusters, arms, done, arms.size)
  prove every cluster in clusters { cluster.suits(runs, default, min_density) } by {
    default_adds_nothing(runs, default, cluster.low, cluster.high)
  }

  clusters
}

// Returns the dense stretches that get a table or a single mask, in rising order.
fn pick(arms: [Run], table_space: Size, min_density: Percent) -> List<(Stretch, Technique)> {
  proved require are_rising(arms)
  claim never panics
  claim all_fit(arms, result, min_density)
  claim space_taken(arms, result) <= table_space
  claim every i in 1..result.size { result[i - 1].0.end <= result[i].0.start }

  // One mask takes as few tests as a table, and none of its space.
  var picked = List<(Stretch, Technique)>(), candidates = List<Stretch>()
  found = dividing.find(arms, min_density)
  for at, stretch in found {
    invariant all_fit(arms, picked, min_density) and space_taken(arms, picked) == 0
    invariant bidding.all_dense(arms, candidates, min_density)
    invariant every index: Int {
      times_picked(picked, index) + times_in(candidates, index) == times_in(found[..at], index)
    }

    if bit_tests.fit_one_mask(arms[stretch.start..stretch.end]) {
      picked.push((stretch, :bit_tests))
    } else {
      candidates.push(stretch)
    }
  }

  spec masked = picked
  chosen = bidding.choose(arms, candidates, table_space, min_density)
  for at, stretch in chosen {
    invariant all_fit(arms, picked, min_density)
    invariant space_taken(arms, picked)
      == chosen[..at].sum(each => bidding.bytes_needed(arms, each))
    invariant every index: Int {
      times_picked(picked, index) == times_picked(masked, index) + times_in(chosen[..at], index)
    }

    picked.push((stretch, :jump_table))
  }

  prove every index: Int { times_picked(picked, index) <= 1 }
  picked.sort_by_int(((stretch, _)) => stretch.start)
  prove all_fit(arms, picked, min_density)
  prove every index: Int { times_picked(picked, index) <= 1 }
  prove every i in 1..picked.size { picked[i - 1].0.end <= picked[i].0.start } by {
    neighbors_are_counted(picked, i, picked[i].0.start)
  }

  picked
}

// Adds clusters of bit tests for the arms from index first up to index end.
fn add_bit_tests(edit clusters: List<Cluster>, arms: [Run], first: Size, end: Size) {
  proved require are_rising(arms), first <= end <= arms.size
  claim adds_only_masks(old clusters, clusters, arms)

  var start = first
  while start < end {
    decreases end - start

    if bit_tests.cluster_size(arms[start..end]) is some(size) {
      clusters.push(cluster_of(arms[start..start + size], :bit_tests))
      start += size
    } else {
      start += 1
    }
  }
}

fn cluster_of(arms: [Run], technique: Technique) -> Cluster {
  Cluster { low: arms[0].low, high: arms[arms.size - 1].high, technique }
}
