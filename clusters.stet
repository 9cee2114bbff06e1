// Finds the clusters of cases that something better than comparisons can settle.

import ./bit_tests
import ./cases { Run }
import ./dense { Percent, Stretch }
import ./machine { Destination }
import ./tables

pub type Technique = bit_tests | jump_table

// It starts where one run does, and ends where a later one does.
pub data Cluster { low: Int, high: Int, technique: Technique }

// Returns clusters in rising order. The runs that none of them has are left to comparisons.
pub fn find(
  runs: [Run],
  default: Destination,
  table_space: Size,
  min_density: Percent,
) -> List<Cluster> {
  cases = runs.filter(run => run.destination != default)

  // One mask takes as few tests as a table, and none of its space.
  var picked = List<(Stretch, Technique)>(), candidates = List<Stretch>()
  for stretch in dense.find(cases, Stretch { start: 0, end: cases.size }, min_density) {
    if bit_tests.fit_one_mask(cases[stretch.start..stretch.end]) {
      picked.push((stretch, :bit_tests))
    } else {
      candidates.push(stretch)
    }
  }

  for stretch in tables.choose(cases, candidates, table_space, min_density) {
    picked.push((stretch, :jump_table))
  }

  picked.sort_by_int(((stretch, _)) => stretch.start)

  // The cases that are left between those may still suit bit tests.
  var clusters = List<Cluster>(), done = 0
  for (stretch, technique) in picked {
    add_bit_tests(edit clusters, cases[done..stretch.start])
    clusters.push(cluster_of(cases[stretch.start..stretch.end], technique))
    done = stretch.end
  }

  add_bit_tests(edit clusters, cases[done..])
  clusters
}

fn add_bit_tests(edit clusters: List<Cluster>, cases: [Run]) {
  var start = 0
  while start < cases.size {
    if bit_tests.cluster_size(cases[start..]) is some(size) {
      clusters.push(cluster_of(cases[start..start + size], :bit_tests))
      start += size
    } else {
      start += 1
    }
  }
}

fn cluster_of(cases: [Run], technique: Technique) -> Cluster {
  Cluster { low: cases[0].low, high: cases[cases.size - 1].high, technique }
}
