// Finds the clusters of cases that something better than comparisons can settle.

import ./bit_tests
import ./cases { Run }
import ./machine { Destination }

pub type Technique = bit_tests

// It starts where one run does, and ends where a later one does.
pub data Cluster { low: Int, high: Int, technique: Technique }

// Returns clusters in rising order. The runs that none of them has are left to comparisons.
pub fn find(runs: [Run], default: Destination) -> List<Cluster> {
  cases = runs.filter(run => run.destination != default)
  var clusters = List<Cluster>()
  add_bit_tests(edit clusters, cases)
  clusters
}

fn add_bit_tests(edit clusters: List<Cluster>, cases: [Run]) {
  var start = 0
  while start < cases.size {
    if bit_tests.cluster_size(cases[start..]) is some(size) {
      clusters.push(cluster_of(cases[start..start + size], :bit_tests))
      start += size
    } else {
      start += 1
    }
  }
}

fn cluster_of(cases: [Run], technique: Technique) -> Cluster {
  Cluster { low: cases[0].low, high: cases[cases.size - 1].high, technique }
}
