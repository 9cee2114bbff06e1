// A shortcut tests for a cluster's hottest run ahead of the cluster.

part of tree

// Tests for a cluster's hottest run ahead of the cluster, and returns true, if that pays.
fn Writer.write_shortcut(edit self, edit piece: Piece, node: Node) -> Bool {
  proved require @is_valid(), is_sound(@goal, piece)
  claim result or (identical(self, old self) and identical(piece, old piece))
  claim if result { @has_shortcut(old self, old piece, piece) }

  :cluster(cluster) = piece.action else return false
  Cluster { start, end, .. } = cluster
  if piece.weight < heavy_share * node.floored { return false }

  offset = @weights[start..end].find_max_by(weight => weight) else panic("a cluster has runs")
  index = start + offset
  if not shortcut_pays(@weights[index], piece.weight, node.floored) { return false }

  condition = inside_run(@goal.runs, index)
  @code.instructions.push(:branch(condition, :exit(@goal.runs[index].destination)))
  @weighted_tests += node.weight

  // The run stays in its cluster, where its values no longer arrive.
  @weights[index] = 0.0
  @shortcuts.add(index)
  piece.weight = @weights[start..end].sum()
  if @only_destination(cluster) is some(destination) { piece.action = :exit(destination) }
  true
}

// A shortcut saves the hot run at least one test. But the rest of its cluster still has to be told
// apart from the node's other pieces. That costs all that remains one test at most, and about the
// entropy if little of the cluster is left.
fn shortcut_pays(hot: F64, cluster: F64, node: F64) -> Bool {
  remaining = node - hot
  share = min((cluster - hot) / remaining, 0.5)
  entropy = if share > 0.0 {
    -share * share.log2() - (1.0 - share) * (1.0 - share).log2()
  } else {
    0.0
  }

  hot >= heavy_share * node and hot > remaining * entropy
}

// A condition that holds for one run and for none of the others. It leaves out a bound that would
// only keep out impossible values.
fn inside_run(runs: [Run], index: Size) -> Condition {
  proved require index < runs.size, are_rising(runs)
  claim result is not :bit_set(_, _)
  claim every i, run in runs {
    every x: Int {
      if run.has(x) { result.answer(x) == (i == index) }
    }
  }

  Run { low, high, .. } = runs[index]
  if low == high { return :equal(low) }
  if index == 0 and low > Int.min_value() { return :at_most(high) }
  if index == runs.size - 1 and high < Int.max_value() { return :at_least(low) }

  :within(low, high)
}

// Returns a cluster's one destination, if shortcuts have left it with no other.
fn Writer.only_destination(self, cluster: Cluster) -> Destination? {
  proved require cluster.start <= cluster.end <= @goal.runs.size
  claim if result is some(only) { @all_go_to(cluster.start, cluster.end, only) }

  var found: Destination? = none
  for index in cluster.start..cluster.end {
    invariant every i in cluster.start..index {
      @shortcuts.has(i) or found == @goal.runs[i].destination
    }

    if @shortcuts.has(index) { continue }
    if found is some(other) and other != @goal.runs[index].destination { return none }
    found = @goal.runs[index].destination
  }

  found
}
