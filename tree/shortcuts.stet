// A shortcut tests for a cluster's hottest run ahead of the cluster.

part of tree

// Writes shortcuts for as long as they pay, and returns false if none does. The node is kept up to
// date with the pieces that are left.
inline fn Writer.write_shortcuts(edit self, edit pieces: [Piece], edit node: Node) -> Bool {
  proved require @can_write(pieces), node.heaviest < node.size == pieces.size
  claim @goes_on_with(pieces, node, old self, old pieces)

  var has_written = false
  for _ in 0..@goal.runs.size {  // No run gets a second shortcut.
    // The shortcuts so far are right, if the node goes on to serve the pieces that are left.
    invariant @goes_on_with(pieces, node, old self, old pieces)

    spec (before, had, heaviest) = (self, pieces[..node.size], node.heaviest)
    if node.size == 1 or not @write_shortcut(edit pieces[node.heaviest], node) { break }
    spec changed = pieces[..node.size]
    size = join_matching(edit pieces[..node.size], proof_only(@goal))
    proof shortcut_is_branch(before, self, had, changed, heaviest, pieces[..size])
    proof branch_leaves_rest(before, self, had, pieces[..size])
    node = @weigh(pieces[..size])
    has_written = true
  }

  has_written
}

// Tests for a cluster's hottest run ahead of the cluster, and returns true, if that pays.
fn Writer.write_shortcut(edit self, edit piece: Piece, node: Node) -> Bool {
  proved require @is_valid(), is_sound(@goal, piece)
  claim result or (identical(self, old self) and identical(piece, old piece))
  claim if result { @has_added_shortcut(old self, old piece, piece) }

  :cluster(cluster) = piece.action else return false
  if piece.weight < heavy_share * node.floored { return false }

  index = @hottest_run(cluster)
  if not shortcut_pays(@weight_left(index), piece.weight, node.floored) { return false }

  destination = @goal.runs[index].destination
  @code.instructions.push(:branch(inside_run(@goal.runs, index), :exit(destination)))
  @weighted_tests += node.weight

  // The run stays in its cluster, where its values no longer arrive.
  @has_shortcut[index] = true
  piece = @piece_left_of(cluster)
  true
}

// Returns the index of the run that has the most weight left, or the first of them in a tie.
fn Writer.hottest_run(self, cluster: Cluster) -> Size {
  proved require @is_valid(), cluster.suits(@goal)
  claim cluster.start <= result < cluster.end

  var hottest = cluster.start, most = 0.0
  for index in cluster.start..cluster.end {
    if @weight_left(index) > most { (hottest, most) = (index, @weight_left(index)) }
  }

  hottest
}

// Returns a piece for a cluster, or for its one destination if shortcuts leave it nothing to
// decide.
fn Writer.piece_left_of(self, cluster: Cluster) -> Piece {
  proved require @is_valid(), cluster.suits(@goal)
  claim result.low == @goal.runs[cluster.start].low
  claim result.high == @goal.runs[cluster.end - 1].high
  claim match result.action {
    :cluster(kept) => kept == cluster
    :exit(only) => @all_go_to(cluster.start, cluster.end, only)
  }

  runs = @goal.runs[cluster.start..cluster.end]
  weight = @cluster_weight(cluster)
  action = @only_destination(cluster).map(only => Action.exit(only)) else Action.cluster(cluster)
  Piece { low: runs[0].low, high: runs[runs.size - 1].high, weight, action }
}

// The weight that still arrives at a run's cluster.
fn Writer.weight_left(self, index: Int) -> F64 {
  if @has_shortcut[index] { 0.0 } else { @goal.runs[index].weight }
}

fn Writer.cluster_weight(self, cluster: Cluster) -> F64 {
  var total = 0.0
  for index in cluster.start..cluster.end { total += @weight_left(index) }
  total
}

// A shortcut saves the hot run at least one test. But the rest of its cluster still has to be told
// apart from the node's other pieces. That costs all that remains one test at most, and about the
// entropy if little of the cluster is left.
fn shortcut_pays(hot: F64, cluster: F64, node: F64) -> Bool {
  remaining = node - hot
  share = min((cluster - hot) / remaining, 0.5)
  entropy = if share > 0.0 {
    -share * share.log2() - (1.0 - share) * (1.0 - share).log2()
  } else {
    0.0
  }

  hot >= heavy_share * node and hot > remaining * entropy
}

// A condition that holds for one run and for none of the others.
fn inside_run(runs: [Run], index: Size) -> Condition {
  proved require index < runs.size, are_rising(runs)
  claim result is not :bit_set(_, _)
  claim every i, run in runs {
    every x: Int {
      if run.has(x) { result.answer(x) == (i == index) }
    }
  }

  // Unlike `inside`, this only drops a bound that would keep out impossible values alone. A run at
  // either end of the integers has nothing beyond it, and keeps its bound, for 8 bytes and no test.
  // The code would be right without it. But such switches got it before values could be impossible,
  // and their callers were promised the same code.
  Run { low, high, .. } = runs[index]
  needs_low = index > 0 or low == Int.min_value()
  needs_high = index < runs.size - 1 or high == Int.max_value()
  range_check(low, high, needs_low, needs_high)
}

// Returns a cluster's one destination, if shortcuts have left it with no other.
fn Writer.only_destination(self, cluster: Cluster) -> Destination? {
  proved require @is_valid(), cluster.suits(@goal)
  claim if result is some(only) { @all_go_to(cluster.start, cluster.end, only) }

  var found: Destination? = none
  for index in cluster.start..cluster.end {
    invariant every i in cluster.start..index {
      @has_shortcut[i] or found == @goal.runs[i].destination
    }

    if @has_shortcut[index] { continue }
    if found is some(other) and other != @goal.runs[index].destination { return none }
    found = @goal.runs[index].destination
  }

  found
}
