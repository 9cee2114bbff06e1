// A shortcut tests for a cluster's hottest run ahead of the cluster.

part of tree

// The index of a node's piece, the index of a run in that piece's cluster, and the weight that
// reaches the test for it.
type Shortcut { piece: Size, run: Size, weight: F64 }

// Returns a shortcut for the hottest run of a node's heaviest piece, if that pays.
fn Writer.find_shortcut(self, pieces: [Piece], node: Node) -> Shortcut? {
  proved require @can_write(pieces), node.heaviest < pieces.size
  claim if result is some(shortcut) { shortcut.is_for(pieces) }

  piece = pieces[node.heaviest]
  :cluster(Cluster { start, end, .. }) = piece.action else return none
  if pieces.size == 1 or piece.weight < heavy_share * node.floored { return none }

  offset = @weights[start..end].find_max_by(weight => weight) else panic("a cluster has runs")
  if not shortcut_pays(@weights[start + offset], piece.weight, node.floored) { return none }
  Shortcut { piece: node.heaviest, run: start + offset, weight: node.weight }
}

// Writes a node's first shortcut and all that pay after it, and returns the pieces that are left.
fn Writer.write_shortcuts(edit self, pieces: [Piece], first: Shortcut) -> List<Piece> {
  proved require @can_write(pieces), first.is_for(pieces)
  claim @can_write(result) and @is_left_with(result, old self, pieces)
  claim are_no_more(result, pieces)

  var left = copy pieces, shortcut = first
  for _ in 0..@goal.runs.size {  // No run gets a second shortcut.
    // The shortcuts so far are right, if the node goes on to serve the pieces that are left.
    invariant @can_write(left) and @is_left_with(left, old self, pieces)
    invariant shortcut.is_for(left) and are_no_more(left, pieces)

    @write_shortcut(edit left, shortcut)
    var next = @find_shortcut(left, @weigh(left))

    // Tables are only trimmed when no shortcut pays, but one may pay for what's left of them.
    if next is none and @trim_tables(edit left) { next = @find_shortcut(left, @weigh(left)) }
    shortcut = next else break
  }

  left
}

fn Writer.write_shortcut(edit self, edit pieces: List<Piece>, shortcut: Shortcut) {
  proved require @can_write(pieces), shortcut.is_for(pieces)
  claim @can_write(pieces) and @is_left_with(pieces, old self, old pieces)
  claim are_no_more(pieces, old pieces)

  destination = @goal.runs[shortcut.run].destination
  @code.instructions.push(:branch(inside_run(@goal.runs, shortcut.run), :exit(destination)))
  @weighted_tests += shortcut.weight

  // The run stays in its cluster, where its values no longer arrive.
  @weights[shortcut.run] = 0.0
  @shortcuts.add(shortcut.run)
  :cluster(cluster) = pieces[shortcut.piece].action else panic("a shortcut is for a cluster")
  pieces[shortcut.piece] = @piece_left_of(cluster)

  spec changed = pieces
  join_matching(edit pieces, proof_only(@goal))
  proof shortcut_is_branch(old self, self, old pieces, changed, shortcut.piece, pieces)
  proof branch_leaves_rest(old self, self, old pieces, pieces)
}

// Returns a piece for a cluster, or for its one destination if shortcuts leave it nothing to
// decide.
fn Writer.piece_left_of(self, cluster: Cluster) -> Piece {
  proved require @is_valid(), cluster.suits(@goal)
  claim result.low == @goal.runs[cluster.start].low
  claim result.high == @goal.runs[cluster.end - 1].high
  claim match result.action {
    :cluster(kept) => kept == cluster
    :exit(only) => @all_go_to(cluster.start, cluster.end, only)
  }

  runs = @goal.runs[cluster.start..cluster.end]
  weight = @weights[cluster.start..cluster.end].sum()
  action = @only_destination(cluster).map(only => Action.exit(only)) else Action.cluster(cluster)
  Piece { low: runs[0].low, high: runs[runs.size - 1].high, weight, action }
}

// A shortcut saves the hot run at least one test. But the rest of its cluster still has to be told
// apart from the node's other pieces. That costs all that remains one test at most, and about the
// entropy if little of the cluster is left.
fn shortcut_pays(hot: F64, cluster: F64, node: F64) -> Bool {
  remaining = node - hot
  share = min((cluster - hot) / remaining, 0.5)
  entropy = if share > 0.0 {
    -share * share.log2() - (1.0 - share) * (1.0 - share).log2()
  } else {
    0.0
  }

  hot >= heavy_share * node and hot > remaining * entropy
}

// A condition that holds for one run and for none of the others.
fn inside_run(runs: [Run], index: Size) -> Condition {
  proved require index < runs.size, are_rising(runs)
  claim result is not :bit_set(_, _)
  claim every i, run in runs {
    every x: Int {
      if run.has(x) { result.answer(x) == (i == index) }
    }
  }

  // A shortcut drops a bound only if there are impossible values beyond it, and nothing else. At
  // the ends of the integers there are none, so it keeps a bound that `inside` would drop. That
  // costs 8 bytes and no test. It's what such switches got before values could be impossible, and
  // their callers were promised the same code.
  Run { low, high, .. } = runs[index]
  needs_low = index > 0 or low == Int.min_value()
  needs_high = index < runs.size - 1 or high == Int.max_value()
  range_check(low, high, needs_low, needs_high)
}

// Returns a cluster's one destination, if shortcuts have left it with no other.
fn Writer.only_destination(self, cluster: Cluster) -> Destination? {
  proved require cluster.start <= cluster.end <= @goal.runs.size
  claim if result is some(only) { @all_go_to(cluster.start, cluster.end, only) }

  var found: Destination? = none
  for index in cluster.start..cluster.end {
    invariant every i in cluster.start..index {
      @shortcuts.has(i) or found == @goal.runs[i].destination
    }

    if @shortcuts.has(index) { continue }
    if found is some(other) and other != @goal.runs[index].destination { return none }
    found = @goal.runs[index].destination
  }

  found
}
