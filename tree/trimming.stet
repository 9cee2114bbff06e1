// Trims the ends of a table, where its arms are tested ahead of it and never arrive.

part of tree

// Returns a node's pieces with their tables trimmed, or none if no table can be. A shortcut may pay
// once a table is narrower, and then let one be trimmed again, so this writes those too.
fn Writer.trim_tables(edit self, pieces: [Piece], edit node: Node) -> List<Piece>? {
  proved require @can_write(pieces)
  claim if result is some(left) { @goes_on_with(left, node, old self, pieces) }
  claim if result is none { identical(self, old self) and identical(node, old node) }

  var left = try @trimmed(pieces)
  loop {
    invariant @can_write(left) and @is_left_with(left, old self, pieces)
    decreases space_for(left)

    node = @weigh(left)
    if not @write_shortcuts(edit left, edit node) { return left }
    left = @trimmed(left[..node.size]) else return left
  }
}

// Trims each table once, and returns none if no table can be.
fn Writer.trimmed(self, pieces: [Piece]) -> List<Piece>? {
  proved require @can_write(pieces)
  claim if result is some(found) {
    @can_write(found)
      and @is_left_with(found, self, pieces)
      and space_for(found) < space_for(pieces)
  }

  var trimmed = List<Piece>(), done = 0
  for index, piece in pieces {
    invariant 0 <= done <= index and @can_replace(trimmed, pieces[..done])
    invariant done == 0 or (trimmed.size > 0 and space_for(trimmed) < space_for(pieces[..done]))

    :cluster(cluster) = piece.action else continue
    if cluster.technique is not :jump_table { continue }
    left = @trimmed_table(cluster, proof_only(piece)) else continue
    proof replacements_join(self, pieces, done, index, trimmed, pieces[done..index])
    trimmed.extend(pieces[done..index])
    trimmed.append(left)
    done = index + 1
  }

  if done == 0 { return none }
  proof replacements_join(self, pieces, done, pieces.size, trimmed, pieces[done..])
  trimmed.extend(pieces[done..])
  size = join_matching(edit trimmed, proof_only(@goal))
  trimmed.truncate(size)
  trimmed
}

// Returns the pieces that a table leaves once it's trimmed, or none if it can't be.
fn Writer.trimmed_table(self, whole: Cluster, piece: ProofOnly<Piece>) -> List<Piece>? {
  proved require @is_valid(), is_sound(@goal, piece)
  proved require piece.action == :cluster(whole), whole.technique is :jump_table
  claim if result is some(found) {
    found.size > 0 and @can_replace(found, [piece]) and space_for(found) < piece.space()
  }

  kept = try @narrowest(whole)
  (below, above) = (@exits_left(whole.start, kept.start), @exits_left(kept.end, whole.end))
  middle = @piece_left_of(kept)
  proof covers_join(self, below + [middle], above, whole.start, kept.end, whole.end)
  below + [middle] + above
}

// Returns a piece for each of some runs that no shortcut has taken.
fn Writer.exits_left(self, start: Size, end: Size) -> List<Piece> {
  proved require @is_valid(), start <= end <= @goal.runs.size
  claim @covers(result, start, end) and space_for(result) == 0

  var pieces = List<Piece>()
  for index in start..end {
    if @has_shortcut[index] { continue }
    Run { low, high, destination, weight, .. } = @goal.runs[index]
    pieces.push(Piece { low, high, weight, action: :exit(destination) })
  }

  pieces
}

// Returns the narrowest table that has every arm of another that still arrives, or none if it needs
// them all.
fn Writer.narrowest(self, whole: Cluster) -> Cluster? {
  proved require @is_valid(), whole.suits(@goal)
  claim never panics
  claim if result is some(kept) { @can_shrink_to(kept, whole) }

  Cluster { start, end, .. } = whole
  var core_start = start, core_end = end
  while core_start < end and @is_spare(core_start) { core_start += 1 }
  while core_start < core_end and @is_spare(core_end - 1) { core_end -= 1 }
  if core_start == start and core_end == end { return none }

  // Losing one arm may leave a table too sparse where losing two doesn't, so every pair of ends is
  // tried. There are few, since each shortcut takes much of the traffic.
  core_filled = filled_count(@goal.runs[core_start..core_end], @goal.default)
  var best: Cluster? = none, best_width = density.width(@goal.runs[start..end])
  for from in start..core_start + 1 {
    invariant best_width <= width_of(@goal.runs[start..end])

    for to in core_end..end + 1 {
      invariant if best is some(kept) { @can_shrink_to(kept, whole) }

      if not has_arms_for_table(@goal.runs[from..to], @goal.default) { continue }

      width = density.width(@goal.runs[from..to])
      filled = filled_count(@goal.runs[from..core_start], @goal.default)
        + core_filled
        + filled_count(@goal.runs[core_end..to], @goal.default)
      if width < best_width and density.is_enough(filled, width, @goal.min_density) {
        (best, best_width) = (Cluster { technique: :jump_table, start: from, end: to }, width)
      }
    }
  }

  best
}

// Whether a table could do without a run at its end.
fn Writer.is_spare(self, index: Int) -> Bool {
  @goal.runs[index].destination == @goal.default or @has_shortcut[index]
}

// Whether some runs have enough arms, with one at each end.
fn has_arms_for_table(runs: [Run], default: Destination) -> Bool {
  // Neighbors never both go to the default, so it's enough to count the first few.
  runs.first_items(2 * fewest_for_table).count(run => run.destination != default)
      >= fewest_for_table
    and runs[0].destination != default
    and runs[runs.size - 1].destination != default
}
