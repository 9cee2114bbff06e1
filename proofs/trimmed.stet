// Why a node may go on with its tables trimmed.

part of tree

// Whether some pieces serve all that arrives for the runs from start up to end, and lie among them.
spec fn Writer.covers(self, pieces: [Piece], start: Int, end: Int) -> Bool {
  0 <= start <= end <= @goal.runs.size
    and are_apart(pieces)
    and (every piece in pieces {
      is_sound(@goal, piece)
        and start < end
        and @goal.runs[start].low <= piece.low
        and piece.high <= @goal.runs[end - 1].high
    })
    and every x: Int {
      if @awaits(x) and start <= @goal.run_at(x) < end { @serves(pieces, x) }
    }
}

proof fn covers_join(writer: Writer, a: [Piece], b: [Piece], start: Int, middle: Int, end: Int) {
  require are_rising(writer.goal.runs),
    writer.covers(a, start, middle),
    writer.covers(b, middle, end)
  claim writer.covers(a + b, start, end)
}

// Whether some pieces serve all that others do, from within their bounds, clusters and space.
spec fn Writer.can_replace(self, pieces: [Piece], others: [Piece]) -> Bool {
  are_apart(pieces)
    and space_for(pieces) <= space_for(others)
    and (every piece in pieces {
      is_sound(@goal, piece)
        and others.size > 0
        and others[0].low <= piece.low
        and piece.high <= others[others.size - 1].high
    })
    and (every x: Int {
      if in_cluster(pieces, x) { in_cluster(others, x) }
    })
    and every x: Int {
      if @serves(others, x) { @serves(pieces, x) }
    }
}

proof fn replacements_join(
  writer: Writer,
  pieces: [Piece],
  middle: Int,
  end: Int,
  a: [Piece],
  b: [Piece],
) {
  require are_apart(pieces), 0 <= middle <= end <= pieces.size
  require writer.can_replace(a, pieces[..middle]), writer.can_replace(b, pieces[middle..end])
  claim writer.can_replace(a + b, pieces[..end])
}

// Whether a table lies within another, is narrower, and is still dense.
spec fn Writer.can_shrink_to(self, kept: Cluster, whole: Cluster) -> Bool {
  kept.technique is :jump_table
    and whole.start <= kept.start < kept.end <= whole.end <= @goal.runs.size
    and width_of(@goal.runs[kept.start..kept.end]) < width_of(@goal.runs[whole.start..whole.end])
    and are_dense(@goal.runs[kept.start..kept.end], @goal.default, @goal.min_density)
}
