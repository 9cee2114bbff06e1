// Writes the code for a value that's known to be in one piece.

part of tree

fn Writer.write_leaf(edit self, piece: Piece) {
  proved require @is_valid(), is_sound(@goal, piece)
  claim @has_written(old self, [piece])

  match piece.action {
    :exit(destination) => @code.instructions.push(:exit(destination))
    :cluster(cluster) => match cluster.technique {
      :bit_tests => @write_bit_tests(cluster)
      :jump_table => @write_table(cluster)
    }
  }
}

fn Writer.write_table(edit self, cluster: Cluster) {
  proved require @is_valid(), cluster.suits(@goal), cluster.technique is :jump_table
  claim @has_settled(old self, cluster.start, cluster.end)
  claim table_bytes(@code) == table_bytes(old @code) + cluster.table_size(@goal.runs)

  runs = @goal.runs[cluster.start..cluster.end]
  @weighted_tests += @cluster_weight(cluster)
  @code.instructions.push(:jump_table(runs[0].low, @code.tables.size))
  @code.tables.push(tables.entries(runs))
  proof table_is_dense(@goal, cluster, @code.tables[@code.tables.size - 1])
}

// A destination that shortcuts have settled gets no mask. The last of the others needs no test,
// since it has every value that's left.
fn Writer.write_bit_tests(edit self, cluster: Cluster) {
  proved require @is_valid(), cluster.suits(@goal), cluster.technique is :bit_tests
  claim @has_settled(old self, cluster.start, cluster.end)
    and identical(@code.tables, old @code.tables)

  spec at = @code.instructions.size
  runs = @goal.runs[cluster.start..cluster.end]
  var masks = bit_tests.masks(runs, @has_shortcut[cluster.start..cluster.end])
  spec all = masks
  left = @destinations_left(cluster)
  masks.retain(mask => left.has(mask.destination))

  // Each destination that's left keeps all of its bits.
  prove every bit: Int {
    every to: Destination {
      bit_tests.masks_send(masks, bit, to) == (bit_tests.masks_send(all, bit, to) and left.has(to))
    }
  }

  for index, mask in masks {
    // Each mask so far has its instruction, in order.
    invariant @code.instructions.size == at + index
      and has_bit_tests(@code, at, runs[0].low, masks, index)

    if index == masks.size - 1 {
      @code.instructions.push(:exit(mask.destination))
    } else {
      @weighted_tests += masks[index..].sum(each => each.weight)
      @code.instructions.push(:branch(:bit_set(runs[0].low, mask.bits), :exit(mask.destination)))
    }
  }

  prove every x in runs[0].low..=runs[runs.size - 1].high {
    if @awaits(x) { @code.destination_from(at, x) == @goal.destination(x) }
  } by {
    if @awaits(x) {
      bit_tests_are_right(@code, at, all, masks, runs, @goal.run_at(x) - cluster.start, x)
    }
  }
}

// Returns the destinations of a cluster's runs that no shortcut has taken.
fn Writer.destinations_left(self, cluster: Cluster) -> List<Destination> {
  proved require @is_valid(), cluster.suits(@goal)
  claim every i in cluster.start..cluster.end {
    @has_shortcut[i] or result.has(@goal.runs[i].destination)
  }

  var left = List<Destination>()
  for index in cluster.start..cluster.end {
    if not @has_shortcut[index] { left.push_unique(@goal.runs[index].destination) }
  }

  left
}
