// Writes the code for a value that's known to be in one piece.

part of tree

fn Writer.write_leaf(edit self, piece: Piece) {
  proved require @is_valid(), @goal.is_sound(piece)
  claim @has_written(old self, [piece])

  match piece.action {
    :exit(destination) => @code.instructions.push(:exit(destination))
    :cluster(:bit_tests, start, end) => @write_bit_tests(start, end)
    :cluster(:jump_table, start, end) => @write_table(start, end)
  }
}

fn Writer.write_table(edit self, start: Size, end: Size) {
  proved require @is_valid(), start < end <= @runs.size
  proved require @goal.suits(:jump_table, start, end)
  claim @has_settled(old self, start, end)
  claim table_bytes(@code) == table_bytes(old @code) + 4 * @goal.width(start, end)

  runs = @runs[start..end]
  proof same_values_fill_alike(runs, @goal.runs[start..end], @goal.default)
  @weighted_tests += runs.sum(run => run.weight)
  @code.instructions.push(:jump_table(runs[0].low, @code.tables.size))
  @code.tables.push(tables.entries(runs))
  proof table_is_dense(@goal, start, end, @code.tables[@code.tables.size - 1])
}

// A destination that shortcuts have settled gets no mask. The last of the others needs no test,
// since it has every value that's left.
fn Writer.write_bit_tests(edit self, start: Size, end: Size) {
  proved require @is_valid(), start < end <= @runs.size
  proved require @goal.suits(:bit_tests, start, end)
  claim @has_settled(old self, start, end) and identical(@code.tables, old @code.tables)

  spec at = @code.instructions.size
  runs = @runs[start..end]
  all = bit_tests.masks(runs)
  left = @destinations_left(start, end)
  masks = all.filter(mask => left.has(mask.destination))

  // Each destination that's left keeps all of its bits.
  prove every bit: Int {
    every to: Destination {
      bit_tests.masks_send(masks, bit, to) == (bit_tests.masks_send(all, bit, to) and left.has(to))
    }
  }

  for index, mask in masks {
    // Each mask so far has its instruction, in order.
    invariant @code.instructions.size == at + index
    invariant has_bit_tests(@code, at, runs[0].low, masks, index)

    if index == masks.size - 1 {
      @code.instructions.push(:exit(mask.destination))
    } else {
      @weighted_tests += masks[index..].sum(each => each.weight)
      @code.instructions.push(:branch(:bit_set(runs[0].low, mask.bits), :exit(mask.destination)))
    }
  }

  prove every x in runs[0].low..=runs[runs.size - 1].high {
    if @awaits(x) { @code.destination_from(at, x) == @goal.destination(x) }
  } by {
    if @awaits(x) {
      bit_tests_are_right(@code, at, all, masks, runs, @goal.run_at(x) - start, x)
    }
  }
}

// Returns the destinations of a cluster's runs that no shortcut has taken.
fn Writer.destinations_left(self, start: Size, end: Size) -> List<Destination> {
  proved require start <= end <= @runs.size
  claim every i in start..end { @shortcuts.has(i) or result.has(@runs[i].destination) }

  var left = List<Destination>()
  for index in start..end {
    if not @shortcuts.has(index) { left.push_unique(@runs[index].destination) }
  }

  left
}
