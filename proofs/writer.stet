// What the code for a node does, and why each instruction that's written keeps that.

part of tree

spec fn Writer.is_valid(self) -> Bool {
  are_runs_of(@goal.runs, @goal.values)
    and @goal.has_dense_tables(@code)
    and @has_shortcut.size == @goal.runs.size
}

spec fn Writer.can_write(self, pieces: [Piece]) -> Bool { @is_valid() and are_sound(@goal, pieces) }

// Whether this is an earlier writer that has only added to its code.
spec fn Writer.follows(self, earlier: Writer) -> Bool {
  identical(@goal, earlier.goal)
    and @is_valid()
    and @code.extends(earlier.code, 0)
    and @code.jumps_forward_from(earlier.code.instructions.size)
}

spec fn Writer.is_shortcut(self, x: Int) -> Bool { @has_shortcut.get(@goal.run_at(x)) == true }

// Whether x is in a run that no shortcut has taken.
spec fn Writer.awaits(self, x: Int) -> Bool { @goal.has(x) and not @is_shortcut(x) }

// Whether a node with these pieces owes x its destination.
spec fn Writer.serves(self, pieces: [Piece], x: Int) -> Bool {
  @goal.has(x)
    and (exits(pieces, x, @goal.destination(x)) or (in_cluster(pieces, x) and @awaits(x)))
}

// Whether what's been added since an earlier writer is a whole node for some pieces. It sends all
// that they serve to the right place, and has no table or shortcut but for their clusters.
spec fn Writer.has_written(self, earlier: Writer, pieces: [Piece]) -> Bool {
  @follows(earlier)
    and table_bytes(@code) <= table_bytes(earlier.code) + space_for(pieces)
    and (every x: Int {
      if @is_shortcut(x) { earlier.is_shortcut(x) or in_cluster(pieces, x) }
    })
    and every x: Int {
      if earlier.serves(pieces, x) {
        @code.destination_from(earlier.code.instructions.size, x) == @goal.destination(x)
      }
    }
}

// Whether a node for some pieces would finish the one that an earlier writer began for others.
spec fn Writer.is_left_with(self, left: [Piece], earlier: Writer, pieces: [Piece]) -> Bool {
  every later: Writer {
    if later.has_written(self, left) { later.has_written(earlier, pieces) }
  }
}

// Branches that leave the switch.

// Whether all that's been added since an earlier writer is one branch, to this destination.
spec fn Writer.has_added(self, earlier: Writer, condition: Condition, to: Destination) -> Bool {
  @follows(earlier)
    and identical(@code.tables, earlier.code.tables)
    and @code.instructions.size == earlier.code.instructions.size + 1
    and @code.instructions[earlier.code.instructions.size] == :branch(condition, :exit(to))
}

// Whether it's a branch that's right for the values that take it, and leaves the rest to a node.
spec fn Writer.has_branched(self, earlier: Writer, pieces: [Piece], rest: [Piece]) -> Bool {
  @code.instructions.last() is some(:branch(condition, :exit(to)))
    and @has_added(earlier, condition, to)
    and space_for(rest) <= space_for(pieces)
    and (every x: Int {
      if @is_shortcut(x) { earlier.is_shortcut(x) or in_cluster(pieces, x) }
    })
    and (every x: Int {
      if in_cluster(rest, x) { in_cluster(pieces, x) }
    })
    and every x: Int {
      if earlier.serves(pieces, x) {
        (condition.answer(x) == true and to == @goal.destination(x))
          or (condition.answer(x) == false and @serves(rest, x))
      }
    }
}

proof fn branch_leaves_rest(earlier: Writer, writer: Writer, pieces: [Piece], rest: [Piece]) {
  require writer.has_branched(earlier, pieces, rest)
  claim writer.is_left_with(rest, earlier, pieces)
}

// Shortcuts.

// Whether a node that an earlier writer began for some pieces can go on with those at the front of
// others. They need less table space, or as much and are no more in number, so the search ends.
spec fn Writer.goes_on_with(
  self,
  others: [Piece],
  node: Node,
  earlier: Writer,
  pieces: [Piece],
) -> Bool {
  if not (node.heaviest < node.size <= others.size) { return false }

  left = others[..node.size]
  @can_write(left)
    and @is_left_with(left, earlier, pieces)
    and (space_for(left) < space_for(pieces)
      or (space_for(left) == space_for(pieces) and left.size <= pieces.size))
}

spec fn Writer.all_go_to(self, start: Int, end: Int, destination: Destination) -> Bool {
  0 <= start and end <= @goal.runs.size and every i in start..end {
    @has_shortcut.get(i) == true or @goal.runs[i].destination == destination
  }
}

// Whether all that's been added since an earlier writer is a shortcut for part of a cluster, and
// what's left of that is a piece that's right for its other values.
spec fn Writer.has_added_shortcut(self, earlier: Writer, cluster: Piece, left: Piece) -> Bool {
  @code.instructions.last() is some(:branch(condition, :exit(to)))
    and @has_added(earlier, condition, to)
    and cluster.action is :cluster(_)
    and left.low == cluster.low
    and left.high == cluster.high
    and (left.action == cluster.action or left.action is :exit(_))
    and (every x: Int {
      if not @goal.has(x) or condition.answer(x) == false {
        @is_shortcut(x) == earlier.is_shortcut(x)
      } else {
        condition.answer(x) == true and cluster.has(x) and to == @goal.destination(x)
      }
    })
    and every x: Int {
      if left.action is :exit(only) and left.has(x) and @awaits(x) { only == @goal.destination(x) }
    }
}

proof fn shortcut_is_branch(
  earlier: Writer,
  writer: Writer,
  pieces: [Piece],
  changed: [Piece],
  index: Int,
  rest: [Piece],
) {
  require 0 <= index < pieces.size == changed.size, stand_for(rest, changed)
  require identical(changed, pieces.with_item_at(index, changed[index]))
  require writer.has_added_shortcut(earlier, pieces[index], changed[index])
  claim writer.has_branched(earlier, pieces, rest)
}

// Branches to other code.

// The writers are those before the branch, after it, after the code that it falls through to, once
// it has its target, and after the code there.
proof fn fork_is_right(
  earlier: Writer,
  pushed: Writer,
  fallen: Writer,
  patched: Writer,
  writer: Writer,
  condition: Condition,
  whole: [Piece],
  taken: [Piece],
  rest: [Piece],
) {
  spec (at, target) = (earlier.code.instructions.size, fallen.code.instructions.size)

  require splits(earlier.goal, condition, whole, taken, rest)
  require pushed.differs_at(earlier, at), pushed.code.instructions.size == at + 1
  require fallen.has_written(pushed, rest)
  require patched.differs_at(fallen, at), patched.code.instructions.size == target
  require patched.code.instructions[at] is :branch(written, :instruction(next))
    and written == condition
    and next == target
  require writer.has_written(patched, taken)

  claim writer.has_written(earlier, whole)

  prove every x: Int {
    if earlier.serves(whole, x) {
      writer.code.destination_from(at, x) == writer.goal.destination(x)
    }
  } by {
    // What falls through still works, though the branch was patched and more code was added.
    if condition.answer(x) == false {
      machine.keeps_destination(fallen.code, writer.code, at + 1, at + 1, x)
    }
  }
}

// Whether two writers differ only in the instruction at an index, which the other may lack.
spec fn Writer.differs_at(self, other: Writer, at: Int) -> Bool {
  identical(@goal, other.goal)
    and identical(@has_shortcut, other.has_shortcut)
    and identical(@code.tables, other.code.tables)
    and other.code.instructions.size <= @code.instructions.size
    and every i, instruction in other.code.instructions {
      i == at or @code.instructions[i] == instruction
    }
}

// Leaves.

// Whether what's been added since an earlier writer is right for the runs from start up to end,
// apart from those that shortcuts have taken.
spec fn Writer.has_settled(self, earlier: Writer, start: Int, end: Int) -> Bool {
  @follows(earlier)
    and identical(@has_shortcut, earlier.has_shortcut)
    and 0 <= start < end <= @goal.runs.size
    and every x in @goal.runs[start].low..=@goal.runs[end - 1].high {
      if @awaits(x) {
        @code.destination_from(earlier.code.instructions.size, x) == @goal.destination(x)
      }
    }
}

proof fn table_is_dense(goal: Goal, cluster: Cluster, entries: [Destination]) {
  require are_runs_of(goal.runs, goal.values), cluster.suits(goal), cluster.technique is :jump_table

  spec (runs, base) = (goal.runs[cluster.start..cluster.end], goal.runs[cluster.start].low)

  require entries.size == width_of(runs)
  require every run in runs {
    every x in run.low..=run.high { entries.get(x - base) == run.destination }
  }

  claim goal.is_dense_at(base, entries)

  tables.runs_are_used(runs, entries, base, goal.values, goal.default)
}

// Whether the instructions from an index on are those for the first few of some masks. Each mask
// has a test, but for the last of all.
spec fn has_bit_tests(code: Code, at: Int, base: Int, masks: [bit_tests.Mask], count: Int) -> Bool {
  0 <= at and count <= masks.size and at + count <= code.instructions.size and every i in 0..count {
    if i == masks.size - 1 {
      code.instructions[at + i] == :exit(masks[i].destination)
    } else {
      code.instructions[at + i] is :branch(:bit_set(from, bits), :exit(to))
        and from == base
        and bits == masks[i].bits
        and to == masks[i].destination
    }
  }
}

// Of all the masks for some runs, it's enough to test those that are kept, if one of them has x.
proof fn bit_tests_are_right(
  code: Code,
  at: Int,
  all: [bit_tests.Mask],
  kept: [bit_tests.Mask],
  runs: [Run],
  index: Int,
  x: Int,
) {
  require merging.are_rising(runs), bit_tests.fit_a_word(runs)
  require 0 <= index < runs.size, runs[index].has(x)

  spec (bit, to) = (x - runs[0].low, runs[index].destination)

  require bit_tests.are_masks_of(all, runs, runs[0].low)
  require bit_tests.masks_send(kept, bit, to) == bit_tests.masks_send(all, bit, to)
  require every other: Destination {
    if bit_tests.masks_send(kept, bit, other) { bit_tests.masks_send(all, bit, other) }
  }

  require has_bit_tests(code, at, runs[0].low, kept, kept.size)

  claim code.destination_from(at, x) == to

  prove every mask in kept {
    if has_bit(mask.bits, bit) { mask.destination == to }
  } by {
    prove bit_tests.masks_send(kept, bit, mask.destination)
  }

  first_mask_decides(code, at, runs[0].low, kept, 0, x, to)
}

proof fn first_mask_decides(
  code: Code,
  at: Int,
  base: Int,
  masks: [bit_tests.Mask],
  from: Int,
  x: Int,
  to: Destination,
) {
  require 0 <= from < masks.size, has_bit_tests(code, at, base, masks, masks.size)
  require every mask in masks {
    if has_bit(mask.bits, x - base) { mask.destination == to }
  }

  require any i in from..masks.size { has_bit(masks[i].bits, x - base) }

  claim code.destination_from(at + from, x) == to

  decreases masks.size - from

  if not has_bit(masks[from].bits, x - base) {
    first_mask_decides(code, at, base, masks, from + 1, x, to)
  }
}
