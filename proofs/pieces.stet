// What a node's pieces stand for, and why making, joining and splitting them keeps that.

part of tree

// The index of the run that has x.
spec fn Goal.run_at(self, x: Int) -> Int {
  opaque

  claim if cover_all(@runs) and Int.min_value() <= x <= Int.max_value() {
    0 <= result < @runs.size and @runs[result].has(x)
  }

  @runs.find_where(run => x <= run.high) else 0
}

// Where x has to go.
spec fn Goal.destination(self, x: Int) -> Destination { @runs.get(@run_at(x))?.destination else 0 }

// The number of values in the runs from index start up to index end.
spec fn Goal.width(self, start: Int, end: Int) -> Int {
  require 0 <= start < end <= @runs.size

  @runs[end - 1].high - @runs[start].low + 1
}

spec fn Goal.suits(self, technique: Technique, start: Int, end: Int) -> Bool {
  0 <= start < end <= @runs.size and match technique {
    :bit_tests => @width(start, end) <= machine.mask_bits
    :jump_table => @width(start, end) <= Size.largest()
      and 100 * @runs[start..end].sum(run => run.filled(@default))
        >= @min_density * @width(start, end)
  }
}

// Whether a piece has some values, and if it's a cluster, has just those of its runs.
spec fn Goal.is_sound(self, piece: Piece) -> Bool {
  piece.low <= piece.high
    and if piece.action is :cluster(technique, start, end) {
      @suits(technique, start, end)
        and piece.low == @runs[start].low
        and piece.high == @runs[end - 1].high
    }
}

spec fn are_apart(pieces: [Piece]) -> Bool {
  (every piece in pieces { piece.low <= piece.high }) and every j in 0..pieces.size {
    every i in 0..j { pieces[i].high < pieces[j].low }
  }
}

spec fn Goal.are_sound(self, pieces: [Piece]) -> Bool {
  pieces.size > 0 and are_apart(pieces) and every piece in pieces { @is_sound(piece) }
}

spec fn Piece.has(self, x: Int) -> Bool { @low <= x <= @high }

spec fn exits(pieces: [Piece], x: Int, destination: Destination) -> Bool {
  any piece in pieces { piece.has(x) and piece.action == :exit(destination) }
}

spec fn in_cluster(pieces: [Piece], x: Int) -> Bool {
  any piece in pieces { piece.has(x) and piece.action is :cluster(_, _, _) }
}

spec fn Piece.space(self) -> Int {
  if @action is :cluster(:jump_table, _, _) { 4 * max(@high - @low + 1, 0) } else { 0 }
}

spec fn space_for(pieces: [Piece]) -> Int { pieces.sum(piece => piece.space()) }

proof fn cluster_has_run(goal: Goal, start: Int, end: Int, x: Int) {
  require cover_all(goal.runs), 0 <= start < end <= goal.runs.size
  require goal.runs[start].low <= x <= goal.runs[end - 1].high
  claim start <= goal.run_at(x) < end and goal.runs[goal.run_at(x)].has(x)
}

// Making the pieces.

// Whether some pieces are right for the runs before an index, and have no other values.
spec fn Goal.are_pieces_up_to(self, pieces: [Piece], end: Int) -> Bool {
  require 0 <= end <= @runs.size

  if end == 0 { return pieces.size == 0 }
  @are_sound(pieces) and pieces[pieces.size - 1].high == @runs[end - 1].high and every x: Int {
    if x <= @runs[end - 1].high { in_cluster(pieces, x) or exits(pieces, x, @destination(x)) }
  }
}

proof fn next_piece_fits(goal: Goal, pieces: [Piece], piece: Piece, start: Int, end: Int) {
  require cover_all(goal.runs), 0 <= start < end <= goal.runs.size
  require goal.are_pieces_up_to(pieces, start), goal.is_sound(piece)
  require piece.low == goal.runs[start].low, piece.high == goal.runs[end - 1].high
  require if piece.action is :exit(to) { end == start + 1 and to == goal.runs[start].destination }
  claim goal.are_pieces_up_to(pieces + [piece], end)

  spec all = pieces + [piece]
  prove goal.are_sound(all)
  prove every x in piece.low..=piece.high {
    in_cluster(all, x) or exits(all, x, goal.destination(x))
  } by {
    cluster_has_run(goal, start, end, x)
    prove all[pieces.size].has(x)
  }

  prove every x: Int {
    if in_cluster(pieces, x) { in_cluster(all, x) }
  }

  prove every x: Int {
    if exits(pieces, x, goal.destination(x)) { exits(all, x, goal.destination(x)) }
  }
}

// Joining them.

// Whether some pieces do all that others did, with the same clusters. Their exits may have more.
spec fn stand_for(pieces: [Piece], others: [Piece]) -> Bool {
  space_for(pieces) == space_for(others)
    and (every x: Int { in_cluster(pieces, x) == in_cluster(others, x) })
    and every x: Int {
      every to: Destination {
        if exits(others, x, to) { exits(pieces, x, to) }
      }
    }
}

spec fn Goal.are_joined(self, joined: [Piece], done: [Piece]) -> Bool {
  if done.size == 0 { return joined.size == 0 }
  @are_sound(joined)
    and stand_for(joined, done)
    and joined[joined.size - 1].high == done[done.size - 1].high
}

// Whether a piece is two that have the same action, and all that's between them.
spec fn Piece.joins(self, first: Piece, second: Piece) -> Bool {
  @low == first.low and @high == second.high and @action == first.action == second.action
}

proof fn one_more_is_joined(goal: Goal, pieces: [Piece], index: Int, had: [Piece], now: [Piece]) {
  require goal.are_sound(pieces), 0 <= index < pieces.size, goal.are_joined(had, pieces[..index])
  require identical(now, had + [pieces[index]])
    or (now.size == had.size > 0
      and identical(now[..now.size - 1], had[..had.size - 1])
      and now[now.size - 1].joins(had[had.size - 1], pieces[index]))
  claim goal.are_joined(now, pieces[..index + 1])

  spec all = had + [pieces[index]]
  prove goal.are_sound(all)
  adding_keeps_standing(had, pieces[..index], pieces[index])
  prove identical(pieces[..index + 1], pieces[..index] + [pieces[index]])
  prove stand_for(all, pieces[..index + 1])
  if now.size == had.size { joining_stands_for(goal, all, had.size - 1, now) }
}

proof fn adding_keeps_standing(pieces: [Piece], others: [Piece], piece: Piece) {
  require stand_for(pieces, others)
  claim stand_for(pieces + [piece], others + [piece])

  parts_add_up(pieces + [piece], pieces, [piece])
  parts_add_up(others + [piece], others, [piece])
}

// Whether some pieces are just those of two parts.
spec fn are_made_of(whole: [Piece], a: [Piece], b: [Piece]) -> Bool {
  space_for(whole) == space_for(a) + space_for(b)
    and (every x: Int {
      in_cluster(whole, x) == (in_cluster(a, x) or in_cluster(b, x))
    })
    and every x: Int {
      every to: Destination { exits(whole, x, to) == (exits(a, x, to) or exits(b, x, to)) }
    }
}

proof fn parts_add_up(whole: [Piece], a: [Piece], b: [Piece]) {
  require identical(whole, a + b)
  claim are_made_of(whole, a, b)
}

// Whether some pieces are others, with the one at an index joined to the next.
spec fn are_joined_at(pieces: [Piece], others: [Piece], index: Int) -> Bool {
  0 <= index < pieces.size == others.size - 1
    and identical(pieces[..index], others[..index])
    and pieces[index].joins(others[index], others[index + 1])
    and identical(pieces[index + 1..], others[index + 2..])
}

// Two clusters never match, since each has just the values of its own runs.
proof fn joining_stands_for(goal: Goal, pieces: [Piece], index: Int, joined: [Piece]) {
  require goal.are_sound(pieces), are_joined_at(joined, pieces, index)
  claim goal.are_sound(joined) and stand_for(joined, pieces)

  prove pieces[index].high < pieces[index + 1].low
  prove joined[index].action is :exit(_)
  prove every i in 0..index { identical(joined[i], pieces[i]) }
  prove every i in index + 1..joined.size { identical(joined[i], pieces[i + 1]) }
  prove every i in index + 2..pieces.size { identical(joined[i - 1], pieces[i]) }
  prove goal.are_sound(joined)
  prove space_for(joined) == space_for(joined[..index]) + space_for(joined[index + 1..])
  prove space_for(pieces) == space_for(pieces[..index]) + space_for(pieces[index + 2..])
  prove every x: Int { in_cluster(joined, x) == in_cluster(pieces, x) }
}

// Splitting them.

// Whether a condition sends each value of a node to a side that does for it what the node would.
// The sides have no cluster twice, or that the node lacks.
spec fn Goal.splits(
  self,
  condition: Condition,
  whole: [Piece],
  taken: [Piece],
  rest: [Piece],
) -> Bool {
  @are_sound(taken)
    and @are_sound(rest)
    and space_for(whole) == space_for(taken) + space_for(rest)
    and (every x: Int { condition.answer(x) is not none })
    and (every x: Int {
      in_cluster(taken, x) == (in_cluster(whole, x) and condition.answer(x) == true)
        and in_cluster(rest, x) == (in_cluster(whole, x) and condition.answer(x) == false)
    })
    and every x: Int {
      every to: Destination {
        if exits(whole, x, to) {
          if condition.answer(x) == true { exits(taken, x, to) } else { exits(rest, x, to) }
        }
      }
    }
}

proof fn halves_split(goal: Goal, pieces: [Piece], middle: Int) {
  require goal.are_sound(pieces), 0 < middle < pieces.size
  claim goal.splits(:at_least(pieces[middle].low), pieces, pieces[middle..], pieces[..middle])

  parts_add_up(pieces, pieces[..middle], pieces[middle..])
  prove every piece in pieces[..middle] { piece.high < pieces[middle].low }
  prove every piece in pieces[middle..] { piece.low >= pieces[middle].low }
}

// Whether a condition has one answer for the piece at an index, and the opposite for the others.
spec fn singles_out(condition: Condition, pieces: [Piece], index: Int, answer: Bool) -> Bool {
  condition is not :bit_set(_, _) and every i, piece in pieces {
    every x: Int {
      if piece.has(x) { condition.answer(x) == (answer == (i == index)) }
    }
  }
}

// Whether some pieces are all but one of a node's, with that one's neighbors joined or not.
spec fn are_others(others: [Piece], pieces: [Piece], index: Int) -> Bool {
  require 0 <= index < pieces.size

  spec without = pieces[..index] + pieces[index + 1..]
  identical(others, without) or are_joined_at(others, without, index - 1)
}

proof fn one_piece_splits(
  goal: Goal,
  pieces: [Piece],
  index: Int,
  condition: Condition,
  is_inverted: Bool,
  one: [Piece],
  others: [Piece],
) {
  require goal.are_sound(pieces), 0 <= index < pieces.size, pieces.size >= 2
  require singles_out(condition, pieces, index, not is_inverted)
  require identical(one, [pieces[index]]), are_others(others, pieces, index)
  claim if is_inverted {
    goal.splits(condition, pieces, others, one)
  } else {
    goal.splits(condition, pieces, one, others)
  }

  spec without = pieces[..index] + pieces[index + 1..]
  taking_one_out(goal, pieces, index, condition, not is_inverted, without)
  if not identical(others, without) { joining_stands_for(goal, without, index - 1, others) }
  prove goal.are_sound(others) and stand_for(others, without)
  prove goal.are_sound(one)
  prove all_answer(condition, one, not is_inverted)
}

spec fn all_answer(condition: Condition, pieces: [Piece], answer: Bool) -> Bool {
  (every x: Int {
    if in_cluster(pieces, x) { condition.answer(x) == answer }
  })
    and every x: Int {
      every to: Destination {
        if exits(pieces, x, to) { condition.answer(x) == answer }
      }
    }
}

proof fn taking_one_out(
  goal: Goal,
  pieces: [Piece],
  index: Int,
  condition: Condition,
  answer: Bool,
  without: [Piece],
) {
  require goal.are_sound(pieces), 0 <= index < pieces.size, pieces.size >= 2
  require singles_out(condition, pieces, index, answer)
  require identical(without, pieces[..index] + pieces[index + 1..])
  claim goal.are_sound(without) and are_made_of(pieces, [pieces[index]], without)
  claim all_answer(condition, without, not answer)

  prove every i in 0..index { identical(without[i], pieces[i]) }
  prove every i in index..without.size { identical(without[i], pieces[i + 1]) }
  prove every i in index + 1..pieces.size { identical(without[i - 1], pieces[i]) }
}
