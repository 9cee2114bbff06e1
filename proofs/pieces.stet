// What a node's pieces stand for, and why making, joining and splitting them keeps that.

part of tree

// Whether a piece has some values, and if it's a cluster, has just those of its runs.
spec fn is_sound(goal: Goal, piece: Piece) -> Bool {
  piece.low <= piece.high
    and if piece.action is :cluster(cluster) {
      cluster.suits(goal)
        and piece.low == goal.runs[cluster.start].low
        and piece.high == goal.runs[cluster.end - 1].high
    }
}

spec fn are_apart(pieces: [Piece]) -> Bool {
  (every piece in pieces { piece.low <= piece.high }) and every j in 0..pieces.size {
    every i in 0..j { pieces[i].high < pieces[j].low }
  }
}

spec fn are_sound(goal: Goal, pieces: [Piece]) -> Bool {
  pieces.size > 0 and are_apart(pieces) and every piece in pieces { is_sound(goal, piece) }
}

spec fn Piece.has(self, x: Int) -> Bool { @low <= x <= @high }

spec fn exits(pieces: [Piece], x: Int, destination: Destination) -> Bool {
  any piece in pieces { piece.has(x) and piece.action == :exit(destination) }
}

spec fn in_cluster(pieces: [Piece], x: Int) -> Bool {
  any piece in pieces { piece.has(x) and piece.action is :cluster(_) }
}

spec fn Piece.space(self) -> Int {
  if @action is :cluster(cluster) and cluster.technique is :jump_table {
    4 * max(@high - @low + 1, 0)
  } else {
    0
  }
}

spec fn space_for(pieces: [Piece]) -> Int { pieces.sum(piece => piece.space()) }

// Making the pieces.

// Whether some pieces are right for the runs before an index, and have no other values.
spec fn are_pieces_up_to(goal: Goal, pieces: [Piece], end: Int) -> Bool {
  require 0 <= end <= goal.runs.size

  if end == 0 { return pieces.size == 0 }
  are_sound(goal, pieces)
    and pieces[pieces.size - 1].high == goal.runs[end - 1].high
    and every x: Int {
      if goal.has(x) and x <= goal.runs[end - 1].high {
        in_cluster(pieces, x) or exits(pieces, x, goal.destination(x))
      }
    }
}

// Joining them.

// Whether some pieces do all that others did, with the same clusters. Their exits may have more.
spec fn stand_for(pieces: [Piece], others: [Piece]) -> Bool {
  space_for(pieces) == space_for(others)
    and (every x: Int { in_cluster(pieces, x) == in_cluster(others, x) })
    and every x: Int {
      every to: Destination {
        if exits(others, x, to) { exits(pieces, x, to) }
      }
    }
}

spec fn are_joined(goal: Goal, joined: [Piece], done: [Piece]) -> Bool {
  if done.size == 0 { return joined.size == 0 }
  are_sound(goal, joined)
    and stand_for(joined, done)
    and joined[joined.size - 1].high == done[done.size - 1].high
}

// Whether a piece is two that have the same action, and all that's between them.
spec fn Piece.joins(self, first: Piece, second: Piece) -> Bool {
  @low == first.low and @high == second.high and @action == first.action == second.action
}

proof fn one_more_is_joined(goal: Goal, pieces: [Piece], index: Int, had: [Piece], now: [Piece]) {
  require are_sound(goal, pieces), 0 <= index < pieces.size, are_joined(goal, had, pieces[..index])
  require identical(now, had + [pieces[index]])
    or (now.size == had.size > 0
      and identical(now[..now.size - 1], had[..had.size - 1])
      and now[now.size - 1].joins(had[had.size - 1], pieces[index]))
  claim are_joined(goal, now, pieces[..index + 1])

  spec all = had + [pieces[index]]
  adding_keeps_standing(had, pieces[..index], pieces[index])
  if now.size == had.size { joining_stands_for(goal, all, had.size - 1, now) }
}

proof fn adding_keeps_standing(pieces: [Piece], others: [Piece], piece: Piece) {
  require stand_for(pieces, others)
  claim stand_for(pieces + [piece], others + [piece])
}

// Whether some pieces are others, with the one at an index joined to the next.
spec fn are_joined_at(pieces: [Piece], others: [Piece], index: Int) -> Bool {
  0 <= index < pieces.size == others.size - 1
    and identical(pieces[..index], others[..index])
    and pieces[index].joins(others[index], others[index + 1])
    and identical(pieces[index + 1..], others[index + 2..])
}

// Two clusters never match, since each has just the values of its own runs.
proof fn joining_stands_for(goal: Goal, pieces: [Piece], index: Int, joined: [Piece]) {
  require are_sound(goal, pieces), are_joined_at(joined, pieces, index)
  claim are_sound(goal, joined) and stand_for(joined, pieces)

  prove every i in 0..index { identical(joined[i], pieces[i]) }
  prove every i in index + 1..joined.size { identical(joined[i], pieces[i + 1]) }
  prove every i in index + 2..pieces.size { identical(joined[i - 1], pieces[i]) }
}

// Splitting them.

// Whether a condition sends each value of a node to a side that does for it what the node would.
// The sides have no cluster twice, or that the node lacks.
spec fn splits(
  goal: Goal,
  condition: Condition,
  whole: [Piece],
  taken: [Piece],
  rest: [Piece],
) -> Bool {
  are_sound(goal, taken)
    and are_sound(goal, rest)
    and space_for(whole) == space_for(taken) + space_for(rest)
    and (every x: Int { condition.answer(x) is not none })
    and (every x: Int {
      in_cluster(taken, x) == (in_cluster(whole, x) and condition.answer(x) == true)
        and in_cluster(rest, x) == (in_cluster(whole, x) and condition.answer(x) == false)
    })
    and every x: Int {
      every to: Destination {
        if exits(whole, x, to) {
          if condition.answer(x) == true { exits(taken, x, to) } else { exits(rest, x, to) }
        }
      }
    }
}

// Whether a condition has one answer for the piece at an index, and the opposite for the others.
spec fn singles_out(condition: Condition, pieces: [Piece], index: Int, answer: Bool) -> Bool {
  condition is not :bit_set(_, _) and every i, piece in pieces {
    every x: Int {
      if piece.has(x) { condition.answer(x) == (answer == (i == index)) }
    }
  }
}

// Whether some pieces are all but one of a node's, with that one's neighbors joined or not.
spec fn are_others(others: [Piece], pieces: [Piece], index: Int) -> Bool {
  require 0 <= index < pieces.size

  spec without = pieces[..index] + pieces[index + 1..]
  identical(others, without) or are_joined_at(others, without, index - 1)
}

proof fn one_piece_splits(
  goal: Goal,
  pieces: [Piece],
  index: Int,
  condition: Condition,
  is_inverted: Bool,
  one: [Piece],
  others: [Piece],
) {
  require are_sound(goal, pieces), 0 <= index < pieces.size, pieces.size >= 2
  require singles_out(condition, pieces, index, not is_inverted)
  require identical(one, [pieces[index]]), are_others(others, pieces, index)
  claim if is_inverted {
    splits(goal, condition, pieces, others, one)
  } else {
    splits(goal, condition, pieces, one, others)
  }

  spec without = pieces[..index] + pieces[index + 1..]
  if not identical(others, without) { joining_stands_for(goal, without, index - 1, others) }
}
