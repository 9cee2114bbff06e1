// The pieces that the tree chooses among: how they're made, joined and told apart.

part of tree

// What to do with a value that's known to be in a piece.
type Action = exit(Destination) | cluster(Cluster)

type Piece { low: Int, high: Int, weight: F64, action: Action }

// Returns a piece for each cluster, and one for each run that's in no cluster.
fn to_pieces(goal: Goal, clusters: [Cluster]) -> List<Piece> {
  proved require are_runs_of(goal.runs, goal.values)
  proved require every cluster in clusters { cluster.suits(goal) }
  claim are_sound(goal, result)
  claim every x: Int {
    if goal.has(x) {
      in_cluster(result, x) or exits(result, x, goal.destination(x))
    }
  }

  claim space_for(result) <= clusters.sum(cluster => cluster.table_size(goal.runs))

  runs = goal.runs
  var pieces = List<Piece>(), start = 0, next_cluster = 0
  pieces.reserve(runs.size)
  while runs.get(start) is some(run) {
    invariant are_pieces_up_to(goal, pieces, start)
    invariant space_for(pieces) == clusters[..next_cluster].sum(each => each.table_size(runs))
    decreases runs.size - start

    if clusters.get(next_cluster) is some(cluster) and cluster.start == start {
      high = runs[cluster.end - 1].high
      weight = runs[start..cluster.end].sum(each => each.weight)
      pieces.push(Piece { low: run.low, high, weight, action: :cluster(cluster) })
      (start, next_cluster) = (cluster.end, next_cluster + 1)
    } else {
      pieces.push(Piece {
        low: run.low,
        high: run.high,
        weight: run.weight,
        action: :exit(run.destination),
      })

      start += 1
    }
  }

  pieces
}

// Joins neighbors that have the same action, and returns how many pieces are left at the front.
fn join_matching(edit pieces: [Piece], goal: ProofOnly<Goal>) -> Size {
  proved require are_sound(goal, pieces)
  claim result <= pieces.size
  claim are_sound(goal, pieces[..result]) and stand_for(pieces[..result], old pieces)

  var size: Size = 0
  for index in 0..pieces.size {
    invariant size <= index and identical(pieces[index..], (old pieces)[index..])

    // The pieces at the front do all that those before the index did.
    invariant are_joined(goal, pieces[..size], (old pieces)[..index])

    spec joined = pieces[..size]
    if size > 0 and pieces[size - 1].action == pieces[index].action {
      pieces[size - 1].high = pieces[index].high
      pieces[size - 1].weight += pieces[index].weight
    } else {
      pieces[size] = pieces[index]
      size += 1
    }

    proof one_more_is_joined(goal, old pieces, index, joined, pieces[..size])
  }

  size
}

// Moves one piece to the front, and returns where the others end.
fn move_to_front(edit pieces: [Piece], index: Int) -> Size {
  proved require 0 <= index < pieces.size, pieces.size >= 2
  claim 2 <= result <= pieces.size and identical(pieces[0], (old pieces)[index])
  claim are_others(pieces[1..result], old pieces, index)

  // Once the piece's values have left, two matching neighbors can be one piece across the hole.
  var rest_end = pieces.size
  if neighbors_match(pieces, index) {
    pieces[index - 1].high = pieces[index + 1].high
    pieces[index - 1].weight += pieces[index + 1].weight
    pieces[index + 1..].rotate_left(1)
    rest_end -= 1
  }

  pieces[..=index].rotate_right(1)
  rest_end
}

fn neighbors_match(pieces: [Piece], index: Int) -> Bool {
  0 < index < pieces.size - 1 and pieces[index - 1].action == pieces[index + 1].action
}

// The shortest condition that holds for one piece and for none of the others.
fn inside(pieces: [Piece], index: Int) -> Condition {
  proved require 0 <= index < pieces.size, are_apart(pieces)
  claim singles_out(result, pieces, index, true)

  Piece { low, high, .. } = pieces[index]
  range_check(low, high, needs_low: index > 0, needs_high: index < pieces.size - 1)
}

// The shortest condition that holds from low to high, and checks the bounds that are needed.
fn range_check(low: Int, high: Int, needs_low: Bool, needs_high: Bool) -> Condition {
  if low == high { return :equal(low) }
  if not needs_low { return :at_most(high) }
  if not needs_high { return :at_least(low) }

  :within(low, high)
}

// The shortest condition that holds for all the pieces but one.
fn outside(pieces: [Piece], index: Int) -> Condition {
  proved require 0 <= index < pieces.size, pieces.size >= 2, are_apart(pieces)
  claim singles_out(result, pieces, index, false)

  if index == 0 { return :at_least(pieces[1].low) }
  if index == pieces.size - 1 { return :at_most(pieces[index - 1].high) }

  :outside(pieces[index].low, pieces[index].high)
}
