// Joins the pieces of a switch with a weighted search tree, and writes the code.
//
// Each node of the tree is given pieces in rising order. Every value that reaches the node lies in
// one of them, and that piece is right for it. The gaps that go to the default are pieces like any
// other, so a node with one piece needs no test, and no bound is checked twice.

import ./cases { Run }
import ./machine { Code, Condition, Destination }

// A piece with this share of a node's weight is tested for by itself, instead of halving the node.
// The number is from Dagan, Filmus, Gabizon and Moran, "Twenty (simple) questions".
const heavy_share = 0.3

// In shaping the tree, every piece gets this share of the average weight on top of its own. Without
// that, cases that were never seen could end up in one long chain.
const floor_share = 1.0 / 256.0

type Piece { low: Int, high: Int, weight: F64, destination: Destination }

type Writer {
  code: Code = Code {},
  floor_weight: F64,

  // The total, over the tests written so far, of the weight that reaches each.
  weighted_tests: F64 = 0.0,
}

// Returns the code, and the number of tests that it runs on average.
pub fn write_code(runs: [Run]) -> (Code, F64) {
  var pieces =
    runs.map(Run { low, high, weight, destination } => { Piece { low, high, weight, destination } })

  total = pieces.sum(piece => piece.weight)
  var writer = Writer { floor_weight: floor_share * total / F64(pieces.size) }
  writer.write_node(edit pieces)
  (take writer.code, writer.weighted_tests / total)
}

// Each call passes on at most 70% of its weight, counting the floor, so the depth is logarithmic.
fn Writer.write_node(edit self, edit pieces: [Piece]) {
  if pieces is [only] { return @code.instructions.push(:exit(only.destination)) }

  var weight = 0.0, heaviest = 0
  for index, piece in pieces {
    weight += piece.weight
    if piece.weight > pieces[heaviest].weight { heaviest = index }
  }

  @weighted_tests += weight
  floored = weight + @floor_weight * F64(pieces.size)
  if pieces.size == 3 and neighbors_match(pieces, 1) {
    // One test settles all three, whatever they weigh.
    @single_out(edit pieces, 1)
  } else if pieces[heaviest].weight + @floor_weight >= heavy_share * floored {
    @single_out(edit pieces, heaviest)
  } else {
    middle = @balance_point(pieces, floored)
    @fork(:at_least(pieces[middle].low), edit pieces[middle..], edit pieces[..middle])
  }
}

// Returns how many pieces to put on the left, so that the sides weigh as nearly the same as they
// can.
fn Writer.balance_point(self, pieces: [Piece], floored: F64) -> Int {
  var left = pieces[0].weight + @floor_weight
  for index in 1..pieces.size - 1 {
    weight = pieces[index].weight + @floor_weight
    if 2.0 * left + weight >= floored { return index }
    left += weight
  }

  pieces.size - 1
}

// Tests for one piece, and then goes on with the others.
fn Writer.single_out(edit self, edit pieces: [Piece], index: Int) {
  condition = inside(pieces, index)

  // Once the piece's values have left, two matching neighbors can be one piece across the hole.
  var rest_end = pieces.size
  if neighbors_match(pieces, index) {
    pieces[index - 1].high = pieces[index + 1].high
    pieces[index - 1].weight += pieces[index + 1].weight
    pieces[index + 1..].rotate_left(1)
    rest_end -= 1
  }

  pieces[..=index].rotate_right(1)
  @fork(condition, edit pieces[..1], edit pieces[1..rest_end])
}

fn neighbors_match(pieces: [Piece], index: Int) -> Bool {
  0 < index < pieces.size - 1 and pieces[index - 1].destination == pieces[index + 1].destination
}

// The shortest condition that holds for one piece and for none of the others.
fn inside(pieces: [Piece], index: Int) -> Condition {
  Piece { low, high, .. } = pieces[index]
  if low == high { return :equal(low) }
  if index == 0 { return :at_most(high) }
  if index == pieces.size - 1 { return :at_least(low) }

  :within(low, high)
}

// Writes a branch, the code that it falls through to, and then the code that it goes to.
fn Writer.fork(edit self, condition: Condition, edit taken: [Piece], edit rest: [Piece]) {
  if taken is [only] {
    @code.instructions.push(:branch(condition, :exit(only.destination)))
    return @write_node(edit rest)
  }

  // The target isn't known until the rest has been written.
  at = @code.instructions.size
  @code.instructions.push(:branch(condition, :instruction(at)))
  @write_node(edit rest)
  @code.instructions[at] = :branch(condition, :instruction(@code.instructions.size))
  @write_node(edit taken)
}
