// Joins the pieces of a switch with a weighted search tree, and writes the code.
//
// Each node of the tree is given pieces in rising order. Every possible value that reaches the node
// lies in one of them, and that piece is right for it. The gaps that go to the default are pieces
// like any other, so a node with one piece needs no test, and no bound is checked twice.
//
// The proof that the code is right rests on Writer.has_written, in proofs/writer.stet.

import ./bit_tests
import ./clusters { Cluster }
import ./density { are_dense, filled_count, width_of }
import ./dividing { fewest_for_table }
import ./drafts { Draft, Goal, table_bytes }
import ./machine { Code, Condition, Destination, has_bit }
import ./merging { Run, are_rising, are_runs_of, in_runs }
import ./tables

part tree/leaves, tree/pieces, tree/shortcuts, tree/trimming
part proofs/pieces, proofs/trimmed, proofs/writer

// A piece with this share of a node's weight is tested for by itself, instead of halving the node.
// The number is from Dagan, Filmus, Gabizon and Moran, "Twenty (simple) questions".
const heavy_share = 0.3

// In shaping the tree, every piece gets this share of the average weight on top of its own. Without
// that, cases that were never seen could end up in one long chain.
const floor_share = 1.0 / 256.0

// How many pieces a node has, what they weigh without and with the floor, and the index of the
// heaviest. Shortcuts can make pieces join, and those that are left are then at the front.
type Node { size: Size, weight: F64, floored: F64, heaviest: Size }

type Writer {
  goal: Goal,
  code: Code = Code {},
  floor_weight: F64,

  // Whether each run is tested for ahead of its cluster.
  has_shortcut: List<Bool>,

  // The total, over the tests written so far, of the weight that reaches each.
  weighted_tests: F64 = 0.0,
}

// Returns a search tree over some clusters and the runs that are in none of them.
pub fn write_draft(goal: Goal, clusters: [Cluster]) -> Draft {
  proved require are_runs_of(goal.runs, goal.values)
  proved require every cluster in clusters { cluster.suits(goal) }
  claim goal.is_met_by(result) and result.size == result.code.size()
  claim table_bytes(result.code) <= clusters.sum(cluster => cluster.table_size(goal.runs))

  var pieces = to_pieces(goal, clusters)
  total = pieces.sum(piece => piece.weight)
  floor_weight = floor_share * total / F64(pieces.size)
  has_shortcut = List.filled(goal.runs.size, false)
  var writer = Writer { goal, floor_weight, has_shortcut }
  writer.write_node(edit pieces)
  Draft(take writer.code, writer.weighted_tests / total)
}

// Writes a node's shortcuts, trims its tables if it had any, and then chooses among what's left.
// allow(deep-input): a node passes on at most 70% of its weight, so the floor keeps it logarithmic.
fn Writer.write_node(edit self, edit pieces: [Piece]) {
  proved require @can_write(pieces)
  claim @has_written(old self, old pieces)
  claim terminates
  decreases (space_for(pieces), pieces.size, 3)

  if pieces is [only] { return @write_leaf(only) }

  var node = @weigh(pieces)
  if @write_shortcuts(edit pieces, edit node)
      and @trim_tables(pieces[..node.size], edit node) is some(found) {
    var trimmed = found
    @write_choice(edit trimmed[..node.size], node)
  } else {
    @write_choice(edit pieces[..node.size], node)
  }
}

fn Writer.write_choice(edit self, edit pieces: [Piece], node: Node) {
  proved require @can_write(pieces), node.heaviest < pieces.size
  claim @has_written(old self, old pieces)
  decreases (space_for(pieces), pieces.size, 2)

  // Shortcuts may have left nothing to choose between.
  if pieces is [only] { return @write_leaf(only) }

  @weighted_tests += node.weight
  if pieces.size == 3 and neighbors_match(pieces, 1) {
    // One test settles all three, whatever they weigh.
    @single_out(edit pieces, 1)
  } else if pieces[node.heaviest].weight + @floor_weight >= heavy_share * node.floored {
    @single_out(edit pieces, node.heaviest)
  } else {
    middle = @balance_point(pieces, node.floored)
    condition = Condition.at_least(pieces[middle].low)
    @fork(condition, edit pieces[middle..], edit pieces[..middle], proof_only(old pieces))
  }
}

inline fn Writer.weigh(self, pieces: [Piece]) -> Node {
  claim result.size == pieces.size and (pieces.size == 0 or result.heaviest < pieces.size)

  var weight = 0.0, heaviest = 0, most = 0.0
  for index, piece in pieces {
    weight += piece.weight
    if piece.weight > most { (heaviest, most) = (index, piece.weight) }
  }

  floored = weight + @floor_weight * F64(pieces.size)
  Node { size: pieces.size, weight, floored, heaviest }
}

// Returns how many pieces to put on the left, so that the sides weigh as nearly the same as they
// can.
fn Writer.balance_point(self, pieces: [Piece], floored: F64) -> Int {
  claim pieces.size < 2 or 0 < result < pieces.size

  var left = pieces[0].weight + @floor_weight
  for index in 1..pieces.size - 1 {
    weight = pieces[index].weight + @floor_weight
    if 2.0 * left + weight >= floored { return index }
    left += weight
  }

  pieces.size - 1
}

// Tests for one piece, and then goes on with the others.
fn Writer.single_out(edit self, edit pieces: [Piece], index: Int) {
  require pieces.size >= 2
  proved require @can_write(pieces), 0 <= index < pieces.size
  claim @has_written(old self, old pieces)
  decreases (space_for(pieces), pieces.size, 1)

  // A cluster's code comes straight after its range check, so that it runs without a jump.
  is_cluster = pieces[index].action is :cluster(_)
  condition = if is_cluster { outside(pieces, index) } else { inside(pieces, index) }

  rest_end = move_to_front(edit pieces, index)
  proof one_piece_splits(
    @goal,
    old pieces,
    index,
    condition,
    is_cluster,
    pieces[..1],
    pieces[1..rest_end],
  )
  if is_cluster {
    @fork(condition, edit pieces[1..rest_end], edit pieces[..1], proof_only(old pieces))
  } else {
    @fork(condition, edit pieces[..1], edit pieces[1..rest_end], proof_only(old pieces))
  }
}

// Writes a branch, the code that it falls through to, and then the code that it goes to. The whole
// is the pieces that the node had before it was split.
fn Writer.fork(
  edit self,
  condition: Condition,
  edit taken: [Piece],
  edit rest: [Piece],
  whole: ProofOnly<List<Piece>>,
) {
  require taken.size > 0, rest.size > 0
  proved require @is_valid(), splits(@goal, condition, whole, taken, rest)
  claim @has_written(old self, whole)
  decreases (space_for(whole), taken.size + rest.size, 0)

  if taken is [only] and only.action is :exit(destination) {
    @code.instructions.push(:branch(condition, :exit(destination)))
    return @write_node(edit rest)
  }

  // The target isn't known until the rest has been written.
  at = @code.instructions.size
  @code.instructions.push(:branch(condition, :instruction(at)))
  spec pushed = self
  @write_node(edit rest)
  spec fallen = self
  @code.instructions[at] = :branch(condition, :instruction(@code.instructions.size))
  spec patched = self
  @write_node(edit taken)
  proof fork_is_right(
    old self,
    pushed,
    fallen,
    patched,
    self,
    condition,
    whole,
    old taken,
    old rest,
  )
}
