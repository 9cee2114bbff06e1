// Joins the pieces of a switch with a weighted search tree, and writes the code.
//
// Each node of the tree is given pieces in rising order. Every value that reaches the node lies in
// one of them, and that piece is right for it. The gaps that go to the default are pieces like any
// other, so a node with one piece needs no test, and no bound is checked twice.

import ./bit_tests
import ./cases { Run }
import ./clusters { Cluster, Technique }
import ./machine { Code, Condition, Destination }
import ./tables

// A piece with this share of a node's weight is tested for by itself, instead of halving the node.
// The number is from Dagan, Filmus, Gabizon and Moran, "Twenty (simple) questions".
const heavy_share = 0.3

// In shaping the tree, every piece gets this share of the average weight on top of its own. Without
// that, cases that were never seen could end up in one long chain.
const floor_share = 1.0 / 256.0

// What to do with a value that's known to be in a piece. A cluster has the index of its first run,
// and the index after its last.
type Action = exit(Destination) | cluster(Technique, Size, Size)

type Piece { low: Int, high: Int, weight: F64, action: Action }

// What a node's pieces weigh, without and with the floor, and the index of the heaviest.
type Node { weight: F64, floored: F64, heaviest: Size }

type Writer {
  runs: List<Run>,
  code: Code = Code {},
  floor_weight: F64,

  // The indexes of the runs that are tested for ahead of their clusters.
  shortcuts: Set<Int> = Set(),

  // The total, over the tests written so far, of the weight that reaches each.
  weighted_tests: F64 = 0.0,
}

// Returns the code, and the number of tests that it runs on average.
pub fn write_code(take runs: List<Run>, clusters: [Cluster]) -> (Code, F64) {
  var pieces = to_pieces(runs, clusters)
  total = pieces.sum(piece => piece.weight)
  var writer = Writer { runs, floor_weight: floor_share * total / F64(pieces.size) }
  writer.write_node(edit pieces)
  (take writer.code, writer.weighted_tests / total)
}

// Returns a piece for each cluster, and one for each run that's in no cluster.
fn to_pieces(runs: [Run], clusters: [Cluster]) -> List<Piece> {
  var pieces = List<Piece>(), start = 0, next_cluster = 0
  while runs.get(start) is some(run) {
    var end = start + 1, action = Action.exit(run.destination)
    if clusters.get(next_cluster) is some(cluster) and cluster.low == run.low {
      while runs[end - 1].high < cluster.high { end += 1 }
      action = :cluster(cluster.technique, start, end)
      next_cluster += 1
    }

    weight = runs[start..end].sum(each => each.weight)
    pieces.push(Piece { low: run.low, high: runs[end - 1].high, weight, action })
    start = end
  }

  pieces
}

// allow(deep-input): a node passes on at most 70% of its weight, so the floor keeps it logarithmic.
fn Writer.write_node(edit self, edit pieces: [Piece]) {
  claim terminates
  decreases (pieces.size, 3)

  var size = pieces.size, node = @weigh(pieces)
  for _ in 0..@runs.size {  // No run gets a second shortcut.
    if size == 1 or not @write_shortcut(edit pieces[node.heaviest], node) { break }
    size = join_matching(edit pieces[..size])
    node = @weigh(pieces[..size])
  }

  if size == 1 { @write_leaf(pieces[0].action) } else { @write_choice(edit pieces[..size], node) }
}

fn Writer.write_choice(edit self, edit pieces: [Piece], node: Node) {
  decreases (pieces.size, 2)

  @weighted_tests += node.weight
  if pieces.size == 3 and neighbors_match(pieces, 1) {
    // One test settles all three, whatever they weigh.
    @single_out(edit pieces, 1)
  } else if pieces[node.heaviest].weight + @floor_weight >= heavy_share * node.floored {
    @single_out(edit pieces, node.heaviest)
  } else {
    middle = @balance_point(pieces, node.floored)
    @fork(:at_least(pieces[middle].low), edit pieces[middle..], edit pieces[..middle])
  }
}

fn Writer.weigh(self, pieces: [Piece]) -> Node {
  var weight = 0.0, heaviest = 0
  for index, piece in pieces {
    weight += piece.weight
    if piece.weight > pieces[heaviest].weight { heaviest = index }
  }

  Node { weight, floored: weight + @floor_weight * F64(pieces.size), heaviest }
}

// Tests for a cluster's hottest run ahead of the cluster, and returns true, if that pays.
fn Writer.write_shortcut(edit self, edit piece: Piece, node: Node) -> Bool {
  :cluster(_, start, end) = piece.action else return false
  if piece.weight < heavy_share * node.floored { return false }

  offset = @runs[start..end].find_max_by(run => run.weight) else panic("a cluster has runs")
  edit hot = @runs[start + offset]
  if not shortcut_pays(hot.weight, piece.weight, node.floored) { return false }

  condition: Condition = if hot.low == hot.high {
    :equal(hot.low)
  } else {
    :within(hot.low, hot.high)
  }

  @code.instructions.push(:branch(condition, :exit(hot.destination)))
  @weighted_tests += node.weight

  // The run stays in its cluster, where its values no longer arrive.
  hot.weight = 0.0
  @shortcuts.add(start + offset)
  piece.weight = @runs[start..end].sum(run => run.weight)
  if @only_destination(start, end) is some(destination) { piece.action = :exit(destination) }
  true
}

// Returns a cluster's one destination, if shortcuts have left it with no other.
fn Writer.only_destination(self, start: Size, end: Size) -> Destination? {
  var found: Destination? = none
  for index in start..end {
    if @shortcuts.has(index) { continue }
    if found is some(other) and other != @runs[index].destination { return none }
    found = @runs[index].destination
  }

  found
}

// Joins neighbors that have the same action, and returns how many pieces are left at the front.
fn join_matching(edit pieces: [Piece]) -> Size {
  claim result <= pieces.size

  var size: Size = 0
  for index in 0..pieces.size {
    if size > 0 and pieces[size - 1].action == pieces[index].action {
      pieces[size - 1].high = pieces[index].high
      pieces[size - 1].weight += pieces[index].weight
    } else {
      pieces[size] = pieces[index]
      size += 1
    }
  }

  size
}

// A shortcut saves the hot run at least one test. But the rest of its cluster still has to be told
// apart from the node's other pieces. That costs all that remains one test at most, and about the
// entropy if little of the cluster is left.
fn shortcut_pays(hot: F64, cluster: F64, node: F64) -> Bool {
  remaining = node - hot
  share = min((cluster - hot) / remaining, 0.5)
  entropy = if share > 0.0 {
    -share * share.log2() - (1.0 - share) * (1.0 - share).log2()
  } else {
    0.0
  }

  hot >= heavy_share * node and hot > remaining * entropy
}

// Returns how many pieces to put on the left, so that the sides weigh as nearly the same as they
// can.
fn Writer.balance_point(self, pieces: [Piece], floored: F64) -> Int {
  var left = pieces[0].weight + @floor_weight
  for index in 1..pieces.size - 1 {
    weight = pieces[index].weight + @floor_weight
    if 2.0 * left + weight >= floored { return index }
    left += weight
  }

  pieces.size - 1
}

// Tests for one piece, and then goes on with the others.
fn Writer.single_out(edit self, edit pieces: [Piece], index: Int) {
  require pieces.size >= 2
  decreases (pieces.size, 1)

  // A cluster's code comes straight after its range check, so that it runs without a jump.
  is_cluster = pieces[index].action is :cluster(_, _, _)
  condition = if is_cluster { outside(pieces, index) } else { inside(pieces, index) }

  // Once the piece's values have left, two matching neighbors can be one piece across the hole.
  var rest_end = pieces.size
  if neighbors_match(pieces, index) {
    pieces[index - 1].high = pieces[index + 1].high
    pieces[index - 1].weight += pieces[index + 1].weight
    pieces[index + 1..].rotate_left(1)
    rest_end -= 1
  }

  pieces[..=index].rotate_right(1)
  if is_cluster {
    @fork(condition, edit pieces[1..rest_end], edit pieces[..1])
  } else {
    @fork(condition, edit pieces[..1], edit pieces[1..rest_end])
  }
}

fn neighbors_match(pieces: [Piece], index: Int) -> Bool {
  0 < index < pieces.size - 1 and pieces[index - 1].action == pieces[index + 1].action
}

// The shortest condition that holds for one piece and for none of the others.
fn inside(pieces: [Piece], index: Int) -> Condition {
  Piece { low, high, .. } = pieces[index]
  if low == high { return :equal(low) }
  if index == 0 { return :at_most(high) }
  if index == pieces.size - 1 { return :at_least(low) }

  :within(low, high)
}

// The shortest condition that holds for all the pieces but one.
fn outside(pieces: [Piece], index: Int) -> Condition {
  if index == 0 { return :at_least(pieces[1].low) }
  if index == pieces.size - 1 { return :at_most(pieces[index - 1].high) }

  :outside(pieces[index].low, pieces[index].high)
}

// Writes a branch, the code that it falls through to, and then the code that it goes to.
fn Writer.fork(edit self, condition: Condition, edit taken: [Piece], edit rest: [Piece]) {
  require taken.size > 0, rest.size > 0
  decreases (taken.size + rest.size, 0)

  if taken is [only] and only.action is :exit(destination) {
    @code.instructions.push(:branch(condition, :exit(destination)))
    return @write_node(edit rest)
  }

  // The target isn't known until the rest has been written.
  at = @code.instructions.size
  @code.instructions.push(:branch(condition, :instruction(at)))
  @write_node(edit rest)
  @code.instructions[at] = :branch(condition, :instruction(@code.instructions.size))
  @write_node(edit taken)
}

fn Writer.write_leaf(edit self, action: Action) {
  match action {
    :exit(destination) => @code.instructions.push(:exit(destination))
    :cluster(:bit_tests, start, end) => @write_bit_tests(start, end)
    :cluster(:jump_table, start, end) => @write_table(start, end)
  }
}

fn Writer.write_table(edit self, start: Size, end: Size) {
  runs = @runs[start..end]
  @weighted_tests += runs.sum(run => run.weight)
  @code.instructions.push(:jump_table(runs[0].low, @code.tables.size))
  @code.tables.push(tables.entries(runs))
}

// The last destination needs no test, since it has every value that's left.
fn Writer.write_bit_tests(edit self, start: Size, end: Size) {
  runs = @runs[start..end]
  masks = bit_tests.masks(runs)
  last = masks.size - 1
  for index, mask in masks[..last] {
    @weighted_tests += masks[index..].sum(each => each.weight)
    @code.instructions.push(:branch(:bit_set(runs[0].low, mask.bits), :exit(mask.destination)))
  }

  @code.instructions.push(:exit(masks[last].destination))
}
