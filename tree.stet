// Joins the pieces of a switch with a weighted search tree, and writes the code.
//
// Each node of the tree is given pieces in rising order. Every possible value that reaches the node
// lies in one of them, and that piece is right for it. The gaps that go to the default are pieces
// like any other, so a node with one piece needs no test, and no bound is checked twice.
//
// The proof that the code is right rests on Writer.has_written, in proofs/writer.stet.

import ./bit_tests
import ./clusters { Cluster, Technique, filled_is_of_slice }
import ./density { Percent, are_dense, meets_threshold }
import ./machine { Code, Condition, Destination, has_bit }
import ./merging { Run, are_rising, are_runs_of, in_runs }
import ./tables
import ./trimming
import ./values { ValueSet }

part proofs/pieces, proofs/trimmed, proofs/writer

// A piece with this share of a node's weight is tested for by itself, instead of halving the node.
// The number is from Dagan, Filmus, Gabizon and Moran, "Twenty (simple) questions".
const heavy_share = 0.3

// In shaping the tree, every piece gets this share of the average weight on top of its own. Without
// that, cases that were never seen could end up in one long chain.
const floor_share = 1.0 / 256.0

// What to do with a value that's known to be in a piece. A cluster has the index of its first run,
// and the index after its last.
type Action = exit(Destination) | cluster(Technique, Size, Size)

type Piece { low: Int, high: Int, weight: F64, action: Action }

// What a node's pieces weigh, without and with the floor, and the index of the heaviest.
type Node { weight: F64, floored: F64, heaviest: Size }

// What the code is proved against: the runs as they were given, the possible values, and what makes
// a table dense.
pub spec data Goal { runs: List<Run>, values: ValueSet, default: Destination, min_density: Int }

pub spec fn Goal.is_dense(self, entries: [Destination]) -> Bool {
  meets_threshold(entries.count(entry => entry != @default), entries.size, @min_density)
}

// Whether a table is still dense if the entries for impossible values count as empty.
pub spec fn Goal.is_dense_at(self, base: Int, entries: [Destination]) -> Bool {
  opaque

  used = tables.used_count(entries, base, entries.size, @values, @default)
  meets_threshold(used, entries.size, @min_density)
}

pub spec fn Goal.has_dense_jumps(self, code: Code) -> Bool {
  every instruction in code.instructions {
    if instruction is :jump_table(base, index) {
      index < code.tables.size and @is_dense_at(base, code.tables[index])
    }
  }
}

pub spec fn table_bytes(code: Code) -> Int { 4 * code.tables.sum(entries => entries.size) }

type Writer {
  goal: ProofOnly<Goal>,
  runs: List<Run>,
  default: Destination,
  min_density: Percent,
  code: Code = Code {},
  floor_weight: F64,

  // The indexes of the runs that are tested for ahead of their clusters.
  shortcuts: Set<Int> = Set(),

  // The total, over the tests written so far, of the weight that reaches each.
  weighted_tests: F64 = 0.0,
}

// Returns the code, and the number of tests that it runs on average.
pub fn write_code(
  take runs: List<Run>,
  clusters: [Cluster],
  default: Destination,
  min_density: Percent,
  goal: ProofOnly<Goal>,
) -> (Code, F64) {
  proved require goal.default == default, goal.min_density == min_density
  proved require identical(goal.runs, runs), are_runs_of(runs, goal.values)
  proved require every cluster in clusters { cluster.suits(runs, goal.default, goal.min_density) }
  proved require every cluster in clusters { cluster.table_size() <= Size.largest() }
  claim every x: Int {
    every run in runs {
      if run.has(x) { result.0.destination_from(0, x) == run.destination }
    }
  }

  claim result.0.jumps_forward_from(0)
  claim goal.has_dense_jumps(result.0)
  claim every entries in result.0.tables { goal.is_dense(entries) }
  claim table_bytes(result.0) <= clusters.sum(cluster => cluster.table_size())

  var pieces = to_pieces(runs, clusters, goal)
  total = pieces.sum(piece => piece.weight)
  floor_weight = floor_share * total / F64(pieces.size)
  var writer = Writer { goal, runs, default, min_density, floor_weight }
  writer.write_node(edit pieces)
  (take writer.code, writer.weighted_tests / total)
}

// Returns a piece for each cluster, and one for each run that's in no cluster.
fn to_pieces(runs: [Run], clusters: [Cluster], goal: ProofOnly<Goal>) -> List<Piece> {
  proved require identical(goal.runs, runs), are_runs_of(runs, goal.values)
  proved require every cluster in clusters { cluster.suits(runs, goal.default, goal.min_density) }
  proved require every cluster in clusters { cluster.table_size() <= Size.largest() }
  claim goal.are_sound(result)
  claim every x: Int {
    if goal.has(x) {
      in_cluster(result, x) or exits(result, x, goal.destination(x))
    }
  }

  claim space_for(result) <= clusters.sum(cluster => cluster.table_size())

  var pieces = List<Piece>(), start = 0, next_cluster = 0
  while runs.get(start) is some(run) {
    invariant goal.are_pieces_up_to(pieces, start)
    invariant space_for(pieces) == clusters[..next_cluster].sum(each => each.table_size())
    decreases runs.size - start

    var end = start + 1, action = Action.exit(run.destination)
    if clusters.get(next_cluster) is some(cluster) and cluster.low == run.low {
      while runs[end - 1].high < cluster.high {
        invariant start < end <= runs.size and runs[end - 1].high <= cluster.high
        decreases runs.size - end

        end += 1
      }

      proof filled_is_of_slice(runs, goal.default, start, end)
      action = :cluster(cluster.technique, start, end)
      next_cluster += 1
    }

    weight = runs[start..end].sum(each => each.weight)
    piece = Piece { low: run.low, high: runs[end - 1].high, weight, action }
    pieces.push(piece)
    start = end
  }

  pieces
}

// allow(deep-input): a node passes on at most 70% of its weight, so the floor keeps it logarithmic.
fn Writer.write_node(edit self, edit pieces: [Piece]) {
  proved require @can_write(pieces)
  claim @has_written(old self, old pieces)
  claim terminates
  decreases (space_for(pieces), pieces.size, 3)

  earlier_shortcuts = @shortcuts.size
  var size = pieces.size, node = @weigh(pieces)
  for _ in 0..@runs.size {  // No run gets a second shortcut.
    // The shortcuts so far are right, if the node goes on to serve the pieces that are left.
    invariant @is_left_with(pieces[..size], old self, old pieces)

    spec (before, had) = (self, pieces[..size])
    if size == 1 or not @write_shortcut(edit pieces[node.heaviest], node) { break }
    spec changed = pieces[..size]
    size = join_matching(edit pieces[..size], @goal)
    proof shortcut_is_branch(before, self, had, changed, node.heaviest, pieces[..size])
    proof branch_leaves_rest(before, self, had, pieces[..size])
    node = @weigh(pieces[..size])
  }

  // Tables are trimmed once the node has all of its shortcuts, and before their bounds are checked.
  if @shortcuts.size > earlier_shortcuts and @trimmed(pieces[..size]) is some(found) {
    var trimmed = found
    size = join_matching(edit trimmed, @goal)
    return @write_node(edit trimmed[..size])
  }

  if size == 1 { @write_leaf(pieces[0]) } else { @write_choice(edit pieces[..size], node) }
}

fn Writer.write_choice(edit self, edit pieces: [Piece], node: Node) {
  proved require @can_write(pieces), pieces.size >= 2, node.heaviest < pieces.size
  claim @has_written(old self, old pieces)
  decreases (space_for(pieces), pieces.size, 2)

  @weighted_tests += node.weight
  if pieces.size == 3 and neighbors_match(pieces, 1) {
    // One test settles all three, whatever they weigh.
    @single_out(edit pieces, 1)
  } else if pieces[node.heaviest].weight + @floor_weight >= heavy_share * node.floored {
    @single_out(edit pieces, node.heaviest)
  } else {
    middle = @balance_point(pieces, node.floored)
    condition = Condition.at_least(pieces[middle].low)
    @fork(condition, edit pieces[middle..], edit pieces[..middle], proof_only(old pieces))
  }
}

fn Writer.weigh(self, pieces: [Piece]) -> Node {
  claim pieces.size == 0 or result.heaviest < pieces.size

  var weight = 0.0, heaviest = 0
  for index, piece in pieces {
    weight += piece.weight
    if piece.weight > pieces[heaviest].weight { heaviest = index }
  }

  Node { weight, floored: weight + @floor_weight * F64(pieces.size), heaviest }
}

// Tests for a cluster's hottest run ahead of the cluster, and returns true, if that pays.
fn Writer.write_shortcut(edit self, edit piece: Piece, node: Node) -> Bool {
  proved require @is_valid(), @goal.is_sound(piece)
  claim result or (identical(self, old self) and identical(piece, old piece))
  claim if result { @has_shortcut(old self, old piece, piece) }

  :cluster(_, start, end) = piece.action else return false
  if piece.weight < heavy_share * node.floored { return false }

  offset = @runs[start..end].find_max_by(run => run.weight) else panic("a cluster has runs")
  index = start + offset
  if not shortcut_pays(@runs[index].weight, piece.weight, node.floored) { return false }

  condition = inside_run(@runs, index)
  edit hot = @runs[index]
  @code.instructions.push(:branch(condition, :exit(hot.destination)))
  @weighted_tests += node.weight

  // The run stays in its cluster, where its values no longer arrive.
  hot.weight = 0.0
  @shortcuts.add(index)
  piece.weight = @runs[start..end].sum(run => run.weight)
  if @only_destination(start, end) is some(destination) { piece.action = :exit(destination) }
  true
}

// A condition that holds for one run and for none of the others. It leaves out a bound that would
// only keep out impossible values.
fn inside_run(runs: [Run], index: Size) -> Condition {
  proved require index < runs.size, are_rising(runs)
  claim result is not :bit_set(_, _)
  claim every i, run in runs {
    every x: Int {
      if run.has(x) { result.answer(x) == (i == index) }
    }
  }

  Run { low, high, .. } = runs[index]
  if low == high { return :equal(low) }
  if index == 0 and low > Int.min_value() { return :at_most(high) }
  if index == runs.size - 1 and high < Int.max_value() { return :at_least(low) }

  :within(low, high)
}

// Returns a cluster's one destination, if shortcuts have left it with no other.
fn Writer.only_destination(self, start: Size, end: Size) -> Destination? {
  proved require start <= end <= @runs.size
  claim if result is some(only) { @all_go_to(start, end, only) }

  var found: Destination? = none
  for index in start..end {
    invariant every i in start..index { @shortcuts.has(i) or found == @runs[i].destination }

    if @shortcuts.has(index) { continue }
    if found is some(other) and other != @runs[index].destination { return none }
    found = @runs[index].destination
  }

  found
}

// Returns some pieces with their tables trimmed, or none if no table can be.
fn Writer.trimmed(self, pieces: [Piece]) -> List<Piece>? {
  proved require @can_write(pieces)
  claim if result is some(found) {
    found.size > 0 and @can_replace(found, pieces) and space_for(found) < space_for(pieces)
  }

  var trimmed = List<Piece>(), done = 0
  for index, piece in pieces {
    invariant 0 <= done <= index and @can_replace(trimmed, pieces[..done])
    invariant done == 0 or (trimmed.size > 0 and space_for(trimmed) < space_for(pieces[..done]))

    left = @trimmed_table(piece) else continue
    proof replacements_join(self, pieces, done, index, trimmed, pieces[done..index])
    trimmed.extend(pieces[done..index])
    trimmed.append(left)
    done = index + 1
  }

  if done == 0 { return none }
  proof replacements_join(self, pieces, done, pieces.size, trimmed, pieces[done..])
  trimmed.extend(pieces[done..])
  trimmed
}

// Returns the pieces that a table leaves once it's trimmed, or none if it can't be.
fn Writer.trimmed_table(self, piece: Piece) -> List<Piece>? {
  proved require @is_valid(), @goal.is_sound(piece)
  claim if result is some(found) {
    found.size > 0 and @can_replace(found, [piece]) and space_for(found) < piece.space()
  }

  :cluster(:jump_table, start, end) = piece.action else return none
  (from, to) = try trimming.narrowest(@runs, start, end, @shortcuts, @default, @min_density)
  proof same_values_fill_alike(@runs[from..to], @goal.runs[from..to], @default)
  (below, kept, above) = (@exits_left(start, from), @table_piece(from, to), @exits_left(to, end))
  proof covers_join(self, below + [kept], above, start, to, end)
  below + [kept] + above
}

// Returns a piece for each of some runs that no shortcut has taken.
fn Writer.exits_left(self, start: Size, end: Size) -> List<Piece> {
  proved require @is_valid(), start <= end <= @runs.size
  claim @covers(result, start, end) and space_for(result) == 0

  var pieces = List<Piece>()
  for index in start..end {
    invariant @covers(pieces, start, index) and space_for(pieces) == 0

    if @shortcuts.has(index) { continue }
    Run { low, high, destination, weight, .. } = @runs[index]
    pieces.push(Piece { low, high, weight, action: :exit(destination) })
  }

  pieces
}

// Returns a piece for a table, or for its one destination if shortcuts leave it nothing to decide.
fn Writer.table_piece(self, start: Size, end: Size) -> Piece {
  proved require @is_valid(), @goal.suits(:jump_table, start, end)
  claim @covers([result], start, end) and result.space() <= 4 * @goal.width(start, end)

  weight = @runs[start..end].sum(run => run.weight)
  action = @only_destination(start, end).map(only => Action.exit(only))
    else Action.cluster(:jump_table, start, end)
  Piece { low: @runs[start].low, high: @runs[end - 1].high, weight, action }
}

// Joins neighbors that have the same action, and returns how many pieces are left at the front.
fn join_matching(edit pieces: [Piece], goal: ProofOnly<Goal>) -> Size {
  proved require goal.are_sound(pieces)
  claim result <= pieces.size
  claim goal.are_sound(pieces[..result]) and stand_for(pieces[..result], old pieces)

  var size: Size = 0
  for index in 0..pieces.size {
    invariant size <= index and identical(pieces[index..], (old pieces)[index..])

    // The pieces at the front do all that those before the index did.
    invariant goal.are_joined(pieces[..size], (old pieces)[..index])

    spec joined = pieces[..size]
    if size > 0 and pieces[size - 1].action == pieces[index].action {
      pieces[size - 1].high = pieces[index].high
      pieces[size - 1].weight += pieces[index].weight
    } else {
      pieces[size] = pieces[index]
      size += 1
    }

    proof one_more_is_joined(goal, old pieces, index, joined, pieces[..size])
  }

  size
}

// A shortcut saves the hot run at least one test. But the rest of its cluster still has to be told
// apart from the node's other pieces. That costs all that remains one test at most, and about the
// entropy if little of the cluster is left.
fn shortcut_pays(hot: F64, cluster: F64, node: F64) -> Bool {
  remaining = node - hot
  share = min((cluster - hot) / remaining, 0.5)
  entropy = if share > 0.0 {
    -share * share.log2() - (1.0 - share) * (1.0 - share).log2()
  } else {
    0.0
  }

  hot >= heavy_share * node and hot > remaining * entropy
}

// Returns how many pieces to put on the left, so that the sides weigh as nearly the same as they
// can.
fn Writer.balance_point(self, pieces: [Piece], floored: F64) -> Int {
  claim pieces.size < 2 or 0 < result < pieces.size

  var left = pieces[0].weight + @floor_weight
  for index in 1..pieces.size - 1 {
    weight = pieces[index].weight + @floor_weight
    if 2.0 * left + weight >= floored { return index }
    left += weight
  }

  pieces.size - 1
}

// Tests for one piece, and then goes on with the others.
fn Writer.single_out(edit self, edit pieces: [Piece], index: Int) {
  require pieces.size >= 2
  proved require @can_write(pieces), 0 <= index < pieces.size
  claim @has_written(old self, old pieces)
  decreases (space_for(pieces), pieces.size, 1)

  // A cluster's code comes straight after its range check, so that it runs without a jump.
  is_cluster = pieces[index].action is :cluster(_, _, _)
  condition = if is_cluster { outside(pieces, index) } else { inside(pieces, index) }

  rest_end = move_to_front(edit pieces, index)
  proof one_piece_splits(
    @goal,
    old pieces,
    index,
    condition,
    is_cluster,
    pieces[..1],
    pieces[1..rest_end],
  )
  if is_cluster {
    @fork(condition, edit pieces[1..rest_end], edit pieces[..1], proof_only(old pieces))
  } else {
    @fork(condition, edit pieces[..1], edit pieces[1..rest_end], proof_only(old pieces))
  }
}

// Moves one piece to the front, and returns where the others end.
fn move_to_front(edit pieces: [Piece], index: Int) -> Size {
  proved require 0 <= index < pieces.size, pieces.size >= 2
  claim 2 <= result <= pieces.size and identical(pieces[0], (old pieces)[index])
  claim are_others(pieces[1..result], old pieces, index)

  // Once the piece's values have left, two matching neighbors can be one piece across the hole.
  var rest_end = pieces.size
  if neighbors_match(pieces, index) {
    pieces[index - 1].high = pieces[index + 1].high
    pieces[index - 1].weight += pieces[index + 1].weight
    pieces[index + 1..].rotate_left(1)
    rest_end -= 1
  }

  pieces[..=index].rotate_right(1)
  rest_end
}

fn neighbors_match(pieces: [Piece], index: Int) -> Bool {
  0 < index < pieces.size - 1 and pieces[index - 1].action == pieces[index + 1].action
}

// The shortest condition that holds for one piece and for none of the others.
fn inside(pieces: [Piece], index: Int) -> Condition {
  proved require 0 <= index < pieces.size, are_apart(pieces)
  claim singles_out(result, pieces, index, true)

  Piece { low, high, .. } = pieces[index]
  if low == high { return :equal(low) }
  if index == 0 { return :at_most(high) }
  if index == pieces.size - 1 { return :at_least(low) }

  :within(low, high)
}

// The shortest condition that holds for all the pieces but one.
fn outside(pieces: [Piece], index: Int) -> Condition {
  proved require 0 <= index < pieces.size, pieces.size >= 2, are_apart(pieces)
  claim singles_out(result, pieces, index, false)

  if index == 0 { return :at_least(pieces[1].low) }
  if index == pieces.size - 1 { return :at_most(pieces[index - 1].high) }

  :outside(pieces[index].low, pieces[index].high)
}

// Writes a branch, the code that it falls through to, and then the code that it goes to. The whole
// is the pieces that the node had before it was split.
fn Writer.fork(
  edit self,
  condition: Condition,
  edit taken: [Piece],
  edit rest: [Piece],
  whole: ProofOnly<List<Piece>>,
) {
  require taken.size > 0, rest.size > 0
  proved require @is_valid(), @goal.splits(condition, whole, taken, rest)
  claim @has_written(old self, whole)
  decreases (space_for(whole), taken.size + rest.size, 0)

  if taken is [only] and only.action is :exit(destination) {
    @code.instructions.push(:branch(condition, :exit(destination)))
    return @write_node(edit rest)
  }

  // The target isn't known until the rest has been written.
  at = @code.instructions.size
  @code.instructions.push(:branch(condition, :instruction(at)))
  spec pushed = self
  @write_node(edit rest)
  spec fallen = self
  @code.instructions[at] = :branch(condition, :instruction(@code.instructions.size))
  spec patched = self
  @write_node(edit taken)
  proof fork_is_right(
    old self,
    pushed,
    fallen,
    patched,
    self,
    condition,
    whole,
    old taken,
    old rest,
  )
}

fn Writer.write_leaf(edit self, piece: Piece) {
  proved require @is_valid(), @goal.is_sound(piece)
  claim @has_written(old self, [piece])

  match piece.action {
    :exit(destination) => @code.instructions.push(:exit(destination))
    :cluster(:bit_tests, start, end) => @write_bit_tests(start, end)
    :cluster(:jump_table, start, end) => @write_table(start, end)
  }
}

fn Writer.write_table(edit self, start: Size, end: Size) {
  proved require @is_valid(), start < end <= @runs.size
  proved require @goal.suits(:jump_table, start, end)
  claim @has_settled(old self, start, end)
  claim table_bytes(@code) == table_bytes(old @code) + 4 * @goal.width(start, end)

  runs = @runs[start..end]
  proof same_values_fill_alike(runs, @goal.runs[start..end], @goal.default)
  @weighted_tests += runs.sum(run => run.weight)
  @code.instructions.push(:jump_table(runs[0].low, @code.tables.size))
  @code.tables.push(tables.entries(runs))
  proof table_is_dense(@goal, start, end, @code.tables[@code.tables.size - 1])
}

// A destination that shortcuts have settled gets no mask. The last of the others needs no test,
// since it has every value that's left.
fn Writer.write_bit_tests(edit self, start: Size, end: Size) {
  proved require @is_valid(), start < end <= @runs.size
  proved require @goal.suits(:bit_tests, start, end)
  claim @has_settled(old self, start, end) and identical(@code.tables, old @code.tables)

  spec at = @code.instructions.size
  runs = @runs[start..end]
  all = bit_tests.masks(runs)
  left = @destinations_left(start, end)
  masks = all.filter(mask => left.has(mask.destination))

  // Each destination that's left keeps all of its bits.
  prove every bit: Int {
    every to: Destination {
      bit_tests.masks_send(masks, bit, to) == (bit_tests.masks_send(all, bit, to) and left.has(to))
    }
  }

  for index, mask in masks {
    // Each mask so far has its instruction, in order.
    invariant @code.instructions.size == at + index
    invariant has_bit_tests(@code, at, runs[0].low, masks, index)

    if index == masks.size - 1 {
      @code.instructions.push(:exit(mask.destination))
    } else {
      @weighted_tests += masks[index..].sum(each => each.weight)
      @code.instructions.push(:branch(:bit_set(runs[0].low, mask.bits), :exit(mask.destination)))
    }
  }

  prove every x in runs[0].low..=runs[runs.size - 1].high {
    if @awaits(x) { @code.destination_from(at, x) == @goal.destination(x) }
  } by {
    if @awaits(x) {
      bit_tests_are_right(@code, at, all, masks, runs, @goal.run_at(x) - start, x)
    }
  }
}

// Returns the destinations of a cluster's runs that no shortcut has taken.
fn Writer.destinations_left(self, start: Size, end: Size) -> List<Destination> {
  proved require start <= end <= @runs.size
  claim every i in start..end { @shortcuts.has(i) or result.has(@runs[i].destination) }

  var left = List<Destination>()
  for index in start..end {
    if not @shortcuts.has(index) { left.push_unique(@runs[index].destination) }
  }

  left
}
