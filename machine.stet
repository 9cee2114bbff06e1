// The invented machine that a switch is compiled for.
//
// It has one register, x, which holds the signed 64-bit value that's being switched on and never
// changes. It starts at instruction 0, only jumps forward, and stops when it leaves for a
// destination.

// A place outside the switch. The caller chooses the numbers.
pub type Destination = u32

// The bytes that one entry of a jump table takes.
pub const entry_size = 4

// The number of values that one mask can tell apart.
pub const mask_bits = 64

// A range includes both of its ends. On a real processor, it's a subtraction and one unsigned
// comparison.
pub type Condition =
  | equal(Int)
  | at_most(Int)
  | at_least(Int)
  | within(Int, Int)
  | outside(Int, Int)
  // Holds if bit number x - base of the mask is set. It has the base and then the mask.
  | bit_set(Int, u64)

// Where a branch goes: out of the switch, or to the instruction with that index.
pub type Target = exit(Destination) | instruction(Size)

pub type Instruction =
  // Goes to the target if the condition holds, and otherwise to the next instruction.
  | branch(Condition, Target)
  // Leaves for entry number x - base of a table. It has the base and then the table's index.
  | jump_table(Int, Size)
  | exit(Destination)

pub data Code { instructions: List<Instruction> = [], tables: List<List<Destination>> = [] }

// Where a value went, and how many branches and table jumps it ran on the way.
pub data Outcome { destination: Destination, tests: Int }

// What wrong code can do. Each case has the index of the instruction.
pub type Fault = no_instruction(Int) | backward_jump(Int) | outside_table(Int) | outside_mask(Int)

Fault is Shown {
  fn text(self) -> Text {
    match self {
      :no_instruction(at) => "there is no instruction {at}"
      :backward_jump(at) => "instruction {at} doesn't jump forward"
      :outside_table(at) => "instruction {at} reads outside its table"
      :outside_mask(at) => "instruction {at} reads outside its mask"
    }
  }
}

pub spec fn has_bit(mask: u64, bit: Int) -> Bool { 0 <= bit < 64 and ((mask >> bit) & 1) == 1 }

// What a condition says of x, or none if it would read outside its mask.
pub spec fn Condition.answer(self, x: Int) -> Bool? {
  match self {
    :equal(value) => x == value
    :at_most(high) => x <= high
    :at_least(low) => x >= low
    :within(low, high) => low <= x <= high
    :outside(low, high) => not (low <= x <= high)
    :bit_set(base, mask) => if 0 <= x - base < 64 { has_bit(mask, x - base) } else { none }
  }
}

// Where x goes if it starts at some instruction, or none if it meets a fault.
pub spec fn Code.destination_from(self, at: Int, x: Int) -> Destination? {
  decreases @instructions.size - at

  if at < 0 or at >= @instructions.size { return none }
  match @instructions[at] {
    :exit(destination) => destination
    :jump_table(base, index) => {
      if index < @tables.size and 0 <= x - base < @tables[index].size {
        @tables[index][x - base]
      } else {
        none
      }
    }
    :branch(condition, target) => {
      is_taken = condition.answer(x) else return none
      match target {
        _ if not is_taken => @destination_from(at + 1, x)
        :exit(destination) => destination
        :instruction(next) => if next > at { @destination_from(next, x) } else { none }
      }
    }
  }
}

// Whether every branch from an index on goes to a later instruction, or leaves the switch.
pub spec fn Code.jumps_forward_from(self, start: Int) -> Bool {
  every at, instruction in @instructions {
    if at >= start and instruction is :branch(_, :instruction(next)) { next > at }
  }
}

// Whether some instruction jumps through each table.
pub spec fn uses_every_table(code: Code) -> Bool {
  every index in 0..code.tables.size {
    any instruction in code.instructions { instruction is :jump_table(_, used) and used == index }
  }
}

// Whether this has all of some earlier code's tables, and its instructions from an index on.
pub spec fn Code.extends(self, earlier: Code, from: Int) -> Bool {
  earlier.tables.is_prefix_of(@tables)
    and 0 <= from
    and earlier.instructions.size <= @instructions.size
    and every i in from..earlier.instructions.size { @instructions[i] == earlier.instructions[i] }
}

// Jumps only go forward, so code that works still does after more is added, or what's before it is
// changed.
pub proof fn keeps_destination(earlier: Code, later: Code, from: Int, at: Int, x: Int) {
  require later.extends(earlier, from), from <= at
  claim if earlier.destination_from(at, x) is some(destination) {
    later.destination_from(at, x) == destination
  }

  decreases earlier.instructions.size - at

  if earlier.instructions.get(at) is some(:branch(_, target)) {
    keeps_destination(earlier, later, from, at + 1, x)
    if target is :instruction(next) and next > at {
      keeps_destination(earlier, later, from, next, x)
    }
  }
}

// Runs the code on one value.
pub fn Code.run(self, x: Int) -> Outcome fails Fault {
  claim never panics
  claim terminates
  claim if succeeds { @destination_from(0, x) == result.destination }
  claim if fails { @destination_from(0, x) is none }

  var at: Size = 0, tests = 0
  while at < @instructions.size {
    invariant @destination_from(at, x) == @destination_from(0, x)
    decreases @instructions.size - at

    match @instructions[at] {
      :exit(destination) => return Outcome { destination, tests }
      :jump_table(base, index) => {
        destination = @table_entry(index, base, x) else fail :outside_table(at)
        return Outcome { destination, tests: tests + 1 }
      }
      :branch(condition, target) => {
        is_taken = condition.holds(x) else fail :outside_mask(at)
        tests += 1
        match target {
          _ if not is_taken => at += 1
          :exit(destination) => return Outcome { destination, tests }
          :instruction(next) if next > at => at = next
          :instruction(_) => fail :backward_jump(at)
        }
      }
    }
  }

  fail :no_instruction(at)
}

fn Code.table_entry(self, index: Size, base: Int, x: Int) -> Destination? {
  entries = try @tables.get(index)
  try entries.get(try x.checked_sub(base))
}

// Returns none if a mask has no bit for x.
fn Condition.holds(self, x: Int) -> Bool? {
  match self {
    :equal(value) => x == value
    :at_most(high) => x <= high
    :at_least(low) => x >= low
    :within(low, high) => low <= x <= high
    :outside(low, high) => x < low or x > high
    :bit_set(base, mask) => {
      bit = try x.checked_sub(base)
      if 0 <= bit < mask_bits { ((mask >> bit) & 1) == 1 } else { none }
    }
  }
}

// The bytes that the instructions and the tables take together.
pub fn Code.size(self) -> Int { @instructions.sum(each => each.size()) + @table_size() }

// The bytes that the tables take.
pub fn Code.table_size(self) -> Int { @tables.sum(entries => entries.size) * entry_size }

// An opcode takes 1 byte, a value or a mask 8, and a target or a table's address 4.
pub fn Instruction.size(self) -> Int {
  match self {
    :exit(_) => 5
    :jump_table(_, _) | :branch(:equal(_) | :at_most(_) | :at_least(_), _) => 13
    :branch(:within(_, _) | :outside(_, _) | :bit_set(_, _), _) => 21
  }
}

// A listing, with a line for each instruction and then one for each table.
pub Code is Shown {
  fn text(self) -> Text {
    var lines = List<Text>()
    for at, instruction in @instructions { lines.push("{at}: {instruction_text(instruction)}") }
    for index, entries in @tables { lines.push("table{index}: {entries}") }
    lines.join("\n")
  }
}

fn instruction_text(instruction: Instruction) -> Text {
  match instruction {
    :branch(condition, :exit(destination)) => "if {condition_text(condition)} exit {destination}"
    :branch(condition, :instruction(at)) => "if {condition_text(condition)} goto {at}"
    :jump_table(base, index) => "exit table{index}[{offset_text(base)}]"
    :exit(destination) => "exit {destination}"
  }
}

fn condition_text(condition: Condition) -> Text {
  match condition {
    :equal(value) => "x == {value}"
    :at_most(high) => "x <= {high}"
    :at_least(low) => "x >= {low}"
    :within(low, high) => "x within {low}..={high}"
    :outside(low, high) => "x outside {low}..={high}"
    :bit_set(base, mask) => "bit {offset_text(base)} of 0x{mask.hex(1)}"
  }
}

fn offset_text(base: Int) -> Text {
  if base == 0 { "x" } else if base < 0 { "x + {-i128(base)}" } else { "x - {base}" }
}
