fn sample() -> Code {
  Code {
    instructions: [
      :branch(:equal(-7), :exit(1)),
      :branch(:at_least(100), :instruction(5)),
      :branch(:outside(-2, 61), :exit(0)),
      :branch(:bit_set(-2, 0x8000_0000_0000_0001), :exit(2)),
      :exit(3),
      :branch(:within(200, 300), :exit(4)),
      :branch(:at_most(102), :instruction(8)),
      :exit(0),
      :jump_table(100, 0),
    ],
    tables: [[5, 6, 7]],
  }
}

fn run_sample(x: Int) -> (Destination, Int) {
  outcome = sample().run(x)
  (outcome.destination, outcome.tests)
}

test run_sample {
  Int.min_value() => (0, 3)
  -7              => (1, 1)
  -3              => (0, 3)
  -2              => (2, 4)
  -1              => (3, 4)
  61              => (2, 4)
  62              => (0, 3)
  99              => (0, 3)
  100             => (5, 5)
  102             => (7, 5)
  103             => (0, 4)
  199             => (0, 4)
  200             => (4, 3)
  300             => (4, 3)
  301             => (0, 4)
  Int.max_value() => (0, 4)
}

test "the size counts every instruction and every table entry" {
  expect sample().table_size() == 12
  expect sample().size() == 13 + 13 + 21 + 21 + 5 + 21 + 13 + 5 + 13 + 12
}

test "the listing shows every instruction and table" {
  expect "{sample()}" == """
    0: if x == -7 exit 1
    1: if x >= 100 goto 5
    2: if x outside -2..=61 exit 0
    3: if bit x + 2 of 0x8000000000000001 exit 2
    4: exit 3
    5: if x within 200..=300 exit 4
    6: if x <= 102 goto 8
    7: exit 0
    8: exit table0[x - 100]
    table0: [5, 6, 7]
    """
}

test "code that loops or runs off its end faults" {
  expect Code {}.run(0) fails :no_instruction(0)

  code = Code { instructions: [:branch(:equal(0), :instruction(0))] }
  expect code.run(0) fails :backward_jump(0)
  expect code.run(1) fails :no_instruction(1)
}

test "a read outside a table or a mask faults, and never wraps around" {
  base = Int.max_value()
  x = each(base - 1, Int.min_value(), -1)
  lookup = Code { instructions: [:jump_table(base, 0)], tables: [[1, 2]] }
  expect lookup.run(x) fails :outside_table(0)

  masked = Code { instructions: [:branch(:bit_set(base, 3), :exit(1)), :exit(0)] }
  expect masked.run(x) fails :outside_mask(0)
}

test "a mask has 64 bits" {
  code = Code { instructions: [:branch(:bit_set(0, 1), :exit(1)), :exit(0)] }
  expect code.run(64) fails :outside_mask(0)
}

fn fault_text(fault: Fault) -> Text { "{fault}" }

test fault_text {
  :no_instruction(3) => "there is no instruction 3"
  :backward_jump(3)  => "instruction 3 doesn't jump forward"
  :outside_table(3)  => "instruction 3 reads outside its table"
  :outside_mask(3)   => "instruction 3 reads outside its mask"
}
