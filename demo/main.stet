// Compiles the switch at the top of a lexer, which picks a rule from the next character. It does so
// twice, to show what the table space buys.

import switches { Case, Destination, Options }

type Rule = error | end | blank | word | number | open | close | operator | comma | dot

fn label(rule: Rule) -> Destination { u32(Int(rule)) }

// The frequencies are counts from a profile.
fn lexer_cases() -> List<Case> {
  [
    Case.value(-1, label(:end), frequency: 1),
    Case.value('\t', label(:blank), frequency: 20),
    Case.value('\n', label(:blank), frequency: 90),
    Case.value('\r', label(:blank), frequency: 5),
    Case.value(' ', label(:blank), frequency: 160),
    Case.value('(', label(:open), frequency: 70),
    Case.value(')', label(:close), frequency: 70),
    Case.value('*', label(:operator), frequency: 10),
    Case.value('+', label(:operator), frequency: 25),
    Case.value(',', label(:comma), frequency: 60),
    Case.value('-', label(:operator), frequency: 15),
    Case.value('.', label(:dot), frequency: 55),
    Case.value('/', label(:operator), frequency: 5),
    Case.range('0', '9', label(:number), frequency: 50),
    Case.range('A', 'Z', label(:word), frequency: 60),
    Case.value('_', label(:word), frequency: 10),
    Case.range('a', 'z', label(:word), frequency: 290),
    Case.range(0x80, 0x10ffff, label(:word), frequency: 3),
  ]
}

fn main() {
  Console.print(Rule.all.map(rule => "{label(rule)}={rule.name}").join(" "))
  for table_space in [0, 80] {
    compiled = switches.compile(lexer_cases(), label(:error), Options { table_space })
    Console.print("\nWith {table_space} bytes for tables:\n{compiled.code}")
    Console.print(
      "{compiled.size} bytes, and {compiled.expected_tests.to_fixed(2)} tests on average"
    )

    outcome = compiled.code.run(',')
    Console.print("',' reaches {Rule.all[outcome.destination].name} after {outcome.tests} tests")
  }
}
