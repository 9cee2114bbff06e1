import system { FakeLog, FakeStdout }

test "the table makes the lexer's switch quicker" {
  var stdout = FakeStdout.new()
  code = with Console = edit stdout, Log = FakeLog.new() { main() }
  expect code == 0

  printed = stdout.out.utf8_lossy()
  expect printed.contains("250 bytes, and 3.38 tests on average\n',' reaches comma after 4 tests")
  expect printed.contains("247 bytes, and 2.48 tests on average\n',' reaches comma after 2 tests")
}
