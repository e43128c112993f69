import system { FakeLog, FakeStdout }

test "it prints what its comment says" {
  var stdout = FakeStdout.new()
  code = with Console = edit stdout, Log = FakeLog.new() { main() }
  expect code == 0 and stdout.out.utf8() == "10 true 0\n"
}
