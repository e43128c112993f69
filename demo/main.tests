import system { FakeLog, FakeStdout }

test "two laps step around B, and then the whole ring comes back" {
  var stdout = FakeStdout.new()
  code = with Console = edit stdout, Log = FakeLog.new() { main() }
  expect code == 0

  printed = stdout.out.utf8_lossy()
  lines = printed.lines()
  expect lines[5] == "F comes  .......BBBBB.........DDDDDDDDEEEEEEEEEEFFFFFF..."
  expect lines[6]
    == "G comes  .......BBBBBGGGGGGGGG........EEEEEEEEEEFFFFFF...  island at 7, 7 lost"
  expect lines[10]
    == "K comes  .......BBBBBKKKKKKKKK........IIIIIIIJJJJJJJJJJ..  island at 7, 7 lost"
  expect lines.last() == "Z comes  {"Z".repeat(capacity)}"
}
