import system { FakeLog, FakeStdout }

test "the demo reports its crowded category until that has grown enough" {
  var stdout = FakeStdout.new()
  code = with Console = edit stdout, Log = FakeLog.new() { main() }
  printed = stdout.out.utf8_lossy()
  expect code == 0
  expect printed.count("wages: 125 chosen") == 8 and printed.count("prices: 50 chosen") == 8
  expect printed.contains("sales and wages have to share 5 of the large ones\nRound 2")
  expect printed.count("have to share") == 3
}
