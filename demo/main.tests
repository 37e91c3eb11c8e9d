import system { FakeLog, FakeStdout }

fn output() -> Text {
  var stdout = FakeStdout.new()
  code = with Console = edit stdout, Log = FakeLog.new() { main() }
  expect code == 0
  stdout.out.utf8_lossy()
}

test "the demo reports its crowded category until that has grown enough" {
  printed = output()
  expect printed.count("wages: 125 chosen") == 8 and printed.count("prices: 50 chosen") == 8
  expect printed.contains("sales and wages have to share 5 of the large ones\nRound 2")
  expect printed.count("have to share") == 3
}

test "its monthly and yearly surveys share only those that are listed as outside a stretch" {
  printed = output()
  expect printed.contains("Round 25\n  monthly: 83 chosen")
  expect printed.contains("yearly: 248 chosen, 49 entered, 55 left")
  expect printed.count("yearly takes 3 large ones from outside its stretch") == 3
  expect printed.contains("\n3 businesses were ever chosen by both")
}
