import system { FakeLog, FakeStdout }

fn printed() -> Text {
  var stdout = FakeStdout.new()
  code = with Console = edit stdout, Log = FakeLog.new() { main() }
  expect code == 0
  stdout.out.utf8_lossy()
}

test "the README's examples print what they always have" {
  expect printed().lines() == [
    "settled after 6 moves, in 6 chains",
    "1.00 alike, 0.30 at random",
    "held back: [0, 6]",
    "refused: place 1 can't have a capacity of 0 while it holds 4",
    "table 0 went from 4 to 6",
    "after 6 moves",
  ]
}
