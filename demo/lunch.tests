import system { FakeLog, FakeStdout }

fn printed() -> Text {
  var stdout = FakeStdout.new()
  code = with Console = edit stdout, Log = FakeLog.new() { main() }
  expect code == 0
  stdout.out.utf8_lossy()
}

test "the README's examples print what they always have" {
  expect printed().lines() == [
    "settled after 6 moves, in 6 chains",
    "1.00 alike, 0.30 at random",
    "held back: [0, 6]",
    "refused: place 1 can't have a capacity of 0 while it holds 4",
    "table 0 went from 4 to 6",
    "after 6 moves",
  ]
}

const readme: [u8] = embed "../README.md"
const source: [u8] = embed "lunch.stet"

// Returns the README's fenced blocks that are marked with a language.
fn blocks(language: Str) -> List<Text> {
  var found = List<Text>()
  for at, piece in readme.utf8_lossy().split_text("```").list() {
    (mark, block) = piece.cut('\n')
    if at % 2 == 1 and mark == language { found.push(block else "") }
  }

  found
}

// A user imports the package by another name.
fn code_lines(code: Str) -> List<Text> {
  code.lines()
    .filter(line => not line.is_blank() and not line.starts_with("import"))
    .map(line => Text(line))
}

test "the README shows this program, and what it prints" {
  // The first line is this program's own comment.
  expect code_lines(blocks("stet").join("")).sorted()
    == code_lines(source.utf8_lossy())[1..].sorted()
  expect blocks("").join("") == printed()
}
