import ./ball { Ball, Entry }

// Looks a line up as it would stand in the input, with more lines after it.
fn found(line: [u8]) -> Throw? {
  find(concat([line, "\n1 2\n".repeat(8)])[..window], line.size)
}

fn entry_of(throw: Throw) -> Entry {
  Entry { ball: Ball { knocked: throw.named }, takes_all: throw.hit == all_standing }
}

test "every usual spelling is found, and means what the parser says" {
  for (text, throw) in spellings {
    expect found(text) == throw and Entry.read(text) == entry_of(throw)
  }
}

test "a line that's nearly a usual spelling isn't found" {
  expect found(each("", "1 ", " 1", "2 1", "1  2", "1 2\r", "1\u{0}", "XX", "11", "0")) is none
  expect found(each("1 2 3 4 5 6 7 8 9 11", "1 2 3 4 5 6 7 8 7", "1 ".repeat(16))) is none
}

test "a line with one byte changed is found only with its new meaning" (named: Spots, byte: u8) {
  text = Ball { knocked: named }.line()
  for at in 0..text.size {
    var line = copy text.bytes
    line[at] = byte
    if found(line) is some(throw) { expect Entry.read(line) == entry_of(throw) }
  }

  expect found(text) is not none
}
