import sim
import ./ball { Ball }
import ./spots { Spots }

// The entries that the text has, each with its line's index, and then the first bad line.
data Reading { entries: List<(Size, Entry)> = [], problem: (Size, Problem)? = none }

fn plain_reading(text: [u8]) -> Reading {
  var reading = Reading {}
  for at, line in text.split('\n').list() {
    entry = Entry.read(line) catch problem { return Reading { ..reading, problem: (at, problem) } }
    if entry is some(said) { reading.entries.push((at, said)) }
  }

  reading
}

fn reading_of(text: [u8]) -> Reading {
  var lines = Batch.new(), reading = Reading {}, entries_done = 0
  lines.read("1 2 slip:3\n# What was read before makes no difference.\nX X\n")
  lines.read(text)
  for at, short in lines.throws() {
    entry = if short.has_entry() { lines.entries[entries_done] } else { short.entry() }
    entries_done += Int(short.has_entry())
    expect short == throw.of_entry(entry)
    reading.entries.push((lines.lines_before(at), entry))
  }

  if lines.problem is some(problem) {
    reading.problem = (lines.lines_before(lines.throws().size), problem)
  } else {
    expect lines.newlines == text.count(byte => byte == '\n')
  }

  reading
}

// A line is read differently at an odd place and an even one.
fn expect_plain_reading(line: [u8]) {
  for before in ["", "\n", "9\n", "10\n"] {
    text = concat([before, line, "\n1 2\n"])
    expect reading_of(text) == plain_reading(text)
  }
}

test "every set of pins is read as the parser reads it, with a fault and without" {
  set_time_limit(120s)
  for knocked in 0..=spots.all {
    line = spots.join(knocked, " ")
    expect_plain_reading("{line}\n{line} early-cam")
  }
}

test "every short line is read as the parser reads it" {
  set_time_limit(120s)
  symbols = "019 X-#\n"
  for number in 0..8 * 8 * 8 * 8 {
    text = List.filled_by(4, place => symbols[(number >> (3 * place)) & 7])
    expect reading_of(text) == plain_reading(text)
  }
}

test "lines that are nearly usual are read as the parser reads them" {
  lines = [
    "1 10 2",
    "1 100",
    "10 10",
    "9 10 ",
    " 1 2",
    "1  2",
    "2 1",
    "1 1",
    "1 X",
    "1 :",
    "01",
    "1 2\r",
    "1 2\r\r",
    "\r",
    "X slip:7\r",
    " 1 slip:7",
    "- slip:7",
    "1 slip:7 2",
    "1 slip:7#",
    "1\t2",
    "10 nudged:7 slip:8",
    "x/",
    "/",
    "/\r",
    "/ foul",
    "/ upside-down:7",
    "1slip:7",
    "1 2 foul",
    "X foul\r",
    "- foul",
    "foul 7 foul",
    "1 foul 2",
    "1foul",
    "foul",
    "gutter",
    "gutter\r",
    "gutter foul",
    "gutter slip:7",
    "- gutter",
    "1 2 gutter",
    "1gutter",
    "1 2 3 4 5 6 7 8 9 10 1",
  ]

  for line in lines { expect_plain_reading(line) }
}

test "a line with one byte changed is read as the parser reads it" (knocked: Spots, byte: u8) {
  var line = Ball { knocked, early_cam: Sim.below(2) == 0 }.line().into_bytes()
  line[Sim.below(line.size)] = byte
  expect_plain_reading(line)
}

test "a line is read the same across the end of a section" {
  for size in section - 24..section + 2 {
    text = "#{"-".repeat(size - 2)}\n1 2 3 4 5 6 7 8 10\nX early-cam\n7"
    expect reading_of(text) == plain_reading(text)
    expect reading_of(text + "\n".repeat(margin)) == plain_reading(text)
  }
}

test "a section can be full of the shortest lines" {
  text = "7\n".repeat(section / 2 + 100)
  var lines = Batch.new()
  lines.read(text)
  expect lines.throws() == List.filled(section / 2 + 100, throw.of_pins(spots.only(7)))
}

test "any bytes are read as the parser reads them" (text: List<u8>) {
  expect reading_of(text) == plain_reading(text)
}

test "every short line with carriage returns is read as the parser reads it" {
  set_time_limit(120s)
  symbols = "7#\r \n"
  for number in 0..5.pow(5) {
    text = List.filled_by(5, place => symbols[number / 5.pow(place) % 5])
    expect reading_of(text) == plain_reading(text)
  }
}

test "a comment's carriage return is read the same across the end of a section" {
  for size in section - 4..section + 4 {
    for rest in ["X", "X\n7", "\n7\n", " \n# 7\n", ""] {
      text = "1 2\n#{"-".repeat(size - 5)}\r{rest}"
      expect reading_of(text) == plain_reading(text)
    }
  }
}
