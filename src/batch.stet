// A run of input lines, read without knowing which pins are standing.
import masks
import ./ball { Entry, Problem }
import ./spellings { Throw, window }
import ./turns

pub type BadLine { pub number: Int, pub problem: Problem }

// This throw stands in for the next of a batch's `entries`.
pub const see_entry = Throw { named: 0, hit: turns.not_a_hit }

const byte_order_mark = "\u{feff}"
const block = 64

pub type Batch {
  // The first `size` of these are the balls. The rest are room for more.
  slots: List<Throw> = [],
  size: Size = 0,
  // The lines that aren't one of the usual spellings.
  pub readonly entries: List<Entry> = [],
  // For each line that has no ball, how many balls come before it.
  blanks: List<Size> = [],
  // What's wrong with the line after the last ball. Nothing after that was read.
  pub readonly problem: Problem? = none,
  lines_before: Size = 0,
}

pub fn Batch.new() -> Batch { Batch {} }

pub fn Batch.throws(self) -> [Throw] { @slots[..@size] }

// Puts a problem with the ball at this index down to its line of the input.
pub fn Batch.blame(self, index: Size, take problem: Problem) -> BadLine {
  BadLine { number: @lines_before + index + @blanks.count(balls => balls <= index) + 1, problem }
}

// Replaces the batch with the lines that follow it. Only the input's last may lack a newline.
pub fn Batch.read(edit self, text: [u8]) {
  @lines_before += @size + @blanks.size
  @size = 0
  @entries.clear()
  @blanks.clear()

  lines = if @lines_before == 0 { text.strip_prefix(byte_order_mark) else text } else { text }
  @read_lines(lines) catch problem { @problem = problem }
}

simd fn Batch.read_lines(edit self, text: [u8]) {
  var start = 0, at = 0
  while at + block + window <= text.size {
    @slots.grow_to(@size + block, see_entry)
    bytes = text[at..at + block]
    var newlines = masks.bitmask_x64(k => bytes[k] == '\n')
    while newlines != 0 {
      end = at + masks.first_set_bit(newlines)
      newlines = masks.clear_first_set_bit(newlines)
      if spellings.find(text[start..start + window], end - start) is some(throw) {
        @slots[@size] = throw
        @size += 1
      } else {
        @read_line(text[start..end])
      }

      start = end + 1
    }

    at += block
  }

  while start < text.size {
    end = start + text[start..].find_or_end('\n')
    @read_line(text[start..end])
    start = end + 1
  }
}

fn Batch.read_line(edit self, line: [u8]) {
  if Entry.read(line) is some(entry) {
    @entries.push(entry)
    @slots.grow_to(@size + 1, see_entry)
    @slots[@size] = see_entry
    @size += 1
  } else {
    @blanks.push(@size)
  }
}
