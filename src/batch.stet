// A run of input lines, read without knowing which pins are standing.
import masks
import ./ball { Entry, Problem }
import ./skim { Sums, margin, section, sums_size }
import ./spots
import ./throw { Throw }

const block = 64

// How many lines are picked out of a block at a time.
const handful = 10

// This marks a line that has turned out to have no ball, until it's dropped.
const no_ball = Throw { bits: 0xffff }

// Which of a block's bytes start a line, and which of those lines have a throw.
data Block { lines: u64, throws: u64 }

pub type Batch {
  // The first `size` of these are the balls. The rest are room for more.
  slots: List<Throw> = [],
  size: Size = 0,
  // One for each throw that has an entry.
  pub readonly entries: List<Entry> = [],
  // What's wrong with the line after the last throw. Nothing after that was read.
  pub readonly problem: Problem? = none,
  pub readonly newlines: Size = 0,
  blocks: List<Block> = [],
}

// What's only needed while a section is read.
data Scratch {
  sums: Sums = [0; sums_size],
  // Where each throw's line starts in the section.
  starts: [u16; section] = [0; section],
  // 1 if the next block starts a line.
  carry: u64 = 1,
}

pub fn Batch.new() -> Batch { Batch {} }

pub fn Batch.throws(self) -> [Throw] { @slots[..@size] }

// How many of the batch's lines come before the throw at this index, or before the `problem`.
pub fn Batch.lines_before(self, index: Size) -> Size {
  var lines = 0, throws = 0
  for starts in @blocks {
    for byte in 0..block {
      throws += Int((starts.throws >> byte) & 1)
      if throws > index { return lines }
      lines += Int((starts.lines >> byte) & 1)
    }
  }

  panic("each throw has a line")
}

// Replaces the batch with these lines. The last needn't have a newline.
pub fn Batch.read(edit self, text: [u8]) {
  (@size, @newlines, @problem) = (0, 0, none)
  @entries.clear()
  @blocks.grow_to(text.size.round_up(section) / block, Block { lines: 0, throws: 0 })
  @read_sections(text)
}

simd fn Batch.read_sections(edit self, text: [u8]) {
  var scratch = Scratch {}
  for at in 0..text.size by section {
    rest = text[at..]
    first = @size
    if rest.size >= section + margin {
      @skim_section(rest[..section + margin], at / block, edit scratch)
    } else {
      // The padding is a comment.
      var padded = [u8('#'); section + margin]
      padded[..rest.size].copy_from(rest)
      @skim_section(padded, at / block, edit scratch)
    }

    @finish_lines(text, at, first, scratch.starts)
    if @problem is not none { return }
  }
}

simd fn Batch.skim_section(edit self, text: [u8], first_block: Size, edit scratch: Scratch) {
  require text.size == section + margin

  skim.add_up(text, edit scratch.sums)
  @slots.grow_to(@size + section, no_ball)
  edit throws = @slots[@size..@size + section]
  edit blocks = @blocks[first_block..first_block + section / block]
  var count = 0, newline_count = 0, carry = scratch.carry
  for number in 0..section / block {
    at = number * block
    bytes = text[at..at + block]
    newlines = masks.bitmask_x64(k => bytes[k] == '\n')
    lines = (newlines <<% 1) | carry
    var left = lines & ~newlines & masks.bitmask_x64(k => bytes[k] != '#')
    blocks[number] = Block { lines, throws: left }
    carry = newlines >> 63
    newline_count += newlines.count_ones()

    // A whole handful, needed or not, since a loop that ran once for each line would be
    // mispredicted. The spare ones are written over.
    var next = count
    count += left.count_ones()
    sums = scratch.sums[at / 2..(at + block) / 2 + 1]
    loop {
      edit some_throws = throws[next..next + handful]
      edit starts = scratch.starts[next..next + handful]
      for k in 0..handful {
        start = left.trailing_zeros()
        starts[k] = u16(at + start)
        some_throws[k] = Throw { bits: sums[start >> 1] }
        left = masks.clear_first_set_bit(left)
      }

      if left == 0 { break }
      next += handful
    }
  }

  scratch.carry = carry
  @size += count
  @newlines += newline_count
}

// Reads the rest of each line that the skim left unfinished, in the section that's at `offset` and
// whose throws start at `first`.
inline fn Batch.finish_lines(edit self, text: [u8], offset: Size, first: Size, starts: [u16]) {
  var has_blanks = false
  for at in first..@size by 64 {
    throws = @slots[at..at + 64]
    var unfinished = masks.bitmask_x64(k => throws[k].is_unfinished())
    while unfinished != 0 and at + masks.first_set_bit(unfinished) < @size {
      index = at + masks.first_set_bit(unfinished)
      unfinished = masks.clear_first_set_bit(unfinished)
      start = offset + starts[index - first]
      line = text[start..start + text[start..].find_or_end('\n')]
      said = finish(line, @slots[index]) catch problem {
        (@size, @problem) = (index, problem)
        break
      }

      if said is some(entry) {
        @slots[index] = throw.of_entry(entry)
        if @slots[index].has_entry() { @entries.push(entry) }
      } else {
        @slots[index] = no_ball
        @blocks[start / block].throws &= ~(u64(1) << (start % block))
        has_blanks = true
      }
    }
  }

  if has_blanks { @drop_blanks(first) }
}

fn Batch.drop_blanks(edit self, first: Size) {
  var kept = first
  for at in first..@size {
    @slots[kept] = @slots[at]
    kept += Int(@slots[at] != no_ball)
  }

  @size = kept
}

// What follows the skimmed words is nearly always one fault, or a carriage return.
inline fn finish(line: [u8], skimmed: Throw) -> Entry? {
  var entry = skimmed.entry()
  named = entry.ball.knocked
  if line[0] == ' ' or (named == 0 and not entry.takes_all) { return Entry.read(line) }

  size = if named == 0 { 1 } else { 2 * named.count_ones() - 1 + Int(spots.has(named, 10)) }
  rest = line[size..].strip_suffix("\r") else line[size..]
  if rest.is_empty() { return entry }
  word = rest.strip_prefix(" ") else return Entry.read(line)
  entry.ball.add_fault(word) catch _ { return Entry.read(line) }
  entry
}
