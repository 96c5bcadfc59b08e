// A run of input lines, read without knowing which pins are standing.
part proofs/batch

import masks
import ./ball { Entry, Problem }
import ./skim { Sums, margin, section, sums_size }
import ./spots
import ./throw { Throw, linked_bit }

const block = 64

// How many lines are picked out of a block at a time.
const handful = 10

// This marks a line that has turned out to have no ball, until it's dropped.
const no_ball = Throw { bits: linked_bit }

// Which of a block's bytes start a line, and which of those lines have a throw.
data Block { lines: u64, throws: u64 }

pub type Batch {
  // The first `size` of these are the balls. The rest are room for more.
  slots: List<Throw> = [],
  size: Size = 0,
  // One for each throw that has an entry.
  pub readonly entries: List<Entry> = [],
  // What's wrong with the line after the last throw. Nothing after that was read.
  pub readonly problem: Problem? = none,
  pub readonly newlines: Size = 0,
  blocks: List<Block> = [],
}
  // Each throw is whole, and the entries are those of the throws that have one, in order.
  claim are_read(@slots, @size, false) and have_entries(@slots[..@size], @entries)

// What's only needed while a section is read.
data Scratch {
  sums: Sums = [0; sums_size],
  // Where each throw's line starts in the section.
  starts: [u16; section] = [0; section],
  // 1 if the next block starts a line.
  carry: u64 = 1,
  // Whether a line that starts with # needn't be read.
  skips_comments: Bool,
}

pub fn Batch.new() -> Batch { Batch {} }

pub fn Batch.throws(self) -> [Throw] { @slots[..@size] }

pub spec fn Batch.entries_before(self, index: Int) -> Int {
  require 0 <= index <= @throws().size

  @throws()[..index].count(ball => ball.has_entry())
}

// All that the line of the throw at this index says.
pub spec fn Batch.entry_at(self, index: Int) -> Entry {
  require 0 <= index < @throws().size

  short = @throws()[index]
  if short.has_entry() { @entries.get(@entries_before(index)) else Entry {} } else { short.entry() }
}

pub proof fn Batch.throw_agrees_with_entry(self, index: Int) {
  require 0 <= index < @throws().size

  spec short = @throws()[index]
  claim short == throw.of_entry(@entry_at(index))
  claim if short.has_entry() { @entries_before(index) < @entries.size }
  claim @entries_before(index + 1) == @entries_before(index) + Int(short.has_entry())

  if short.has_entry() { entries_come_in_order(@throws(), index) }
}

// How many of the batch's lines come before the throw at this index, or before the `problem`.
pub fn Batch.lines_before(self, index: Size) -> Size {
  var lines = 0, throws = 0
  for starts in @blocks {
    for byte in 0..block {
      throws += Int((starts.throws >> byte) & 1)
      if throws > index { return lines }
      lines += Int((starts.lines >> byte) & 1)
    }
  }

  panic("each throw has a line")
}

// Replaces the batch with these lines. The last needn't have a newline.
pub fn Batch.read(edit self, text: [u8]) {
  (@size, @newlines, @problem) = (0, 0, none)
  @entries.clear()
  @blocks.grow_to(text.size.round_up(section) / block, Block { lines: 0, throws: 0 })
  @read_sections(text)
}

simd fn Batch.read_sections(edit self, text: [u8]) {
  var scratch = Scratch { skips_comments: not has_lone_return(text) }
  for at in 0..text.size by section {
    rest = text[at..]
    count = if rest.size >= section + margin {
      @skim_section(rest[..section + margin], at / block, edit scratch)
    } else {
      // The padding is a comment.
      var padded = [u8('#'); section + margin]
      padded[..rest.size].copy_from(rest)
      @skim_section(padded, at / block, edit scratch)
    }

    @finish_lines(text, at, count, scratch.starts)
    if @problem is not none { return }
  }
}

// A carriage return can make even a comment a bad line, unless a newline comes next.
inline fn has_lone_return(text: [u8]) -> Bool {
  var found: u8 = 0
  for at in 1..text.size {
    found |= u8(Int((text[at - 1] == '\r') & (text[at] != '\n')))
  }

  found != 0
}

// Puts the section's throws after those that the batch has, and returns how many there are.
simd fn Batch.skim_section(
  edit self,
  text: [u8],
  first_block: Size,
  edit scratch: Scratch,
) -> Size {
  require text.size == section + margin

  skim.add_up(text, edit scratch.sums)
  @slots.grow_to(@size + section, no_ball)
  edit throws = @slots[@size..@size + section]
  edit blocks = @blocks[first_block..first_block + section / block]
  var count = 0, newline_count = 0, carry = scratch.carry
  for number in 0..section / block {
    at = number * block
    bytes = text[at..at + block]
    newlines = masks.bitmask_x64(k => bytes[k] == '\n')
    lines = (newlines <<% 1) | carry
    var left = lines & ~newlines
    if scratch.skips_comments { left &= masks.bitmask_x64(k => bytes[k] != '#') }
    blocks[number] = Block { lines, throws: left }
    carry = newlines >> 63
    newline_count += newlines.count_ones()

    // A whole handful, needed or not, since a loop that ran once for each line would be
    // mispredicted. The spare ones are written over.
    var next = count
    count += left.count_ones()
    sums = scratch.sums[at / 2..(at + block) / 2 + 1]
    loop {
      edit some_throws = throws[next..next + handful]
      edit starts = scratch.starts[next..next + handful]
      for k in 0..handful {
        start = left.trailing_zeros()
        starts[k] = u16(at + start)
        some_throws[k] = Throw { bits: sums[start >> 1] }
        left = masks.clear_first_set_bit(left)
      }

      if left == 0 { break }
      next += handful
    }
  }

  scratch.carry = carry
  @newlines += newline_count
  count
}

// Adds the `count` throws that were skimmed from the section at `offset`, after reading the rest of
// each line that's unfinished.
inline fn Batch.finish_lines(edit self, text: [u8], offset: Size, count: Size, starts: [u16]) {
  first = @size
  var end = first + count, has_blanks = false
  for at in first..first + count by 64 {
    invariant are_read(@slots, min(at, end), has_blanks)
      and have_entries(@slots[..min(at, end)], @entries)

    spec var done = min(at, end)
    throws = @slots[at..at + 64]
    var unfinished = masks.bitmask_x64(k => throws[k].is_unfinished())
    while unfinished != 0 and at + masks.first_set_bit(unfinished) < end {
      invariant first <= done <= end <= first + count
        and min(at, end) <= done <= at + 64
        and (end == first + count or end < at)
      invariant are_read(@slots, done, has_blanks) and have_entries(@slots[..done], @entries)
      invariant every i in 0..first { @slots[i] != no_ball }
      invariant every k in 0..64 {
        has_bit(unfinished, k) == (at + k >= done and @slots[at + k].is_unfinished())
      }

      index = at + masks.first_set_bit(unfinished)
      proof finished_throws_have_no_entries(@slots, done, index)
      spec done = index
      unfinished = masks.clear_first_set_bit(unfinished)
      start = offset + starts[index - first]
      line = text[start..start + text[start..].find_or_end('\n')]
      said = finish(line, @slots[index]) catch problem {
        (end, @problem) = (index, problem)
        break
      }

      if said is some(entry) {
        @slots[index] = throw.of_entry(entry)
        if @slots[index].has_entry() { @entries.push(entry) }
      } else {
        @slots[index] = no_ball
        @blocks[start / block].throws &= ~(u64(1) << (start % block))
        has_blanks = true
      }

      spec done = index + 1
    }

    proof finished_throws_have_no_entries(@slots, done, min(at + 64, end))
  }

  @size = if has_blanks { drop_blanks(edit @slots, first, end) } else { end }
}

// Returns where the throws end afterward.
fn drop_blanks(edit slots: [Throw], first: Size, end: Size) -> Size {
  proved require first <= end <= slots.size, are_read(slots, end, true)
  proved require every i in 0..first { slots[i] != no_ball }
  claim result <= end and are_read(slots, result, false)
  claim with_entries(slots[..result]) == with_entries((old slots)[..end])

  var kept = first
  for at in first..end {
    // A blank has no entry, so the throws that have one keep their order.
    invariant with_entries(slots[..kept]) == with_entries((old slots)[..at])
    invariant every i in at..end { slots[i] == (old slots)[i] }

    slots[kept] = slots[at]
    kept += Int(slots[at] != no_ball)
  }

  kept
}

// Reads a line that has more to it than was skimmed. If comments aren't skipped, the one that pads
// the last section comes here too, as an empty line.
inline fn finish(line: [u8], skimmed: Throw) -> Entry? {
  var entry = skimmed.entry()
  if skimmed_size(line, entry) is some(size) and add_usual_ending(edit entry, line[size..]) {
    return entry
  }

  Entry.read(line)
}

// What follows the skimmed words is nearly always one fault, a foul or a carriage return. This
// returns false for anything else, good or bad.
inline fn add_usual_ending(edit entry: Entry, ending: [u8]) -> Bool {
  rest = ending.strip_suffix("\r") else ending
  if rest.is_empty() { return true }
  word = rest.strip_prefix(" ") else return false
  entry.ball.add_fault_or_foul(word) catch _ { return false }
  true
}

// How many of the line's first bytes were skimmed, if what they said shows that. It doesn't if they
// said nothing, as a - and an unknown word both do, or if a space may have been stepped over.
inline fn skimmed_size(line: [u8], skimmed: Entry) -> Size? {
  named = skimmed.ball.knocked
  if (named == 0 and skimmed.fall == :named) or line[0] == ' ' { return none }

  // An X or a / is one byte. Only pin 10 has two digits, and there's just one space between pins.
  digits = named.count_ones() + Int(spots.has(named, 10))
  spaces = named.count_ones() - 1
  if named == 0 { 1 } else { digits + spaces }
}
