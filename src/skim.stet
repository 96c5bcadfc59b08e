// Reads the start of every line in a section of text at once, with vector instructions.
//
// A line usually holds X, x, / or -, or else pin numbers in rising order with one space between
// them. Such a line has a word in each pair of bytes. So each pair is read as if a word began in
// it, and then each word is added to the ones that follow it on its line.
must only panic explicitly

part proofs/skim

import ./spots
import ./throw { Throw, entry_bit, linked_bit }

pub const section = 2048

// How many bytes past its end a section needs.
pub const margin = 192

const lanes = 32
const pairs = section / 2

// For each pair of bytes, a Throw's bits. The end is scratch space.
pub type Sums = [u16; sums_size]
pub const sums_size = pairs + 2 * lanes

type Row = [u16; lanes]

// These are pairs of bytes.
const one_zero: u16 = '1' + 256 * '0'
const one_space: u16 = '1' + 256 * ' '

const ten = throw.of_pins(spots.only(10)).bits
const takes_all = throw.takes_all.bits

// By a word's first byte, counting from the minus sign.
const short_words = list_short_words()

fn list_short_words() -> [u16; 16] {
  var words = [entry_bit; 16]
  words[0] = throw.of_pins(0).bits
  words['/' - '-'] = throw.spare.bits
  for spot in 1..=9 {
    words['0' - '-' + spot] = throw.of_pins(spots.only(spot)).bits
  }

  words
}

// Afterward, the throw for a line that starts at byte i is in `sums[i / 2]`, unless the line is
// empty. It has all of the line's first words that are usual, and is unfinished if there's more.
pub simd fn add_up(text: [u8], edit sums: Sums) {
  require text.size == section + margin

  // No pin is added twice, so the pins never carry into the flags or the Hit.
  claim every bits in sums { Throw { bits }.adds_up() }

  for at in 0..sums_size by lanes {
    invariant every i in 0..at { sums[i] == word_at(text, i) }

    (front, back) = (pairs_at(text, 2 * at), pairs_at(text, 2 * at + 2))
    (late_front, late_back) = (pairs_at(text, 2 * at + 1), pairs_at(text, 2 * at + 3))
    var row: Row = [0; lanes]
    for k in 0..lanes {
      // If a pair starts with a space or a newline, its word starts at its second byte.
      is_late = (front[k] & 0xff == ' ') | (front[k] & 0xff == '\n')
      row[k] = read_word(
        if is_late { late_front[k] } else { front[k] },
        if is_late { late_back[k] } else { back[k] },
      )
    }

    for k in 0..lanes { sums[at + k] = row[k] }
  }

  prove are_chained(sums, sums_size, 1) by { words_are_chained(text, sums) }

  // Three words and then nine. A line that names all ten pins is left unfinished.
  join_threes(edit sums, pairs + lanes, 1)
  join_threes(edit sums, pairs, 3)
}

inline fn pairs_at(text: [u8], at: Size) -> Row {
  proved require at + 2 * lanes <= text.size
  claim every k in 0..lanes { result[k] == text.load_le16(at + 2 * k) }

  bytes = text[at..at + 2 * lanes]
  var row: Row = [0; lanes]
  for k in 0..lanes { row[k] = bytes.load_le16(2 * k) }
  row
}

// Reads the word that these four bytes start with.
inline fn read_word(front: u16, back: u16) -> u16 {
  (symbol, gap, next) = (front & 0xff, front >> 8, back & 0xff)
  is_ten = front == one_zero
  short = if symbol | 0x20 == 'x' { takes_all } else { short_words[Int(min(symbol -% '-', 15))] }
  rises = ((next > symbol) & (next <= '9')) | (back == one_zero)
  is_linked = (front -% one_space < 9) & rises
  after = if is_ten { next } else { gap }
  flag = if is_linked { linked_bit } else if after == '\n' { 0 } else { entry_bit }
  flag | if is_ten { ten } else { short }
}

// Each sum takes in the next two that are `stride` apart, for as long as they're linked.
inline fn join_threes(edit sums: Sums, size: Size, stride: Size) {
  proved require size % lanes == 0, size <= sums_size - lanes, 1 <= stride <= 3
  proved require are_chained(sums, size + lanes, stride)
  claim are_chained(sums, size, 3 * stride)

  spec before = sums
  for at in 0..size by lanes {
    invariant every i in 0..at { sums[i] == joined(before, i, stride) }
    invariant every i in at..sums_size { sums[i] == before[i] }

    var row: Row = [0; lanes]
    for k in 0..lanes {
      row[k] = join(sums[at + k], join(sums[at + k + stride], sums[at + k + 2 * stride]))
    }

    for k in 0..lanes { sums[at + k] = row[k] }
  }

  proof threes_are_chained(before, sums, size, stride)
}

inline fn join(first: u16, rest: u16) -> u16 {
  if first & linked_bit != 0 { (first ^ linked_bit) +% rest } else { first }
}
