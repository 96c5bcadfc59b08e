// The usual ways to write a ball that has no faults, in a perfect hash table: X, x, /, - or pin
// numbers in rising order with one space between them.
import masks
import ./spots { Spots }
import ./turns { Hit, all_standing }

// A ball with no faults. `named` is empty for X and /.
pub data Throw { named: Spots, hit: Hit }

// How many bytes `find` looks at, whatever the line's size.
pub const window = 32

type Window = [u8; window]

const slot_bits = 14

// This was found by trying random numbers. The build fails if it gives two spellings one slot.
const multiplier: u64 = 0x65e1_e602_1495_fbbd

const spellings = list_spellings()
const texts = spellings.map(((text, _)) => padded(text))
const throws = spellings.map(((_, throw)) => throw)
const slots = fill_slots()

// By a line's size, which bits of its first two words belong to it.
const word_masks = List.filled_by(window, size => (first_bytes(size), first_bytes(size - 8)))

// Returns the throw if the first `size` bytes of `text` are a usual spelling.
pub inline fn find(text: [u8], size: Size) -> Throw? {
  require text.size == window

  if size >= window { return none }
  at = slots[slot(text, size)]
  spelled = texts[at]
  differences = masks.bitmask_x32(k => text[k] != spelled[k])
  if differences.trailing_zeros() >= size and spelled[size] == '\n' { throws[at] } else { none }
}

inline fn slot(text: [u8], size: Size) -> Int {
  require text.size == window, size < window

  (first, second) = word_masks[size]
  key = (text.load_le64(0) & first) +% ((text.load_le64(8) & second) *% 8) +% u64(size)
  Int((key *% multiplier) >> (64 - slot_bits))
}

fn first_bytes(count: Int) -> u64 {
  if count >= 8 { u64.max_value() } else { (u64(1) << (8 * max(count, 0))) - 1 }
}

fn list_spellings() -> List<(Text, Throw)> {
  var list: List<(Text, Throw)> = [("-", Throw { named: 0, hit: 0 })]
  for named in 1..=spots.all {
    list.push((spots.join(named, " "), Throw { named, hit: Hit(named.count_ones()) }))
  }

  for symbol in ["X", "x", "/"] { list.push((symbol, Throw { named: 0, hit: all_standing })) }
  list
}

// The text, a newline, and zeros.
fn padded(text: Str) -> Window {
  var bytes: Window = [0; window]
  bytes[..text.size].copy_from(text.bytes)
  bytes[text.size] = '\n'
  bytes
}

fn fill_slots() -> [u16; 1 << slot_bits] {
  var filled = [u16(0); 1 << slot_bits], taken = Set<Int>()
  for at, (text, _) in spellings {
    place = slot(texts[at], text.size)
    if not taken.add(place) { panic("two spellings have one slot") }
    filled[place] = u16(at)
  }

  filled
}
