// Output that's put together from pieces of fixed sizes, which are much quicker to copy than text
// of any size. A piece may write past its end, where the next one will go.

pub type Page { room: List<u8> = [], size: Size = 0 } where size <= room.size

pub fn Page.new() -> Page { Page {} }

pub fn Page.bytes(self) -> [u8] { @room[..@size] }

pub fn Page.clear(edit self) { @size = 0 }

// Lends `write` room for `most` bytes. It returns how many of them to keep.
pub inline fn Page.add(edit self, most: Size, write: fn(edit [u8]) -> Size) {
  if @size + most > @room.size { @room.grow_to(@size + most, 0) }
  @size += write(edit @room[@size..@size + most])
}

// Text of up to n bytes.
pub data Phrase<n> { bytes: [u8; n], size: u16 }

pub fn phrase<n>(text: [u8]) -> Phrase<n> {
  var bytes = [u8(' '); n]
  bytes[..text.size].copy_from(text)
  Phrase { bytes, size: u16(text.size) }
}

// These return where the next piece goes.

pub inline fn put<n>(edit out: [u8], at: Size, piece: Phrase<n>) -> Size {
  out[at..at + n].copy_from(piece.bytes)
  at + piece.size
}

// For a literal, whose size is known as the program is built.
pub inline fn put_text(edit out: [u8], at: Size, text: [u8]) -> Size {
  out[at..at + text.size].copy_from(text)
  at + text.size
}

// The room that `put_number` needs.
pub const number_room = 24

const numerals = List.filled_by(1000, number => phrase<4>("{number}"))
const digit_groups = List.filled_by(1000, number => phrase<4>(number.zero_pad(3)))

pub inline fn numeral(number: Size) -> Phrase<4> {
  require number < 1000

  numerals[number]
}

pub inline fn put_number(edit out: [u8], at: Size, number: Size) -> Size {
  if number < 1000 { return put(edit out, at, numerals[number]) }
  if number >= 1_000_000 { return put_millions(edit out, at, number) }
  group_at = put(edit out, at, numerals[number / 1000])
  put(edit out, group_at, digit_groups[number % 1000])
}

fn put_millions(edit out: [u8], at: Size, number: Size) -> Size {
  decreases number

  group_at = put_number(edit out, at, number / 1000)
  put(edit out, group_at, digit_groups[number % 1000])
}
