// Why the sums add up: a word is only linked to one that has higher pins.
part of skim

spec fn word_at(text: [u8], pair: Int) -> u16 {
  require text.size == section + margin, 0 <= pair < sums_size

  first = text.load_le16(2 * pair) & 0xff
  start = 2 * pair + Int(first == ' ' or first == '\n')
  read_word(text.load_le16(start), text.load_le16(start + 2))
}

spec fn joined(sums: Sums, at: Int, stride: Int) -> u16 {
  require 0 <= at, 0 <= stride, at + 2 * stride < sums_size

  join(sums[at], join(sums[at + stride], sums[at + 2 * stride]))
}

spec fn adds_up(bits: u16) -> Bool {
  opaque

  Throw { bits }.adds_up()
}

// If the first is linked, the next has pins, and they're all higher than the first's.
spec fn may_follow(first: u16, next: u16) -> Bool {
  opaque

  pins = next & spots.all
  lowest = pins & ~(pins -% 1)
  first & linked_bit == 0 or (first & entry_bit == 0 and 0 < first & spots.all < lowest)
}

spec fn are_chained(sums: Sums, size: Int, stride: Int) -> Bool {
  require size <= sums_size, stride >= 0

  (every i in 0..sums_size { adds_up(sums[i]) })
    and every i in 0..size - stride { may_follow(sums[i], sums[i + stride]) }
}

proof fn word_adds_up(front: u16, back: u16) { claim adds_up(read_word(front, back)) by bits }

proof fn next_word_may_follow(front: u16, back: u16, after: u16) {
  claim may_follow(read_word(front, back), read_word(back, after)) by bits
  claim if read_word(front, back) & linked_bit != 0 {
    front >> 8 == ' ' and back & 0xff > ' '
  } by bits
}

proof fn words_are_chained(text: [u8], sums: Sums) {
  require text.size == section + margin, every i in 0..sums_size { sums[i] == word_at(text, i) }
  claim are_chained(sums, sums_size, 1)

  prove every i in 0..sums_size { adds_up(sums[i]) } by {
    word_adds_up(text.load_le16(2 * i), text.load_le16(2 * i + 2))
  }

  prove every i in 0..sums_size - 1 { may_follow(sums[i], sums[i + 1]) } by {
    next_word_may_follow(
      text.load_le16(2 * i),
      text.load_le16(2 * i + 2),
      text.load_le16(2 * i + 4),
    )
    next_word_may_follow(
      text.load_le16(2 * i + 1),
      text.load_le16(2 * i + 3),
      text.load_le16(2 * i + 5),
    )
  }
}

proof fn join_adds_up(first: u16, rest: u16) {
  require adds_up(first), adds_up(rest), may_follow(first, rest)
  claim adds_up(join(first, rest)) by bits
}

proof fn join_may_follow(earlier: u16, first: u16, rest: u16) {
  require may_follow(earlier, first), may_follow(first, rest)
  claim may_follow(earlier, join(first, rest)) by bits
  claim may_follow(join(earlier, first), rest) by bits
}

proof fn three_may_follow(earlier: u16, a: u16, b: u16, c: u16) {
  require may_follow(earlier, a), may_follow(a, b), may_follow(b, c)
  claim may_follow(earlier, join(a, join(b, c)))
  claim may_follow(join(earlier, join(a, b)), c)

  join_may_follow(a, b, c)
  join_may_follow(earlier, a, join(b, c))
  join_may_follow(earlier, a, b)
  join_may_follow(earlier, join(a, b), c)
}

proof fn threes_are_chained(before: Sums, sums: Sums, size: Int, stride: Int) {
  require 0 <= size <= sums_size - lanes,
    1 <= stride <= 3,
    are_chained(before, size + lanes, stride)
  require every i in 0..size { sums[i] == joined(before, i, stride) }
  require every i in size..sums_size { sums[i] == before[i] }
  claim are_chained(sums, size, 3 * stride)

  prove every i in 0..size { adds_up(sums[i]) } by {
    (a, b, c) = (before[i], before[i + stride], before[i + 2 * stride])
    join_adds_up(b, c)
    join_may_follow(a, b, c)
  }

  prove every i in 0..size - 3 * stride { may_follow(sums[i], sums[i + 3 * stride]) } by {
    (a, b, c) = (before[i], before[i + stride], before[i + 2 * stride])
    (d, e, f) = (before[i + 3 * stride], before[i + 4 * stride], before[i + 5 * stride])
    three_may_follow(c, d, e, f)
    three_may_follow(a, b, c, join(d, join(e, f)))
  }
}
