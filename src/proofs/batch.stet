// What's true of a batch's throws as they're read.
part of batch

// Every slot adds up, and those before `end` have all of their lines' pins.
spec fn are_read(slots: [Throw], end: Int, may_have_blanks: Bool) -> Bool {
  0 <= end <= slots.size and (every slot in slots { slot.adds_up() }) and every i in 0..end {
    slots[i].bits & linked_bit == 0 or (may_have_blanks and slots[i] == no_ball)
  }
}

spec fn with_entries(throws: [Throw]) -> [Throw] { throws.filter(ball => ball.has_entry()) }

spec fn have_entries(throws: [Throw], entries: [Entry]) -> Bool {
  with_entries(throws) == entries.map(entry => throw.of_entry(entry))
}

proof fn finished_throws_have_no_entries(slots: [Throw], start: Int, end: Int) {
  require 0 <= start <= end <= slots.size, every i in start..end { not slots[i].is_unfinished() }
  decreases end
  claim with_entries(slots[..end]) == with_entries(slots[..start])
  claim every i in start..end { slots[i].bits & linked_bit == 0 }

  if start < end { finished_throws_have_no_entries(slots, start, end - 1) }
}

proof fn entries_come_in_order(throws: [Throw], index: Int) {
  require 0 <= index < throws.size, throws[index].has_entry()

  spec before = throws[..index].count(ball => ball.has_entry())
  claim before < with_entries(throws).size and with_entries(throws)[before] == throws[index]
}
