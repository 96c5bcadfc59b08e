// Reads one line at a time, at a rack whose pins are known. The commands read a whole batch first.
must only panic explicitly

import ../ball { Ball, Entry }
import ../spots { Spots }

// Reads a ball that's bowled at the `standing` pins. Returns none for a blank line or a comment.
pub fn parse(line: [u8], standing: Spots, is_first_at_rack: Bool) -> Ball? {
  claim if succeeds and result is some(ball) { ball.is_possible(standing) }

  (try Entry.read(line)).bowled_at(standing, is_first_at_rack)
}
