// The score sheets, which are worked out from how many pins each ball took.
import masks
import ./game { frame_count }
import ./page { Page, phrase, put, put_number, put_text }

// A ball's count of pins, or `unbowled`.
pub type Count = u8 where it <= unbowled

pub const unbowled = 11

// How many counts `add` looks at, from the game's first.
pub const window = 32

const heading = "|  1  |  2  |  3  |  4  |  5  |  6  |  7  |  8  |  9  |   10  |\n"
const empty_row = "|     |     |     |     |     |     |     |     |     |       |\n"
const blank = phrase<196>("\n{heading}{empty_row}{empty_row}\n")

const marks_start = 1 + heading.size + 2
const totals_start = marks_start + empty_row.size
const frame_width = 6
const tenth = frame_count - 1

const best_score = 300
const unscored = best_score + 1

const totals = List.filled_by(
  unscored + 1,
  total => phrase<4>(if total == unscored { "" } else { "{total}".pad_start(3) }).bytes,
)

// By `pair`, the marks of a rack's two balls. A strike has its rack to itself.
const rack_marks = List.filled_by(256, at => marks_of(at / 16, at % 16))

inline fn pair(first: Count, second: Count) -> Int { Int(first) * 16 + second }

fn marks_of(first: Int, second: Int) -> [u8; 4] {
  symbols = "-123456789X     "
  is_spare = first + second == 10
  [
    symbols[first],
    ' ',
    if first == 10 { ' ' } else if is_spare { '/' } else { symbols[second] },
    ' ',
  ]
}

// Adds the sheets of the games that `counts` starts with, and returns how many balls they had.
pub simd fn add_finished(
  edit page: Page,
  first_number: Size,
  games: Size,
  counts: [Count],
) -> Size {
  var balls = 0
  for number in first_number..first_number + games {
    balls += add(edit page, number, counts[balls..balls + window], true)
  }

  balls
}

pub fn add_unfinished(edit page: Page, number: Size, counts: [Count]) {
  var padded = [Count(unbowled); window]
  padded[..counts.size].copy_from(counts)
  _ = add(edit page, number, padded, false)
}

// Returns how many balls the game had, if it's over.
inline fn add(edit page: Page, number: Size, counts: [Count], is_over: Bool) -> Size {
  require counts.size == window

  strikes = masks.bitmask_x32(k => counts[k] == 10)
  var starts = [0; frame_count], running = [0; frame_count], ball = 0, score = 0
  for frame in 0..frame_count {
    starts[frame] = ball
    both = Int(counts[ball]) + counts[ball + 1]
    bonus = Int(counts[ball + 2]) * Int(both >= 10)
    is_scored = is_over or (counts[ball + 1] != unbowled and bonus != unbowled)
    if is_scored { score += both + bonus }
    running[frame] = if is_scored { score } else { unscored }
    ball += if frame == tenth { 2 + Int(both >= 10) } else { 2 - Int((strikes >> ball) & 1) }
  }

  page.add(256, (edit out) => {
    var at = put_text(edit out, 0, "Game ")
    at = put_number(edit out, at, number)
    at = put_text(edit out, at, ": ")
    at = put_number(edit out, at, score)
    if not is_over { at = put_text(edit out, at, " so far") }
    fill_in(edit out[at..at + blank.bytes.size], counts, starts, running)
    at + blank.size
  })

  ball
}

inline fn fill_in(edit out: [u8], counts: [Count], starts: [Int], running: [Int]) {
  _ = put(edit out, 0, blank)
  for frame in 0..frame_count {
    ball = starts[frame]
    at = frame * frame_width
    _ = put_text(edit out, marks_start + at, rack_marks[pair(counts[ball], counts[ball + 1])])
    _ = put_text(edit out, totals_start + at + 2 * Int(frame == tenth), totals[running[frame]])
  }

  // Only the tenth frame shows its bonus balls, at a new rack.
  ball = starts[tenth]
  (first, second, third) = (counts[ball], counts[ball + 1], counts[ball + 2])
  at = marks_start + tenth * frame_width
  if first == 10 {
    _ = put_text(edit out, at + 2, rack_marks[pair(second, third)])
  }

  if first + second == if first == 10 { 20 } else { 10 } {
    out[at + 4] = rack_marks[pair(third, unbowled)][0]
  }
}
