// The score sheets. A frame's marks and points are looked up by the three balls that start with its
// first, whichever frames those belong to.
part proofs/sheet

import masks
import ./game { frame_count, most_balls }
import ./hits { foul, is_bowled, is_strike, takes_all, unbowled }
import ./page { Page, numeral, phrase, put, put_number, put_text }
import ./rules { tenth }
import ./throw { Throw }

// How many hits are looked at, from a game's first.
const window = 32

const heading = "|  1  |  2  |  3  |  4  |  5  |  6  |  7  |  8  |  9  |   10  |\n"
const empty_row = "|     |     |     |     |     |     |     |     |     |       |\n"
const blank_size = 1 + heading.size + 2 * empty_row.size + 1
const blank = phrase<blank_size>("\n{heading}{empty_row}{empty_row}\n")
const sheet_room = 256

const marks_start = 1 + heading.size + 2
const totals_start = marks_start + empty_row.size
const frame_width = 6

const totals = List.filled_by(301, total => phrase<4>("{total}".pad_start(3)).bytes)

data Box {
  marks: [u8; 4],
  // The tenth frame also shows its bonus balls. These follow its first mark.
  tenth_marks: [u8; 2],
  // How many balls count toward the frame.
  balls: u8,
  points: u8,
}

// By `box_number`.
const boxes = List.filled_by(1 << 12, at => box_of([at & 15, at >> 8, (at >> 4) & 15]))

inline fn box_number(hits: [u8], ball: Size) -> Int {
  proved require ball + 4 <= hits.size, every k in 0..4 { hits[ball + k] < 16 }
  claim result == place_of(hits[ball], hits[ball + 1], hits[ball + 2])

  three = hits.load_le32(ball)
  Int((three | (three >> 12)) & 0xfff)
}

// The balls of the game that has no sheet yet.
pub type Card { hits: List<u8> = [], printed: Size = 0 }
  claim are_hits(@hits) and not rules.is_over(@hits)

pub fn Card.new() -> Card { Card {} }

// Takes more balls, and adds the sheets of the games that they finish.
pub simd fn Card.add(edit self, edit page: Page, throws: [Throw]) {
  spec all = old @hits + throws.map(ball => ball.hit())
  proved require every ball in throws { is_bowled(ball.hit()) }

  // The balls are cut into games just where the rules say.
  claim @printed == old @printed + rules.games_in(all) and @hits == rules.last_game(all)

  size = @hits.size + throws.size
  @hits.grow_to(size + window, unbowled)
  edit fresh = @hits[size - throws.size..size]
  for at, ball in throws { fresh[at] = ball.hit() }

  var used = 0
  while size - used >= most_balls
      or is_whole_game(@hits[used..used + window], proof_only(all[used..])) {
    invariant @printed + rules.games_in(all[used..]) == old @printed + rules.games_in(all)
    invariant rules.last_game(all[used..]) == rules.last_game(all)

    @printed += 1
    used += add_sheet(
      edit page,
      @printed,
      @hits[used..used + window],
      true,
      proof_only(all[used..]),
    )
  }

  @hits.truncate(size)
  @hits.remove_range(0, used)
}

// Adds the sheet of the game that's in progress, if there is one.
pub fn Card.add_unfinished(self, edit page: Page) {
  if @hits.is_empty() { return }
  var padded = [u8(unbowled); window]
  padded[..@hits.size].copy_from(@hits)
  _ = add_sheet(edit page, @printed + 1, padded, false, proof_only(@hits))
}

fn is_whole_game(hits: [u8], game: ProofOnly<List<u8>>) -> Bool {
  proved require is_window_on(game, hits)
  claim result == rules.is_over(game)

  var ball = 0
  for frame in 0..tenth {
    invariant is_frame_start(game, frame, ball)

    ball += if is_strike(hits[ball]) { 1 } else { 2 }
  }

  proof box_follows_the_rules(game, hits, tenth, ball)
  hits[ball + boxes[box_number(hits, ball)].balls - 1] != unbowled
}

// Returns how many balls the game had, if it's over.
inline fn add_sheet(
  edit page: Page,
  number: Size,
  hits: [u8],
  is_over: Bool,
  game: ProofOnly<List<u8>>,
) -> Size {
  require hits.size == window
  proved require is_window_on(game, hits), is_over == rules.is_over(game)
  claim if is_over { result == rules.game_size(game) }

  var balls = 0
  page.add(sheet_room, (edit out) => {
    score_at =
      put_text(edit out, put_number(edit out, put_text(edit out, 0, "Game "), number), ": ")
    progress = if is_over { "" } else { " so far" }

    // The score isn't known yet, and most have three digits.
    rows_at = score_at + 3 + progress.size
    (score, used) = fill_in(edit out[rows_at..rows_at + blank_size], hits, is_over, game)
    balls = used
    digits = numeral(score)
    out[score_at..score_at + 3].copy_from(digits.bytes[..3])
    end = put_text(edit out, score_at + digits.size, progress)
    if end < rows_at { out.copy_items(rows_at, end, blank_size) }
    end + blank_size
  })

  balls
}

// Says whether the space under a frame has the running total that the rules give, or is blank if
// the frame can't be scored yet.
spec fn shows_total(out: [u8], game: [u8], frame: Int) -> Bool {
  require out.size == blank_size, 0 <= frame <= tenth

  at = total_start(frame)
  total = rules.total(game, frame + 1)
  is_scored = rules.is_scored(game, frame)
  out[at] == (if is_scored and total >= 100 { '0' + total / 100 } else { ' ' })
    and out[at + 1] == (if is_scored and total >= 10 { '0' + total / 10 % 10 } else { ' ' })
    and out[at + 2] == (if is_scored { '0' + total % 10 } else { ' ' })
}

inline fn total_start(frame: Size) -> Int {
  totals_start + frame * frame_width + 2 * Int(frame == tenth)
}

// Returns the score, and how many balls a game that's over had.
inline fn fill_in(
  edit out: [u8],
  hits: [u8],
  is_over: Bool,
  game: ProofOnly<List<u8>>,
) -> (Size, Size) {
  proved require out.size == blank_size, is_window_on(game, hits), is_over == rules.is_over(game)
  claim result.0 == rules.total(game, frame_count)
  claim every frame in 0..frame_count { shows_total(out, game, frame) }
  claim if is_over { result.1 == rules.game_size(game) }

  _ = put(edit out, 0, blank)
  strikes = masks.bitmask_x32(k => is_strike(hits[k]))
  var ball = 0, score = 0
  for frame in 0..frame_count {
    invariant score == rules.total(game, frame)
    invariant if frame <= tenth {
      is_frame_start(game, frame, ball)
    } else {
      not is_over or ball == rules.game_size(game)
    }

    invariant every done in 0..frame { shows_total(out, game, done) }
    invariant every later in frame..frame_count { is_blank(out, later) }

    proof box_follows_the_rules(game, hits, frame, ball)
    box = boxes[box_number(hits, ball)]
    at = frame * frame_width
    _ = put_text(edit out, marks_start + at, box.marks)
    if frame == tenth {
      out[marks_start + at + 2] = box.tenth_marks[0]
      out[marks_start + at + 4] = box.tenth_marks[1]
    }

    if is_over or hits[ball + box.balls - 1] != unbowled {
      score += box.points
      proof total_is_spelled(score)
      _ = put_text(edit out, total_start(frame), totals[score])
    }

    ball += if frame == tenth { Int(box.balls) } else { 2 - Int((strikes >> ball) & 1) }
  }

  (score, ball)
}

// This runs when the program is built.
fn box_of(hits: [Int; 3]) -> Box {
  var marks = [u8(' '); 3], points = 0, balls = 3, standing = 10, is_second = false
  for at, hit in hits {
    if not is_bowled(hit) or at == balls { break }
    count = if hit == foul { 0 } else if takes_all(hit) { standing } else { min(hit, standing) }
    marks[at] = if hit == foul {
      'F'
    } else if is_second and count == standing {
      '/'
    } else {
      "-123456789X"[count]
    }

    points += count
    if at == 1 and points < 10 { balls = 2 }
    is_second = not is_second and count < 10
    standing = if is_second { 10 - count } else { 10 }
  }

  Box {
    marks: [marks[0], ' ', if marks[0] == 'X' { ' ' } else { marks[1] }, ' '],
    tenth_marks: [marks[1], marks[2]],
    balls: u8(balls),
    points: u8(points),
  }
}
