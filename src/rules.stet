// The rules of ten-pin bowling, for claims to use. No command runs them.
//
// `hits` starts with a game's first ball, and may stop short of its last or go on past it. Each is
// how many pins fell, or `foul`. Any other number above ten means all that were standing. Balls and
// frames count from 0.
import ./hits { all_standing, foul }

pub const tenth = 9

// A foul counts as a ball that took no pins.
spec fn hit(hits: [u8], ball: Int) -> Int {
  written = hits.get(ball) else 0
  if written == foul { 0 } else { written }
}

// Unless a rack's first ball is a strike, it gets one more.
pub spec fn is_second_at_rack(hits: [u8], ball: Int) -> Bool {
  ball > 0 and not is_second_at_rack(hits, ball - 1) and hit(hits, ball - 1) < 10
}

pub spec fn standing_for(hits: [u8], ball: Int) -> Int {
  if is_second_at_rack(hits, ball) { 10 - hit(hits, ball - 1) } else { 10 }
}

pub spec fn pins(hits: [u8], ball: Int) -> Int {
  claim 0 <= result <= 10

  min(hit(hits, ball), standing_for(hits, ball))
}

// A strike takes up one ball, and any other frame takes up two.
pub spec fn frame_start(hits: [u8], frame: Int) -> Int {
  claim if frame >= 0 { frame <= result <= 2 * frame }

  if frame <= 0 { return 0 }
  before = frame_start(hits, frame - 1)
  before + if pins(hits, before) == 10 { 1 } else { 2 }
}

// Three balls count toward a strike or a spare, and two toward any other frame.
pub spec fn counted_until(hits: [u8], frame: Int) -> Int {
  first = frame_start(hits, frame)
  first + if pins(hits, first) + pins(hits, first + 1) >= 10 { 3 } else { 2 }
}

pub spec fn is_scored(hits: [u8], frame: Int) -> Bool { counted_until(hits, frame) <= hits.size }

pub spec fn points(hits: [u8], frame: Int) -> Int {
  first = frame_start(hits, frame)
  third = if counted_until(hits, frame) == first + 3 { pins(hits, first + 2) } else { 0 }
  pins(hits, first) + pins(hits, first + 1) + third
}

// The running total for this many frames. One that's waiting for a ball has no points yet.
pub spec fn total(hits: [u8], frames: Int) -> Int {
  claim if frames >= 0 { 0 <= result <= 30 * frames }

  if frames <= 0 { return 0 }
  total(hits, frames - 1) + if is_scored(hits, frames - 1) { points(hits, frames - 1) } else { 0 }
}

// A game ends with the last ball that counts toward its tenth frame.
pub spec fn game_size(hits: [u8]) -> Int { counted_until(hits, tenth) }

// No other ball may be bowled at this one's rack, whatever it leaves.
pub spec fn is_last_at_rack(hits: [u8], ball: Int) -> Bool {
  is_second_at_rack(hits, ball) or ball + 1 == game_size(hits)
}

pub spec fn is_over(hits: [u8]) -> Bool { is_scored(hits, tenth) }

// When one game ends, the next begins.
pub spec fn games_in(hits: [u8]) -> Int {
  decreases hits.size

  if is_over(hits) { 1 + games_in(hits[game_size(hits)..]) } else { 0 }
}

// The balls of the game that's still in progress.
pub spec fn last_game(hits: [u8]) -> [u8] {
  decreases hits.size
  claim not is_over(result)

  if is_over(hits) { last_game(hits[game_size(hits)..]) } else { hits }
}

pub proof fn frames_come_in_order(hits: [u8], frame: Int, later: Int) {
  require 0 <= frame <= later
  claim frame_start(hits, frame) <= frame_start(hits, later)
}

const x = all_standing

const perfect_game: [u8] = [10; 12]
const mixed_game: [u8] = [x, 7, x, 9, 0, 10, 0, 8, 8, 2, 0, 6, 10, 10, 10, 8, 1]

// The third frame is a spare, whose bonus is still to come.
const unfinished_game: [u8] = [10, 3, 4, 0, 10]

// X, F /, F 7 and 8 F.
const game_with_fouls: [u8] = [x, foul, x, foul, 7, 8, foul]

// These hold the rules above to games that were scored by hand.
pub proof fn known_games() {
  claim total(perfect_game, 10) == 300 and game_size(perfect_game) == 12
  claim total(mixed_game, 10) == 167 and game_size(mixed_game) == 17
  claim total(unfinished_game, 10) == 24
  claim total(game_with_fouls, 10) == 45
}
