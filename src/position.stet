// Where a game has got to. The rules look ahead from each frame, and this goes a ball at a time.
import ./game { Count }
import ./rules { tenth }

pub data Position {
  frame: u8 = 0,
  // How many of the frame's balls have been bowled.
  balls: u8 = 0,
  // What the first ball at this rack took, if the second is next.
  first: Count? = none,
} where frame <= tenth and balls <= 2

pub fn Position.standing(self) -> Count { 10 - (@first else 0) }

pub fn Position.ends_game(self, count: Count) -> Bool {
  @frame == tenth and (@balls == 2 or (@first is not none and count < @standing()))
}

pub fn Position.is_last_at_rack(self, count: Count) -> Bool {
  @first is not none or @ends_game(count)
}

// When a game ends, the next begins.
pub fn Position.after(self, count: Count) -> Position {
  if @ends_game(count) { return Position {} }

  first: Count? = if @first is none and count < 10 { count } else { none }
  if @frame == tenth { return Position { frame: @frame, balls: @balls + 1, first } }
  if first is none {
    Position { frame: @frame + 1 }
  } else {
    Position { frame: @frame, balls: 1, first }
  }
}

pub spec fn position_for(hits: [u8], ball: Int) -> Position {
  if ball <= 0 { return Position {} }
  position_for(hits, ball - 1).after(Count(rules.pins(hits, ball - 1)))
}

// All through any game, a Position gives the answers that the rules do.
pub proof fn follows_the_rules(hits: [u8], ball: Int) {
  require 0 <= ball < rules.game_size(hits)

  spec now = position_for(hits, ball)
  spec count = Count(rules.pins(hits, ball))
  claim rules.frame_start(hits, now.frame) + now.balls == ball
  claim now.standing() == rules.standing_for(hits, ball)
  claim now.ends_game(count) == (ball + 1 == rules.game_size(hits))
  claim now.is_last_at_rack(count) == rules.is_last_at_rack(hits, ball)

  // The two agree on the frame and the rack, which leaves only the end of the game.
  keeps_track(hits, ball)

  // The game can't end before its tenth frame, which starts no sooner than this one.
  rules.frames_come_in_order(hits, now.frame, tenth)

  // If this isn't the tenth, all of its balls come before the tenth's first.
  if now.frame < tenth { rules.frames_come_in_order(hits, now.frame + 1, tenth) }
}

// The prover can do without this, but it says why the two agree: ball by ball, a Position stays in
// the frame and at the rack that the rules give.
proof fn keeps_track(hits: [u8], ball: Int) {
  require 0 <= ball < rules.game_size(hits)
  decreases ball

  spec now = position_for(hits, ball)
  spec start = rules.frame_start(hits, now.frame)
  claim start + now.balls == ball and not rules.is_second_at_rack(hits, start)
  claim (now.first is not none) == rules.is_second_at_rack(hits, ball)
  claim now.standing() == rules.standing_for(hits, ball)
  claim now.frame == tenth or now.balls == Int(now.first is not none)

  if ball > 0 { keeps_track(hits, ball - 1) }
}
