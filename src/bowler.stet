// A made-up league bowler, who writes input for the other commands.
import random
import ./ball { Ball }
import ./game { Game }
import ./spots { Spots }

pub type Percent = Int where 0 <= it <= 100

const strike_chance = 0.3
const spare_chance = 0.4

// The chance that each pin falls to any other ball. The corners are the hardest.
const fall_chances: [F64; 10] = [0.9, 0.8, 0.85, 0.7, 0.8, 0.7, 0.55, 0.75, 0.75, 0.5]

pub type Bowler { rng: random.Rng, fault_percent: Percent, foul_percent: Percent }

pub fn Bowler.new(seed: Int, fault_percent: Percent, foul_percent: Percent) -> Bowler {
  Bowler { rng: random.new(seed), fault_percent, foul_percent }
}

// Returns a line for each ball of one whole game.
pub fn Bowler.bowl_game(edit self) -> Text {
  var game = Game.new(), standing: Spots = spots.all, lines = ""
  while not game.is_over() {
    var ball = Ball { knocked: @aim(standing) }
    left = standing & ~ball.knocked
    if @rng.below(100) < @fault_percent { @add_fault(edit ball, left) }

    // With no fouls it draws no number, so that a seed keeps the games that it has always given.
    ball.foul = @foul_percent > 0 and @rng.below(100) < @foul_percent
    lines.add("{ball.line()}\n")
    is_last_ball = game.roll(ball.knocked.count_ones(), ball.foul)
    standing = if is_last_ball or ball.foul or left == 0 { spots.all } else { left }
  }

  lines
}

fn Bowler.aim(edit self, standing: Spots) -> Spots {
  if @rng.chance(if standing == spots.all { strike_chance } else { spare_chance }) {
    return standing
  }

  var knocked: Spots = 0
  for at, chance in fall_chances {
    if @rng.chance(chance) { knocked |= spots.only(at + 1) }
  }

  knocked & standing
}

// Adds one fault that's possible for this ball.
fn Bowler.add_fault(edit self, edit ball: Ball, left: Spots) {
  fallen_pin = @pick(ball.knocked)
  standing_pin = @pick(left)
  match @rng.below(5) {
    0 if left != 0 => ball.nudged = standing_pin
    1 if left != 0 => ball.off_spot = standing_pin
    2 if left != 0 => ball.slip = standing_pin
    3 => ball.early_cam = true
    else => if fallen_pin != 0 { ball.upside_down = fallen_pin } else { ball.early_cam = true }
  }
}

// Returns a mask of one of these pins, or an empty one if there are none.
fn Bowler.pick(edit self, pins: Spots) -> Spots {
  if @rng.choice(spots.numbers(pins)) is some(spot) { spots.only(spot) } else { 0 }
}
