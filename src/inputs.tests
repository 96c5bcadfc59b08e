// Generated input, which favors what `bowl` never writes: several faults on one ball, and lines
// that are spelled in other ways.
import random
import ./ball { Ball }
import ./game { Game }
import ./spots { Spots }

pub fn any_input(seed: Int, balls: Size) -> Text {
  var rng = random.new(seed), game = Game.new(), standing: Spots = spots.all, input = ""
  for _ in 0..balls {
    ball = Ball { ..any_ball(edit rng, standing), foul: rng.chance(0.15) }
    input.add(any_spelling(edit rng, ball, standing, game.is_second_at_rack))
    left = standing & ~ball.knocked
    is_last_ball = game.roll(ball.knocked.count_ones(), ball.foul)
    standing = if is_last_ball or ball.foul or left == 0 { spots.all } else { left }
    if game.is_over() { game = Game.new() }
  }

  input
}

fn any_ball(edit rng: random.Rng, standing: Spots) -> Ball {
  if rng.chance(0.15) { return Ball { gutter: true } }

  knocked = if rng.chance(0.3) { standing } else { some_of(edit rng, standing) }
  if rng.chance(0.5) { return Ball { knocked } }

  left = standing & ~knocked
  nudged = maybe_some_of(edit rng, left)
  Ball {
    knocked,
    nudged,
    off_spot: maybe_some_of(edit rng, left & ~nudged),
    slip: maybe_some_of(edit rng, left),
    upside_down: maybe_some_of(edit rng, knocked),
    early_cam: rng.chance(0.3),
  }
}

fn maybe_some_of(edit rng: random.Rng, pins: Spots) -> Spots {
  if rng.chance(0.4) { some_of(edit rng, pins) } else { 0 }
}

// Every count of pins is about as likely as any other.
fn some_of(edit rng: random.Rng, pins: Spots) -> Spots {
  var numbers = spots.numbers(pins)
  rng.shuffle(edit numbers)
  spots.of(numbers[..rng.below(numbers.size + 1)])
}

fn any_spelling(edit rng: random.Rng, ball: Ball, standing: Spots, is_second: Bool) -> Text {
  var line = ball.line()
  if ball.knocked == standing and rng.chance(0.6) {
    mark = if is_second { "/" } else { "X" }
    all = rng.choice(["X", "x", mark, spots.join(standing, " ")]) else panic("no choices")
    line = all + Ball { ..ball, knocked: 0 }.line()[1..]
  }

  match rng.below(16) {
    0 => "{line}\r\n"
    1 => " {line.replace(" ", "\t")} \n"
    2 => "{line.words().list().reversed().join(" ")}\n"
    3 => "{line} # slip:7\n"
    4 => "# 1 2\n{line}\n"
    5 => "\n{line}\n"
    else => "{line}\n"
  }
}
