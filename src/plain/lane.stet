// A machine and its scoreboard, which play one game after another.
must only panic explicitly

import ../ball { Ball }
import ../game { Game }
import ../machine { Machine }
import ../spots { Spots }

pub type Lane {
  pub readonly machine: Machine,
  pub readonly game: Game,
  pub readonly finished_games: Int = 0,
  pub readonly balls: Int = 0,
  pub readonly fouls: Int = 0,
  pub readonly calls_for_help: Int = 0,
  pub readonly ticks: Int = 0,
}
  claim @machine.is_at_rest() and not @game.is_over()
  // The scoreboard and the deck agree on how many pins are standing.
  claim @game.standing == @machine.deck.standing.pins.count_ones()

pub fn Lane.new() -> Lane { Lane { machine: Machine.new(), game: Game.new() } }

pub fn Lane.standing(self) -> Spots { @machine.deck.standing.pins }

// Plays a ball, and calls `watch` after each tick. Returns the game if this ball finished it.
pub fn Lane.play(edit self, ball: Ball, watch: fn(Machine)) -> Game? {
  require ball.is_possible(@standing())

  proof spots.removing_lowers_count(@standing(), ball.knocked)
  is_last_ball = @game.roll(ball.knocked.count_ones(), ball.foul)
  report = @machine.cycle(ball, is_last_ball, now => {
    @ticks += 1
    watch(now)
  })

  @balls += 1
  if ball.foul { @fouls += 1 }
  @calls_for_help =
    @calls_for_help.checked_add(report.calls_for_help) else panic("no input is that long")
  if not @game.is_over() { return none }
  @finished_games += 1
  replace(edit @game, Game.new())
}
