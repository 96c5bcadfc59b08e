// A recording of one ball's cycle, for the reports to read.
import ../ball { Ball }
import ./captions { describe }
import ./lane { Lane }
import ../machine { Machine, ticks_per_second }

// `shots` has the machine after each tick. The first is at time 0, when it has just felt the ball.
pub data Film { title: Text, shots: List<Machine> }

// Plays the ball on the lane.
pub fn record(edit lane: Lane, ball: Ball) -> Film {
  place = "game {lane.finished_games + 1}, frame {lane.game.current + 1}"
  ending = if ball.foul { ", and is a foul" } else { "" }
  title = "Ball {lane.balls + 1} ({place}) knocks over {describe(ball.knocked)}{ending}"
  var shots = List<Machine>()
  _ = lane.play(ball, now => shots.push(now))
  Film { title, shots }
}

pub fn time(tick: Size) -> Text {
  "{tick / ticks_per_second}.{tick % ticks_per_second * 10 / ticks_per_second} s"
}
