// The line that ends the output of score and jams.
must only panic explicitly

import ./lane { Lane }
import ./machine { ticks_per_second }

pub fn of(lane: Lane) -> Text {
  games = lane.finished_games.with_noun("game", "games")
  frames = lane.finished_frames().with_noun("frame", "frames")
  balls = lane.balls.with_noun("ball", "balls")
  fouls = if lane.fouls > 0 { ", {lane.fouls.with_noun("foul", "fouls")}" } else { "" }
  calls = lane.calls_for_help.with_noun("call", "calls")
  seconds = lane.ticks / ticks_per_second
  time = "{seconds / 3600}:{(seconds / 60 % 60).zero_pad(2)}:{(seconds % 60).zero_pad(2)}"
  "{games}, {frames}, {balls}{fouls}, {calls} for help. The machine ran for {time}.\n"
}
