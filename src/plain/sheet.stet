// The score sheet, and the summary of a whole run.
import ../game { Count, Frame, Game, frame_count }
import ./lane { Lane }
import ../machine

const heading = "|  1  |  2  |  3  |  4  |  5  |  6  |  7  |  8  |  9  |   10  |"

pub fn score_sheet(number: Int, game: Game) -> Text {
  totals = game.totals()
  var marks_row = "|", totals_row = "|"
  for at, frame in game.frames {
    is_tenth = at == frame_count - 1
    width = if is_tenth { 5 } else { 3 }
    total = if totals.get(at) is some(points) { "{points}" } else { "" }
    marks_row.add(" {marks(frame, is_tenth).pad_end(width)} |")
    totals_row.add(" {total.pad_start(width)} |")
  }

  progress = if game.is_over() { "" } else { " so far" }
  "Game {number}: {game.score()}{progress}\n{heading}\n{marks_row}\n{totals_row}\n\n"
}

// Only the tenth frame shows its bonus balls. The others' are marked in the frames that follow.
fn marks(frame: Frame, is_tenth: Bool) -> Text {
  var text = "", first_count: Count? = none
  for at, count in frame.counts[..frame.size] {
    if not text.is_empty() { text.push(' ') }
    text.push(if frame.fouls[at] { 'F' } else { mark(first_count, count) })
    first_count = if first_count is none and count < 10 { count } else { none }
    if first_count is none and not is_tenth { break }
  }

  text
}

// `first_count` is what the first ball at this rack took, if this is the second.
fn mark(first_count: Count?, count: Count) -> u8 {
  if first_count is some(first) and first + count == 10 { return '/' }
  "-123456789X"[count]
}

pub fn summary(lane: Lane) -> Text {
  games = lane.finished_games.with_noun("game", "games")
  frames = (lane.finished_games * frame_count + lane.game.current).with_noun("frame", "frames")
  balls = lane.balls.with_noun("ball", "balls")
  fouls = if lane.fouls > 0 { ", {lane.fouls.with_noun("foul", "fouls")}" } else { "" }
  calls = lane.calls_for_help.with_noun("call", "calls")
  time = running_time(lane.ticks)
  "{games}, {frames}, {balls}{fouls}, {calls} for help. The machine ran for {time}.\n"
}

fn running_time(ticks: Int) -> Text {
  seconds = ticks / machine.ticks_per_second
  "{seconds / 3600}:{(seconds / 60 % 60).zero_pad(2)}:{(seconds % 60).zero_pad(2)}"
}
