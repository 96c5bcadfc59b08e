// A machine and its scoreboard, which play one game after another. Each ball is one step through
// the table of turns and one through the table of cycles.
import hint
import ./ball { Ball, Entry }
import ./batch { BadLine, Batch }
import ./cycles { Kind, Rest, last_ball }
import ./deck { Rack }
import ./game { frame_count }
import ./machine { ticks_per_second }
import ./spellings { Throw }
import ./spots { Spots }
import ./turns { Hit, Turn, all_standing, not_a_hit }

// A ball, and all that's needed to show its cycle.
pub data Play {
  // These two count from 1.
  number: Int,
  game: Int,
  turn: Turn,
  rest: Rest,
  kind: Kind,
  ball: Ball,
  count: u8,
  // The pins that the ball left standing.
  left: Spots,
  // Those that were nudged by this ball or the one before, whether or not they've fallen since.
  nudged: Spots,
  ticks: u8,
  calls_for_help: Int,
}

pub type Lane {
  turn: Turn = 0,
  rest: Rest = 0,
  // The pins that this rack has lost.
  down: Spots = 0,
  // The pins that were nudged by the ball whose number is `nudged_by`.
  nudged: Spots = 0,
  nudged_by: Int = 0,
  pub readonly finished_games: Int = 0,
  pub readonly balls: Int = 0,
  pub readonly calls_for_help: Int = 0,
  ticks: Int = 0,
}

pub fn Lane.new() -> Lane { Lane {} }

// Plays the batch as far as its first bad line, which it returns. Tells `watch` about each ball.
pub inline fn Lane.play(edit self, lines: Batch, watch: fn(Play)) -> BadLine? {
  // A local copy can stay in registers.
  var lane = copy self, entries_done = 0
  for at, throw in lines.throws() {
    if throw.hit != not_a_hit and throw.named & lane.down == 0 {
      watch(lane.bowl(Ball { knocked: lane.knocked_by(throw) }, throw.hit))
      continue
    }

    hint.cold_path()
    var entry = Entry { ball: Ball { knocked: throw.named } }
    if throw.hit == not_a_hit {
      entry = lines.entries[entries_done]
      entries_done += 1
    }

    ball = entry.bowled_at(spots.all & ~lane.down) catch problem {
      self = lane
      return lines.blame(at, problem)
    }

    watch(lane.bowl(ball, Hit(ball.knocked.count_ones())))
  }

  self = lane
  lines.blame(lines.throws().size, try lines.problem)
}

inline fn Lane.knocked_by(self, throw: Throw) -> Spots {
  if throw.hit == all_standing { spots.all & ~@down } else { throw.named }
}

inline fn Lane.bowl(edit self, ball: Ball, hit: Hit) -> Play {
  move = turns.move(@turn, hit)
  upside_down = ball.upside_down.count_ones()
  end = cycles.outcome(@rest, move.kind, ball.early_cam, upside_down)
  table_jams = Int(ball.off_spot != 0) + Int(ball.slip != 0) + Int(ball.early_cam)
  play = Play {
    number: @balls + 1,
    game: @finished_games + 1,
    turn: @turn,
    rest: @rest,
    kind: move.kind,
    ball,
    count: move.count,
    left: spots.all & ~(@down | ball.knocked),
    nudged: ball.nudged | if @nudged_by == @balls { @nudged } else { 0 },
    ticks: end.ticks,
    calls_for_help: upside_down + if move.kind == last_ball { 0 } else { table_jams },
  }

  @turn = move.next
  @rest = end.rest
  @down = ball.knocked & move.stays_down
  @balls += 1
  @finished_games += Int(move.ends_game)
  @calls_for_help += play.calls_for_help
  @ticks += end.ticks
  if ball.nudged != 0 {
    (@nudged, @nudged_by) = (ball.nudged & move.stays_down, @balls)
  }

  play
}

pub fn Lane.summary(self) -> Text {
  games = @finished_games.with_noun("game", "games")
  frames = (@finished_games * frame_count + turns.frames[@turn]).with_noun("frame", "frames")
  balls = @balls.with_noun("ball", "balls")
  calls = @calls_for_help.with_noun("call", "calls")
  seconds = @ticks / ticks_per_second
  time = "{seconds / 3600}:{(seconds / 60 % 60).zero_pad(2)}:{(seconds % 60).zero_pad(2)}"
  "{games}, {frames}, {balls}, {calls} for help. The machine ran for {time}.\n"
}
