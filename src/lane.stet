// A machine and its scoreboard, which play one game after another. Each ball is one step through
// the table of turns and one through the table of cycles.
import ./ball { Ball, Entry, Problem }
import ./batch { Batch }
import ./cycles { Kind, Rest, last_ball }
import ./deck { Rack }
import ./game { frame_count }
import ./machine { ticks_per_second }
import ./spots { Spots }
import ./throw { Throw, entry_bit, see_entry }
import ./turns { Hit, Turn, all_standing }

// A ball, and all that's needed to show its cycle.
pub data Play {
  // These two count from 1.
  number: Int,
  game: Int,
  turn: Turn,
  rest: Rest,
  kind: Kind,
  ball: Ball,
  count: u8,
  // The pins that the ball left standing.
  left: Spots,
  // Those that were nudged by this ball or the one before, whether or not they've fallen since.
  nudged: Spots,
  ticks: u8,
  calls_for_help: Int,
}

pub type BadLine { pub number: Int, pub problem: Problem }

pub type Lane {
  turn: Turn = 0,
  rest: Rest = 0,
  // The pins that this rack has lost.
  down: Spots = 0,
  // The standing pins that the last ball nudged.
  nudged: Spots = 0,
  pub readonly finished_games: Size = 0,
  pub readonly balls: Size = 0,
  pub readonly calls_for_help: Int = 0,
  ticks: Int = 0,
  // How many lines of input came before this batch.
  lines: Int = 0,
}

pub fn Lane.new() -> Lane { Lane {} }

// Plays the batch as far as its first bad line, which it returns. Tells `watch` about each ball.
pub inline fn Lane.play(edit self, lines: Batch, watch: fn(Play)) -> BadLine? {
  throws = lines.throws()
  var at = 0, entries_done = 0
  loop {
    at += @play_faultless(throws[at..], watch)
    if at == throws.size { break }

    var line: Entry? = throws[at].entry()
    if throws[at] == see_entry {
      line = lines.entries[entries_done]
      entries_done += 1
    }

    if line is some(entry) {
      ball = entry.bowled_at(spots.all & ~@down) catch problem { return @blame(lines, at, problem) }
      watch(@bowl(ball, Hit(ball.knocked.count_ones())))
    }

    at += 1
  }

  if lines.problem is some(problem) { return @blame(lines, at, problem) }
  @lines += lines.newlines
  none
}

// Stops at a throw that has an entry, or names a pin that's down. Returns how many it played.
inline fn Lane.play_faultless(edit self, throws: [Throw], watch: fn(Play)) -> Size {
  // Locals stay in registers.
  var turn: Turn = @turn, rest: Rest = @rest, down: Spots = @down, games = 0, ticks = 0, at = 0
  while at < throws.size {
    invariant 0 <= games <= at and 0 <= ticks <= 255 * at

    next = throws[at]
    if next.bits & (down | entry_bit) != 0 { break }
    move = turns.move(turn, next.hit())
    end = cycles.outcome(rest, move.kind, false, 0)
    knocked = if next.hit() == all_standing { spots.all & ~down } else { next.named() }
    watch(Play {
      number: @balls + at + 1,
      game: @finished_games + games + 1,
      turn,
      rest,
      kind: move.kind,
      ball: Ball { knocked },
      count: move.count,
      left: spots.all & ~(down | knocked),
      nudged: if at == 0 { @nudged } else { 0 },
      ticks: end.ticks,
      calls_for_help: 0,
    })

    (turn, rest, down) = (move.next, end.rest, next.bits & move.stays_down)
    games += Int(move.ends_game)
    ticks += end.ticks
    at += 1
  }

  (@turn, @rest, @down) = (turn, rest, down)
  if at > 0 { @nudged = 0 }
  @balls += at
  @finished_games += games
  @ticks += ticks
  at
}

fn Lane.blame(self, lines: Batch, index: Size, take problem: Problem) -> BadLine {
  BadLine { number: @lines + lines.lines_before(index) + 1, problem }
}

inline fn Lane.bowl(edit self, ball: Ball, hit: Hit) -> Play {
  move = turns.move(@turn, hit)
  upside_down = ball.upside_down.count_ones()
  end = cycles.outcome(@rest, move.kind, ball.early_cam, upside_down)
  table_jams = Int(ball.off_spot != 0) + Int(ball.slip != 0) + Int(ball.early_cam)
  play = Play {
    number: @balls + 1,
    game: @finished_games + 1,
    turn: @turn,
    rest: @rest,
    kind: move.kind,
    ball,
    count: move.count,
    left: spots.all & ~(@down | ball.knocked),
    nudged: ball.nudged | @nudged,
    ticks: end.ticks,
    calls_for_help: upside_down + if move.kind == last_ball { 0 } else { table_jams },
  }

  @turn = move.next
  @rest = end.rest
  @down = ball.knocked & move.stays_down
  @balls += 1
  @finished_games += Int(move.ends_game)
  @calls_for_help += play.calls_for_help
  @ticks += end.ticks
  @nudged = ball.nudged & move.stays_down
  play
}

pub fn Lane.summary(self) -> Text {
  games = @finished_games.with_noun("game", "games")
  frames = (@finished_games * frame_count + turns.frames[@turn]).with_noun("frame", "frames")
  balls = @balls.with_noun("ball", "balls")
  calls = @calls_for_help.with_noun("call", "calls")
  seconds = @ticks / ticks_per_second
  time = "{seconds / 3600}:{(seconds / 60 % 60).zero_pad(2)}:{(seconds % 60).zero_pad(2)}"
  "{games}, {frames}, {balls}, {calls} for help. The machine ran for {time}.\n"
}
