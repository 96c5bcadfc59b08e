// A machine and its scoreboard, which play one game after another. Each ball is one step through
// the table of turns and one through the table of cycles.
must only panic explicitly

part lane/play, lane/faultless, lane/guess, proofs/lane

import ./ball { Ball, Entry }
import ./batch { Batch }
import ./conveyors { Conveyors }
import ./counting { plus, too_long }
import ./cycles { Outcome, Rest }
import ./deck { Rack }
import ./game { frame_count, most_balls }
import ./kinds { Kind, last_ball }
import ./machine
import ./model { Account, Model, Scene }
import ./numbering { Numbering }
import ./position { Position }
import ./spots { Spots }
import ./throw { Throw }
import ./turns { Move, Turn }

// All that the balls so far mean for the ones to come.
data State {
  turn: Turn = 0,
  rest: Rest = 0,
  // The pins that this rack has lost, and those that its first ball nudged.
  down: Spots = 0,
  nudged: Spots = 0,
  // The bin's slots that the last load left full.
  kept: Spots = 0,
}

inline fn State.is_first_at_rack(self) -> Bool { turns.positions[@turn].first is none }

inline fn State.is_rack_untouched(self) -> Bool { @down | @nudged == 0 }

pub type Lane {
  state: State = State {},
  pub readonly finished_games: Size = 0,
  pub readonly balls: Size = 0,
  pub readonly fouls: Size = 0,
  pub readonly calls_for_help: Size = 0,
  pub readonly ticks: Int = 0,
  // How many of this batch's throws and entries it has played.
  pub readonly played: Size = 0,
  entries_played: Size = 0,
  numbering: Numbering = Numbering.new(),
}
  // The scoreboard and the deck agree, and the machine is at rest.
  claim @state.is_sound()
  claim @entries_played <= @played

pub fn Lane.new() -> Lane {
  claim result.model() == Model.new()

  Lane {}
}

pub fn Lane.finished_frames(self) -> Int {
  @finished_games * frame_count + turns.positions[@state.turn].frame
}

// What the lane stands for.
pub spec fn Lane.model(self) -> Model {
  Model {
    scene: @state.scene(),
    played: @played,
    balls: @balls,
    fouls: @fouls,
    finished_games: @finished_games,
    calls_for_help: @calls_for_help,
    ticks: @ticks,
  }
}

// Says whether the lane is partway through this batch, or at either end of it.
pub spec fn Lane.is_in(self, lines: Batch) -> Bool {
  @played <= lines.throws().size and @entries_played == lines.entries_before(@played)
}

// Plays the batch's throws up to the index `end`, and notes the balls that jam. It stops before a
// ball that can't have happened, and `finish` then says why.
pub simd fn Lane.play(edit self, lines: Batch, end: Size, edit jammed: List<Play>) {
  proved require @is_in(lines), end <= lines.throws().size
  claim @is_in(lines)
  claim terminates

  spec start = (old self).model()
  claim @model() == start.until(lines, end)
  claim accounts(jammed) == accounts(old jammed) + start.jams_until(lines, end)

  while @played < end {
    invariant @is_in(lines) and @model().until(lines, end) == start.until(lines, end)
    invariant accounts(jammed) + @model().jams_until(lines, end)
      == accounts(old jammed) + start.jams_until(lines, end)
    decreases end - @played

    @play_faultless(lines, end)
    if @played == end { return }
    spec (before, earlier) = (@model(), accounts(jammed))
    play = @play_one(lines) catch _ { return }
    if play.calls_for_help > 0 { jammed.push(play) }

    // These steps keep the search short.
    spec jams = [play.account()].filter(account => account.calls_for_help > 0)
    prove accounts(jammed) == earlier + jams
    prove before.accounts_until(lines, end)
      == [play.account()] + @model().accounts_until(lines, end)
    prove before.jams_until(lines, end) == jams + @model().jams_until(lines, end)
  }
}

// Plays the batch's next balls, but no more than `most`. Like `play`, it stops before a bad one.
pub simd fn Lane.play_some(edit self, lines: Batch, most: Size) -> List<Play> {
  proved require @is_in(lines)
  claim @is_in(lines)
  claim terminates

  spec start = (old self).model()
  spec end = min(start.played + most, lines.throws().size)
  claim @model() == start.until(lines, end)
  claim accounts(result) == start.accounts_until(lines, end)

  var plays = List<Play>()
  plays.reserve(most)
  for done in 0..min(most, lines.throws().size - @played) {
    invariant @is_in(lines) and @played == old @played + done
    invariant @model().until(lines, end) == start.until(lines, end)
    invariant accounts(plays) + @model().accounts_until(lines, end)
      == start.accounts_until(lines, end)

    plays.push(@play_one(lines) catch _ { break })
  }

  plays
}

// Plays the batch's next throw. If that can't have happened, it fails and changes nothing.
inline fn Lane.play_one(edit self, lines: Batch) -> Play {
  proved require @is_in(lines), @played < lines.throws().size
  claim @is_in(lines)

  spec start = (old self).model()
  claim if start.next_ball(lines, start.played + 1) is some(ball) {
    succeeds and @model() == start.after(ball) and result.account() == start.account(ball)
  } else {
    fails and self == old self
  }

  claim if succeeds { result.ball.is_possible((old @state).standing()) }

  proof lines.throw_agrees_with_entry(@played)
  next = lines.throws()[@played]
  entry = if next.has_entry() { lines.entries[@entries_played] } else { next.entry() }
  standing = spots.all & ~@state.down
  ball = entry.bowled_at(standing, @state.is_first_at_rack())

  proof tables_follow_the_scene(@state, entry)
  prove start.next_ball(lines, start.played + 1) == ball
  move = turns.move(@state.turn, next.hit())
  kind = kinds.of_ball(ball, move.is_last_at_rack, @state.is_rack_untouched())
  end = cycles.outcome(@state.rest, kind, ball.early_cam, ball.upside_down.count_ones())
  play = @describe(ball, standing & ~ball.knocked, kind, end.ticks)
  @state = State {
    turn: move.next,
    rest: end.rest,
    down: if ball.foul { 0 } else { ball.knocked & move.stays_down },
    nudged: ball.nudged & move.stays_down,
    kept: kind.kept_after(play.left, @state.kept),
  }

  @played += 1
  @entries_played += Int(next.has_entry())
  @balls += 1
  if ball.foul { @fouls += 1 }
  @finished_games += Int(move.ends_game)
  @calls_for_help = plus(@calls_for_help, play.calls_for_help)
  @ticks = @ticks.checked_add(end.ticks) else too_long()
  play
}

inline fn Lane.describe(self, ball: Ball, left: Spots, kind: Kind, ticks: u8) -> Play {
  proved require left == @state.standing() & ~ball.knocked
  proved require ball.is_possible(@state.standing()), @state.has_cycle(ball, kind, ticks)
  claim result.account() == @model().account(ball)

  proof spots.removing_lowers_count(@state.standing(), ball.knocked)
  table_jams = Int(ball.off_spot != 0) + Int(ball.slip != 0) + Int(ball.early_cam)
  prove table_jams * Int(kind != last_ball) == if kind == last_ball { 0 } else { table_jams }
  prove @state.scene().left_by(ball).pins == left
  prove @state.scene().left_by(ball).nudged == (ball.nudged | @state.nudged) & left
  Play {
    number: plus(@balls, 1),
    game: plus(@finished_games, 1),
    turn: @state.turn,
    rest: @state.rest,
    kind,
    ball,
    left,
    nudged: ball.nudged | @state.nudged,
    kept: @state.kept,
    ticks,
    calls_for_help: ball.upside_down.count_ones() + table_jams * Int(kind != last_ball),
  }
}

// Gets ready for the next batch, once this one is played as far as it can be. Fails at a bad line.
pub fn Lane.finish(edit self, lines: Batch) {
  proved require @is_in(lines)
  proved require @model().next_ball(lines, lines.throws().size) is none
  claim if fails { self == old self } else { @model() == Model { ..(old self).model(), played: 0 } }
  claim succeeds == (old @played == lines.throws().size and lines.problem is none)

  if @played < lines.throws().size {
    _ = @play_one(lines) catch problem { fail @numbering.blame(lines, @played, problem) }
    never
  }

  if lines.problem is some(problem) { fail @numbering.blame(lines, @played, problem) }
  (@played, @entries_played) = (0, 0)
  @numbering.move_past(lines)
}
