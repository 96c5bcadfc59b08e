// A machine and its scoreboard, which play one game after another. Each ball is one step through
// the table of turns and one through the table of cycles.
must only panic explicitly

part proofs/lane

import ./ball { Ball, Entry }
import ./batch { Batch }
import ./conveyors { Conveyors }
import ./counting { plus, too_long }
import ./cycles { Outcome, Rest }
import ./deck { Rack }
import ./game { frame_count }
import ./kinds { Kind, last_ball }
import ./machine
import ./model { Account, Model, Scene }
import ./numbering { Numbering }
import ./position { Position }
import ./spots { Spots }
import ./throw { Throw, entry_bit }
import ./turns { Move, Turn }

// A ball, and all that's needed to show its cycle.
pub type Play {
  // These two count from 1.
  pub readonly number: Size,
  pub readonly game: Size,
  pub readonly turn: Turn,
  pub readonly rest: Rest,
  pub readonly kind: Kind,
  pub readonly ball: Ball,
  // The pins that the ball left standing.
  pub readonly left: Spots,
  // Those that were nudged by this ball or the one before, whether or not they've fallen since.
  pub readonly nudged: Spots,
  // The bin's slots that the last load before this ball left full. Only a foul's leaves any.
  pub readonly kept: Spots,
  pub readonly ticks: u8,
  pub readonly calls_for_help: Size,
}
  // The ball is a possible one, and its Rest and Kind pick a cycle that has its pins.
  claim @ball.is_possible(@left | @ball.knocked) and @left & @ball.knocked == 0
  claim cycles.can_come(@rest, @kind, @ball.upside_down.count_ones())
    and @left.count_ones() + @ball.knocked.count_ones() == cycles.standing_in(@rest)
    and (@kind == last_ball or @kind == first_kind(@ball))
  claim if @kind == kinds.gutter { @nudged == 0 }
  claim @ticks
    == cycles.outcome(@rest, @kind, @ball.early_cam, @ball.upside_down.count_ones()).ticks
  claim @calls_for_help == machine.stops_for(@ball, @kind == last_ball)

// What a Play stands for.
pub spec fn Play.account(self) -> Account {
  Account {
    number: @number,
    game: @game,
    position: position_at(@turn),
    conveyors: conveyors_at(@rest, @kept),
    ball: @ball,
    is_last_at_rack: if @kind == kinds.gutter {
      position_at(@turn).is_last_at_rack(0)
    } else {
      @kind == last_ball
    },
    left: Rack { pins: @left, nudged: @nudged & @left },
    ticks: @ticks,
    calls_for_help: @calls_for_help,
  }
}

pub spec fn accounts(plays: [Play]) -> [Account] { plays.map(play => play.account()) }

// All that the balls so far mean for the ones to come.
data State {
  turn: Turn = 0,
  rest: Rest = 0,
  // The pins that this rack has lost, and those that its first ball nudged.
  down: Spots = 0,
  nudged: Spots = 0,
  // The bin's slots that the last load left full.
  kept: Spots = 0,
}

pub type Lane {
  state: State = State {},
  pub readonly finished_games: Size = 0,
  pub readonly balls: Size = 0,
  pub readonly fouls: Size = 0,
  pub readonly calls_for_help: Size = 0,
  pub readonly ticks: Int = 0,
  // How many of this batch's throws and entries it has played.
  pub readonly played: Size = 0,
  entries_played: Size = 0,
  numbering: Numbering = Numbering.new(),
}
  // The scoreboard and the deck agree, and the machine is at rest.
  claim @state.is_sound()
  claim @entries_played <= @played

pub fn Lane.new() -> Lane {
  claim result.model() == Model.new()

  Lane {}
}

pub fn Lane.finished_frames(self) -> Int {
  @finished_games * frame_count + turns.positions[@state.turn].frame
}

// What the lane stands for.
pub spec fn Lane.model(self) -> Model {
  Model {
    scene: @state.scene(),
    played: @played,
    balls: @balls,
    fouls: @fouls,
    finished_games: @finished_games,
    calls_for_help: @calls_for_help,
    ticks: @ticks,
  }
}

// Says whether the lane is partway through this batch, or at either end of it.
pub spec fn Lane.is_in(self, lines: Batch) -> Bool {
  @played <= lines.throws().size and @entries_played == lines.entries_before(@played)
}

// Plays the batch's throws up to the index `end`, and notes the balls that jam. It stops before a
// ball that can't have happened, and `finish` then says why.
pub simd fn Lane.play(edit self, lines: Batch, end: Size, edit jammed: List<Play>) {
  proved require @is_in(lines), end <= lines.throws().size
  claim @is_in(lines)
  claim terminates

  spec start = (old self).model()
  claim @model() == start.until(lines, end)
  claim accounts(jammed) == accounts(old jammed) + start.jams_until(lines, end)

  while @played < end {
    invariant @is_in(lines) and @model().until(lines, end) == start.until(lines, end)
    invariant accounts(jammed) + @model().jams_until(lines, end)
      == accounts(old jammed) + start.jams_until(lines, end)
    decreases end - @played

    @play_faultless(lines, end)
    if @played == end { return }
    spec (before, earlier) = (@model(), accounts(jammed))
    play = @play_one(lines) catch _ { return }
    if play.calls_for_help > 0 { jammed.push(play) }

    // These steps keep the search short.
    spec jams = [play.account()].filter(account => account.calls_for_help > 0)
    prove accounts(jammed) == earlier + jams
    prove before.accounts_until(lines, end)
      == [play.account()] + @model().accounts_until(lines, end)
    prove before.jams_until(lines, end) == jams + @model().jams_until(lines, end)
  }
}

// Plays the batch's next balls, but no more than `most`. Like `play`, it stops before a bad one.
pub simd fn Lane.play_some(edit self, lines: Batch, most: Size) -> List<Play> {
  proved require @is_in(lines)
  claim @is_in(lines)
  claim terminates

  spec start = (old self).model()
  spec end = min(start.played + most, lines.throws().size)
  claim @model() == start.until(lines, end)
  claim accounts(result) == start.accounts_until(lines, end)

  var plays = List<Play>()
  plays.reserve(most)
  for done in 0..min(most, lines.throws().size - @played) {
    invariant @is_in(lines) and @played == old @played + done
    invariant @model().until(lines, end) == start.until(lines, end)
    invariant accounts(plays) + @model().accounts_until(lines, end)
      == start.accounts_until(lines, end)

    plays.push(@play_one(lines) catch _ { break })
  }

  plays
}

// Stops at a throw that has an entry, that names a pin that's down, or that's a / on a first ball.
// It doesn't start at a first ball if a foul's empty slots have lasted through a gutter ball, since
// they may last longer still.
fn Lane.play_faultless(edit self, lines: Batch, end: Size) {
  proved require @is_in(lines), @played <= end <= lines.throws().size
  claim @is_in(lines) and old @played <= @played <= end

  spec start = (old self).model()
  claim @model().until(lines, end) == start.until(lines, end)
  claim @model().jams_until(lines, end) == start.jams_until(lines, end)

  if @state.kept != 0 and @state.is_first_at_rack() { return }
  throws = lines.throws()[@played..end]

  // Locals stay in registers.
  var turn: Turn = @state.turn, rest: Rest = @state.rest, refused = @state.down | entry_bit
  var games = 0, ticks = 0, at = 0
  spec var state = @state
  spec var now = start
  while at < throws.size {
    // This keeps overflow guards out of the loop.
    invariant 0 <= games <= at and 0 <= ticks <= 255 * at
    invariant at <= throws.size and @entries_played == lines.entries_before(@played + at)
    invariant refused == state.down | entry_bit and (turn, rest) == (state.turn, state.rest)
    invariant state.is_sound() and (at == 0 or (state.nudged == 0 and state.kept == 0))
    invariant state.kept == 0 or position_at(turn).first is not none
    invariant now == Model {
      scene: state.scene(),
      played: @played + at,
      balls: @balls + at,
      fouls: @fouls,
      finished_games: @finished_games + games,
      calls_for_help: @calls_for_help,
      ticks: @ticks + ticks,
    }

    invariant now.until(lines, end) == start.until(lines, end)
    invariant now.jams_until(lines, end) == start.jams_until(lines, end)

    next = throws[at]
    proof lines.throw_agrees_with_entry(@played + at)
    if next.bits & refused != 0 { break }
    move = turns.move(turn, next.hit())
    proof plain_throw_is_possible(state, next)
    proof tables_follow_the_scene(state, next.entry())
    if move.is_misplaced_spare { break }
    spec ball = next.entry().ball_at(state.standing())
    prove now.next_ball(lines, end) == ball and now.scene.calls_for(ball) == 0
    spec now = now.after(ball)
    spec state = state.after(next.entry())
    outcome = cycles.outcome(rest, move.ordinary_kind, false, 0)
    games += Int(move.ends_game)
    ticks += outcome.ticks
    refused = (next.bits & move.stays_down) | entry_bit
    turn = move.next
    rest = outcome.rest
    at += 1
  }

  if at > 0 { @state = State { turn, rest, down: refused & spots.all } }
  @played += at
  @balls = plus(@balls, at)
  @finished_games = plus(@finished_games, games)
  @ticks = @ticks.checked_add(ticks) else too_long()
}

// Plays the batch's next throw. If that can't have happened, it fails and changes nothing.
inline fn Lane.play_one(edit self, lines: Batch) -> Play {
  proved require @is_in(lines), @played < lines.throws().size
  claim @is_in(lines)

  spec start = (old self).model()
  claim if start.next_ball(lines, start.played + 1) is some(ball) {
    succeeds and @model() == start.after(ball) and result.account() == start.account(ball)
  } else {
    fails and self == old self
  }

  claim if succeeds { result.ball.is_possible((old @state).standing()) }

  proof lines.throw_agrees_with_entry(@played)
  next = lines.throws()[@played]
  entry = if next.has_entry() { lines.entries[@entries_played] } else { next.entry() }
  ball = entry.bowled_at(spots.all & ~@state.down, @state.is_first_at_rack())

  proof tables_follow_the_scene(@state, entry)
  prove start.next_ball(lines, start.played + 1) == ball
  move = turns.move(@state.turn, next.hit())
  kind = kinds.of_ball(ball, move.is_last_at_rack, @state.is_rack_untouched())
  end = cycles.outcome(@state.rest, kind, ball.early_cam, ball.upside_down.count_ones())
  play = @describe(ball, kind, end.ticks)
  @state = State {
    turn: move.next,
    rest: end.rest,
    down: if ball.foul { 0 } else { ball.knocked & move.stays_down },
    nudged: ball.nudged & move.stays_down,
    kept: kind.kept_after(play.left, @state.kept),
  }

  @played += 1
  @entries_played += Int(next.has_entry())
  @balls += 1
  if ball.foul { @fouls += 1 }
  @finished_games += Int(move.ends_game)
  @calls_for_help = plus(@calls_for_help, play.calls_for_help)
  @ticks = @ticks.checked_add(end.ticks) else too_long()
  play
}

inline fn State.is_first_at_rack(self) -> Bool { turns.positions[@turn].first is none }

inline fn State.is_rack_untouched(self) -> Bool { @down | @nudged == 0 }

inline fn Lane.describe(self, ball: Ball, kind: Kind, ticks: u8) -> Play {
  proved require ball.is_possible(@state.standing()), @state.has_cycle(ball, kind, ticks)
  claim result.account() == @model().account(ball)

  proof spots.removing_lowers_count(@state.standing(), ball.knocked)
  table_jams = Int(ball.off_spot != 0) + Int(ball.slip != 0) + Int(ball.early_cam)
  prove table_jams * Int(kind != last_ball) == if kind == last_ball { 0 } else { table_jams }
  prove @state.scene().left_by(ball).pins == spots.all & ~@state.down & ~ball.knocked
  prove @state.scene().left_by(ball).nudged
    == (ball.nudged | @state.nudged) & (spots.all & ~@state.down & ~ball.knocked)
  Play {
    number: plus(@balls, 1),
    game: plus(@finished_games, 1),
    turn: @state.turn,
    rest: @state.rest,
    kind,
    ball,
    left: spots.all & ~@state.down & ~ball.knocked,
    nudged: ball.nudged | @state.nudged,
    kept: @state.kept,
    ticks,
    calls_for_help: ball.upside_down.count_ones() + table_jams * Int(kind != last_ball),
  }
}

// A batch that's been played before the ones ahead of it have, so that cores can share the work.
// `start` is how the run-up left the lane. `end` has played as much of the rest as it could, and
// counts only that.
pub type Guess { start: State, end: Lane, jammed: List<Play> }

pub spec fn Guess.is_of(self, lines: Batch) -> Bool {
  start = Model { scene: @start.scene(), played: run_up }
  end = lines.throws().size
  run_up <= end
    and @end.is_in(lines)
    and @end.model() == start.until(lines, end)
    and accounts(@jammed) == start.jams_until(lines, end)
}

// A lane that starts in the wrong frame soon meets a ball that can't have happened, and conveyors
// that start in the wrong places soon fall into step. This many balls are usually enough for both.
pub const run_up = 256

const most_balls_in_a_game = 21

pub fn Guess.of(lines: Batch) -> Guess? {
  claim if result is some(made) { made.is_of(lines) }
  claim terminates

  throws = lines.throws()
  if throws.size <= run_up { return none }

  var jammed = List<Play>()
  for played in 0..most_balls_in_a_game {
    var start = Lane { played, entries_played: throws[..played].count(next => next.has_entry()) }
    start.play(lines, run_up, edit jammed)
    jammed.clear()
    if start.played < run_up { continue }

    var end = Lane {
      state: start.state,
      played: start.played,
      entries_played: start.entries_played,
    }

    end.play(lines, throws.size, edit jammed)
    return Guess { start: start.state, end, jammed }
  }

  none
}

// Like `play` for a whole batch. If the run-up leaves the lane as the guess had it, the rest of the
// guess must be right too. A wrong one only costs time.
pub fn Lane.play_all(edit self, lines: Batch, guess: Guess?, edit jammed: List<Play>) {
  require @played == 0
  proved require if guess is some(made) { made.is_of(lines) }
  claim @is_in(lines)
  claim terminates

  // These are the claims of `play`, which say nothing of the guess.
  spec start = (old self).model()
  claim @model() == start.until(lines, lines.throws().size)
  claim accounts(jammed) == accounts(old jammed) + start.jams_until(lines, lines.throws().size)

  spec end = lines.throws().size
  if guess is some(made) {
    @play(lines, run_up, edit jammed)
    proof model.runs_join(start, lines, run_up, end)
    if @played == run_up and @state == made.start {
      proof model.counts_carry_over(
        Model { scene: @state.scene(), played: run_up },
        @model(),
        lines,
        end,
      )
      @skip(made, edit jammed)
      return
    }
  }

  @play(lines, lines.throws().size, edit jammed)
}

fn Lane.skip(edit self, guess: Guess, edit jammed: List<Play>) {
  spec earlier = (old self).model()
  claim @model() == guess.end.model().counted_from(earlier)
  claim @entries_played == guess.end.entries_played
  claim accounts(jammed)
    == accounts(old jammed) + model.numbered_from(accounts(guess.jammed), earlier)

  for at, play in guess.jammed {
    invariant accounts(jammed)
      == accounts(old jammed) + model.numbered_from(accounts(guess.jammed[..at]), earlier)

    (number, game) = (plus(@balls, play.number), plus(@finished_games, play.game))
    jammed.push(Play { ..play, number, game })
  }

  end = guess.end
  self = Lane {
    ..end,
    finished_games: plus(@finished_games, end.finished_games),
    balls: plus(@balls, end.balls),
    fouls: plus(@fouls, end.fouls),
    calls_for_help: plus(@calls_for_help, end.calls_for_help),
    ticks: @ticks.checked_add(end.ticks) else too_long(),
    numbering: @numbering,
  }
}

// Gets ready for the next batch, once this one is played as far as it can be. Fails at a bad line.
pub fn Lane.finish(edit self, lines: Batch) {
  proved require @is_in(lines)
  proved require @model().next_ball(lines, lines.throws().size) is none
  claim if fails { self == old self } else { @model() == Model { ..(old self).model(), played: 0 } }
  claim succeeds == (old @played == lines.throws().size and lines.problem is none)

  if @played < lines.throws().size {
    _ = @play_one(lines) catch problem { fail @numbering.blame(lines, @played, problem) }
    never
  }

  if lines.problem is some(problem) { fail @numbering.blame(lines, @played, problem) }
  (@played, @entries_played) = (0, 0)
  @numbering.move_past(lines)
}
