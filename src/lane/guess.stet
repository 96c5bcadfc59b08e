// How cores share a long input. Each plays a batch early, from a guess at how the lane will stand.
part of lane

// A batch that's been played before the ones ahead of it have. `start` is how the run-up left the
// lane. `end` has played as much of the rest as it could, and counts only that.
pub type Guess { start: State, end: Lane, jammed: List<Play> }

pub spec fn Guess.is_of(self, lines: Batch) -> Bool {
  start = Model { scene: @start.scene(), played: run_up }
  end = lines.throws().size
  run_up <= end
    and @end.is_in(lines)
    and @end.model() == start.until(lines, end)
    and accounts(@jammed) == start.jams_until(lines, end)
}

// A lane that starts in the wrong frame soon meets a ball that can't have happened, and conveyors
// that start in the wrong places soon fall into step. This many balls are usually enough for both.
pub const run_up = 256

pub fn Guess.of(lines: Batch) -> Guess? {
  claim if result is some(made) { made.is_of(lines) }
  claim terminates

  throws = lines.throws()
  if throws.size <= run_up { return none }

  var jammed = List<Play>()
  for played in 0..most_balls {
    var start = Lane { played, entries_played: throws[..played].count(next => next.has_entry()) }
    start.play(lines, run_up, edit jammed)
    jammed.clear()
    if start.played < run_up { continue }

    var end = Lane {
      state: start.state,
      played: start.played,
      entries_played: start.entries_played,
    }

    end.play(lines, throws.size, edit jammed)
    return Guess { start: start.state, end, jammed }
  }

  none
}

// Like `play` for a whole batch. If the run-up leaves the lane as the guess had it, the rest of the
// guess must be right too. A wrong one only costs time.
pub fn Lane.play_all(edit self, lines: Batch, guess: Guess?, edit jammed: List<Play>) {
  require @played == 0
  proved require if guess is some(made) { made.is_of(lines) }
  claim @is_in(lines)
  claim terminates

  // These are the claims of `play`, which say nothing of the guess.
  spec start = (old self).model()
  claim @model() == start.until(lines, lines.throws().size)
  claim accounts(jammed) == accounts(old jammed) + start.jams_until(lines, lines.throws().size)

  spec end = lines.throws().size
  if guess is some(made) {
    @play(lines, run_up, edit jammed)
    proof model.runs_join(start, lines, run_up, end)
    if @played == run_up and @state == made.start {
      proof model.counts_carry_over(
        Model { scene: @state.scene(), played: run_up },
        @model(),
        lines,
        end,
      )
      @skip(made, edit jammed)
      return
    }
  }

  @play(lines, lines.throws().size, edit jammed)
}

fn Lane.skip(edit self, guess: Guess, edit jammed: List<Play>) {
  spec earlier = (old self).model()
  claim @model() == guess.end.model().counted_from(earlier)
  claim @entries_played == guess.end.entries_played
  claim accounts(jammed)
    == accounts(old jammed) + model.numbered_from(accounts(guess.jammed), earlier)

  for at, play in guess.jammed {
    invariant accounts(jammed)
      == accounts(old jammed) + model.numbered_from(accounts(guess.jammed[..at]), earlier)

    (number, game) = (plus(@balls, play.number), plus(@finished_games, play.game))
    jammed.push(Play { ..play, number, game })
  }

  end = guess.end
  self = Lane {
    ..end,
    finished_games: plus(@finished_games, end.finished_games),
    balls: plus(@balls, end.balls),
    fouls: plus(@fouls, end.fouls),
    calls_for_help: plus(@calls_for_help, end.calls_for_help),
    ticks: @ticks.checked_add(end.ticks) else too_long(),
    numbering: @numbering,
  }
}
