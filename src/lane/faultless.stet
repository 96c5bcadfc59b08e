// The quick way to play, for a run of balls that have no fault, foul or gutter. It only keeps the
// totals, and leaves every other ball to `play_one`.
part of lane

// Stops at a throw that has an entry, that names a pin that's down, or that's a / on a first ball.
// It doesn't start at a first ball if a foul's empty slots have lasted through a gutter ball, since
// they may last longer still.
fn Lane.play_faultless(edit self, lines: Batch, end: Size) {
  proved require @is_in(lines), @played <= end <= lines.throws().size
  claim @is_in(lines) and old @played <= @played <= end

  spec start = (old self).model()
  claim @model().until(lines, end) == start.until(lines, end)
  claim @model().jams_until(lines, end) == start.jams_until(lines, end)

  if @state.kept != 0 and @state.is_first_at_rack() { return }
  throws = lines.throws()[@played..end]

  // Locals stay in registers.
  var turn: Turn = @state.turn, rest: Rest = @state.rest, down: Spots = @state.down
  var games = 0, ticks = 0, at = 0
  spec var state = @state
  spec var now = start
  while at < throws.size {
    // This keeps overflow guards out of the loop.
    invariant 0 <= games <= at and 0 <= ticks <= 255 * at
    invariant at <= throws.size and @entries_played == lines.entries_before(@played + at)
    invariant (turn, rest, down) == (state.turn, state.rest, state.down)
    invariant state.is_sound() and (at == 0 or (state.nudged == 0 and state.kept == 0))
    invariant state.kept == 0 or position_at(turn).first is not none
    invariant now == Model {
      scene: state.scene(),
      played: @played + at,
      balls: @balls + at,
      fouls: @fouls,
      finished_games: @finished_games + games,
      calls_for_help: @calls_for_help,
      ticks: @ticks + ticks,
    }

    invariant now.until(lines, end) == start.until(lines, end)
    invariant now.jams_until(lines, end) == start.jams_until(lines, end)

    next = throws[at]
    proof lines.throw_agrees_with_entry(@played + at)
    if next.has_entry_or_names(down) { break }
    move = turns.move(turn, next.hit())
    proof plain_throw_is_possible(state, next)
    proof tables_follow_the_scene(state, next.entry())
    if move.is_misplaced_spare { break }
    spec ball = next.entry().ball_at(state.standing())
    prove now.next_ball(lines, end) == ball and now.scene.calls_for(ball) == 0
    spec now = now.after(ball)
    spec state = state.after(next.entry())
    outcome = cycles.outcome(rest, move.ordinary_kind, false, 0)
    games += Int(move.ends_game)
    ticks += outcome.ticks
    down = next.bits & move.stays_down
    turn = move.next
    rest = outcome.rest
    at += 1
  }

  if at > 0 { @state = State { turn, rest, down } }
  @played += at
  @balls = plus(@balls, at)
  @finished_games = plus(@finished_games, games)
  @ticks = @ticks.checked_add(ticks) else too_long()
}
