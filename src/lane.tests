import ./inputs
import ./machine { Report }

pub fn sample_play(rest: Rest, kind: Kind, ball: Ball, report: Report, kept: Spots = 0) -> Play {
  Play {
    number: 1,
    game: 1,
    turn: 0,
    rest,
    kind,
    ball,
    left: cycles.rests[rest].deck.standing.pins & ~ball.knocked,
    nudged: ball.nudged,
    kept,
    ticks: u8(report.ticks),
    calls_for_help: report.calls_for_help,
  }
}

fn batch_of(lines: [Str]) -> Batch {
  var whole = Batch.new()
  whole.read("{lines.join("\n")}\n")
  whole
}

// Plays the input as two batches, with and without a guess at the second. Says if that was right.
fn expect_same_with_guess(input: Str, cut: Size) -> Bool {
  lines = input.lines()
  (earlier, later) = (batch_of(lines[..cut]), batch_of(lines[cut..]))
  var lane = Lane.new(), jammed = List<Play>()
  lane.play(earlier, earlier.throws().size, edit jammed)
  lane.finish(earlier)

  var guided = copy lane, guided_jams = copy jammed, at_run_up = copy lane
  guess = Guess.of(later)
  guided.play_all(later, guess, edit guided_jams)
  lane.play(later, later.throws().size, edit jammed)
  expect guided == lane and guided_jams == jammed

  at_run_up.play(later, run_up, edit jammed)
  guess?.start == at_run_up.state
}

test "a guess never changes how a batch is played" (seed: Int, cut: u8, has_bad_ball: Bool) {
  ending = if has_bad_ball { "1\n1\n1\nX\n" } else { "" }
  _ = expect_same_with_guess(inputs.any_input(seed, 2 * run_up + 50) + ending, cut)
}

test "most guesses are right, wherever a game is cut" {
  input = inputs.any_input(1, 2 * run_up)
  expect List.filled_by(40, cut => expect_same_with_guess(input, cut)).count(is_right => is_right)
    >= 20
}

test "a guess at the frame is wrong if nothing gives it away, and does no harm" {
  expect not expect_same_with_guess("X\n".repeat(2 * run_up), 5)
}

// Both loops are checked, since `play` has its own for balls with no faults.
test "the scoreboard and the deck agree on how many pins are standing" (seed: Int) {
  lines = batch_of(inputs.any_input(seed, 60).lines())
  var lane = Lane.new(), other = Lane.new(), jammed = List<Play>()
  for end in 1..=60 {
    lane.play(lines, end, edit jammed)
    _ = other.play_some(lines, 1)
    expect lane == other and lane.balls == end

    standing = (spots.all & ~lane.state.down).count_ones()
    expect turns.positions[lane.state.turn].standing() == standing
    expect cycles.rests[lane.state.rest].deck.standing.pins.count_ones() == standing
  }
}
