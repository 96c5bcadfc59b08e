// pinsetter COMMAND [FILE]
//
// The command line, and all input and output.
import cli
import io
import ./ball { Ball, Problem }
import ./lane { Lane }
import ./sheet

// Simulates a bowling pinsetter. FILE, or standard input, has a line for each ball.
data Options { command: Command }

type Command =
  | score(file: cli.FileOrDash?, ScoreOptions)  // print each game's score sheet

data ScoreOptions {
  quiet: Bool,  // print only the summary
}

Options is cli.Cli { command as "COMMAND" }
ScoreOptions is cli.Cli { quiet as "-q --quiet" }

type BadLine { number: Int, problem: Problem }

// Hands each ball of the input to `play`, which has to play it on the lane. Returns that lane.
fn each_ball(file: cli.FileOrDash?, play: fn(edit Lane, Ball) fails io.Error) -> Lane {
  var lane = Lane.new(), number = 0
  input = io.reader_or_stdin(file?.path())
  input.each_line(line => {
    number += 1
    parsed = Ball.parse(line, lane.standing()) catch problem { fail BadLine { number, problem } }
    if parsed is some(ball) { play(edit lane, ball) }
  })

  lane
}

fn print_scores(file: cli.FileOrDash?, options: ScoreOptions, print: fn([u8]) fails io.Error) {
  end = each_ball(file, (edit lane, ball) => {
    if lane.play(ball, _ => {}) is some(game) and not options.quiet {
      print(sheet.score_sheet(lane.finished_games, game))
    }
  })

  if end.game.is_started() and not options.quiet {
    print(sheet.score_sheet(end.finished_games + 1, end.game))
  }

  print(sheet.summary(end))
}

fn main() -> u8 {
  options = cli.read<Options>("pinsetter") catch e { return cli.report(e) }
  io.with_stdout(print => match options.command {
    :score(file, score) => print_scores(file, score, print)
  }) catch e {
    return match e {
      BadLine(bad) => io.report(1, "pinsetter: line {bad.number}: {bad.problem}")
      io.Error(cause) => io.report(2, "pinsetter: {cause}")
    }
  }

  0
}
