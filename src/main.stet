// pinsetter COMMAND [FILE]
//
// The command line, and what each failure comes to.
import cli
import io
import ./bowler { Bowler, Percent }
import ./chart
import ./gallery { Medium }
import ./input { Input }
import ./numbering { BadLine }
import ./output { print }
import ./picture
import ./tally

// Simulates a bowling pinsetter. FILE, or standard input, has a line for each ball: the pins that
// fell, X for all or - for none, and any of the faults nudged:N, off-spot:N, slip:N, upside-down:N
// and early-cam. Write gutter in place of - for a ball that left the lane, which can't have faults.
// Add the word foul if the bowler stepped over the line.
// A number names a pin: 7 is the 7 pin, not seven pins.
data Options { command: Command }

type Command =
  | score(file: cli.FileOrDash?, ScoreOptions)  // print each game's score sheet
  | chart(file: cli.FileOrDash?, Choice)        // print each ball's timing chart
  | watch(file: cli.FileOrDash?, Choice)        // draw the machine at each step of each ball
  | jams(file: cli.FileOrDash?)                 // explain each call for help
  | bowl(BowlOptions)                           // make up games, as input for the other commands

data ScoreOptions {
  quiet: Bool,  // print only the summary
}

data Choice {
  ball: BallNumber?,  // show only this ball, counting from 1
}

data BowlOptions {
  games: Size = 1,      // how many games
  faults: Percent = 2,  // the percentage of balls that have a fault
  fouls: Percent = 0,   // the percentage of balls that are fouls
  seed: Int = 1,        // the same seed gives the same games
}

type BallNumber = Int where it >= 1

Options is cli.Cli { command as "COMMAND" }
ScoreOptions is cli.Cli { quiet as "-q --quiet" }
Choice is cli.Cli { ball as "-b --ball N" }
BowlOptions is cli.Cli

type NoSuchBall { wanted: Int, balls: Int }

fn print_cycles(file: cli.FileOrDash?, choice: Choice, medium: Medium) {
  input = Input.open(file?.path())
  wanted = choice.ball else return gallery.show_all(input, medium)
  balls = gallery.show_one(input, medium, wanted)
  if wanted > balls { fail NoSuchBall { wanted, balls } }
}

fn print_games(options: BowlOptions) {
  var player = Bowler.new(options.seed, options.faults, options.fouls)
  io.with_stdout(
    add => for number in 1..=options.games { add("# game {number}\n{player.bowl_game()}") }
  )
}

fn run() {
  // If std/cli printed the help, a failed write would exit with 101.
  options = cli.read<Options>("pinsetter", prints_help: false) catch e {
    if e.reason != :help { fail e }
    return print(e.help.map(line => "{line}\n").join(""))
  }

  match options.command {
    :score(file, score) =>
      tally.print_all(Input.open(file?.path()), if score.quiet { :nothing } else { :sheets })
    :chart(file, choice) => {
      print_cycles(file, choice, :charts)
      print(chart.key)
    }
    :watch(file, choice) => {
      print_cycles(file, choice, :stories)
      print(picture.key)
    }
    :jams(file) => tally.print_all(Input.open(file?.path()), :jams)
    :bowl(bowl) => print_games(bowl)
  }
}

fn main() -> u8 {
  run() catch e {
    return match e {
      BadLine(bad) => io.report(1, "pinsetter: line {bad.number}: {bad.problem}")
      NoSuchBall(no) =>
        io.report(2, "pinsetter: there's no ball {no.wanted}: the input has {no.balls}")
      cli.Error(usage) => cli.report(usage)
      io.Error(cause) => io.report(2, "pinsetter: {cause}")
    }
  }

  0
}
