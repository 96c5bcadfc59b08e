// pinsetter COMMAND [FILE]
//
// The command line, and all input and output.
import cli
import io
import ./bowler { Bowler, Percent }
import ./chart
import ./explanation
import ./batch { Batch }
import ./lane { BadLine, Lane, Play }
import ./picture
import ./sheet { Card }
import ./page { Page }
import ./story

// Simulates a bowling pinsetter. FILE, or standard input, has a line for each ball: the pins that
// fell, X for all or - for none, and any of the faults nudged:N, off-spot:N, slip:N, upside-down:N
// and early-cam.
data Options { command: Command }

type Command =
  | score(file: cli.FileOrDash?, ScoreOptions)  // print each game's score sheet
  | chart(file: cli.FileOrDash?, Choice)        // print each ball's timing chart
  | watch(file: cli.FileOrDash?, Choice)        // draw the machine at each step of each ball
  | jams(file: cli.FileOrDash?)                 // explain each call for help
  | bowl(BowlOptions)                           // make up games, as input for the other commands

data ScoreOptions {
  quiet: Bool,  // print only the summary
}

data Choice {
  ball: BallNumber?,  // show only this ball, counting from 1
}

data BowlOptions {
  games: Size = 1,      // how many games
  faults: Percent = 2,  // the percentage of balls that have a fault
  seed: Int = 1,        // the same seed gives the same games
}

type BallNumber = Int where it >= 1

Options is cli.Cli { command as "COMMAND" }
ScoreOptions is cli.Cli { quiet as "-q --quiet" }
Choice is cli.Cli { ball as "-b --ball N" }
BowlOptions is cli.Cli

const byte_order_mark = "\u{feff}"
const balls_per_page = 32

type NoSuchBall { wanted: Int, balls: Int }

// Hands the input to `handle` as it arrives, a batch of whole lines at a time.
fn each_batch<E>(file: cli.FileOrDash?, handle: fn(Batch) fails E) {
  var input = io.reader_or_stdin(file?.path()), lines = Batch.new(), searched = 0
  skip_byte_order_mark(edit input)
  while input.fill(searched + 1) > searched {
    text = input.buffered()
    end = if text[searched..].find_last('\n') is some(at) { searched + at + 1 } else { 0 }
    searched = text.size - end
    if end == 0 { continue }
    lines.read(text[..end])
    handle(lines)
    input.skip(end)
  }

  lines.read(input.buffered())
  handle(lines)
}

fn skip_byte_order_mark(edit input: io.Reader) {
  // It asks for no more than it needs, since someone may be typing.
  for at, byte in byte_order_mark.bytes {
    if input.fill(at + 1) <= at or input.buffered()[at] != byte { return }
  }

  input.skip(byte_order_mark.size)
}

fn print_scores(file: cli.FileOrDash?, options: ScoreOptions, print: fn([u8]) fails io.Error) {
  var lane = Lane.new(), jammed = List<Play>(), card = Card.new(), page = Page.new()
  each_batch(file, lines => {
    jammed.clear()
    lane.play(lines, lines.throws().size, edit jammed)
    page.clear()
    if not options.quiet {
      card.add(edit page, lines.throws()[..lane.played], lane.finished_games)
    }

    print(page.bytes())
    lane.finish(lines)
  })

  page.clear()
  card.add_unfinished(edit page)
  print(page.bytes())
  print(lane.summary())
}

// Plays the whole input, and prints what `show` makes of the balls that were asked for.
fn print_cycles(
  file: cli.FileOrDash?,
  choice: Choice,
  show: fn(edit Page, [Play]),
  print: fn([u8]) fails io.Error,
) {
  var lane = Lane.new(), plays = List<Play>(), page = Page.new()
  each_batch(file, lines => {
    var replay = copy lane
    plays.clear()
    lane.play(lines, lines.throws().size, edit plays)
    while replay.played < lane.played {
      plays.clear()
      for _ in 0..min(balls_per_page, lane.played - replay.played) {
        play = replay.play_one(lines) catch _ { panic("it was played once already") }
        if choice.ball is none or choice.ball == play.number { plays.push(play) }
      }

      page.clear()
      show(edit page, plays)
      print(page.bytes())
    }

    lane.finish(lines)
  })

  if choice.ball is some(wanted) and wanted > lane.balls {
    fail NoSuchBall { wanted, balls: lane.balls }
  }
}

fn print_jams(file: cli.FileOrDash?, print: fn([u8]) fails io.Error) {
  var lane = Lane.new(), jammed = List<Play>(), page = Page.new()
  each_batch(file, lines => {
    jammed.clear()
    lane.play(lines, lines.throws().size, edit jammed)
    page.clear()
    explanation.add_all(edit page, jammed)
    print(page.bytes())
    lane.finish(lines)
  })

  if lane.calls_for_help > 0 { print("{picture.key}\n") }
  print(lane.summary())
}

fn print_games(options: BowlOptions, print: fn([u8]) fails io.Error) {
  var player = Bowler.new(options.seed, options.faults)
  for number in 1..=options.games { print("# game {number}\n{player.bowl_game()}") }
}

fn main() -> u8 {
  options = cli.read<Options>("pinsetter") catch e { return cli.report(e) }
  io.with_stdout(print => match options.command {
    :score(file, score) => print_scores(file, score, print)
    :chart(file, choice) => {
      print_cycles(file, choice, chart.add_all, print)
      print(chart.key)
    }
    :watch(file, choice) => {
      print_cycles(file, choice, story.add_all, print)
      print(picture.key)
    }
    :jams(file) => print_jams(file, print)
    :bowl(bowl) => print_games(bowl, print)
  }) catch e {
    return match e {
      BadLine(bad) => io.report(1, "pinsetter: line {bad.number}: {bad.problem}")
      NoSuchBall(no) =>
        io.report(2, "pinsetter: there's no ball {no.wanted}: the input has {no.balls}")
      io.Error(cause) => io.report(2, "pinsetter: {cause}")
    }
  }

  0
}
