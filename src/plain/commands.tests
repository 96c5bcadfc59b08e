// What each command has to print for an input, worked out a tick at a time.
import server/scenarios { CommandResult }
import ../ball { Ball }
import ./chart
import ./explanation
import ./film
import ./lane { Lane }
import ./picture
import ./reader
import ./sheet
import ./story

pub table Command | words: Str {
  score           | "score"
  summary         | "score -q"
  jams            | "jams"
  chart           | "chart"
  watch           | "watch"
}

// If a ball is `wanted`, no other is shown.
pub fn run(command: Command, input: Str, wanted: Int? = none) -> CommandResult {
  var lane = Lane.new(), stdout = ""
  for at, line in input.lines() {
    parsed = reader.parse(line, lane.standing(), not lane.game.is_second_at_rack) catch problem {
      return CommandResult { exit_code: 1, stdout, stderr: "pinsetter: line {at + 1}: {problem}\n" }
    }

    ball = parsed else continue
    shown = if wanted is none or wanted == lane.balls + 1 { command } else { :summary }
    stdout.add(play(shown, edit lane, ball))
  }

  CommandResult { stdout: stdout + ending(command, lane) }
}

fn play(command: Command, edit lane: Lane, ball: Ball) -> Text {
  match command {
    :score | :summary => if lane.play(ball, _ => {}) is some(game) and command == :score {
      sheet.score_sheet(lane.finished_games, game)
    } else {
      ""
    }
    :jams => {
      cycle = film.record(edit lane, ball)
      if cycle.shots.any(now => now.is_jammed()) { explanation.of_cycle(cycle) } else { "" }
    }
    :chart => chart.draw(film.record(edit lane, ball))
    :watch => story.tell(film.record(edit lane, ball))
  }
}

fn ending(command: Command, lane: Lane) -> Text {
  match command {
    :score if lane.game.is_started() =>
      sheet.score_sheet(lane.finished_games + 1, lane.game) + sheet.summary(lane)
    :jams if lane.calls_for_help > 0 => "{picture.key}\n{sheet.summary(lane)}"
    :score | :summary | :jams => sheet.summary(lane)
    :chart => chart.key
    :watch => picture.key
  }
}
