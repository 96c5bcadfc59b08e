// Gutter balls, from the line to the sheet and the cycle.
import server/scenarios { CommandResult, run_command }
import ../inputs
import ../main { expect_plain_answers, with_tool }
import ../plain/commands

const gutter_chart: Str = embed "../golden/gutter_chart.txt"
const gutter_chart_after_strike: Str = embed "../golden/gutter_chart_after_strike.txt"
const gutter_chart_at_used_rack: Str = embed "../golden/gutter_chart_at_used_rack.txt"
const gutter_jams: Str = embed "../golden/gutter_jams.txt"
const gutter_story: Str = embed "../golden/gutter_story.txt"

test "a bad line's reason mentions gutter" with scenarios {
  cases: [(Str, Str); 3] = [
    ("X\ngutter nudged:7\n", "a gutter ball can't have faults"),
    ("gutter\ngutter 7\n", "gutter can't be repeated, or mixed with X, /, - or pin numbers"),
    ("X\nmiss\n", "\"miss\" isn't a pin, X, /, -, gutter, foul or a fault such as off-spot:7"),
  ]

  (input, reason) = cases[each(0..3)]
  with_tool(() => {
    expect run_command("score", input: input)
      == CommandResult { exit_code: 1, stderr: "pinsetter: line 2: {reason}\n" }
  })
}

test "gutter balls score as misses, and take less time" with scenarios {
  input = "gutter\n1 2 3\nX\ngutter\n/\ngutter foul\n1 2 3 4 5 6 7\n-\ngutter\n"
    + "X foul\ngutter\nX\nX\ngutter\n5\nX\ngutter\nX\n"
  stdout = """
    Game 1: 92
    |  1  |  2  |  3  |  4  |  5  |  6  |  7  |  8  |  9  |   10  |
    | - 3 | X   | - / | F 7 | - - | F - | X   | X   | - 1 | X - / |
    |   3 |  23 |  33 |  40 |  40 |  40 |  60 |  71 |  72 |    92 |

    1 game, 10 frames, 18 balls, 2 fouls, 0 calls for help. The machine ran for 0:02:39.

    """

  with_tool(() => {
    expect run_command("score", input: input) == CommandResult { stdout }
  })
}

test "a whole game can go in the gutter" with scenarios {
  stdout = """
    Game 1: 0
    |  1  |  2  |  3  |  4  |  5  |  6  |  7  |  8  |  9  |   10  |
    | - - | - - | - - | - - | - - | - - | - - | - - | - - | - -   |
    |   0 |   0 |   0 |   0 |   0 |   0 |   0 |   0 |   0 |     0 |

    1 game, 10 frames, 20 balls, 0 calls for help. The machine ran for 0:00:44.

    """

  with_tool(() => {
    expect run_command("score", input: "gutter\n".repeat(20)) == CommandResult { stdout }
  })
}

test "writing gutter for - changes no sheet, and no call for help" (seed: Int) with scenarios {
  input = inputs.any_input(seed, 60)
  with_tool(() => {
    output = run_command("score", input: input).stdout
    with_misses = run_command("score", input: input.replace("gutter", "-")).stdout
    expect output.contains(" for help. ")
    expect output.cut_text("The machine ran").0 == with_misses.cut_text("The machine ran").0
  })
}

test "a gutter ball's cycle is charted and told, and has no jam" with scenarios {
  cases: [(Str, Str, Str); 5] = [
    ("chart", "gutter\n", gutter_chart),
    ("chart --ball 2", "1 2 3\ngutter\nX\n", gutter_chart_at_used_rack),
    ("chart", "X\nfoul gutter\nX\n", gutter_chart_after_strike),
    ("watch --ball 4", "X\n1 2 3 5 8 9 foul\ngutter\ngutter\n", gutter_story),
    ("jams", "gutter\nX upside-down:5\ngutter\n-\n", gutter_jams),
  ]

  (command, input, stdout) = cases[each(0..5)]
  with_tool(() => {
    expect run_command(command, input: input) == CommandResult { stdout }
  })
}

test "a gutter ball that ends a rack with a pin down or nudged is shown as a miss" with scenarios {
  first = each("1 2 3", "- nudged:7", "1 foul nudged:7", "X\n".repeat(10) + "7")
  input = "{first}\ngutter{each("", " foul")}\n1 7\n"
  with_tool(
    () => for command in commands.Command.all {
      expect run_command(command.words, input: input)
        == run_command(command.words, input: input.replace("gutter", "-"))
    }
  )
}

// With --ball, the lane takes its quicker way through the balls before that one.
test "the slots that a foul emptied are still shown after gutter balls" with scenarios {
  foul = each("5", "2 9 10", "1 2 3 4 5 6 7 8 10")
  gutters = each(1..=3)
  input = "X\n{foul} foul\n{"gutter\n".repeat(gutters)}{each("-", "7", "X", "7 foul")}\n-\n-\n"
  with_tool(() => {
    expect_plain_answers(input)
    for wanted in gutters + 3..=gutters + 5 {
      expect run_command("watch -b {wanted}", input: input) == commands.run(:watch, input, wanted)
    }
  })
}
