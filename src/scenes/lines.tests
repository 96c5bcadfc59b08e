// How the input is cut into lines, and how a bad one is numbered.
import sim
import server/scenarios { CommandResult, run_command }
import ../inputs
import ../main { expect_plain_answers, lesson, with_tool }
import ../plain/commands

const foul_miss_chart: Str = embed "../golden/foul_miss_chart.txt"
const inner_return = "a carriage return can't end a line: use line feeds"

// Ends a few of the lines in other ways. Only the first three run a line into the next.
fn with_other_line_ends(input: Str) -> Text {
  ends = ["\r", " \r\t", "\r\r", "\r\n", "\n\r", "\r\r\n", " \r \n", "\r\u{c}\n \r"]
  input.lines().map(line => line + if Sim.below(6) == 0 { sim.one_of(ends) } else { "\n" }).join("")
}

// Says whether its writer may have meant it as two lines or more.
fn is_run_together(line: Str) -> Bool {
  line.split('\r').filter(part => not part.is_blank()).size > 1
}

test "the input may start with a byte-order mark, and end without a newline" with scenarios {
  with_tool(() => {
    expect run_command("score -q", input: "\u{feff}X\n7") == commands.run(:summary, "X\n7\n")
    expect run_command("score -q", input: "X\n\u{feff}X\n").exit_code == 1
  })
}

test "a line can be longer than a read, and lines are counted across reads" with scenarios {
  input = "1 #{"-".repeat(300_000)}\n{" ".repeat(70_000)}2\n{"\n# 1\n".repeat(9000)}3\n3\n"
  with_tool(() => expect_plain_answers(input))
}

test "a bad line's number counts blank lines and comments, and earlier sheets stay" with scenarios {
  input = "-\n".repeat(20) + "1 2\n\n# a comment counts as a line\n2 3\n"
  stdout = """
    Game 1: 0
    |  1  |  2  |  3  |  4  |  5  |  6  |  7  |  8  |  9  |   10  |
    | - - | - - | - - | - - | - - | - - | - - | - - | - - | - -   |
    |   0 |   0 |   0 |   0 |   0 |   0 |   0 |   0 |   0 |     0 |


    """

  with_tool(() => {
    expect run_command("score", input: input) == CommandResult {
      exit_code: 1,
      stdout,
      stderr: "pinsetter: line 24: pin 2 is already down\n",
    }
  })
}

test "a bad line is found even after the ball that's asked for" with scenarios {
  with_tool(() => {
    expect run_command("chart --ball 1", input: "- foul\n7\n7 X\n") == CommandResult {
      exit_code: 1,
      stdout: foul_miss_chart,
      stderr: "pinsetter: line 3: X, / and - can't be mixed with each other or with pin numbers\n",
    }
  })
}

test "lines that end in carriage returns alone are refused" with scenarios {
  cases: [(Str, Text, Int); 3] = [
    ("score", "X\n1 2 3\r4 5\r6\r7\r", 2),
    ("jams", "# game 1\rX\rX\r", 1),
    ("score", lesson.replace("\n", "\r"), 1),
  ]

  (command, input, line) = cases[each(0..3)]
  with_tool(() => {
    expect run_command(command, input: input)
      == CommandResult { exit_code: 1, stderr: "pinsetter: line {line}: {inner_return}\n" }
  })
}

test "a carriage return at either end of a line is a space" with scenarios {
  stdout = """
    Game 1: 14 so far
    |  1  |  2  |  3  |  4  |  5  |  6  |  7  |  8  |  9  |   10  |
    | 1 / | 1 - | 1 1 |     |     |     |     |     |     |       |
    |  11 |  12 |  14 |     |     |     |     |     |     |       |

    0 games, 3 frames, 6 balls, 0 calls for help. The machine ran for 0:01:15.

    """

  with_tool(() => {
    expect run_command("score", input: "7\r\n/ \r \r\n\r9\n- # a miss\r\r\n8\r\n1\r")
      == CommandResult { stdout }
  })
}

test "a carriage return never hides a ball or joins two" (seed: Int, balls: u8) with scenarios {
  meant = inputs.any_input(seed, balls % 24)
  input = with_other_line_ends(meant)
  command = sim.one_of(commands.Command.all).words
  with_tool(() => {
    result = run_command(command, input: input)
    if input.lines().find_where(is_run_together) is some(at) {
      expect result.exit_code == 1
      expect result.stderr == "pinsetter: line {at + 1}: {inner_return}\n"
    } else {
      expect result.exit_code == 0 and result == run_command(command, input: meant)
    }
  })
}
