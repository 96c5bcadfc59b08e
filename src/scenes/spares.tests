// A / is a spare or a bad line, and never a strike.
import sim
import server/scenarios { CommandResult, run_command }
import ../inputs
import ../main { lesson, with_tool }
import ../plain/commands

const misplaced_spare = "/ is a spare, and this is a rack's first ball"

const spare_lines: List<Text> = [
  "/\n", "/", " /\n", "/\r\n", "/ # 7\n", "/ foul\n", "foul /\n", "/ early-cam\n",
]

fn spares_in(input: Str) -> Size { run_command("score", input: input).stdout.count("/") }

// The sheet says whether taking every pin is a spare. If not, no way of writing / may be played.
fn expect_spare_or_refusal(before: Str, line: Str, command: Str) {
  result = run_command(command, input: before + line)
  if spares_in("{before}X\n") == spares_in(before) + 1 {
    expect result.exit_code == 0
    expect result == run_command(command, input: before + line.replace("/", "X"))
  } else {
    expect result.exit_code == 1
    expect result.stderr == "pinsetter: line {before.count("\n") + 1}: {misplaced_spare}\n"
  }
}

test "the lesson without its miss is refused at the spare that followed" with scenarios {
  input = lesson.replace("\n-\n", "\n")
  with_tool(() => {
    expect run_command("score", input: input)
      == CommandResult { exit_code: 1, stderr: "pinsetter: line 12: {misplaced_spare}\n" }
  })
}

test "/ is good after a miss, a gutter ball or a foul, but not after a spare" with scenarios {
  input = "-\n/\ngutter\n/\n1 2 3 foul\n/\nX foul\n/\n1 2 3\nX\n1 2 3\ngutter\nx\n5\n/ foul\n"
    + "X\nX\n1 2 foul\n/\n{"X\n".repeat(9)}1 2\n/\n/ foul\n"
  stdout = """
    Game 1: 111
    |  1  |  2  |  3  |  4  |  5  |  6  |  7  |  8  |  9  |   10  |
    | - / | - / | F / | F / | 3 / | 3 - | X   | 1 F | X   | X F / |
    |  10 |  20 |  30 |  43 |  56 |  59 |  70 |  71 |  91 |   111 |


    """

  with_tool(() => {
    expect run_command("score", input: input)
      == CommandResult { exit_code: 1, stdout, stderr: "pinsetter: line 31: {misplaced_spare}\n" }
  })
}

test "after any balls, a / is a spare or is refused" (seed: Int, balls: u8) with scenarios {
  before = inputs.any_input(seed, balls % 48)
  command = sim.one_of(commands.Command.all).words
  with_tool(() => for line in spare_lines { expect_spare_or_refusal(before, line, command) })
}

test "all through the tenth frame, a / is a spare or is refused" with scenarios {
  set_time_limit(120s)
  first = each("", "X\n", "7\n", "-\n", "gutter\n", "X foul\n")
  second = each("", "X\n", "8\n", "-\n", "X foul\n")
  before = "X\n".repeat(9) + first + second
  with_tool(
    () => for line in ["/\n", "/ foul\n"] { expect_spare_or_refusal(before, line, "score") }
  )
}
