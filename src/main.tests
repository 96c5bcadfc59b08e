// These tests run the real main on a simulated machine.
import sim
import server/scenarios { CommandResult, run_command }
import ./inputs
import ./plain/commands

fn with_tool(scene: fn()) {
  files: [(Str, [u8])] = [("perfect", "X\n".repeat(12))]
  scenarios.run(main, autostart: false, files: files, scene)
}

test "score prints each game, and the one in progress" with scenarios {
  with_tool(() => {
    result = run_command("score", input: "X\n".repeat(12) + "# game two\n1 2 3\n\n4\r\n")
    expect result.exit_code == 0
    expect result.stdout.lines().filter(line => not line.starts_with("|")) == [
      "Game 1: 300",
      "",
      "Game 2: 4 so far",
      "",
      "1 game, 11 frames, 14 balls, 0 calls for help. The machine ran for 0:03:17.",
    ]
  })
}

test "score --quiet prints only the summary" with scenarios {
  with_tool(() => {
    expect run_command("score -q perfect") == CommandResult {
      stdout: "1 game, 10 frames, 12 balls, 0 calls for help. The machine ran for 0:02:52.\n",
    }

    expect run_command("score -").stdout
      == "0 games, 0 frames, 0 balls, 0 calls for help. The machine ran for 0:00:00.\n"
  })
}

test "faults are counted, and don't change the score" with scenarios {
  with_tool(() => {
    output = run_command("score", input: "1 2 off-spot:7 slip:8\n3 upside-down:3\n").stdout
    expect output.starts_with("Game 1: 3 so far") and output.contains("3 calls for help")
  })
}

test "a bad ball exits with 1, and a bad command line or file with 2" with scenarios {
  with_tool(() => {
    expect run_command("score", input: "1 2\n\n2\n")
      == CommandResult { exit_code: 1, stderr: "pinsetter: line 3: pin 2 is already down\n" }
    expect run_command("score none")
      == CommandResult { exit_code: 2, stderr: "pinsetter: \"none\": no such file or folder\n" }
    expect run_command("score --loud").exit_code == 2
  })
}

test "the help is printed, for the program or for a command" with scenarios {
  with_tool(() => {
    help = run_command("--help")
    expect help.exit_code == 0 and help.stdout.starts_with("usage: pinsetter COMMAND\n")
    expect help.stdout.contains(" foul ") and help.stdout.contains(" gutter ")
    expect help.stdout.contains("7 is the 7 pin, not seven pins")
    expect run_command("chart -h").stdout.contains("\n  -b, --ball N  show only this ball")
  })
}

test "chart draws every ball, or the one that's asked for" with scenarios {
  with_tool(() => {
    expect run_command("chart perfect").stdout.count("Ball ") == 12

    last = run_command("chart perfect --ball 12").stdout
    expect last.starts_with("Ball 12 (game 1, frame 10) knocks over all ten pins\n")
    expect last.count("Ball ") == 1
    expect run_command("chart perfect --ball 13")
      == CommandResult { exit_code: 2, stderr: "pinsetter: there's no ball 13: the input has 12\n" }
    expect run_command("chart perfect --ball 0").exit_code == 2
  })
}

test "watch draws each step of a cycle" with scenarios {
  with_tool(() => {
    lines = run_command("watch perfect -b 2").stdout.lines().map(line => "{line}")
    expect lines[0] == "Ball 2 (game 1, frame 2) knocks over all ten pins"
    expect lines.filter(line => line.contains(" s, ")).map(line => "{line.cut(':').0}").join("; ")
      == "0.0 s, guard; 0.8 s, settle; 2.8 s, reach; 5.2 s, lift; 6.4 s, rake; 7.8 s, back; "
        + "9.2 s, load; 9.4 s, set; 11.8 s, rise; 13.0 s, park; 14.2 s, ready"
  })
}

const waiting_story: Str = embed "golden/waiting_story.txt"

test "watch says that the bowler waits, if a pin wedges as the cycle ends" with scenarios {
  with_tool(() => {
    expect run_command("watch", input: "X upside-down:5\n")
      == CommandResult { stdout: waiting_story }
  })
}

const last_ball_story: Str = embed "golden/last_ball_story.txt"

test "watch says why a last ball's faults don't stop the machine" with scenarios {
  input = "1 2 3\n4 5 off-spot:7 slip:8 early-cam upside-down:4\n"
  with_tool(() => {
    expect run_command("watch --ball 2", input: input) == CommandResult { stdout: last_ball_story }
  })
}

test "watch says so only for a rack's last ball, and a fault that does nothing" with scenarios {
  cases: [(Text, Int); 12] = [
    ("1 2 3\n4 off-spot:7", 1),
    ("1 2 3\n4 slip:7 foul", 1),
    ("gutter\n/ early-cam", 1),
    ("X\n".repeat(11) + "X early-cam", 1),
    ("X\n".repeat(11) + "4 slip:7", 1),
    ("X\n".repeat(9) + "4\n/\n4 off-spot:7", 1),
    ("X\n".repeat(10) + "X early-cam", 0),
    ("X\n".repeat(10) + "4 slip:7", 0),
    ("X early-cam", 0),
    ("4 foul off-spot:7\n4", 0),
    ("1 2 3\n4 nudged:7", 0),
    ("1 2 3\n4 upside-down:4", 0),
  ]

  (input, notes) = cases[each(0..12)]
  with_tool(() => {
    told = run_command("watch", input: input)
    expect told.exit_code == 0 and told.stdout.count("\n\nOnly an upside-down pin can jam") == notes
    for command in ["jams", "chart"] {
      expect not run_command(command, input: input).stdout.contains("Only an")
    }
  })
}

test "jams explains only the balls that jammed, and watch shows the stop too" with scenarios {
  with_tool(() => {
    input = "X\n1 2 off-spot:7\n3 slip:7\n"
    output = run_command("jams", input: input).stdout
    expect output.starts_with("Ball 2 (game 1, frame 2) knocks over pins 1 2\n\n4.6 s, STOPPED")
    expect output.count("Ball ") == 1 and output.contains("3 balls, 1 call for help")
    expect run_command("watch", input: input).stdout.count("STOPPED") == 1
    expect run_command("jams perfect") == run_command("score -q perfect")
  })
}

test "fouls score nothing, and are marked and counted" with scenarios {
  input = "X\n1 2 3 foul\nX\nX foul\n1 2 3 4 5 6 7\n1 2 3 4 5 6 7 8\n/ foul\n"
    + "- foul\nX foul\nX\nX\n5 foul\n5\n1 2 3 4 5 6 7 8 9\n/\nX\n1 2 foul\nX\n"
  stdout = """
    Game 1: 117
    |  1  |  2  |  3  |  4  |  5  |  6  |  7  |  8  |  9  |   10  |
    | X   | F / | F 7 | 8 F | F F | X   | X   | F 1 | 9 / | X F / |
    |  20 |  30 |  37 |  45 |  45 |  65 |  76 |  77 |  97 |   117 |

    1 game, 10 frames, 18 balls, 7 fouls, 0 calls for help. The machine ran for 0:03:56.

    """

  with_tool(() => {
    expect run_command("score", input: input) == CommandResult { stdout }
  })
}

test "a foul can end a game, or start the tenth frame or the next game" with scenarios {
  input = "X\n".repeat(9)
    + "1 2 3 4 5 6 7 8 9\n/ foul\n"
    + "X\n".repeat(9)
    + "X foul\nX\nX foul\nfoul 7 foul\n"
  stdout = """
    Game 1: 267
    |  1  |  2  |  3  |  4  |  5  |  6  |  7  |  8  |  9  |   10  |
    | X   | X   | X   | X   | X   | X   | X   | X   | X   | 9 F   |
    |  30 |  60 |  90 | 120 | 150 | 180 | 210 | 239 | 258 |   267 |

    Game 2: 260
    |  1  |  2  |  3  |  4  |  5  |  6  |  7  |  8  |  9  |   10  |
    | X   | X   | X   | X   | X   | X   | X   | X   | X   | F / F |
    |  30 |  60 |  90 | 120 | 150 | 180 | 210 | 230 | 250 |   260 |

    Game 3: 0 so far
    |  1  |  2  |  3  |  4  |  5  |  6  |  7  |  8  |  9  |   10  |
    | F   |     |     |     |     |     |     |     |     |       |
    |     |     |     |     |     |     |     |     |     |       |

    2 games, 20 frames, 24 balls, 4 fouls, 0 calls for help. The machine ran for 0:05:38.

    """

  with_tool(() => {
    expect run_command("score", input: input) == CommandResult { stdout }
  })
}

const foul_chart: Str = embed "golden/foul_chart.txt"
const foul_chart_after_strikes: Str = embed "golden/foul_chart_after_strikes.txt"
const foul_jams: Str = embed "golden/foul_jams.txt"
const foul_story: Str = embed "golden/foul_story.txt"

test "a foul's cycle is charted, explained and told" with scenarios {
  cases: [(Str, Str, Str); 4] = [
    ("chart", "1 2 3 foul\n", foul_chart),
    ("chart", "X\nX\n1 2 3 4 5 6 7 8 9 foul early-cam\nX\n", foul_chart_after_strikes),
    (
      "jams",
      "1 2 3 7 foul nudged:10 off-spot:4 slip:8 upside-down:7\n7 foul off-spot:1\n",
      foul_jams,
    ),
    ("watch", "5 9 10 foul nudged:7\n5 9\n", foul_story),
  ]

  (command, input, stdout) = cases[each(0..4)]
  with_tool(() => {
    expect run_command(command, input: input) == CommandResult { stdout }
  })
}

test "a foul's line has to say what fell, and be possible" with scenarios {
  with_tool(() => {
    expect run_command("score", input: "1 2 foul\nfoul\n") == CommandResult {
      exit_code: 1,
      stderr: "pinsetter: line 2: say which pins fell, or write - for a miss\n",
    }

    expect run_command("score", input: "1 2 foul slip:1\n") == CommandResult {
      exit_code: 1,
      stderr: "pinsetter: line 1: pin 1 has to be left standing to have that fault\n",
    }
  })
}

test "gutter balls score as misses, and take less time" with scenarios {
  input = "gutter\n1 2 3\nX\ngutter\n/\ngutter foul\n1 2 3 4 5 6 7\n-\ngutter\n"
    + "X foul\ngutter\nX\nX\ngutter\n5\nX\ngutter\nX\n"
  stdout = """
    Game 1: 92
    |  1  |  2  |  3  |  4  |  5  |  6  |  7  |  8  |  9  |   10  |
    | - 3 | X   | - / | F 7 | - - | F - | X   | X   | - 1 | X - / |
    |   3 |  23 |  33 |  40 |  40 |  40 |  60 |  71 |  72 |    92 |

    1 game, 10 frames, 18 balls, 2 fouls, 0 calls for help. The machine ran for 0:02:39.

    """

  with_tool(() => {
    expect run_command("score", input: input) == CommandResult { stdout }
  })
}

test "a whole game can go in the gutter" with scenarios {
  stdout = """
    Game 1: 0
    |  1  |  2  |  3  |  4  |  5  |  6  |  7  |  8  |  9  |   10  |
    | - - | - - | - - | - - | - - | - - | - - | - - | - - | - -   |
    |   0 |   0 |   0 |   0 |   0 |   0 |   0 |   0 |   0 |     0 |

    1 game, 10 frames, 20 balls, 0 calls for help. The machine ran for 0:00:44.

    """

  with_tool(() => {
    expect run_command("score", input: "gutter\n".repeat(20)) == CommandResult { stdout }
  })
}

const gutter_chart: Str = embed "golden/gutter_chart.txt"
const gutter_chart_after_strike: Str = embed "golden/gutter_chart_after_strike.txt"
const gutter_chart_at_used_rack: Str = embed "golden/gutter_chart_at_used_rack.txt"
const gutter_jams: Str = embed "golden/gutter_jams.txt"
const gutter_story: Str = embed "golden/gutter_story.txt"

test "a gutter ball's cycle is charted and told, and has no jam" with scenarios {
  cases: [(Str, Str, Str); 5] = [
    ("chart", "gutter\n", gutter_chart),
    ("chart --ball 2", "1 2 3\ngutter\nX\n", gutter_chart_at_used_rack),
    ("chart", "X\nfoul gutter\nX\n", gutter_chart_after_strike),
    ("watch --ball 4", "X\n1 2 3 5 8 9 foul\ngutter\ngutter\n", gutter_story),
    ("jams", "gutter\nX upside-down:5\ngutter\n-\n", gutter_jams),
  ]

  (command, input, stdout) = cases[each(0..5)]
  with_tool(() => {
    expect run_command(command, input: input) == CommandResult { stdout }
  })
}

test "a bad line's reason mentions gutter" with scenarios {
  cases: [(Str, Str); 3] = [
    ("X\ngutter nudged:7\n", "a gutter ball can't have faults"),
    ("gutter\ngutter 7\n", "gutter can't be repeated, or mixed with X, /, - or pin numbers"),
    ("X\nmiss\n", "\"miss\" isn't a pin, X, /, -, gutter, foul or a fault such as off-spot:7"),
  ]

  (input, reason) = cases[each(0..3)]
  with_tool(() => {
    expect run_command("score", input: input)
      == CommandResult { exit_code: 1, stderr: "pinsetter: line 2: {reason}\n" }
  })
}

test "a gutter ball that ends a rack with a pin down or nudged is shown as a miss" with scenarios {
  first = each("1 2 3", "- nudged:7", "1 foul nudged:7", "X\n".repeat(10) + "7")
  input = "{first}\ngutter{each("", " foul")}\n1 7\n"
  with_tool(
    () => for command in commands.Command.all {
      expect run_command(command.words, input: input)
        == run_command(command.words, input: input.replace("gutter", "-"))
    }
  )
}

test "writing gutter for - changes no sheet, and no call for help" (seed: Int) with scenarios {
  input = inputs.any_input(seed, 60)
  with_tool(() => {
    output = run_command("score", input: input).stdout
    with_misses = run_command("score", input: input.replace("gutter", "-")).stdout
    expect output.contains(" for help. ")
    expect output.cut_text("The machine ran").0 == with_misses.cut_text("The machine ran").0
  })
}

test "bowl writes games that score reads" with scenarios {
  with_tool(() => {
    games = run_command("bowl --games 3 --faults 0 --seed 7").stdout
    summary = run_command("score -q", input: games).stdout
    expect summary.starts_with("3 games, 30 frames") and summary.contains(" 0 calls")
    expect run_command("bowl --games 3 --faults 0 --seed 7").stdout == games
    expect run_command("bowl --games 3 --faults 0 --seed 8").stdout != games
    expect run_command("bowl --faults 101").exit_code == 2
    expect run_command("bowl --games 3 --faults 0 --fouls 0 --seed 7").stdout == games
    expect run_command("bowl --fouls 101").exit_code == 2
  })
}

const lesson: Str = embed "../examples/lesson.txt"

test "the README's lesson has one of each jam" with scenarios {
  scenarios.run(main, autostart: false, files: [("lesson", lesson)], () => {
    expect run_command("score lesson").stdout.starts_with("Game 1: 195\n")

    output = run_command("jams lesson").stdout
    for jam in ["off_spot", "upside_down", "dropped_pin", "interlock"] {
      expect output.count(": {jam}\n") == 1
    }
  })
}

const misplaced_spare = "/ is a spare, and this is a rack's first ball"

test "the lesson without its miss is refused at the spare that followed" with scenarios {
  input = lesson.replace("\n-\n", "\n")
  with_tool(() => {
    expect run_command("score", input: input)
      == CommandResult { exit_code: 1, stderr: "pinsetter: line 12: {misplaced_spare}\n" }
  })
}

test "/ is good after a miss, a gutter ball or a foul, but not after a spare" with scenarios {
  input = "-\n/\ngutter\n/\n1 2 3 foul\n/\nX foul\n/\n1 2 3\nX\n1 2 3\ngutter\nx\n5\n/ foul\n"
    + "X\nX\n1 2 foul\n/\n{"X\n".repeat(9)}1 2\n/\n/ foul\n"
  stdout = """
    Game 1: 111
    |  1  |  2  |  3  |  4  |  5  |  6  |  7  |  8  |  9  |   10  |
    | - / | - / | F / | F / | 3 / | 3 - | X   | 1 F | X   | X F / |
    |  10 |  20 |  30 |  43 |  56 |  59 |  70 |  71 |  91 |   111 |


    """

  with_tool(() => {
    expect run_command("score", input: input)
      == CommandResult { exit_code: 1, stdout, stderr: "pinsetter: line 31: {misplaced_spare}\n" }
  })
}

fn spares_in(input: Str) -> Size { run_command("score", input: input).stdout.count("/") }

// The sheet says whether taking every pin is a spare. If not, no way of writing / may be played.
fn expect_spare_or_refusal(before: Str, line: Str, command: Str) {
  result = run_command(command, input: before + line)
  if spares_in("{before}X\n") == spares_in(before) + 1 {
    expect result.exit_code == 0
    expect result == run_command(command, input: before + line.replace("/", "X"))
  } else {
    expect result.exit_code == 1
    expect result.stderr == "pinsetter: line {before.count("\n") + 1}: {misplaced_spare}\n"
  }
}

const spare_lines: List<Text> = [
  "/\n", "/", " /\n", "/\r\n", "/ # 7\n", "/ foul\n", "foul /\n", "/ early-cam\n",
]

test "after any balls, a / is a spare or is refused" (seed: Int, balls: u8) with scenarios {
  before = inputs.any_input(seed, balls % 48)
  command = sim.one_of(commands.Command.all).words
  with_tool(() => for line in spare_lines { expect_spare_or_refusal(before, line, command) })
}

test "all through the tenth frame, a / is a spare or is refused" with scenarios {
  set_time_limit(120s)
  first = each("", "X\n", "7\n", "-\n", "gutter\n", "X foul\n")
  second = each("", "X\n", "8\n", "-\n", "X foul\n")
  before = "X\n".repeat(9) + first + second
  with_tool(
    () => for line in ["/\n", "/ foul\n"] { expect_spare_or_refusal(before, line, "score") }
  )
}

const inner_return = "a carriage return can't end a line: use line feeds"

test "lines that end in carriage returns alone are refused" with scenarios {
  cases: [(Str, Text, Int); 3] = [
    ("score", "X\n1 2 3\r4 5\r6\r7\r", 2),
    ("jams", "# game 1\rX\rX\r", 1),
    ("score", lesson.replace("\n", "\r"), 1),
  ]

  (command, input, line) = cases[each(0..3)]
  with_tool(() => {
    expect run_command(command, input: input)
      == CommandResult { exit_code: 1, stderr: "pinsetter: line {line}: {inner_return}\n" }
  })
}

test "a carriage return at either end of a line is a space" with scenarios {
  stdout = """
    Game 1: 14 so far
    |  1  |  2  |  3  |  4  |  5  |  6  |  7  |  8  |  9  |   10  |
    | 1 / | 1 - | 1 1 |     |     |     |     |     |     |       |
    |  11 |  12 |  14 |     |     |     |     |     |     |       |

    0 games, 3 frames, 6 balls, 0 calls for help. The machine ran for 0:01:15.

    """

  with_tool(() => {
    expect run_command("score", input: "7\r\n/ \r \r\n\r9\n- # a miss\r\r\n8\r\n1\r")
      == CommandResult { stdout }
  })
}

// Ends a few of the lines in other ways. Only the first three run a line into the next.
fn with_other_line_ends(input: Str) -> Text {
  ends = ["\r", " \r\t", "\r\r", "\r\n", "\n\r", "\r\r\n", " \r \n", "\r\u{c}\n \r"]
  input.lines().map(line => line + if Sim.below(6) == 0 { sim.one_of(ends) } else { "\n" }).join("")
}

// Says whether its writer may have meant it as two lines or more.
fn is_run_together(line: Str) -> Bool {
  line.split('\r').filter(part => not part.is_blank()).size > 1
}

test "a carriage return never hides a ball or joins two" (seed: Int, balls: u8) with scenarios {
  meant = inputs.any_input(seed, balls % 24)
  input = with_other_line_ends(meant)
  command = sim.one_of(commands.Command.all).words
  with_tool(() => {
    result = run_command(command, input: input)
    if input.lines().find_where(is_run_together) is some(at) {
      expect result.exit_code == 1
      expect result.stderr == "pinsetter: line {at + 1}: {inner_return}\n"
    } else {
      expect result.exit_code == 0 and result == run_command(command, input: meant)
    }
  })
}

fn expect_plain_answers(input: Str) {
  for command in commands.Command.all {
    expect run_command(command.words, input: input) == commands.run(command, input)
  }
}

test "the lesson and bowl's games get the plain version's answers" with scenarios {
  with_tool(() => {
    expect_plain_answers(lesson)
    expect_plain_answers(run_command("bowl --games 3 --faults 30").stdout)
    expect_plain_answers(run_command("bowl --games 3 --faults 30 --fouls 30").stdout)
  })
}

// With --ball, the lane takes its quicker way through the balls before that one.
test "the slots that a foul emptied are still shown after gutter balls" with scenarios {
  foul = each("5", "2 9 10", "1 2 3 4 5 6 7 8 10")
  gutters = each(1..=3)
  input = "X\n{foul} foul\n{"gutter\n".repeat(gutters)}{each("-", "7", "X", "7 foul")}\n-\n-\n"
  with_tool(() => {
    expect_plain_answers(input)
    for wanted in gutters + 3..=gutters + 5 {
      expect run_command("watch -b {wanted}", input: input) == commands.run(:watch, input, wanted)
    }
  })
}

test "generated balls get the plain version's answers" (seed: Int, balls: u8) with scenarios {
  with_tool(() => expect_plain_answers(inputs.any_input(seed, balls % 48)))
}

test "a line that's put in anywhere gets the plain version's answer" (seed: Int) with scenarios {
  stray =
    sim.one_of(["1 2 3", "10", "1 1", "11", "X slip:7", "/ upside-down:1", "X 7", "slip:7", "/"])
  var lines = inputs.any_input(seed, 24).lines().map(line => "{line}")
  lines.insert(Sim.below(lines.size + 1), stray)
  with_tool(() => expect_plain_answers(lines.join("\n")))
}

test "a ball that's asked for is shown as the plain version shows it" (seed: Int) with scenarios {
  input = inputs.any_input(seed, 30)
  wanted = 1 + Sim.below(30)
  with_tool(
    () => for command in [commands.Command.chart, :watch] {
      expect run_command("{command.words} -b {wanted}", input: input)
        == commands.run(command, input, wanted)
    }
  )
}

test "a ball that's asked for is found in any read of a long input" with scenarios {
  input = inputs.any_input(3, 12).replace("\n", " #{"-".repeat(30_000)}\n")
  wanted = each(1..=12)
  with_tool(() => {
    expect run_command("chart -b {wanted}", input: input) == commands.run(:chart, input, wanted)
  })
}

test "the input may start with a byte-order mark, and end without a newline" with scenarios {
  with_tool(() => {
    expect run_command("score -q", input: "\u{feff}X\n7") == commands.run(:summary, "X\n7\n")
    expect run_command("score -q", input: "X\n\u{feff}X\n").exit_code == 1
  })
}

test "a line can be longer than a read, and lines are counted across reads" with scenarios {
  input = "1 #{"-".repeat(300_000)}\n{" ".repeat(70_000)}2\n{"\n# 1\n".repeat(9000)}3\n3\n"
  with_tool(() => expect_plain_answers(input))
}

test "many pages, drawn on several cores, are printed in order" with scenarios {
  set_time_limit(120s)
  input = inputs.any_input(1, 700) + each("", "1 1\n")
  with_tool(
    () => for command in [commands.Command.chart, :watch] {
      expect run_command(command.words, input: input) == commands.run(command, input)
    }
  )
}

// This is several reads long, so other cores play parts of it from their guesses.
test "a long input gets the plain version's scores and jams" with scenarios {
  set_time_limit(120s)
  input = inputs.any_input(2, 12_000) + each("", "1 2\n1 2\n1 2\n") + "X\n".repeat(600)
  with_tool(
    () => for command in [commands.Command.score, :jams] {
      expect run_command(command.words, input: input) == commands.run(command, input)
    }
  )
}
