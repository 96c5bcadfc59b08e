// Fouls, from the line to the sheet and the cycle.
import server/scenarios { CommandResult, run_command }
import ../main { with_tool }

const foul_chart: Str = embed "../golden/foul_chart.txt"
const foul_chart_after_strikes: Str = embed "../golden/foul_chart_after_strikes.txt"
const foul_jams: Str = embed "../golden/foul_jams.txt"
const foul_story: Str = embed "../golden/foul_story.txt"

test "a foul's line has to say what fell, and be possible" with scenarios {
  with_tool(() => {
    expect run_command("score", input: "1 2 foul\nfoul\n") == CommandResult {
      exit_code: 1,
      stderr: "pinsetter: line 2: say which pins fell, or write - for a miss\n",
    }

    expect run_command("score", input: "1 2 foul slip:1\n") == CommandResult {
      exit_code: 1,
      stderr: "pinsetter: line 1: pin 1 has to be left standing to have that fault\n",
    }
  })
}

test "fouls score nothing, and are marked and counted" with scenarios {
  input = "X\n1 2 3 foul\nX\nX foul\n1 2 3 4 5 6 7\n1 2 3 4 5 6 7 8\n/ foul\n"
    + "- foul\nX foul\nX\nX\n5 foul\n5\n1 2 3 4 5 6 7 8 9\n/\nX\n1 2 foul\nX\n"
  stdout = """
    Game 1: 117
    |  1  |  2  |  3  |  4  |  5  |  6  |  7  |  8  |  9  |   10  |
    | X   | F / | F 7 | 8 F | F F | X   | X   | F 1 | 9 / | X F / |
    |  20 |  30 |  37 |  45 |  45 |  65 |  76 |  77 |  97 |   117 |

    1 game, 10 frames, 18 balls, 7 fouls, 0 calls for help. The machine ran for 0:03:56.

    """

  with_tool(() => {
    expect run_command("score", input: input) == CommandResult { stdout }
  })
}

test "a foul can end a game, or start the tenth frame or the next game" with scenarios {
  input = "X\n".repeat(9)
    + "1 2 3 4 5 6 7 8 9\n/ foul\n"
    + "X\n".repeat(9)
    + "X foul\nX\nX foul\nfoul 7 foul\n"
  stdout = """
    Game 1: 267
    |  1  |  2  |  3  |  4  |  5  |  6  |  7  |  8  |  9  |   10  |
    | X   | X   | X   | X   | X   | X   | X   | X   | X   | 9 F   |
    |  30 |  60 |  90 | 120 | 150 | 180 | 210 | 239 | 258 |   267 |

    Game 2: 260
    |  1  |  2  |  3  |  4  |  5  |  6  |  7  |  8  |  9  |   10  |
    | X   | X   | X   | X   | X   | X   | X   | X   | X   | F / F |
    |  30 |  60 |  90 | 120 | 150 | 180 | 210 | 230 | 250 |   260 |

    Game 3: 0 so far
    |  1  |  2  |  3  |  4  |  5  |  6  |  7  |  8  |  9  |   10  |
    | F   |     |     |     |     |     |     |     |     |       |
    |     |     |     |     |     |     |     |     |     |       |

    2 games, 20 frames, 24 balls, 4 fouls, 0 calls for help. The machine ran for 0:05:38.

    """

  with_tool(() => {
    expect run_command("score", input: input) == CommandResult { stdout }
  })
}

test "a foul's cycle is charted, explained and told" with scenarios {
  cases: [(Str, Str, Str); 4] = [
    ("chart", "1 2 3 foul\n", foul_chart),
    ("chart", "X\nX\n1 2 3 4 5 6 7 8 9 foul early-cam\nX\n", foul_chart_after_strikes),
    (
      "jams",
      "1 2 3 7 foul nudged:10 off-spot:4 slip:8 upside-down:7\n7 foul off-spot:1\n",
      foul_jams,
    ),
    ("watch", "5 9 10 foul nudged:7\n5 9\n", foul_story),
  ]

  (command, input, stdout) = cases[each(0..4)]
  with_tool(() => {
    expect run_command(command, input: input) == CommandResult { stdout }
  })
}
