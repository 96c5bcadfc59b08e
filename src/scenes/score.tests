// The score sheets and the summary.
import server/scenarios { CommandResult, run_command, write_file }
import ../main { with_tool }

test "score prints each game, and the one in progress" with scenarios {
  with_tool(() => {
    result = run_command("score", input: "X\n".repeat(12) + "# game two\n1 2 3\n\n4\r\n")
    expect result.exit_code == 0
    expect result.stdout.lines().filter(line => not line.starts_with("|")) == [
      "Game 1: 300",
      "",
      "Game 2: 4 so far",
      "",
      "1 game, 11 frames, 14 balls, 0 calls for help. The machine ran for 0:03:17.",
    ]
  })
}

test "score --quiet prints only the summary" with scenarios {
  with_tool(() => {
    expect run_command("score -q perfect") == CommandResult {
      stdout: "1 game, 10 frames, 12 balls, 0 calls for help. The machine ran for 0:02:52.\n",
    }

    expect run_command("score -").stdout
      == "0 games, 0 frames, 0 balls, 0 calls for help. The machine ran for 0:00:00.\n"
  })
}

test "faults are counted, and don't change the score" with scenarios {
  with_tool(() => {
    output = run_command("score", input: "1 2 off-spot:7 slip:8\n3 upside-down:3\n").stdout
    expect output.starts_with("Game 1: 3 so far") and output.contains("3 calls for help")
  })
}

test "the summary counts a file's games, frames, balls, fouls and calls" with scenarios {
  night =
    "\u{feff}{"X\n".repeat(9)}1 2 3\n4 5 6 7 8 9 10\nx\n# game 2\n10 7\t1 early-cam\n-\n3 foul"
  stdout = "1 game, 11 frames, 15 balls, 1 foul, 1 call for help. The machine ran for 0:03:25.\n"
  with_tool(() => {
    write_file("night.txt", night)
    expect run_command("score -q night.txt") == CommandResult { stdout }
  })
}
