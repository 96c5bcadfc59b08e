// What chart, watch and jams show.
import server/scenarios { CommandResult, run_command }
import ../main { with_tool }

const waiting_story: Str = embed "../golden/waiting_story.txt"
const last_ball_story: Str = embed "../golden/last_ball_story.txt"
const bonus_ball_story: Str = embed "../golden/bonus_ball_story.txt"
const waiting_chart: Str = embed "../golden/waiting_chart.txt"
const every_fault_jams: Str = embed "../golden/every_fault_jams.txt"

test "chart draws every ball, or the one that's asked for" with scenarios {
  with_tool(() => {
    expect run_command("chart perfect").stdout.count("Ball ") == 12

    last = run_command("chart perfect --ball 12").stdout
    expect last.starts_with("Ball 12 (game 1, frame 10) knocks over all ten pins\n")
    expect last.count("Ball ") == 1
    expect run_command("chart perfect --ball 13")
      == CommandResult { exit_code: 2, stderr: "pinsetter: there's no ball 13: the input has 12\n" }
    expect run_command("chart perfect --ball 0").exit_code == 2
  })
}

test "a chart goes on until the last upside-down pin has wedged" with scenarios {
  with_tool(() => {
    expect run_command("chart -b 3", input: "7\n-\nX upside-down:1,2,3\n")
      == CommandResult { stdout: waiting_chart }
  })
}

test "watch draws each step of a cycle" with scenarios {
  with_tool(() => {
    lines = run_command("watch perfect -b 2").stdout.lines().map(line => "{line}")
    expect lines[0] == "Ball 2 (game 1, frame 2) knocks over all ten pins"
    expect lines.filter(line => line.contains(" s, ")).map(line => "{line.cut(':').0}").join("; ")
      == "0.0 s, guard; 0.8 s, settle; 2.8 s, reach; 5.2 s, lift; 6.4 s, rake; 7.8 s, back; "
        + "9.2 s, load; 9.4 s, set; 11.8 s, rise; 13.0 s, park; 14.2 s, ready"
  })
}

test "watch shows a game's last ball being cleared, and knows of no ball after it" with scenarios {
  with_tool(() => {
    expect run_command("watch -b 12", input: "X\n".repeat(11) + "1 2 3 nudged:7\n7 10\n")
      == CommandResult { stdout: bonus_ball_story }
    expect run_command("watch --ball 13", input: "X\n".repeat(12))
      == CommandResult { exit_code: 2, stderr: "pinsetter: there's no ball 13: the input has 12\n" }
  })
}

test "watch says that the bowler waits, if a pin wedges as the cycle ends" with scenarios {
  with_tool(() => {
    expect run_command("watch", input: "X upside-down:5\n")
      == CommandResult { stdout: waiting_story }
  })
}

test "watch says why a last ball's faults don't stop the machine" with scenarios {
  input = "1 2 3\n4 5 off-spot:7 slip:8 early-cam upside-down:4\n"
  with_tool(() => {
    expect run_command("watch --ball 2", input: input) == CommandResult { stdout: last_ball_story }
  })
}

test "watch says so only for a rack's last ball, and a fault that does nothing" with scenarios {
  cases: [(Text, Int); 12] = [
    ("1 2 3\n4 off-spot:7", 1),
    ("1 2 3\n4 slip:7 foul", 1),
    ("gutter\n/ early-cam", 1),
    ("X\n".repeat(11) + "X early-cam", 1),
    ("X\n".repeat(11) + "4 slip:7", 1),
    ("X\n".repeat(9) + "4\n/\n4 off-spot:7", 1),
    ("X\n".repeat(10) + "X early-cam", 0),
    ("X\n".repeat(10) + "4 slip:7", 0),
    ("X early-cam", 0),
    ("4 foul off-spot:7\n4", 0),
    ("1 2 3\n4 nudged:7", 0),
    ("1 2 3\n4 upside-down:4", 0),
  ]

  (input, notes) = cases[each(0..12)]
  with_tool(() => {
    told = run_command("watch", input: input)
    expect told.exit_code == 0 and told.stdout.count("\n\nOnly an upside-down pin can jam") == notes
    for command in ["jams", "chart"] {
      expect not run_command(command, input: input).stdout.contains("Only an")
    }
  })
}

test "jams explains only the balls that jammed, and watch shows the stop too" with scenarios {
  with_tool(() => {
    input = "X\n1 2 off-spot:7\n3 slip:7\n"
    output = run_command("jams", input: input).stdout
    expect output.starts_with("Ball 2 (game 1, frame 2) knocks over pins 1 2\n\n4.6 s, STOPPED")
    expect output.count("Ball ") == 1 and output.contains("3 balls, 1 call for help")
    expect run_command("watch", input: input).stdout.count("STOPPED") == 1
    expect run_command("jams perfect") == run_command("score -q perfect")
  })
}

test "jams explains each of a ball's faults in turn" with scenarios {
  input = "1 2 3 4 5 6 8 off-spot:7 slip:9,10 early-cam upside-down:1,8\n/\n"
  with_tool(() => {
    expect run_command("jams", input: input) == CommandResult { stdout: every_fault_jams }
  })
}

test "the README's lesson has one of each jam" with scenarios {
  with_tool(() => {
    expect run_command("score lesson").stdout.starts_with("Game 1: 195\n")

    output = run_command("jams lesson").stdout
    for jam in ["off_spot", "upside_down", "dropped_pin", "interlock"] {
      expect output.count(": {jam}\n") == 1
    }
  })
}
