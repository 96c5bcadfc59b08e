// Runs the real main on a simulated machine. The command line is tested here, and what the commands
// print is tested in src/scenes, which has a file for each subject.
import server/scenarios { CommandResult, run_command }
import ./plain/commands

pub const lesson: Str = embed "../examples/lesson.txt"

// The machine has two files: a perfect game, and the lesson.
pub fn with_tool(scene: fn()) {
  files: [(Str, [u8])] = [("perfect", "X\n".repeat(12)), ("lesson", lesson)]
  scenarios.run(main, autostart: false, files: files, scene)
}

pub fn expect_plain_answers(input: Str) {
  for command in commands.Command.all {
    expect run_command(command.words, input: input) == commands.run(command, input)
  }
}

test "the help is printed, for the program or for a command" with scenarios {
  with_tool(() => {
    help = run_command("--help")
    expect help.exit_code == 0 and help.stdout.starts_with("usage: pinsetter COMMAND\n")
    expect help.stdout.contains(" foul ") and help.stdout.contains(" gutter ")
    expect help.stdout.contains("7 is the 7 pin, not seven pins")
    expect run_command("chart -h").stdout.contains("\n  -b, --ball N  show only this ball")
  })
}

test "a bad ball exits with 1, and a bad command line or file with 2" with scenarios {
  with_tool(() => {
    expect run_command("score", input: "1 2\n\n2\n")
      == CommandResult { exit_code: 1, stderr: "pinsetter: line 3: pin 2 is already down\n" }
    expect run_command("score none")
      == CommandResult { exit_code: 2, stderr: "pinsetter: \"none\": no such file or folder\n" }
    expect run_command("score --loud").exit_code == 2
  })
}
