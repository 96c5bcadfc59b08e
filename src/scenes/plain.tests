// Each command's whole output, against that of src/plain.
import sim
import server/scenarios { run_command }
import ../inputs
import ../main { expect_plain_answers, lesson, with_tool }
import ../plain/commands

test "the lesson and bowl's games get the plain version's answers" with scenarios {
  with_tool(() => {
    expect_plain_answers(lesson)
    expect_plain_answers(run_command("bowl --games 3 --faults 30").stdout)
    expect_plain_answers(run_command("bowl --games 3 --faults 30 --fouls 30").stdout)
  })
}

test "generated balls get the plain version's answers" (seed: Int, balls: u8) with scenarios {
  with_tool(() => expect_plain_answers(inputs.any_input(seed, balls % 48)))
}

test "a line that's put in anywhere gets the plain version's answer" (seed: Int) with scenarios {
  stray =
    sim.one_of(["1 2 3", "10", "1 1", "11", "X slip:7", "/ upside-down:1", "X 7", "slip:7", "/"])
  var lines = inputs.any_input(seed, 24).lines().map(line => "{line}")
  lines.insert(Sim.below(lines.size + 1), stray)
  with_tool(() => expect_plain_answers(lines.join("\n")))
}

test "a ball that's asked for is shown as the plain version shows it" (seed: Int) with scenarios {
  input = inputs.any_input(seed, 30)
  wanted = 1 + Sim.below(30)
  with_tool(
    () => for command in [commands.Command.chart, :watch] {
      expect run_command("{command.words} -b {wanted}", input: input)
        == commands.run(command, input, wanted)
    }
  )
}

test "a ball that's asked for is found in any read of a long input" with scenarios {
  input = inputs.any_input(3, 12).replace("\n", " #{"-".repeat(30_000)}\n")
  wanted = each(1..=12)
  with_tool(() => {
    expect run_command("chart -b {wanted}", input: input) == commands.run(:chart, input, wanted)
  })
}

test "many pages, drawn on several cores, are printed in order" with scenarios {
  set_time_limit(120s)
  input = inputs.any_input(1, 700) + each("", "1 1\n")
  with_tool(
    () => for command in [commands.Command.chart, :watch] {
      expect run_command(command.words, input: input) == commands.run(command, input)
    }
  )
}

// This is several reads long, so other cores play parts of it from their guesses.
test "a long input gets the plain version's scores and jams" with scenarios {
  set_time_limit(120s)
  input = inputs.any_input(2, 12_000) + each("", "1 2\n1 2\n1 2\n") + "X\n".repeat(600)
  with_tool(
    () => for command in [commands.Command.score, :jams] {
      expect run_command(command.words, input: input) == commands.run(command, input)
    }
  )
}
