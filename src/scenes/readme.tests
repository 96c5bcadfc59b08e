// The example that README.md starts with runs as it's shown.
import server/scenarios { run_command }
import ../main { with_tool }

const readme: Str = embed "../../README.md"

test "the README shows what score and jams print for its balls" with scenarios {
  after = readme.cut_text("<<END\n").1 else panic("the README has no balls")
  (balls, _) = after.cut_text("END\n")
  command = each("score", "jams")
  with_tool(() => {
    printed = run_command(command, input: balls).stdout
    expect readme.contains("{command} tmp/balls.txt\n```\n\n```text\n{printed}```\n")
  })
}
