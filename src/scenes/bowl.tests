// The games that bowl makes up.
import server/scenarios { run_command }
import ../main { with_tool }

test "bowl writes games that score reads" with scenarios {
  with_tool(() => {
    games = run_command("bowl --games 3 --faults 0 --seed 7").stdout
    summary = run_command("score -q", input: games).stdout
    expect summary.starts_with("3 games, 30 frames") and summary.contains(" 0 calls")
    expect run_command("bowl --games 3 --faults 0 --seed 7").stdout == games
    expect run_command("bowl --games 3 --faults 0 --seed 8").stdout != games
    expect run_command("bowl --faults 101").exit_code == 2
    expect run_command("bowl --games 3 --faults 0 --fouls 0 --seed 7").stdout == games
    expect run_command("bowl --fouls 101").exit_code == 2
  })
}
