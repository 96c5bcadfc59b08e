// The games that bowl makes up.
import server/scenarios { CommandResult, run_command }
import ../main { with_tool }

test "bowl writes games that score reads" with scenarios {
  with_tool(() => {
    games = run_command("bowl --games 3 --faults 0 --seed 7").stdout
    summary = run_command("score -q", input: games).stdout
    expect summary.starts_with("3 games, 30 frames") and summary.contains(" 0 calls")
    expect run_command("bowl --games 3 --faults 0 --seed 7").stdout == games
    expect run_command("bowl --games 3 --faults 0 --seed 8").stdout != games
    expect run_command("bowl --faults 101").exit_code == 2
    expect run_command("bowl --games 3 --faults 0 --fouls 0 --seed 7").stdout == games
    expect run_command("bowl --fouls 101").exit_code == 2
  })
}

test "a seed gives the game that it always has" with scenarios {
  stdout = """
    # game 1
    1 6 7 8 9
    2 3 4 5 10 foul
    X foul
    1 2 3 6 7 8
    1 2 3 8 10
    5 6 9
    1 2 3 4 5 6 9 10 slip:7
    7 8 foul
    1 2 3 6 9 nudged:4
    4 5 8 10 slip:7
    X
    X upside-down:5
    X early-cam
    X early-cam
    1 2 3 4 6 8 9
    5 7 10
    1 2 3 5 6 7 8 9 off-spot:10

    """

  with_tool(() => {
    expect run_command("bowl --faults 40 --fouls 20 --seed 7") == CommandResult { stdout }
  })
}
