import ./plain/lane { Lane }
import ./plain/reader

test "every game is whole, and every ball is possible" (
  seed: Int,
  faults: Percent,
  fouls: Percent,
) {
  var bowler = Bowler.new(seed, faults, fouls), lane = Lane.new()
  for line in bowler.bowl_game().lines() {
    expect lane.finished_games == 0
    ball = reader.parse(line, lane.standing(), not lane.game.is_second_at_rack)
      else panic("a blank line")
    _ = lane.play(ball, _ => {})
  }

  expect lane.finished_games == 1
}

fn has_fault(line: Str) -> Bool { line.contains(":") or line.contains("early-cam") }

test "the share of balls with faults goes from none to all" (seed: Int) {
  var careful = Bowler.new(seed, 0, 0), unlucky = Bowler.new(seed, 100, 0)
  expect not careful.bowl_game().lines().any(has_fault)
  expect unlucky.bowl_game().lines().all(has_fault)
}

fn is_foul(line: Str) -> Bool { line.contains("foul") }

test "the share of fouls goes from none to all, whatever the faults" (seed: Int, faults: Percent) {
  var careful = Bowler.new(seed, faults, 0), careless = Bowler.new(seed, faults, 100)
  expect not careful.bowl_game().lines().any(is_foul)
  expect careless.bowl_game().lines().all(is_foul)
}

test "balls with a fault and without are fouls about as often as was asked" {
  var bowler = Bowler.new(1, 50, 20), games = ""
  for _ in 0..300 { games.add(bowler.bowl_game()) }
  for is_faulty in [false, true] {
    lines = games.lines().filter(line => has_fault(line) == is_faulty)
    expect 17 <= 100 * lines.count(is_foul) / lines.size <= 22
  }
}
