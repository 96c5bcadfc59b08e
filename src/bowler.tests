import ./plain/lane { Lane }

test "every game is whole, and every ball is possible" (seed: Int, fault_percent: Percent) {
  var bowler = Bowler.new(seed, fault_percent), lane = Lane.new()
  for line in bowler.bowl_game().lines() {
    expect lane.finished_games == 0
    ball = Ball.parse(line, lane.standing()) else panic("a blank line")
    _ = lane.play(ball, _ => {})
  }

  expect lane.finished_games == 1
}

fn has_fault(line: Str) -> Bool { line.contains(":") or line.contains("early-cam") }

test "the share of balls with faults goes from none to all" (seed: Int) {
  var careful = Bowler.new(seed, 0), unlucky = Bowler.new(seed, 100)
  expect not careful.bowl_game().lines().any(has_fault)
  expect unlucky.bowl_game().lines().all(has_fault)
}
