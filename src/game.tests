fn played(counts: [Count]) -> Game {
  var game = Game.new()
  for count in counts { _ = game.roll(count) }
  game
}

test "well-known games" {
  expect played([10; 12]).score() == 300
  expect played([5; 21]).score() == 150
  expect played([0; 20]).score() == 0
  expect played([10, 7, 3, 9, 0, 10, 0, 8, 8, 2, 0, 6, 10, 10, 10, 8, 1]).totals()
    == [20, 39, 48, 66, 74, 84, 90, 120, 148, 167]
}

test "a frame has no total until its bonus is known" {
  expect played([10, 10]).totals() == []
  expect played([10, 10, 4]).totals() == [24]
  expect played([0, 10]).totals() == []
}

test "which balls of the tenth frame are the last at their racks" {
  cases: [(List<Count>, List<Bool>); 5] = [
    ([3, 4], [false, true]),
    ([3, 7, 4], [false, true, true]),
    ([10, 3, 4], [false, false, true]),
    ([10, 0, 10], [false, false, true]),
    ([10, 10, 4], [false, false, true]),
  ]

  for (counts, expected) in cases {
    var game = played([0; 18])
    for at, count in counts { expect game.roll(count) == expected[at] }
    expect game.is_over()
  }
}

// The rule book's way to score, which looks ahead in the list of balls.
fn plain_totals(balls: [Count]) -> List<Int> {
  var totals = List<Int>(), total = 0, at = 0
  while totals.size < 10 and at + 1 < balls.size {
    is_strike = balls[at] == 10
    counted = if is_strike or balls[at] + balls[at + 1] == 10 { 3 } else { 2 }
    if at + counted > balls.size { break }
    for count in balls[at..at + counted] { total += count }
    totals.push(total)
    at += if is_strike { 1 } else { 2 }
  }

  totals
}

test "the totals agree with the rule book after every ball" (aims: [Count; 21]) {
  var game = Game.new(), balls = List<Count>()
  for aim in aims {
    if game.is_over() { break }
    count = min(aim, game.standing)
    _ = game.roll(count)
    balls.push(count)
    expect game.totals() == plain_totals(balls)
    expect game.is_over() == (plain_totals(balls).size == 10)
  }

  expect game.is_over()
}
