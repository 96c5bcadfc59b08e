fn Lane.bowl(edit self, aim: Spots) -> Game? {
  @play(Ball { knocked: aim & @standing() }, _ => {})
}

test "pins that a game's bonus ball leaves are cleared for the next game" {
  var lane = Lane.new()
  for _ in 0..11 { expect lane.bowl(spots.all) is none }
  expect lane.bowl(spots.of([7]))?.score() == 291
  expect lane.standing() == spots.all and lane.finished_games == 1
}

test "the scoreboard and the deck agree on how many pins are standing" (aims: List<Spots>) {
  var lane = Lane.new()
  for aim in aims {
    _ = lane.bowl(aim)
    expect lane.game.standing == lane.standing().count_ones()
  }
}
