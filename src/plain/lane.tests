fn Lane.bowl(edit self, aim: Spots) -> Game? {
  @play(Ball { knocked: aim & @standing() }, _ => {})
}

test "pins that a game's bonus ball leaves are cleared for the next game" {
  var lane = Lane.new()
  for _ in 0..11 { expect lane.bowl(spots.all) is none }
  expect lane.bowl(spots.of([7]))?.score() == 291
  expect lane.standing() == spots.all and lane.finished_games == 1
}

test "the scoreboard and the deck agree on how many pins are standing" (aims: List<Spots>) {
  var lane = Lane.new()
  for aim in aims {
    _ = lane.bowl(aim)
    expect lane.game.standing == lane.standing().count_ones()
  }
}

// The scoreboard tells the machine when a rack is finished, so this follows the racks by the rules.
test "each ball is bowled at the pins that the rules say" (aims: [Spots?; 24]) {
  var lane = Lane.new(), expected: Spots = spots.all, frame = 1, ball = 1, has_bonus = false
  for aim in aims {
    knocked = (aim else spots.all) & expected
    left = expected & ~knocked
    has_bonus = has_bonus or (frame == 10 and left == 0)
    is_frame_over = if has_bonus { ball == 3 } else { ball == 2 or left == 0 }
    expected = if is_frame_over or left == 0 { spots.all } else { left }

    finished = lane.bowl(knocked)
    expect lane.standing() == expected
    expect (finished is not none) == (is_frame_over and frame == 10)

    ball += 1
    if is_frame_over { (frame, ball, has_bonus) = (frame % 10 + 1, 1, false) }
  }
}
