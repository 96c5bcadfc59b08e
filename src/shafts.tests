test "a shaft that's sent home stops there, and one that runs goes past" {
  var shafts = Shafts { sweep: 22, table: 22 }
  for _ in 0..5 { shafts.turn(:to_home, :run) }
  expect shafts == Shafts { sweep: 0, table: 3 }
  shafts.turn(:run, :off)
  expect shafts == Shafts { sweep: 1, table: 3 }
}

test "the guard cam closes on the way out and on the way back" {
  notch = each(0..notches)
  expect Shafts { sweep: notch }.is_closed(:sweep_guard) == (notch is 4 | 18)
}

test "the parts collide just when the sweep is over the deck and the table is low" {
  for sweep in 0..notches {
    for table in 0..notches {
      expect Shafts { sweep, table }.collide() == (6 <= sweep <= 16 and 7 <= table <= 17)
    }
  }
}
