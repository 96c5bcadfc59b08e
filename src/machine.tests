// Runs one cycle, and returns each step that it went through, with the ticks that it spent there.
fn timeline(edit machine: Machine, knocked: Spots, is_last_ball: Bool) -> Text {
  var steps = List<Step>()
  machine.cycle(knocked, is_last_ball, now => steps.push(now.step))
  steps.chunks_by(step => step).map(run => "{run[0].name} {run.size}").join(", ")
}

test "a first ball's cycle lifts the standing pins, rakes and sets them down" {
  var machine = Machine.new()
  expect timeline(edit machine, spots.of([1, 2, 3, 4, 5, 6, 8, 9]), false)
    == "guard 4, settle 10, reach 12, lift 6, rake 7, back 7, set 12, rise 6, park 6, ready 1"
  expect machine.deck.standing == spots.of([7, 10])
}

test "a last ball's cycle rakes everything away and sets ten" {
  var machine = Machine.new()
  expect timeline(edit machine, spots.of([7]), true)
    == "guard 4, settle 10, rake 7, back 7, load 1, set 12, rise 6, park 6, ready 1"
  expect machine.deck.standing == spots.all
}

test "the table waits for the bin when racks are used faster than pins come back" {
  var machine = Machine.new()
  expect timeline(edit machine, spots.all, true).contains("load 1,")

  // The ninth pin of the first rack gets to the bin on tick 100, and this wait starts on tick 83.
  expect timeline(edit machine, spots.all, true).contains("load 17,")
}

test "the rules hold at every tick of any run of balls" (balls: List<(Spots, Bool)>) {
  var machine = Machine.new()
  for (aim, is_last_ball) in balls {
    left = machine.deck.standing & ~aim
    machine.cycle(machine.deck.standing & aim, is_last_ball, now => {
      expect now.pin_count() == 21 and not now.shafts.collide()
    })

    expect machine.deck.standing == if is_last_ball or left == 0 { spots.all } else { left }
  }
}
