import ./spots

// Runs one cycle, and returns each step that it went through, with the ticks that it spent there.
fn timeline(
  edit machine: Machine,
  knocked: spots.Spots,
  is_last_ball: Bool,
  foul: Bool = false,
) -> Text {
  var steps = List<Step>()
  _ = machine.cycle(Ball { knocked, foul }, is_last_ball, now => steps.push(now.step))
  steps.chunks_by(step => step).map(run => "{run[0].name} {run.size}").join(", ")
}

test "a first ball's cycle lifts the standing pins, rakes and sets them down" {
  var machine = Machine.new()
  expect timeline(edit machine, spots.of([1, 2, 3, 4, 5, 6, 8, 9]), false)
    == "guard 4, settle 10, reach 12, lift 6, rake 7, back 7, set 12, rise 6, park 6, ready 1"
  expect machine.deck.standing.pins == spots.of([7, 10])
}

test "a last ball's cycle rakes everything away and sets ten" {
  var machine = Machine.new()
  expect timeline(edit machine, spots.of([7]), true)
    == "guard 4, settle 10, rake 7, back 7, load 1, set 12, rise 6, park 6, ready 1"
  expect machine.deck.standing.pins == spots.all
}

test "the table waits for the bin when racks are used faster than pins come back" {
  var machine = Machine.new()
  expect timeline(edit machine, spots.all, true).contains("load 1,")

  // The ninth pin of the first rack gets to the bin on tick 100, and this wait starts on tick 83.
  expect timeline(edit machine, spots.all, true).contains("load 17,")
}

const split = spots.of([7, 10])
const leaves_split = spots.all & ~split

// Runs one cycle, and returns each jam with the step that it came in.
fn jams_of(edit machine: Machine, ball: Ball, is_last_ball: Bool = false) -> List<(Jam, Step)> {
  var jams = List<(Jam, Step)>()
  report = machine.cycle(
    ball,
    is_last_ball,
    now => for jam in Jam.all {
      if now.has(jam) { jams.push((jam, now.step)) }
    },
  )

  expect report.calls_for_help == jams.size
  jams
}

test "a nudged pin is put back where it stood, and not on its spot" {
  var machine = Machine.new()
  expect jams_of(edit machine, Ball { knocked: leaves_split, nudged: spots.of([7]) }) == []
  expect machine.deck.standing == Rack { pins: split, nudged: spots.of([7]) }
}

test "a pin that's out of reach stops the table on its way down" {
  var machine = Machine.new()
  expect jams_of(edit machine, Ball { knocked: leaves_split, off_spot: spots.of([7]) })
    == [(:off_spot, :reach)]
  expect machine.deck.standing == Rack { pins: split }
}

test "a dropped pin stops the machine before the sweep can take it" {
  var machine = Machine.new()
  ball = Ball { knocked: leaves_split, nudged: split, slip: each(split, spots.of([10])) }
  expect jams_of(edit machine, ball) == [(:dropped_pin, :lift)]
  expect machine.deck.standing == Rack { pins: split, nudged: split }
}

test "after a last ball the standing pins are swept away, so their faults don't matter" {
  var machine = Machine.new()
  expect jams_of(edit machine, Ball { off_spot: split, slip: split }, true) == []
  expect machine.deck == Deck.new()
}

test "an early cam starts the sweep under a low table, and the interlock stops both" {
  var machine = Machine.new()
  expect jams_of(edit machine, Ball { knocked: leaves_split, early_cam: true })
    == [(:interlock, :rake)]
  expect machine.deck.standing == Rack { pins: split }
}

test "an early cam does no harm when the table makes only one trip" {
  var machine = Machine.new()
  expect jams_of(edit machine, Ball { early_cam: true }, true) == []
  expect machine.shafts.sweep == 0 and machine.shafts.table == 0
}

test "each upside-down pin stops the machine once, before the next ball" {
  var machine = Machine.new()
  jams =
    jams_of(edit machine, Ball { knocked: spots.all, upside_down: spots.all }, each(true, false))
  expect jams.size == 10 and jams.all(((jam, _)) => jam == :upside_down)
  expect jams_of(edit machine, Ball {}) == []
}

test "a ball with every fault stops the machine for each in turn" {
  var machine = Machine.new()
  ball = Ball {
    knocked: leaves_split,
    off_spot: split,
    slip: split,
    upside_down: spots.of([1, 2]),
    early_cam: true,
  }

  expect jams_of(edit machine, ball).map(((jam, _)) => jam)
    == [:off_spot, :dropped_pin, :interlock, :upside_down, :upside_down]
}

test "after a foul the table keeps its pins, and takes only the missing ones from the bin" {
  var machine = Machine.new(), shots = List<Machine>()
  ball = Ball { knocked: spots.of([5, 9, 10]), nudged: spots.of([7]), foul: true }
  expect machine.cycle(ball, false, now => shots.push(now)).calls_for_help == 0

  loaded = shots.first_where(now => now.step == :set) else panic("nothing was set")
  expect loaded.conveyors.bin == spots.all & ~ball.knocked
  expect machine.deck.standing == Rack { pins: spots.all, nudged: ball.nudged }

  // The spare has gone to the first empty slot that the distributor came to.
  expect machine.conveyors.bin == spots.all & ~spots.of([9, 10])
}

test "a foul has a strike's steps if any pin fell" {
  var machine = Machine.new(), other = Machine.new()
  expect timeline(edit machine, each(1, leaves_split, spots.all), false, foul: true)
    == timeline(edit other, spots.all, false)
}

test "a foul doesn't change the cycle of a miss, a strike or a last ball" {
  cases: [(Spots, Bool); 4] = [(0, false), (spots.all, false), (0, true), (split, true)]
  for (knocked, is_last_ball) in cases {
    var machine = Machine.new(), other = Machine.new()
    expect timeline(edit machine, knocked, is_last_ball, foul: true)
      == timeline(edit other, knocked, is_last_ball)
    expect machine.deck == other.deck and machine.conveyors == other.conveyors
  }
}

test "every fault stops a foul's cycle as it does any first ball's" {
  var machine = Machine.new()
  ball = Ball {
    knocked: leaves_split,
    nudged: spots.of([7]),
    off_spot: spots.of([10]),
    slip: split,
    upside_down: spots.of([1]),
    early_cam: true,
    foul: true,
  }

  expect jams_of(edit machine, ball)
    == [(:off_spot, :reach), (:dropped_pin, :lift), (:interlock, :rake), (:upside_down, :ready)]
  expect machine.deck.standing == Rack { pins: spots.all, nudged: ball.nudged }
}

fn shots_of(edit machine: Machine, ball: Ball, is_last_ball: Bool) -> List<Machine> {
  var shots = List<Machine>()
  expect machine.cycle(ball, is_last_ball, now => shots.push(now)).calls_for_help == 0
  shots
}

test "a gutter ball at a full rack takes two seconds, in which only the conveyors move" {
  var machine = Machine.new()
  _ = timeline(edit machine, spots.all, false)
  var waiting = copy machine
  shots = shots_of(edit machine, Ball { gutter: true, foul: each(false, true) }, each(false, true))
  expect shots.map(now => now.step) == List.filled(10, Step.gutter) + [Step.ready]
  for now in shots {
    waiting.wait()
    expect now.conveyors == waiting.conveyors and now.deck == Deck.new() and now.shafts == Shafts {}
  }
}

test "a gutter ball that ends a rack with a pin down or nudged has a miss's cycle" {
  var machine = Machine.new()
  first = each(Ball { knocked: 1 }, Ball { nudged: 1 }, Ball { knocked: 2, nudged: 1, foul: true })
  _ = shots_of(edit machine, first, false)
  var other = copy machine
  foul = each(false, true)
  expect shots_of(edit machine, Ball { gutter: true, foul }, true).map(now => now.step)
    == shots_of(edit other, Ball { foul }, true).map(now => now.step)
  expect machine.deck == Deck.new() and machine.conveyors == other.conveyors
}

// Drops the parts of a generated ball that the parser would refuse.
fn fitted(ball: Ball, standing: spots.Spots) -> Ball {
  // This keeps gutter balls rare, so that most still have faults.
  if ball.gutter and ball.knocked % 4 == 0 { return Ball { gutter: true, foul: ball.foul } }

  left = standing & ~ball.knocked
  Ball {
    knocked: ball.knocked & standing,
    nudged: ball.nudged & left,
    off_spot: ball.off_spot & left & ~ball.nudged,
    slip: ball.slip & left,
    upside_down: ball.upside_down & ball.knocked & standing,
    early_cam: ball.early_cam,
    foul: ball.foul,
  }
}

test "the rules hold at every tick of any run of balls" (balls: List<(Ball, Bool)>) {
  var machine = Machine.new()
  for (generated, is_last_ball) in balls {
    ball = fitted(generated, machine.deck.standing.pins)
    left = machine.deck.standing.pins & ~ball.knocked
    _ = machine.cycle(ball, is_last_ball, now => {
      expect now.deck.pin_count() + now.conveyors.pin_count() == 21 and not now.shafts.collide()
    })

    gets_ten = is_last_ball or left == 0 or ball.foul
    expect machine.deck.standing.pins == if gets_ten { spots.all } else { left }
  }
}
