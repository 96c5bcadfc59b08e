import ./cycles
import ./machine { Machine }

test "each kind of cycle does what its Routine says, and sweeps and sets as many pins" {
  kind = at(each(0..kind_count))
  var machine = Machine.new(), shots = List<Machine>()
  ball = cycles.sample_ball(machine, kind, false)
  expect of_ball(ball, kind == last_ball, true) == kind
  _ = machine.cycle(ball, kind == last_ball, now => shots.push(now))

  routine = kind.routine()
  expect routine.reaches == shots.any(now => now.step == :reach)
  expect routine.lifts_pins == shots.any(now => now.step == :lift and now.deck.held.pins != 0)
  expect routine.loads == shots.any(now => now.step == :load)
  expect kind.swept(10) == ball.knocked.count_ones()
  expect kind.standing_after() == machine.deck.standing.pins.count_ones()
}
