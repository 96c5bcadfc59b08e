import ./ball { Ball }
import ./cycles { Rest }
import ./kinds { Kind }
import ./machine { Machine }
import ./samples

// A last ball's reel was recorded with every pin falling. This leaves some for the sweep.
const last_ball_aim = spots.of([1, 3, 5, 7, 9, 10])

fn expect_shot(film: Film, tick: Tick, now: Machine) {
  pose = film.script.poses[tick]
  expect (pose.step, pose.is_cam_early) == (now.step, now.shafts.is_cam_early)
  expect pose.sweep == now.shafts.sweep and pose.table == now.shafts.table

  look = film.look(tick)
  expect (look.wheel, look.belt) == (now.conveyors.wheel, now.conveyors.belt)
  expect look.pit == now.conveyors.pit and look.bin == now.conveyors.bin.count_ones()
  expect film.bin(tick) == now.conveyors.bin
  expect film.inverted_in_wheel(tick) == now.conveyors.inverted_in_wheel

  racks = film.racks(pose.stage)
  expect (racks.standing, racks.held) == (now.deck.standing.pins, now.deck.held.pins)
  expect (racks.off_spot, racks.deadwood) == (now.deck.off_spot, now.deck.deadwood)
  expect racks.nudged & racks.standing == now.deck.standing.nudged
  expect racks.nudged & racks.held == now.deck.held.nudged
}

fn expect_film(edit machine: Machine, rest: Rest, kind: Kind, ball: Ball, kept: Spots = 0) {
  (play, shots) = samples.record(edit machine, rest, kind, ball, kept)
  film = Film.new(play)
  var jams = List<(Tick, Jam)>(), stops = List<(Tick, Jam)>()
  for tick, now in shots {
    expect_shot(film, Tick(tick), now)
    if now.is_jammed() {
      jams.append(Jam.all.filter(jam => now.has(jam)).map(jam => (Tick(tick), jam)))
    }
  }

  film.each_stop((tick, jam) => stops.push((tick, jam)))
  expect stops == jams and stops.chunks_by(((tick, _)) => tick).size == stops.size
}

test "every reel shows what the machine does at every tick, with and without each fault" {
  set_time_limit(120s)
  samples.each_case(case => {
    recorded = cycles.sample_ball(case.machine(), case.kind, case.is_cam_early).knocked
    knocked = if case.kind == last_ball { case.standing() & last_ball_aim } else { recorded }
    balls = [
      case.ball(recorded, upside_down: recorded),
      case.ball(knocked),
      case.ball(knocked, disturbs: true),
    ]

    for ball in balls {
      var machine = case.machine()
      expect_film(edit machine, case.rest, case.kind, ball)
    }
  })
}

fn expect_foul_and_next(rest: Rest, knocked: Spots) {
  var machine = copy cycles.rests[rest]
  kind = kinds.of_foul(knocked.count_ones())
  expect_film(edit machine, rest, kind, Ball { knocked, foul: true })
  next = cycles.outcome(rest, kind, false, 0).rest
  expect_film(edit machine, next, last_ball, Ball { knocked }, kept: spots.all & ~knocked)
}

test "whichever pins a foul takes, its film and the next ball's have the machine's empty slots" {
  set_time_limit(120s)
  for knocked in 1..spots.all { expect_foul_and_next(0, knocked) }
  for rest, start in cycles.rests {
    if start.deck.standing.pins != spots.all { continue }
    for left in 1..10 { expect_foul_and_next(Rest(rest), spots.all >> left) }
  }
}
