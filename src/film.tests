import ./ball { Ball }
import ./cycles { Rest }
import ./kinds { Kind }
import ./machine { Machine }

fn expect_shot(film: Film, tick: Tick, now: Machine) {
  pose = film.script.poses[tick]
  expect (pose.step, pose.is_cam_early) == (now.step, now.shafts.is_cam_early)
  expect pose.sweep == now.shafts.sweep and pose.table == now.shafts.table

  look = film.look(tick)
  expect (look.wheel, look.belt) == (now.conveyors.wheel, now.conveyors.belt)
  expect look.pit == now.conveyors.pit and look.bin == now.conveyors.bin.count_ones()
  expect film.bin(tick) == now.conveyors.bin
  expect film.inverted_in_wheel(tick) == now.conveyors.inverted_in_wheel

  racks = film.racks(pose.stage)
  expect (racks.standing, racks.held) == (now.deck.standing.pins, now.deck.held.pins)
  expect (racks.off_spot, racks.deadwood) == (now.deck.off_spot, now.deck.deadwood)
  expect racks.nudged & racks.standing == now.deck.standing.nudged
  expect racks.nudged & racks.held == now.deck.held.nudged
}

fn expect_film(rest: Rest, kind: Kind, ball: Ball) {
  var machine = copy cycles.rests[rest]
  expect_film_of(edit machine, rest, 0, kind, ball)
}

fn expect_film_of(edit machine: Machine, rest: Rest, kept: Spots, kind: Kind, ball: Ball) {
  var shots = List<Machine>()
  report = machine.cycle(ball, kind == last_ball, now => shots.push(now))
  play = lane.sample_play(rest, kind, ball, report, kept)
  film = Film.new(play)
  var jams = List<(Tick, Jam)>(), stops = List<(Tick, Jam)>()
  for tick, now in shots {
    expect_shot(film, Tick(tick), now)
    if now.is_jammed() {
      jams.append(Jam.all.filter(jam => now.has(jam)).map(jam => (Tick(tick), jam)))
    }
  }

  film.each_stop((tick, jam) => stops.push((tick, jam)))
  expect stops == jams and stops.chunks_by(((tick, _)) => tick).size == stops.size
}

test "every reel shows what the machine does at every tick, with and without each fault" {
  set_time_limit(120s)
  for rest, start in cycles.rests {
    standing = start.deck.standing.pins
    for kind in cycles.kinds_after(start) {
      for early_cam in [false, true] {
        most = cycles.sample_ball(start, kind, early_cam)
        expect_film(Rest(rest), kind, Ball { ..most, upside_down: most.knocked })

        knocked = if kind == last_ball { standing & 0b11_0101_0101 } else { most.knocked }
        left = standing & ~knocked
        ball = Ball { ..most, knocked }
        expect_film(Rest(rest), kind, ball)
        if ball.gutter { continue }  // It can't have faults.
        expect_film(Rest(rest), kind, Ball {
          ..ball,
          nudged: left & 0x0ff,
          off_spot: left & 0x200,
          slip: left & 0x2aa,
        })
      }
    }
  }
}

fn expect_foul_and_next(rest: Rest, knocked: Spots) {
  var machine = copy cycles.rests[rest]
  kind = kinds.of_foul(knocked.count_ones())
  expect_film_of(edit machine, rest, 0, kind, Ball { knocked, foul: true })
  next = cycles.outcome(rest, kind, false, 0).rest
  expect_film_of(edit machine, next, spots.all & ~knocked, last_ball, Ball { knocked })
}

test "whichever pins a foul takes, its film and the next ball's have the machine's empty slots" {
  set_time_limit(120s)
  for knocked in 1..spots.all { expect_foul_and_next(0, knocked) }
  for rest, start in cycles.rests {
    if start.deck.standing.pins != spots.all { continue }
    for left in 1..10 { expect_foul_and_next(Rest(rest), spots.all >> left) }
  }
}
