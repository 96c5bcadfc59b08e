// A ball for each entry in the table of cycles, as the machine plays it a tick at a time.
import ./ball { Ball }
import ./cycles { Rest }
import ./kinds { Kind, last_ball }
import ./lane { Play }
import ./machine { Machine }
import ./spots

// Calls `check` with the machine after each tick. Any pins that are left standing have faults too.
pub fn each_cycle(check: fn(Play, [Machine])) {
  for rest, start in cycles.rests {
    for kind in cycles.kinds_after(start) {
      if kind == kinds.gutter {
        // It can't have faults.
        for foul in [false, true] {
          try_ball(Rest(rest), kind, Ball { gutter: true, foul }, check)
        }

        continue
      }

      // A foul takes other pins than the one that its cycle was recorded with.
      foul = kind.routine() == :top_up
      knocked = spots.of(spots.numbers(start.deck.standing.pins).first_items(kind.swept(10)))
      left = start.deck.standing.pins & ~knocked
      for count in 0..=knocked.count_ones() {
        for early_cam in [false, true] {
          ball = Ball {
            knocked,
            nudged: left & 0x0ff,
            off_spot: left & 0x200,
            slip: left & 0x2aa,
            upside_down: spots.of(spots.numbers(knocked).last_items(count)),
            early_cam,
            foul,
          }

          try_ball(Rest(rest), kind, ball, check)
        }
      }
    }
  }
}

fn try_ball(rest: Rest, kind: Kind, ball: Ball, check: fn(Play, [Machine])) {
  var machine = copy cycles.rests[rest], shots = List<Machine>()
  report = machine.cycle(ball, kind == last_ball, now => shots.push(now))
  check(lane.sample_play(rest, kind, ball, report), shots)
}
