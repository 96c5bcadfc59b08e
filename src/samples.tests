// One walk over the table of cycles, for the tests that compare it with the machine. Each of them
// chooses which pins fall.
import ./ball { Ball }
import ./cycles { Rest }
import ./kinds { Kind, last_ball }
import ./lane { Play }
import ./machine { Machine }
import ./spots { Spots }

// The pins that have each fault, of those that a ball leaves. No pin can be both nudged and off its
// spot, but either may also slip. Pin 9 has no fault.
const nudged_pins = spots.of([1, 2, 3, 4, 5, 6, 7, 8])
const off_spot_pins = spots.of([10])
const slipping_pins = spots.of([2, 4, 6, 8, 10])

// One cycle of the table, before its pins are chosen.
pub data Case { rest: Rest, kind: Kind, is_cam_early: Bool, is_foul: Bool }

// Calls `check` for every Rest, every Kind that can come there, and both cams.
pub fn each_case(check: fn(Case)) {
  for rest, start in cycles.rests {
    for kind in cycles.kinds_after(start) {
      for is_cam_early in [false, true] {
        for is_foul in fouls_to_try(kind) {
          check(Case { rest: Rest(rest), kind, is_cam_early, is_foul })
        }
      }
    }
  }
}

fn fouls_to_try(kind: Kind) -> List<Bool> {
  match kind.routine() {
    :respot | :strike | :last_ball => [false]
    :top_up => [true]
    :gutter => [false, true]
  }
}

pub fn Case.machine(self) -> Machine { cycles.rests[@rest] }

pub fn Case.standing(self) -> Spots { cycles.rests[@rest].deck.standing.pins }

// How many pins go to the pit.
pub fn Case.swept(self) -> Size { @kind.swept(@standing().count_ones()) }

// The case's ball. If it `disturbs` the pins that it leaves, they have faults too.
pub fn Case.ball(self, knocked: Spots, upside_down: Spots = 0, disturbs: Bool = false) -> Ball {
  // It can't have faults, not even the case's early cam.
  if @kind == kinds.gutter { return Ball { gutter: true, foul: @is_foul } }

  disturbed = if disturbs { @standing() & ~knocked } else { 0 }
  Ball {
    knocked,
    nudged: disturbed & nudged_pins,
    off_spot: disturbed & off_spot_pins,
    slip: disturbed & slipping_pins,
    upside_down,
    early_cam: @is_cam_early,
    foul: @is_foul,
  }
}

pub fn first_pins(pins: Spots, count: Size) -> Spots {
  spots.of(spots.numbers(pins).first_items(count))
}

pub fn last_pins(pins: Spots, count: Size) -> Spots {
  spots.of(spots.numbers(pins).last_items(count))
}

// Runs the ball's cycle a tick at a time. Returns its Play, and the machine after each tick.
pub fn record(
  edit machine: Machine,
  rest: Rest,
  kind: Kind,
  ball: Ball,
  kept: Spots = 0,
) -> (Play, List<Machine>) {
  var shots = List<Machine>()
  report = machine.cycle(ball, kind == last_ball, now => shots.push(now))
  (lane.sample_play(rest, kind, ball, report, kept), shots)
}

// Records every case, with each number of upside-down pins. The first pins fall, so a foul takes
// other pins than the one that its cycle was recorded with.
pub fn each_cycle(check: fn(Play, [Machine])) {
  each_case(case => {
    knocked = first_pins(case.standing(), case.swept())
    for count in 0..=case.swept() {
      var machine = case.machine()
      ball = case.ball(knocked, last_pins(knocked, count), disturbs: true)
      (play, shots) = record(edit machine, case.rest, case.kind, ball)
      check(play, shots)
    }
  })
}
