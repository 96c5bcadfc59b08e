// Every cycle that the machine can go through, found by running it when the program is built.
//
// There are few of them. The conveyors only count pins, so a cycle's timing depends on how they
// stood, how many pins fell, whether the ball was a foul, the last at its rack or only sent back,
// and two of the faults.
part proofs/cycles

import ./ball { Ball }
import ./conveyors { Fingerprint, ticks_per_pocket }
import ./deck { Rack }
import ./kinds { Kind, kind_count, last_ball }
import ./machine { Gist, Machine, Timing, gutter_gist, timing }
import ./spots { Spots }

// One of the ways that the conveyors can stand between balls, by its place in `rests`. It says how
// many pins the bin has. After a foul, they may be in other slots than that machine's.
pub type Rest = u8

// What a cycle comes to.
pub data Outcome { rest: Rest = 0, ticks: u8 = 0 }

// By Kind and then Rest, which leaves just one load between a ball's Rest and the next ball's.
type Outcomes = [[Outcome; 256]; kind_count]

type Survey {
  rests: List<Machine> = [],
  numbers: Map<Fingerprint, Rest> = Map(),
  // By `faults_index`.
  outcomes: List<Outcomes> = List.filled(22, [[Outcome {}; 256]; kind_count]),
}

const survey = Survey.of_machine()

// The machine in each Rest. The first is a new one.
pub const rests = copy survey.rests

const outcomes = copy survey.outcomes

pub inline fn outcome(rest: Rest, kind: Kind, is_cam_early: Bool, upside_down: Size) -> Outcome {
  require upside_down <= 10
  claim never panics

  outcomes[faults_index(is_cam_early, upside_down)][kind.index][rest]
}

fn faults_index(is_cam_early: Bool, upside_down: Size) -> Int {
  2 * upside_down + Int(is_cam_early)
}

pub spec fn standing_in(rest: Rest) -> Int {
  require rest < rests.size

  rests[rest].deck.standing.pins.count_ones()
}

// Says whether such a ball can be bowled. Only a full rack can have a first ball.
pub spec fn can_come(rest: Rest, kind: Kind, upside_down: Int) -> Bool {
  rest < rests.size
    and (kind == last_ball or standing_in(rest) == 10)
    and 0 <= upside_down <= kind.swept(standing_in(rest))
}

pub spec fn sample_gist(rest: Rest, kind: Kind, is_cam_early: Bool, upside_down: Size) -> Gist {
  require rest < rests.size

  if kind == kinds.gutter { return gutter_gist() }
  Gist {
    is_last_ball: kind == last_ball,
    is_respot: kind.routine() == :respot,
    swept: kind.swept(standing_in(rest)),
    kept: sample_kept(kind),
    upside_down,
    is_cam_early,
  }
}

// Says whether the table has what the machine does with every such ball.
pub spec fn is_right(rest: Rest, kind: Kind, is_cam_early: Bool, upside_down: Size) -> Bool {
  require can_come(rest, kind, upside_down)

  end = outcome(rest, kind, is_cam_early, upside_down)
  gist = sample_gist(rest, kind, is_cam_early, upside_down)
  end.rest < rests.size
    and rests[end.rest].is_at_rest()
    and standing_in(end.rest) == kind.standing_after()
    and Timing { ticks: end.ticks, conveyors: rests[end.rest].conveyors }
      == timing(rests[rest].conveyors, gist)
}

// The table has the machine's timing for every ball that can come.
pub proof fn table_is_right(rest: Rest, kind: Kind, is_cam_early: Bool, upside_down: Size) {
  require can_come(rest, kind, upside_down)
  claim is_right(rest, kind, is_cam_early, upside_down)

  prove check.has_passed
  prove is_kind_right(rest, kind)
  prove upside_down <= standing_in(rest) <= 10
  prove is_count_right(rest, kind, upside_down)
}

// The kinds of ball that can come next.
pub fn kinds_after(machine: Machine) -> List<Kind> {
  is_full_rack = machine.deck.standing.pins == spots.all
  if is_full_rack { List.filled_by(kind_count, kinds.at) } else { [last_ball] }
}

// A ball of this kind, which stands for all the others. A gutter ball can't have an early cam.
pub fn sample_ball(machine: Machine, kind: Kind, is_cam_early: Bool) -> Ball {
  match kind.routine() {
    :respot | :strike => Ball { knocked: (u16(1) << kind.swept(10)) - 1, early_cam: is_cam_early }
    :last_ball => Ball { knocked: machine.deck.standing.pins, early_cam: is_cam_early }
    :top_up => Ball { knocked: spots.all & ~sample_kept(kind), early_cam: is_cam_early, foul: true }
    :gutter => Ball { gutter: true }
  }
}

// A sample foul leaves the pins whose slots are filled first. So bins that have as many pins have
// them in the same slots, which keeps the Rests few.
pub fn sample_kept(kind: Kind) -> Spots {
  if kind.routine() == :top_up { conveyors.refilled(0, 10 - kind.swept(10)) } else { 0 }
}

fn Survey.of_machine() -> Survey {
  var found = Survey {}, done = 0
  _ = found.number(Machine.new())
  while done < found.rests.size {
    for kind in kinds_after(found.rests[done]) {
      for is_cam_early in [false, true] { found.try_ball(Rest(done), kind, is_cam_early) }
    }

    done += 1
  }

  found
}

fn Survey.number(edit self, machine: Machine) -> Rest {
  rest = @numbers.get_or_insert(machine.conveyors.fingerprint(), Rest(@rests.size))
  if rest == @rests.size { @rests.push(machine) }
  rest
}

// An upside-down pin moves as any other does. It only makes the bowler wait until it has wedged, so
// one run of the machine gives the outcome for any number of them.
fn Survey.try_ball(edit self, rest: Rest, kind: Kind, is_cam_early: Bool) {
  require @rests[rest].is_at_rest()

  var machine = copy @rests[rest], ticks = 0, wedges_at = 0
  ball = sample_ball(machine, kind, is_cam_early)
  _ = machine.cycle(ball, kind == last_ball, now => {
    ticks += 1
    if now.step == :back and wedges_at == 0 { wedges_at = ticks + now.conveyors.ticks_to_top() }
  })

  for upside_down in 0..=ball.knocked.count_ones() {
    end = Outcome { rest: @number(machine), ticks: u8(ticks) }
    @outcomes[faults_index(is_cam_early, upside_down)][kind.index][rest] = end
    while ticks < wedges_at + upside_down * ticks_per_pocket {
      machine.wait()
      ticks += 1
    }
  }
}
