// What the machine looks like at each tick of each cycle, recorded when the program is built.
//
// A recording has two parts, which many cycles share. A Script says what the front of the machine
// does, whichever pins are there. The conveyors run by themselves, except when the sweep fills the
// pit and when the table is loaded, so their part is up to three legs of one long tape.
import ./ball { Ball }
import ./conveyors { Conveyors, Fingerprint }
import ./cycles { Rest }
import ./kinds { Kind, Routine, kind_count, last_ball }
import ./machine { Jam, Machine }
import ./sequence { Step }

// No cycle is longer than this, and no leg longer than that.
pub const most_ticks = 112
const leg_ticks = 68

pub type Tick = u8 where it < most_ticks

// How far a cycle has got with the pins on the deck.
pub type Stage =
  | hit           // They're as the ball left them.
  | straightened  // Any that were out of reach are back on their spots.
  | lifted        // The table has the standing pins.
  | dropped       // It has just let go of any that slip.
  | swept
  | loaded  // The table has the next rack.
  | set

pub data Pose {
  step: Step = :ready,
  stage: Stage = :set,
  sweep: u8 = 0,
  table: u8 = 0,
  is_cam_early: Bool = false,
  leg: u8 = 0,
}

pub data Script {
  // The last goes on for as long as the bowler may have to wait.
  poses: [Pose; most_ticks],
  // When each step begins. The first `step_count` are used.
  step_starts: [Tick; 12],
  step_count: u8,
  // When each leg begins. One that the cycle lacks begins at `most_ticks`.
  leg_starts: [u8; 3],
  // By Jam, for `stop_for`.
  stops: [Tick?; 4],
  routine: Routine,
}

// When the machine stops if the ball has the fault behind this jam, or none if that does no harm.
// For an upside-down pin, ask the Reel.
pub inline fn Script.stop_for(self, jam: Jam) -> Tick? { @stops[Int(jam)] }

// The conveyors, as they're shown. `bin` is a count.
pub data Look { pit: u8, wheel: u8, belt: u8, bin: u8 }

pub data Reel {
  script: u8 = 0,
  // When the first upside-down pin wedges, if there is one.
  wedges_at: Tick = 0,
  // Where each leg begins on the tape.
  legs: [u16; 3] = [0; 3],
}

type Studio {
  scripts: List<Script> = [],
  // A cycle's poses follow from its Routine, the cam, and how long it waits for the bin.
  script_numbers: Map<(Routine, Bool, Size), u8> = Map(),
  tape: List<Look> = [],
  leg_places: Map<Fingerprint, u16> = Map(),
  // By Rest and Kind, for a cam that's in its place and then for one that's early.
  reels: List<[Reel; kind_count]> = [],
}

// Recording in two goes keeps each within what the compiler likes to work out at once.
const first_half = Studio {}.record_all(is_cam_early: false)
const studio = first_half.record_all(is_cam_early: true)

pub const scripts = copy studio.scripts
pub const tape = copy studio.tape
const reels = copy studio.reels
const rest_count = cycles.rests.size

pub inline fn find(rest: Rest, kind: Kind, is_cam_early: Bool) -> Reel {
  require rest < rest_count
  claim never panics

  reels[Int(is_cam_early) * rest_count + rest][kind.index]
}

fn Studio.record_all(take self, is_cam_early: Bool) -> Studio {
  for start in cycles.rests {
    var row = [Reel {}; kind_count]
    for kind in cycles.kinds_after(start) { row[kind.index] = @record(start, kind, is_cam_early) }
    @reels.push(row)
  }

  self
}

fn Studio.record(edit self, start: Machine, kind: Kind, is_cam_early: Bool) -> Reel {
  require start.is_at_rest()

  var machine = copy start, reel = Reel {}, ticks = 0, step: Step = :ready
  ball = cycles.sample_ball(start, kind, is_cam_early)
  _ = machine.cycle(ball, kind == last_ball, now => {
    if leg_begun(step, now.step) is some(leg) {
      reel.legs[leg] = @place_of(now.conveyors)
      if leg == 1 { reel.wedges_at = Tick(ticks + now.conveyors.ticks_to_top()) }
    }

    step = now.step
    ticks += 1
  })

  reel.script =
    @script_numbers.get_or_insert((kind.routine(), is_cam_early, ticks), u8(@scripts.size))
  if reel.script == @scripts.size { @scripts.push(write_script(start, kind, is_cam_early)) }
  reel
}

fn leg_begun(before: Step, step: Step) -> u8? {
  if step == before { return none }
  match before.action {
    :return_ball => 0
    :clear_deck => 1
    :load_table => 2
    else => none
  }
}

fn Studio.place_of(edit self, start: Conveyors) -> u16 {
  place = @leg_places.get_or_insert(start.fingerprint(), u16(@tape.size))
  if place < @tape.size { return place }

  var now = copy start
  for _ in 0..leg_ticks {
    bin = u8(now.bin.count_ones())
    @tape.push(Look { pit: u8(now.pit), wheel: now.wheel, belt: now.belt, bin })
    now.tick()
  }

  place
}

// Any pins that are left are out of reach and slip, so that the script has those stops. A gutter
// ball can't have faults.
fn write_script(start: Machine, kind: Kind, is_cam_early: Bool) -> Script {
  require start.is_at_rest()

  sample = cycles.sample_ball(start, kind, is_cam_early)
  left = if sample.gutter { 0 } else { start.deck.standing.pins & ~sample.knocked }
  var machine = copy start, tick = 0, pose = Pose {}
  var script = Script {
    poses: [pose; most_ticks],
    step_starts: [0; 12],
    step_count: 0,
    leg_starts: [most_ticks; 3],
    stops: [none; 4],
    routine: kind.routine(),
  }

  _ = machine.cycle(Ball { ..sample, off_spot: left, slip: left }, kind == last_ball, now => {
    if now.step != pose.step {
      script.step_starts[script.step_count] = Tick(tick)
      script.step_count += 1
    }

    leg = leg_begun(pose.step, now.step)
    if leg is some(begun) { script.leg_starts[begun] = u8(tick) }
    for jam in Jam.all {
      if now.has(jam) { script.stops[Int(jam)] = Tick(tick) }
    }

    pose = Pose {
      step: now.step,
      stage: stage_of(now, kind == last_ball),
      sweep: u8(now.shafts.sweep),
      table: u8(now.shafts.table),
      is_cam_early: now.shafts.is_cam_early,
      leg: leg else pose.leg,
    }

    script.poses[tick..].fill(pose)
    tick += 1
  })

  script
}

fn stage_of(now: Machine, is_last_ball: Bool) -> Stage {
  match now.step {
    :guard | :settle => :hit
    :reach => if now.deck.off_spot != 0 { :hit } else { :straightened }
    :lift => if now.has(:dropped_pin) { :dropped } else { :lifted }
    :rake => if is_last_ball { :hit } else { :lifted }
    :back | :load => :swept
    :set => :loaded
    :rise | :park | :gutter | :ready => :set
  }
}
