// One ball's cycle, for the reports to read: its reel, with the ball's own pins and faults put in.
part proofs/film

import ./ball { Ball }
import ./conveyors { stock, ticks_per_pocket, wheel_pockets }
import ./cycles { Rest }
import ./deck { Rack }
import ./kinds { Kind, kind_count, last_ball }
import ./lane { Play }
import ./machine { Jam }
import ./reels { Look, Pose, Reel, Script, Stage, Tick }
import ./shafts { Shafts }
import ./spots { Spots }

pub type Film {
  pub readonly play: read Play,
  pub readonly reel: Reel,
  pub readonly script: read Script,
}
  claim @reel == reels.find(@play.rest, @play.kind, @play.ball.early_cam)
    and reels.scripts.get(@reel.script) == @script

// The pins at the front of the machine.
pub data Racks {
  standing: Spots = 0,
  off_spot: Spots = 0,
  deadwood: Spots = 0,
  held: Spots = 0,
  // Any of these that are standing or held are a little off their spots.
  nudged: Spots = 0,
}

pub inline fn Film.new(play: Play) -> Film {
  reel = reels.find(play.rest, play.kind, play.ball.early_cam)
  Film { play, reel, script: reels.scripts[reel.script] }
}

pub inline fn Film.look(self, tick: Tick) -> Look {
  leg = @script.poses[tick].leg
  reels.tape[Int(@reel.legs[leg]) + tick - @script.leg_starts[leg]]
}

// By the slots that the last load left full, and then by a count of pins.
const bins = List.filled_by(spots.all + 1, kept => bins_after(Spots(kept)))

fn bins_after(kept: Spots) -> [Spots; 11] {
  var row: [Spots; 11] = [0; 11]
  for count in 0..=10 { row[count] = conveyors.refilled(kept, count) }
  row
}

// The bin's slots that have a pin. The last leg begins with the cycle's own load.
pub inline fn Film.bin(self, tick: Tick) -> Spots {
  is_loaded = @script.poses[tick].leg == 2
  kept = if is_loaded { @play.kind.kept_by_load(@play.left) } else { @play.kept }
  bins[kept][@look(tick).bin]
}

pub inline fn Film.racks(self, stage: Stage) -> Racks {
  claim result.pin_count() == pins_in_front(@play.rest, @play.kind, stage)

  proof spots.removing_lowers_count(@play.left, @play.ball.slip)
  (ball, left, nudged) = (@play.ball, @play.left, @play.nudged)

  // This step keeps the search short.
  prove (ball.knocked | ball.slip).count_ones()
    == ball.knocked.count_ones() + ball.slip.count_ones()
  lifted = if @play.kind == last_ball { 0 } else { left }
  next = if @play.kind.routine() == :respot { left } else { spots.all }
  next_nudged = nudged & lifted
  match stage {
    :hit => Racks { standing: left, off_spot: ball.off_spot, deadwood: ball.knocked, nudged }
    :straightened => Racks { standing: left, deadwood: ball.knocked, nudged }
    :lifted => Racks { held: left, deadwood: ball.knocked, nudged }
    :dropped => Racks { held: left & ~ball.slip, deadwood: ball.knocked | ball.slip, nudged }
    :swept => Racks { held: lifted, nudged }
    :loaded => Racks { held: next, nudged: next_nudged }
    :set => Racks { standing: next, nudged: next_nudged }
  }
}

// The wheel's pockets that have an upside-down pin. Such pins go up one after another.
pub inline fn Film.inverted_in_wheel(self, tick: Tick) -> u8 {
  var pockets: u8 = 0
  for pin in 0..@play.ball.upside_down.count_ones() {
    ticks_left = @wedges_at(pin) - tick
    turns_left = ticks_left.ceil_div(ticks_per_pocket)
    if ticks_left >= 0 and turns_left < wheel_pockets {
      pockets |= u8(1) << (wheel_pockets - 1 - turns_left)
    }
  }

  pockets
}

inline fn Film.wedges_at(self, pin: Size) -> Int { @reel.wedges_at + pin * ticks_per_pocket }

// Calls `stop` for each jam, in order.
pub inline fn Film.each_stop(self, stop: fn(Tick, Jam)) {
  claim tell.calls.size == @play.calls_for_help except [stop]
  claim before tell(_, tick, jam) { tick < @play.ticks and has_fault(@play.ball, jam) } except [
    stop,
  ]

  proof film_is_right(@play, 0)
  if @play.calls_for_help == 0 { return }

  ball = @play.ball
  proof kind_fits_the_pins(@play)
  prove if @play.left == 0 { ball.off_spot == 0 and ball.slip == 0 }
  spec routine = @play.kind.routine()
  prove (@script.stop_for(:off_spot) is not none) == routine.lifts_pins
  prove (@script.stop_for(:dropped_pin) is not none) == routine.lifts_pins
  prove (@script.stop_for(:interlock) is not none) == (ball.early_cam and routine.reaches)
  if ball.off_spot != 0 and @script.stop_for(:off_spot) is some(tick) {
    tell(stop, tick, :off_spot)
  }

  if ball.slip != 0 and @script.stop_for(:dropped_pin) is some(tick) {
    tell(stop, tick, :dropped_pin)
  }

  if ball.early_cam and @script.stop_for(:interlock) is some(tick) { tell(stop, tick, :interlock) }

  for pin in 0..ball.upside_down.count_ones() {
    invariant tell.calls.size == @play.calls_for_help - ball.upside_down.count_ones() + pin

    tell(stop, Tick(@wedges_at(pin)), :upside_down)
  }
}

// A claim can count the calls of this, though not those of a closure.
inline fn tell(stop: fn(Tick, Jam), tick: Tick, jam: Jam) { stop(tick, jam) }

pub data Shot { pose: Pose, look: Look, racks: Racks }

// No tick of a ball's film gains or loses a pin, or has the sweep touching the table. The last has
// the rack that the machine sets. Nothing calls this: it's here for its claims.
pub fn shot(play: Play, tick: Tick) -> Shot {
  require tick < play.ticks

  spec rack =
    machine.rack_after(play.account().left, play.account().is_last_at_rack, play.ball.foul)
  claim result.racks.pin_count() + pins_in(result.look) == stock
  claim not is_collision(result.pose)
  claim if tick == play.ticks - 1 { result.racks.has_only(rack) }

  proof film_is_right(play, tick)
  film = Film.new(play)
  pose = film.script.poses[tick]

  // These steps keep the search short.
  prove if tick == play.ticks - 1 { pose.stage == :set }
  proof kind_fits_the_pins(play)
  prove rack.pins == if play.kind.routine() == :respot { play.left } else { spots.all }
  prove rack.nudged == if play.kind == last_ball { 0 } else { play.nudged & play.left }

  Shot { pose, look: film.look(tick), racks: film.racks(pose.stage) }
}
