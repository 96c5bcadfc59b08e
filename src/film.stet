// One ball's cycle, for the reports to read: its reel, with the ball's own pins and faults put in.
import ./conveyors { ticks_per_pocket, wheel_pockets }
import ./cycles { last_ball }
import ./lane { Play }
import ./machine { Jam }
import ./reels { Look, Pose, Reel, Script, Stage, Tick }
import ./spots { Spots }

pub data Film { play: read Play, reel: Reel, script: read Script }

// The pins at the front of the machine.
pub data Racks {
  standing: Spots = 0,
  off_spot: Spots = 0,
  deadwood: Spots = 0,
  held: Spots = 0,
  // Any of these that are standing or held are a little off their spots.
  nudged: Spots = 0,
}

pub inline fn Film.new(play: Play) -> Film {
  reel = reels.find(play.rest, play.kind, play.ball.early_cam)
  Film { play, reel, script: reels.scripts[reel.script] }
}

pub inline fn Film.look(self, tick: Tick) -> Look {
  leg = @script.poses[tick].leg
  reels.tape[Int(@reel.legs[leg]) + tick - @script.leg_starts[leg]]
}

pub inline fn Film.racks(self, stage: Stage) -> Racks {
  (ball, left, nudged) = (@play.ball, @play.left, @play.nudged)
  is_respot = @play.kind < 10
  next = if is_respot { left } else { spots.all }
  next_nudged = if is_respot { nudged } else { 0 }
  match stage {
    :hit => Racks { standing: left, off_spot: ball.off_spot, deadwood: ball.knocked, nudged }
    :straightened => Racks { standing: left, deadwood: ball.knocked, nudged }
    :lifted => Racks { held: left, deadwood: ball.knocked, nudged }
    :dropped => Racks { held: left & ~ball.slip, deadwood: ball.knocked | ball.slip, nudged }
    :swept => Racks { held: if is_respot { left } else { 0 }, nudged }
    :loaded => Racks { held: next, nudged: next_nudged }
    :set => Racks { standing: next, nudged: next_nudged }
  }
}

// The wheel's pockets that have an upside-down pin. Such pins go up one after another.
pub inline fn Film.inverted_in_wheel(self, tick: Tick) -> u8 {
  var pockets: u8 = 0
  for pin in 0..@play.ball.upside_down.count_ones() {
    ticks_left = @wedges_at(pin) - tick
    turns_left = ticks_left.ceil_div(ticks_per_pocket)
    if ticks_left >= 0 and turns_left < wheel_pockets {
      pockets |= u8(1) << (wheel_pockets - 1 - turns_left)
    }
  }

  pockets
}

inline fn Film.wedges_at(self, pin: Size) -> Int { @reel.wedges_at + pin * ticks_per_pocket }

// Calls `stop` for each jam, in order.
pub inline fn Film.each_stop(self, stop: fn(Tick, Jam)) {
  if @play.calls_for_help == 0 { return }

  ball = @play.ball
  faults = [ball.off_spot != 0, ball.slip != 0, ball.early_cam, false]
  for jam in Jam.all {
    if faults[Int(jam)] and @script.stops[Int(jam)] is some(tick) { stop(tick, jam) }
  }

  for pin in 0..ball.upside_down.count_ones() { stop(Tick(@wedges_at(pin)), :upside_down) }
}
