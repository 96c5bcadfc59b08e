// Nothing is proved about how the reels are recorded. As the claims are proved, each tick of each
// reel is checked.
part of film

spec fn Racks.pin_count(self) -> Int {
  @standing.count_ones() + @deadwood.count_ones() + @held.count_ones()
}

spec fn Racks.has_only(self, rack: Rack) -> Bool {
  @standing == rack.pins
    and @nudged & @standing == rack.nudged
    and @held | @deadwood | @off_spot == 0
}

spec fn has_fault(ball: Ball, jam: Jam) -> Bool {
  match jam {
    :off_spot => ball.off_spot != 0
    :dropped_pin => ball.slip != 0
    :interlock => ball.early_cam
    :upside_down => ball.upside_down != 0
  }
}

fn pins_in(look: Look) -> Int {
  Int(look.pit) + look.wheel.count_ones() + look.belt.count_ones() + look.bin
}

fn is_collision(pose: Pose) -> Bool {
  pose.sweep >= shafts.notches
    or pose.table >= shafts.notches
    or Shafts { sweep: pose.sweep, table: pose.table }.collide()
}

fn pins_in_front(rest: Rest, kind: Kind, stage: Stage) -> Int {
  match stage {
    :hit | :straightened | :lifted | :dropped => standing_in(rest)
    :swept => if kind == last_ball { 0 } else { 10 - kind.swept(10) }
    :loaded | :set => kind.standing_after()
  }
}

fn standing_in(rest: Rest) -> Size {
  (cycles.rests.get(rest) else return 0).deck.standing.pins.count_ones()
}

// How long the cycle is if every pin that goes to the pit is upside down.
fn longest(rest: Rest, kind: Kind, is_cam_early: Bool) -> Int {
  cycles.outcome(rest, kind, is_cam_early, kind.swept(standing_in(rest))).ticks
}

fn is_shot_right(rest: Rest, kind: Kind, is_cam_early: Bool, tick: Tick) -> Bool {
  require rest < cycles.rests.size
  claim never panics

  if tick >= longest(rest, kind, is_cam_early) { return true }
  reel = reels.find(rest, kind, is_cam_early)
  script = reels.scripts.get(reel.script) else return false
  pose = script.poses[tick]
  if pose.leg >= 3 { return false }
  look =
    reels.tape.get(Int(reel.legs[pose.leg]) + tick - script.leg_starts[pose.leg]) else return false
  pins_in_front(rest, kind, pose.stage) + pins_in(look) == stock
    and not is_collision(pose)
    and (pose.stage == :set or Int(tick) + 1 < cycles.outcome(rest, kind, is_cam_early, 0).ticks)
}

// The reel has a stop for each fault that can jam it, and they all come before the cycle's end.
fn are_stops_right(rest: Rest, kind: Kind, is_cam_early: Bool, upside_down: Size) -> Bool {
  require rest < cycles.rests.size, upside_down <= 10
  claim never panics

  if upside_down > kind.swept(standing_in(rest)) { return true }
  reel = reels.find(rest, kind, is_cam_early)
  script = reels.scripts.get(reel.script) else return false
  routine = kind.routine()
  ticks = Int(cycles.outcome(rest, kind, is_cam_early, upside_down).ticks)
  cycles.outcome(rest, kind, is_cam_early, 0).ticks <= ticks <= longest(rest, kind, is_cam_early)
    and is_stop_right(script.stop_for(:off_spot), routine.lifts_pins, ticks)
    and is_stop_right(script.stop_for(:dropped_pin), routine.lifts_pins, ticks)
    and is_stop_right(script.stop_for(:interlock), is_cam_early and routine.reaches, ticks)
    and (upside_down == 0 or Int(reel.wedges_at) + (upside_down - 1) * ticks_per_pocket < ticks)
}

fn is_stop_right(stop: Tick?, can_jam: Bool, ticks: Int) -> Bool {
  if stop is some(tick) { can_jam and tick < ticks } else { not can_jam }
}

spec fn is_reel_right(rest: Rest, kind: Kind, is_cam_early: Bool) -> Bool {
  opaque

  not cycles.can_come(rest, kind, 0)
    or ((every tick in 0..reels.most_ticks { is_shot_right(rest, kind, is_cam_early, Tick(tick)) })
      and every count in 0..11 { are_stops_right(rest, kind, is_cam_early, count) })
}

fn check_reel(rest: Rest, kind: Kind, is_cam_early: Bool) -> Bool {
  claim if result { is_reel_right(rest, kind, is_cam_early) }

  if rest >= cycles.rests.size or (kind != last_ball and standing_in(rest) != 10) { return true }
  for tick in 0..reels.most_ticks {
    invariant every done in 0..tick { is_shot_right(rest, kind, is_cam_early, Tick(done)) }

    if not is_shot_right(rest, kind, is_cam_early, Tick(tick)) { return false }
  }

  for count in 0..11 {
    if not are_stops_right(rest, kind, is_cam_early, count) { return false }
  }

  true
}

spec fn is_rest_right(rest: Rest) -> Bool {
  opaque

  every index in 0..kind_count {
    is_reel_right(rest, kinds.at(index), false) and is_reel_right(rest, kinds.at(index), true)
  }
}

fn check_rest(rest: Rest) -> Bool {
  claim if result { is_rest_right(rest) }

  for index in 0..kind_count {
    invariant every done in 0..index {
      is_reel_right(rest, kinds.at(done), false) and is_reel_right(rest, kinds.at(done), true)
    }

    if not check_reel(rest, kinds.at(index), false) or not check_reel(rest, kinds.at(index), true) {
      return false
    }
  }

  true
}

type Check { has_passed: Bool }
  claim if @has_passed {
    every rest: Rest { is_rest_right(rest) }
  }

const check = Check.run()

fn Check.run() -> Check {
  for rest in 0..256 {
    invariant every done in 0..rest { is_rest_right(Rest(done)) }

    if not check_rest(Rest(rest)) { return Check { has_passed: false } }
  }

  Check { has_passed: true }
}

proof fn film_is_right(play: Play, tick: Tick) {
  claim is_shot_right(play.rest, play.kind, play.ball.early_cam, tick)
  claim are_stops_right(
    play.rest,
    play.kind,
    play.ball.early_cam,
    play.ball.upside_down.count_ones(),
  )

  prove check.has_passed
  prove is_rest_right(play.rest)
  prove is_reel_right(play.rest, play.kind, play.ball.early_cam)
}

// What a Play's Kind says of the pins that its ball left.
proof fn kind_fits_the_pins(play: Play) {
  spec routine = play.kind.routine()
  claim routine.lifts_pins == (routine.reaches and play.left != 0)
  claim routine != :top_up or play.ball.foul
  claim if routine == :gutter { play.left == spots.all and not play.ball.has_fault() }
  claim if routine == :respot and play.ball.foul { play.left == spots.all }

  spots.removing_lowers_count(play.left, play.left)
  prove (play.left == spots.all) == (play.left.count_ones() == 10) by bits
}
