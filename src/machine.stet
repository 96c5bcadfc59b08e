// The whole pinsetter. Its shafts, conveyors and controller all advance together, a tick at a time.
must only panic explicitly

part proofs/machine, proofs/timing

import ./ball { Ball }
import ./conveyors { Conveyors }
import ./deck { Deck, Rack }
import ./pins { Layout, Place }
import ./sequence { Action, Signal, Step }
import ./shafts { Shafts }
import ./spots { Spots }

pub const ticks_per_second = 5
const settle_ticks = 2 * ticks_per_second
const gutter_ticks = 2 * ticks_per_second

// What the claims hold a gutter ball's cycle to: the tick that feels the ball, and then 2.0 s. It
// isn't worked out from `gutter_ticks`, so that a slip there can't change the claims too.
const promised_gutter_ticks = 11

// The table's notch when it meets the head of a pin that's missed its gripper, and when it first
// takes the weight of the pins that it has gripped.
const head_notch = 9
const weight_notch = 13

// The reasons why the machine stops and calls for help.
pub type Jam = off_spot | dropped_pin | interlock | upside_down

// What a cycle came to.
pub data Report { ticks: Int = 0, calls_for_help: Int = 0 }

pub type Machine {
  pub readonly step: Step = :ready,
  pub readonly shafts: Shafts = Shafts {},
  pub readonly deck: Deck,
  pub readonly conveyors: Conveyors,
  // The controller's memory of the pins that the ball left standing.
  pub readonly left: Rack = Rack {},
  // The ball that started this cycle, with the faults that came with it.
  pub readonly ball: Ball = Ball {},
  // The ticks that are left before a gutter ball is back, or the pins count as settled.
  timer: Size = 0,
  is_ball_in_pit: Bool = false,
  is_last_ball: Bool = false,
}
  // No pin is ever lost or gained. The claims that use src/pins.stet follow each one.
  claim @deck.pin_count() + @conveyors.pin_count() == conveyors.stock
  // The sweep and the table never enter the same space.
  claim not @shafts.collide()
  // The pins that a first ball leaves are never swept away, even if it's a foul.
  claim @is_last_ball or @left.pins & ~@pins_in_hand() == 0
  // While a gutter ball is sent back, the sweep and the table stay at home, and the pins stand.
  claim if is_only_returned(@ball, @left) {
    @step is :gutter | :ready and @shafts == Shafts {} and @deck.standing == @left
  }

// The pins that are standing or held, and any that are lying down before the sweep has started.
spec fn Machine.pins_in_hand(self) -> Spots {
  @deck.standing.pins | @deck.held.pins | if @step == :lift { @deck.deadwood } else { 0 }
}

pub fn Machine.new() -> Machine {
  claim result.is_at_rest()

  Machine { deck: Deck.new(), conveyors: Conveyors.new() }
}

// Says whether the lane is ready for a ball. The bowler also waits for any upside-down pin, so that
// a jam comes with the ball that caused it.
pub fn Machine.is_idle(self) -> Bool {
  @step == :ready and not @is_ball_in_pit and not @conveyors.has_inverted_pin()
}

// How the machine stands between balls.
pub fn Machine.is_at_rest(self) -> Bool {
  @is_idle()
    and @shafts.sweep == 0
    and @shafts.table == 0
    and @deck.deadwood == 0
    and @deck.off_spot == 0
    and @deck.held == Rack {}
}

pub spec fn Machine.layout(self) -> Layout { @conveyors.layout(@deck) }

// In a new machine, ten pins stand, ten are in the bin and one is on the belt.
pub proof fn first_ledger() {
  spec ledger = range_list(0, 21).map(pin => if pin < 10 {
    Place.standing(pin)
  } else if pin < 20 {
    Place.bin(pin - 10)
  } else {
    Place.belt(0)
  })

  claim pins.is_ledger(ledger, Machine.new().layout())
}

// What a bowler should find on the deck after a ball that left these pins.
pub spec fn rack_after(left: Rack, is_last_ball: Bool, is_foul: Bool) -> Rack {
  if is_last_ball or left.pins == 0 { return Rack { pins: spots.all } }
  if is_foul { Rack { pins: spots.all, nudged: left.nudged } } else { left }
}

// How many times a ball has to stop the machine: once for each upside-down pin, and once for each
// other fault, unless it's the last at its rack and the table picks nothing up.
pub spec fn stops_for(ball: Ball, is_last_ball: Bool) -> Int {
  others = Int(ball.off_spot != 0) + Int(ball.slip != 0) + Int(ball.early_cam)
  ball.upside_down.count_ones() + if is_last_ball { 0 } else { others }
}

// Says whether the machine only sends the ball back. If a gutter ball finds a pin down or nudged,
// it's the last at its rack, and the next ball still has to get ten pins on their spots.
pub spec fn is_only_returned(ball: Ball, left: Rack) -> Bool {
  ball.gutter and left == Rack { pins: spots.all }
}

// All of a ball that its cycle's Timing depends on. It makes no difference which pins turned over,
// or whether any were nudged, out of reach or dropped. Only a foul's fallen pins are told apart.
pub spec data Gist {
  is_only_returned: Bool = false,
  is_last_ball: Bool,
  // Whether the pins that were left are the next ball's, with no load, and how many go to the pit.
  is_respot: Bool,
  swept: Int,
  // The bin's slots that the load leaves full, since the table has those pins already.
  kept: Spots,
  upside_down: Int,
  is_cam_early: Bool,
}

// It makes no difference to a ball that's only sent back whether it's a foul, or its rack's last.
pub spec fn gutter_gist() -> Gist {
  Gist {
    is_only_returned: true,
    is_last_ball: false,
    is_respot: true,
    swept: 0,
    kept: 0,
    upside_down: 0,
    is_cam_early: false,
  }
}

pub spec fn gist_of(ball: Ball, rack: Rack, is_last_ball: Bool) -> Gist {
  if is_only_returned(ball, rack) { return gutter_gist() }

  left = rack.pins
  is_respot = not is_last_ball and if ball.foul { left == spots.all } else { left != 0 }
  Gist {
    is_last_ball,
    is_respot,
    swept: ball.knocked.count_ones() + if is_last_ball { left.count_ones() } else { 0 },
    kept: if is_last_ball or is_respot { 0 } else { left },
    upside_down: ball.upside_down.count_ones(),
    is_cam_early: ball.early_cam,
  }
}

// How long a cycle takes, and how it leaves the conveyors.
pub spec data Timing { ticks: Int, conveyors: Conveyors }

pub spec fn timing(conveyors: Conveyors, gist: Gist) -> Timing {
  opaque

  Clockwork.start(conveyors, gist).finish(0)
}

// It makes no difference which slots the load before this cycle left full, or which its own does,
// so long as they're as many. This is what lets one foul stand for all that take as many pins.
pub proof fn timing_ignores_slots(start: Conveyors, gist: Gist, earlier: Spots, kept: Spots) {
  require earlier.count_ones() <= start.bin.count_ones(),
    kept.count_ones() == gist.kept.count_ones()
  require not gist.is_only_returned or gist.is_respot, timing(start, gist).ticks < most_work

  spec end = timing(start, gist)
  spec latest = if gist.is_respot { earlier } else { kept }
  claim timing(start.rearranged(earlier), Gist { ..gist, kept })
    == Timing { ticks: end.ticks, conveyors: end.conveyors.rearranged(latest) }
  claim latest.count_ones() <= end.conveyors.bin.count_ones()

  Clockwork.start(start, gist).finish_ignores_slots(earlier, kept, 0)
}

// Takes a ball, and runs until the lane is ready for another. It calls `watch` after each tick,
// before any repair.
pub fn Machine.cycle(edit self, ball: Ball, is_last_ball: Bool, watch: fn(Machine)) -> Report {
  require ball.is_possible(@deck.standing.pins)
  proved require @is_at_rest()
  claim @is_at_rest()
  claim terminates

  // The pins that the ball left go back where they stood, or else ten are set on their spots.
  // After a foul, new pins fill the gaps between those that go back.
  spec left = Rack {
    pins: (old @deck.standing.pins) & ~ball.knocked,
    nudged: ((old @deck.standing.nudged) & ~ball.knocked) | ball.nudged,
  }

  claim @deck.standing == rack_after(left, is_last_ball, ball.foul)
  claim if ball.foul { @deck.standing.pins == spots.all }

  // It calls for help if it can't put a pin back by itself, and never if nothing is wrong.
  claim if not is_last_ball and (ball.off_spot != 0 or ball.slip != 0) { result.calls_for_help > 0 }
  claim if not ball.has_fault() { result.calls_for_help == 0 }
  claim result.calls_for_help == stops_for(ball, is_last_ball)

  // A gutter ball never calls for help, and at a full rack it's only sent back.
  claim if ball.gutter { result.calls_for_help == 0 }
  claim if ball.gutter and (old @deck.standing) == Rack { pins: spots.all } {
    result.ticks == promised_gutter_ticks
  }

  // Cycles that have the same gist take as long, and leave the conveyors alike. This is what lets a
  // small table stand for all of them.
  spec gist = gist_of(ball, left, is_last_ball)
  claim Timing { ticks: result.ticks, conveyors: @conveyors } == timing(old @conveyors, gist)

  @start(ball, is_last_ball)
  var ticks = 0, calls = 0
  while not @is_idle() {
    invariant @is_on_course() and not @is_jammed()
    invariant @left == left and @ball == ball and @is_last_ball == is_last_ball
    invariant calls >= 0 and calls + @all_stops_to_come() == stops_for(ball, is_last_ball)
    invariant ticks >= 0 and ticks + @work_left() < most_work
    invariant @clockwork().finish(ticks) == timing(old @conveyors, gist)
    invariant if is_only_returned(ball, left) {
      ticks + @gutter_ticks_left() == promised_gutter_ticks
    }

    decreases @work_left()

    spec before = @clockwork()
    prove before.finish(ticks) == before.ticked().repaired().finish(ticks + 1)
    @tick()
    ticks += 1
    watch(self)
    prove if not @is_jammed() { @clockwork() == @clockwork().repaired() } by {
      unfold @clockwork().repaired()
    }

    if @is_jammed() { calls += @call_for_help() }
    prove @clockwork() == before.ticked().repaired()
  }

  Report { ticks, calls_for_help: calls }
}

// Lets a tick go by between balls.
pub fn Machine.wait(edit self) {
  require @is_idle()
  claim @layout() == (old @conveyors).ticked().layout(old @deck)

  @conveyors.tick()
}

fn Machine.start(edit self, ball: Ball, is_last_ball: Bool) {
  require ball.is_possible(@deck.standing.pins)
  proved require @is_at_rest()
  claim @is_on_course() and not @is_jammed()
  claim @clockwork() == Clockwork.start(old @conveyors, gist_of(ball, @left, is_last_ball))
  claim @all_stops_to_come() == stops_for(ball, is_last_ball)
  claim pins.are_kept(:front, (old self).layout(), @layout()) by {
    pins.move_keeps_pins(:front, (old self).layout(), @layout())
  }

  @deck.hit(ball)
  @left = @deck.standing
  @ball = ball
  @shafts.is_cam_early = ball.early_cam
  @is_ball_in_pit = true
  @is_last_ball = is_last_ball
}

fn Machine.tick(edit self) {
  proved require @is_on_course() and not @is_jammed() and not @is_idle()
  claim @is_ball_consistent()
  claim @are_shafts_on_course()
  claim @are_pins_on_course()
  claim @is_on_course()
  claim @stops_to_come(:off_spot) == (old self).stops_to_come(:off_spot)
  claim @stops_to_come(:dropped_pin) == (old self).stops_to_come(:dropped_pin)
  claim @stops_to_come(:interlock) == (old self).stops_to_come(:interlock)
  claim @stops_to_come(:upside_down) == (old self).stops_to_come(:upside_down)
  claim 0 <= @work_left() < (old self).work_left()
  claim if is_only_returned(@ball, @left) {
    @gutter_ticks_left() == (old self).gutter_ticks_left() - 1
  }

  claim @clockwork() == (old self).clockwork().ticked()

  // The conveyors carry their pins (`tick_carries_each_pin`), and then the front may move some.
  spec carried = (old @conveyors).ticked().layout(old @deck)
  claim pins.are_kept(:front, carried, @layout()) by { tick_keeps_pins(old self, self) }

  prove if @step is not :ready | :gutter { not is_only_returned(@ball, @left) }
  prove if @step == :rake { @deck.loose_count() == @clockwork().gist.swept }
  prove if @step == :back { @is_on(:rack_held) == @clockwork().gist.is_respot }
  prove if @step == :load { @deck.held.pins == @clockwork().gist.kept }
  spec loaded = Rack { pins: spots.all, nudged: @deck.held.nudged }
  prove if @step == :load { rack_after(@left, @is_last_ball, @ball.foul) == loaded }
  step = @step
  @conveyors.tick()
  @shafts.turn(step.sweep, step.table)
  if step.until == :timer { @timer -= 1 }
  if step == :lift and @shafts.table == weight_notch { @deck.drop(@ball.slip) }
  if not @is_on(step.until) { return }

  @perform(step.action)
  prove if step == :load { @deck.held == loaded }
  @step = if sequence.shortcut(step) is some((signal, to)) and @is_on(signal) {
    to
  } else {
    step.next
  }

  // These steps keep the search short, by taking one row of the sequence at a time.
  prove @is_last_ball or @left.pins & ~@pins_in_hand() == 0 by { cases step }
  prove @is_ball_consistent() by { cases step }
  prove @are_shafts_on_course() by { cases step }
  prove @are_pins_on_course() by { cases step }
  prove @work_left() < (old self).work_left() by { cases step }
  prove @clockwork() == (old self).clockwork().ticked() by { cases step }
}

pub fn Machine.is_on(self, signal: Signal) -> Bool {
  match signal {
    :cam(cam) => @shafts.is_closed(cam)
    :ball => @is_ball_in_pit
    :gutter => @ball.gutter and @left == Rack { pins: spots.all }
    :timer => @timer == 0
    :last_ball => @is_last_ball
    :rack_held => if @ball.foul { @deck.held.pins == spots.all } else { @deck.held.pins != 0 }
    :bin_full => @conveyors.is_bin_full()
  }
}

fn Machine.perform(edit self, action: Action) {
  proved require @can_perform(action)
  claim if action == :clear_deck {
    @conveyors
      == (old @conveyors).with_more((old @deck).loose_count(), @ball.upside_down.count_ones())
  }

  claim if action == :load_table {
    @conveyors == (old @conveyors).emptied_except(old @deck.held.pins)
  }

  match action {
    :nothing => {}
    :return_ball => (@is_ball_in_pit, @timer) = (false, gutter_ticks)
    :start_timer => @timer = settle_ticks
    :grip => @deck.grip()
    :clear_deck => @conveyors.receive(@deck.sweep(), @ball.upside_down)
    :load_table => @deck.load_table(@conveyors.empty_slots(@deck.empty_grippers()))
    :release => @deck.release()
  }
}

pub fn Machine.has(self, jam: Jam) -> Bool {
  match jam {
    :off_spot => @step == :reach and @shafts.table == head_notch and @deck.off_spot != 0
    :dropped_pin => @step == :lift and @deck.held.pins != @left.pins
    :interlock => @shafts.is_interlocked()
    :upside_down => @conveyors.is_wedged()
  }
}

pub fn Machine.is_jammed(self) -> Bool {
  @has(:off_spot) or @has(:dropped_pin) or @has(:interlock) or @has(:upside_down)
}

// The mechanic clears each jam. Returns how many there were.
fn Machine.call_for_help(edit self) -> Int {
  proved require @is_on_course()
  claim @is_on_course() and not @is_jammed()
  claim (result > 0) == (old self).is_jammed() and 0 <= result <= 4
  claim @all_stops_to_come() == (old self).all_stops_to_come() - result
  claim 0 <= @work_left() <= (old self).work_left()
  claim @clockwork() == (old self).clockwork().repaired()
  claim pins.are_kept(:front, (old self).layout(), @layout()) by {
    repair_keeps_pins(old self, self)
  }

  calls = Jam.all.count(jam => @has(jam))
  if @has(:off_spot) { @deck.straighten() }
  if @has(:dropped_pin) { @deck.rehang(@left) }
  if @has(:interlock) {
    @shafts = Shafts { sweep: @shafts.sweep, table: 0, is_cam_early: false }
  }

  if @has(:upside_down) { @conveyors.unwedge() }
  calls
}
