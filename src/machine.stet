// The whole pinsetter. Its shafts, conveyors and controller all advance together, a tick at a time.
import ./ball { Ball }
import ./conveyors { Conveyors }
import ./deck { Deck, Rack }
import ./sequence { Action, Signal, Step }
import ./shafts { Shafts }

pub const ticks_per_second = 5
const settle_ticks = 2 * ticks_per_second

// The table's notch when it meets the head of a pin that's missed its gripper, and when it first
// takes the weight of the pins that it has gripped.
const head_notch = 9
const weight_notch = 13

// The reasons why the machine stops and calls for help.
pub type Jam = off_spot | dropped_pin | interlock | upside_down

pub type Machine {
  pub readonly step: Step = :ready,
  pub readonly shafts: Shafts = Shafts {},
  pub readonly deck: Deck,
  pub readonly conveyors: Conveyors,
  // The controller's memory of the pins that the grippers closed on.
  pub readonly gripped: Rack = Rack {},
  // The ball that started this cycle, with the faults that came with it.
  pub readonly ball: Ball = Ball {},
  // The ticks that are left before the pins count as settled.
  timer: Size = 0,
  is_ball_in_pit: Bool = false,
  is_last_ball: Bool = false,
}

pub fn Machine.new() -> Machine { Machine { deck: Deck.new(), conveyors: Conveyors.new() } }

pub fn Machine.pin_count(self) -> Int { @deck.pin_count() + @conveyors.pin_count() }

// Takes a ball, and runs until the lane is ready for another. It calls `watch` after each tick,
// before any repair. Returns how many times it had to call for help.
pub fn Machine.cycle(edit self, ball: Ball, is_last_ball: Bool, watch: fn(Machine)) -> Int {
  require @step == :ready, ball.is_possible(@deck.standing.pins)

  @deck.hit(ball)
  @ball = ball
  @shafts.is_cam_early = ball.early_cam
  @is_ball_in_pit = true
  @is_last_ball = is_last_ball

  var calls = 0
  loop {
    @tick()
    watch(self)
    for jam in Jam.all {
      if not @has(jam) { continue }
      @repair(jam)
      calls += 1
    }

    // The next bowler waits for any upside-down pin, so that a jam comes with the ball that caused
    // it.
    if @step == :ready and not @conveyors.has_inverted_pin() { return calls }
  }
}

fn Machine.tick(edit self) {
  step = @step
  @conveyors.tick()
  @shafts.turn(step.sweep, step.table)
  if step == :settle { @timer -= 1 }
  if step == :lift and @shafts.table == weight_notch { @deck.drop(@ball.slip) }
  if not @is_on(step.until) { return }

  @perform(step.action)
  @step = if sequence.shortcut(step) is some((signal, to)) and @is_on(signal) {
    to
  } else {
    step.next
  }
}

pub fn Machine.is_on(self, signal: Signal) -> Bool {
  match signal {
    :cam(cam) => @shafts.is_closed(cam)
    :ball => @is_ball_in_pit
    :timer => @timer == 0
    :last_ball => @is_last_ball
    :pins_held => @deck.held.pins != 0
    :bin_full => @conveyors.is_bin_full()
  }
}

fn Machine.perform(edit self, action: Action) {
  match action {
    :nothing => {}
    :return_ball => @is_ball_in_pit = false
    :start_timer => @timer = settle_ticks
    :grip => {
      @deck.grip()
      @gripped = @deck.held
    }
    :clear_deck => @conveyors.receive(@deck.sweep(), @ball.upside_down)
    :load_table => @deck.load_table(@conveyors.empty_bin())
    :release => @deck.release()
  }
}

pub fn Machine.has(self, jam: Jam) -> Bool {
  match jam {
    :off_spot => @step == :reach and @shafts.table == head_notch and @deck.off_spot != 0
    :dropped_pin => @step == :lift and @deck.held.pins != @gripped.pins
    :interlock => @shafts.is_interlocked()
    :upside_down => @conveyors.is_wedged()
  }
}

pub fn Machine.is_jammed(self) -> Bool { Jam.all.any(jam => @has(jam)) }

// What the mechanic does when called.
fn Machine.repair(edit self, jam: Jam) {
  match jam {
    :off_spot => @deck.straighten()
    :dropped_pin => @deck.rehang(@gripped)
    :interlock => @shafts = Shafts { sweep: @shafts.sweep, table: 0, is_cam_early: false }
    :upside_down => @conveyors.unwedge()
  }
}
