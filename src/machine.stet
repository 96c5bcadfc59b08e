// The whole pinsetter. Its shafts, conveyors and controller all advance together, a tick at a time.
import ./conveyors { Conveyors }
import ./deck { Deck }
import ./sequence { Action, Signal, Step }
import ./shafts { Shafts }
import ./spots { Spots }

pub const ticks_per_second = 5
const settle_ticks = 2 * ticks_per_second

pub type Machine {
  pub readonly step: Step = :ready,
  pub readonly shafts: Shafts = Shafts {},
  pub readonly deck: Deck,
  pub readonly conveyors: Conveyors,
  // The ticks that are left before the pins count as settled.
  timer: Size = 0,
  is_ball_in_pit: Bool = false,
  is_last_ball: Bool = false,
}

pub fn Machine.new() -> Machine { Machine { deck: Deck.new(), conveyors: Conveyors.new() } }

pub fn Machine.pin_count(self) -> Int { @deck.pin_count() + @conveyors.pin_count() }

// Takes a ball, and runs until the lane is ready for another. It calls `watch` after each tick.
pub fn Machine.cycle(edit self, knocked: Spots, is_last_ball: Bool, watch: fn(Machine)) {
  require @step == :ready, knocked & ~@deck.standing == 0

  @deck.knock_over(knocked)
  @is_ball_in_pit = true
  @is_last_ball = is_last_ball
  loop {
    @tick()
    watch(self)
    if @step == :ready { return }
  }
}

fn Machine.tick(edit self) {
  step = @step
  @conveyors.tick()
  @shafts.turn(step.sweep, step.table)
  if step == :settle { @timer -= 1 }
  if not @is_on(step.until) { return }

  @perform(step.action)
  @step = if sequence.shortcut(step) is some((signal, to)) and @is_on(signal) {
    to
  } else {
    step.next
  }
}

pub fn Machine.is_on(self, signal: Signal) -> Bool {
  match signal {
    :cam(cam) => @shafts.is_closed(cam)
    :ball => @is_ball_in_pit
    :timer => @timer == 0
    :last_ball => @is_last_ball
    :pins_held => @deck.held != 0
    :bin_full => @conveyors.is_bin_full()
  }
}

fn Machine.perform(edit self, action: Action) {
  match action {
    :nothing => {}
    :return_ball => @is_ball_in_pit = false
    :start_timer => @timer = settle_ticks
    :grip => @deck.grip()
    :clear_deck => @conveyors.receive(@deck.sweep())
    :load_table => @deck.load_table(@conveyors.empty_bin())
    :release => @deck.release()
  }
}
