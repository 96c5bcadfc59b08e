// Why a cycle's timing follows from its Gist: the machine keeps in step with a clockwork that knows
// nothing else of the ball.
part of machine

spec data Clockwork {
  gist: Gist,
  step: Step,
  shafts: Shafts,
  conveyors: Conveyors,
  timer: Int,
  is_ball_in_pit: Bool,
}

spec fn Machine.clockwork(self) -> Clockwork {
  Clockwork {
    gist: gist_of(@ball, @left.pins, @is_last_ball),
    step: @step,
    shafts: @shafts,
    conveyors: @conveyors,
    // The timer is left over from an earlier cycle until it's started.
    timer: if @step == :settle { @timer } else { 0 },
    is_ball_in_pit: @is_ball_in_pit,
  }
}

spec fn Clockwork.start(conveyors: Conveyors, gist: Gist) -> Clockwork {
  shafts = Shafts { is_cam_early: gist.is_cam_early }
  Clockwork { gist, step: :ready, shafts, conveyors, timer: 0, is_ball_in_pit: true }
}

spec fn Clockwork.is_on(self, signal: Signal) -> Bool {
  match signal {
    :cam(cam) => @shafts.is_closed(cam)
    :ball => @is_ball_in_pit
    :timer => @timer == 0
    :last_ball => @gist.is_last_ball
    :rack_held => @gist.is_respot
    :bin_full => @conveyors.is_bin_full()
  }
}

spec fn Clockwork.ticked(self) -> Clockwork {
  var next = self
  next.conveyors = @conveyors.ticked()
  next.shafts.turn(@step.sweep, @step.table)
  if @step == :settle { next.timer -= 1 }
  if not next.is_on(@step.until) { return next }

  match @step.action {
    :nothing | :grip | :release => {}
    :return_ball => next.is_ball_in_pit = false
    :start_timer => next.timer = settle_ticks
    :clear_deck => next.conveyors = next.conveyors.with_more(@gist.swept, @gist.upside_down)
    :load_table => next.conveyors = next.conveyors.emptied_except(@gist.kept)
  }

  next.step = if sequence.shortcut(@step) is some((signal, to)) and @is_on(signal) {
    to
  } else {
    @step.next
  }

  next
}

spec fn Clockwork.repaired(self) -> Clockwork {
  opaque

  shafts = if @shafts.is_interlocked() { Shafts { sweep: @shafts.sweep } } else { @shafts }
  Clockwork { ..self, shafts, conveyors: @conveyors.unwedged() }
}

// Runs to the end of the cycle, with `ticks` done so far.
spec fn Clockwork.finish(self, ticks: Int) -> Timing {
  decreases most_work - ticks

  is_idle = @step == :ready and not @is_ball_in_pit and not @conveyors.has_inverted_pin()
  if is_idle or ticks >= most_work { return Timing { ticks, conveyors: @conveyors } }
  @ticked().repaired().finish(ticks + 1)
}

// `work_left` starts below this.
const most_work = 120_000
