// Why a cycle's timing follows from its Gist: the machine keeps in step with a clockwork that knows
// nothing else of the ball.
part of machine

spec data Clockwork {
  gist: Gist,
  step: Step,
  shafts: Shafts,
  conveyors: Conveyors,
  timer: Int,
  is_ball_in_pit: Bool,
}

spec fn Machine.clockwork(self) -> Clockwork {
  Clockwork {
    gist: gist_of(@ball, @left, @is_last_ball),
    step: @step,
    shafts: @shafts,
    conveyors: @conveyors,
    // The timer is left over from an earlier cycle until it's started.
    timer: if @step is :settle | :gutter { @timer } else { 0 },
    is_ball_in_pit: @is_ball_in_pit,
  }
}

spec fn Clockwork.start(conveyors: Conveyors, gist: Gist) -> Clockwork {
  shafts = Shafts { is_cam_early: gist.is_cam_early }
  Clockwork { gist, step: :ready, shafts, conveyors, timer: 0, is_ball_in_pit: true }
}

spec fn Clockwork.is_on(self, signal: Signal) -> Bool {
  match signal {
    :cam(cam) => @shafts.is_closed(cam)
    :ball => @is_ball_in_pit
    :gutter => @gist.is_only_returned
    :timer => @timer == 0
    :last_ball => @gist.is_last_ball
    :rack_held => @gist.is_respot
    :bin_full => @conveyors.is_bin_full()
  }
}

spec fn Clockwork.ticked(self) -> Clockwork {
  var next = self
  next.conveyors = @conveyors.ticked()
  next.shafts.turn(@step.sweep, @step.table)
  if @step is :settle | :gutter { next.timer -= 1 }
  if not next.is_on(@step.until) { return next }

  match @step.action {
    :nothing | :grip | :release => {}
    :return_ball => {
      next.is_ball_in_pit = false
      if @gist.is_only_returned { next.timer = gutter_ticks }
    }
    :start_timer => next.timer = settle_ticks
    :clear_deck => next.conveyors = next.conveyors.with_more(@gist.swept, @gist.upside_down)
    :load_table => next.conveyors = next.conveyors.emptied_except(@gist.kept)
  }

  next.step = if sequence.shortcut(@step) is some((signal, to)) and @is_on(signal) {
    to
  } else {
    @step.next
  }

  next
}

spec fn Clockwork.repaired(self) -> Clockwork {
  opaque

  shafts = if @shafts.is_interlocked() { Shafts { sweep: @shafts.sweep } } else { @shafts }
  Clockwork { ..self, shafts, conveyors: @conveyors.unwedged() }
}

spec fn Clockwork.is_idle(self) -> Bool {
  @step == :ready and not @is_ball_in_pit and not @conveyors.has_inverted_pin()
}

// Runs to the end of the cycle, with `ticks` done so far.
spec fn Clockwork.finish(self, ticks: Int) -> Timing {
  decreases most_work - ticks

  if @is_idle() or ticks >= most_work { return Timing { ticks, conveyors: @conveyors } }
  @ticked().repaired().finish(ticks + 1)
}

// `work_left` starts below this.
const most_work = 130_000

// The slots that the latest load left full: `earlier` until this cycle's load, and then `kept`.
spec fn Clockwork.latest(self, earlier: Spots, kept: Spots) -> Spots {
  is_past_load = @step is :set | :rise | :park | :ready and not @is_ball_in_pit
  if is_past_load and not @gist.is_respot { kept } else { earlier }
}

spec fn Clockwork.rearranged(self, earlier: Spots, kept: Spots) -> Clockwork {
  Clockwork {
    ..self,
    gist: Gist { ..@gist, kept },
    conveyors: @conveyors.rearranged(@latest(earlier, kept)),
  }
}

spec fn Clockwork.can_rearrange(self, earlier: Spots, kept: Spots) -> Bool {
  @latest(earlier, kept).count_ones() <= @conveyors.bin.count_ones()
    and kept.count_ones() == @gist.kept.count_ones()
    and if @gist.is_respot {
      @step != :load
    } else {
      @step != :gutter and not @gist.is_only_returned
    }
    and (not @is_ball_in_pit or @step == :ready)
}

proof fn Clockwork.tick_ignores_slots(self, earlier: Spots, kept: Spots) {
  require @can_rearrange(earlier, kept)
  claim @ticked().can_rearrange(earlier, kept)
  claim @rearranged(earlier, kept).ticked() == @ticked().rearranged(earlier, kept)

  @conveyors.tick_ignores_slots(@latest(earlier, kept))
  @conveyors.ticked().is_as_full(@latest(earlier, kept))
}

proof fn Clockwork.repair_ignores_slots(self, earlier: Spots, kept: Spots) {
  require @can_rearrange(earlier, kept)
  claim @repaired().can_rearrange(earlier, kept)
  claim @rearranged(earlier, kept).repaired() == @repaired().rearranged(earlier, kept)
}

proof fn Clockwork.finish_ignores_slots(self, earlier: Spots, kept: Spots, ticks: Int) {
  require @can_rearrange(earlier, kept), @finish(ticks).ticks < most_work
  decreases most_work - ticks

  spec end = @finish(ticks)
  spec latest = if @gist.is_respot { earlier } else { kept }
  claim @rearranged(earlier, kept).finish(ticks)
    == Timing { ticks: end.ticks, conveyors: end.conveyors.rearranged(latest) }
  claim latest.count_ones() <= end.conveyors.bin.count_ones()

  if @is_idle() or ticks >= most_work { return }
  @tick_ignores_slots(earlier, kept)
  @ticked().repair_ignores_slots(earlier, kept)
  @ticked().repaired().finish_ignores_slots(earlier, kept, ticks + 1)
}
