// What's true at each step of a cycle. The claims in machine.stet are proved from this.
part of machine

// Every tick and every repair keeps this true.
spec fn Machine.is_on_course(self) -> Bool {
  @is_ball_consistent()
    and @are_shafts_on_course()
    and @are_pins_on_course()
    and @is_cam_on_course()
    and (not @is_ball_in_pit or @step == :ready)
    and (@step != :settle or 1 <= @timer <= settle_ticks)
    and (@step != :gutter or (1 <= @timer <= gutter_ticks and is_only_returned(@ball, @left)))
}

// The machine has no faults but those that came with the ball.
spec fn Machine.is_ball_consistent(self) -> Bool {
  @left.pins & @ball.knocked == 0
    and @ball.upside_down & ~@ball.knocked == 0
    and @left.pins & @ball.slip == @ball.slip
    and (not @ball.gutter or (@ball.knocked == 0 and not @ball.has_fault()))
    and (@ball.off_spot != 0 or @deck.off_spot == 0)
    and (@ball.early_cam or not @shafts.is_cam_early)
    and (@ball.upside_down != 0 or not @conveyors.has_inverted_pin())
}

spec fn Machine.are_shafts_on_course(self) -> Bool {
  sweep = @shafts.sweep
  table = @shafts.table
  clear = if @shafts.is_cam_early { 14 } else { 18 }
  match @step {
    :ready | :gutter => sweep == 0 and table == 0
    :guard => sweep < 4 and table == 0
    :settle => sweep == 4 and table == 0
    :reach => sweep == 4 and table < 12
    :lift => sweep == 4 and 12 <= table < clear
    :rake => 4 <= sweep < 11
      and (table == 0 or (table == clear + sweep - 4 and (clear == 18 or sweep <= 5)))
    :back => 11 <= sweep < 18 and table == 0
    :load => sweep == 18 and table == 0
    :set => sweep == 18 and table < 12
    :rise => sweep == 18 and 12 <= table < clear
    :park => table >= 14 and (sweep == 0 or sweep >= max(table, 18))
  }
}

// After a last ball the table is at home for the rake. After a first, a slipped cam gets no further
// than the start of the rake.
spec fn Machine.is_cam_on_course(self) -> Bool {
  if @is_last_ball { return @step != :rake or @shafts.table == 0 }
  not @shafts.is_cam_early
    or @is_ball_in_pit
    or @step is :guard | :settle | :reach | :lift
    or (@step == :rake and @shafts.table != 0)
}

spec fn Machine.are_pins_on_course(self) -> Bool {
  none_up = Rack {}
  lifted = if @is_last_ball { none_up } else { @left }
  wanted = rack_after(@left, @is_last_ball, @ball.foul)
  is_untouched =
    @deck.standing == @left and @deck.held == none_up and @deck.deadwood == @ball.knocked
  is_swept = @deck.deadwood == 0 and @deck.off_spot == 0
  is_set = is_swept and @deck.standing == wanted and @deck.held == none_up
  match @step {
    :ready => if @is_ball_in_pit { is_untouched } else { is_set }
    :guard | :settle => is_untouched
    :reach =>
      is_untouched and not @is_last_ball and (@shafts.table <= head_notch or @deck.off_spot == 0)
    :lift =>
      not @is_last_ball and @deck.standing == none_up and @deck.off_spot == 0 and @is_lifting_left()
    :rake => if @is_last_ball {
      is_untouched
    } else {
      @deck.standing == none_up
        and @deck.held == @left
        and @deck.deadwood == @ball.knocked
        and @deck.off_spot == 0
    }
    :back => is_swept and @deck.standing == none_up and @deck.held == lifted
    :load => is_swept
      and @deck.standing == none_up
      and @deck.held == lifted
      and not @clockwork().gist.is_respot
    :set => is_swept and @deck.standing == none_up and @deck.held == wanted
    :rise | :park | :gutter => is_set
  }
}

// The table holds the pins that were left, unless it has just dropped some.
spec fn Machine.is_lifting_left(self) -> Bool {
  dropped = @left.pins & @ball.slip
  (@deck.held == @left and @deck.deadwood == @ball.knocked)
    or (@shafts.table == weight_notch
      and @deck.held.pins != @left.pins
      and @deck.held == @left.without(@ball.slip)
      and @deck.deadwood == @ball.knocked | dropped)
}

// An action never puts a pin where there's one already, or sweeps one that has to go back.
spec fn Machine.can_perform(self, action: Action) -> Bool {
  if is_only_returned(@ball, @left) { return action is :nothing | :return_ball }
  match action {
    :nothing | :return_ball | :start_timer | :load_table => true
    :grip => @deck.held.pins == 0
    :clear_deck => @deck.standing.pins & @deck.deadwood == 0
      and @ball.upside_down & ~@deck.deadwood == 0
      and (@is_last_ball or @deck.held == @left)
    :release => @deck.standing.pins == 0
  }
}

// How many more times this jam will stop the cycle, counting one that's stopping it now. A tick
// never changes that, and each repair takes one off.
spec fn Machine.stops_to_come(self, jam: Jam) -> Int {
  is_before_lift = @is_ball_in_pit or @step is :guard | :settle | :reach
  is_before_weight = is_before_lift or (@step == :lift and @shafts.table < weight_notch)
  is_before_sweep = is_before_lift or @step is :lift | :rake
  match jam {
    :off_spot => Int(not @is_last_ball and @deck.off_spot != 0)
    :dropped_pin =>
      Int(not @is_last_ball and ((is_before_weight and @ball.slip != 0) or @has(:dropped_pin)))
    :interlock => Int(not @is_last_ball and @shafts.is_cam_early)
    :upside_down => @conveyors.inverted_count()
      + if is_before_sweep { @ball.upside_down.count_ones() } else { 0 }
  }
}

spec fn Machine.all_stops_to_come(self) -> Int {
  @stops_to_come(:off_spot)
    + @stops_to_come(:dropped_pin)
    + @stops_to_come(:interlock)
    + @stops_to_come(:upside_down)
}

// This goes down with every tick, which is why a cycle ends. Each step outweighs all that can
// happen within the next.
spec fn Machine.work_left(self) -> Int {
  steps_left = if @step != :ready { 12 - Int(@step) } else if @is_ball_in_pit { 12 } else { 0 }
  within_step = match @step {
    :ready => @conveyors.work_to_clear_inverted()
    :guard | :rake | :back => shafts.notches - @shafts.sweep
    :settle | :gutter => @timer
    :load => @conveyors.work_to_fill_bin()
    :reach | :lift | :set | :rise | :park => shafts.notches - @shafts.table
  }

  10_000 * steps_left + within_step
}

// For a ball that's only sent back.
spec fn Machine.gutter_ticks_left(self) -> Int {
  if @is_ball_in_pit { 1 + gutter_ticks } else if @step == :gutter { @timer } else { 0 }
}

spec fn is_same_cycle(before: Machine, after: Machine) -> Bool {
  before.is_on_course()
    and after.is_on_course()
    and after.left == before.left
    and after.ball == before.ball
    and after.is_last_ball == before.is_last_ball
}

// The pins of the rack that the ball met, wherever the table has them.
proof fn Machine.rack_is_whole(self) {
  require @is_on_course()
  claim @deck.standing.pins & @deck.deadwood == 0
    and (@deck.standing.pins | @deck.deadwood) & @deck.held.pins == 0
  claim if @step is :reach | :lift | :rake {
    @deck.standing.pins | @deck.deadwood | @deck.held.pins == @left.pins | @ball.knocked
  }
}

proof fn tick_keeps_pins(before: Machine, after: Machine) {
  spec carried = before.conveyors.ticked().layout(before.deck)
  spec is_tick = is_same_cycle(before, after)
    and not before.is_jammed()
    and not before.is_idle()
    and after.clockwork() == before.clockwork().ticked()
  claim if is_tick { pins.are_kept(:front, carried, after.layout()) }

  if not is_tick { return }
  before.rack_is_whole()
  after.rack_is_whole()
  if before.step == :rake and after.step == :back {
    prove pins.is_sweep(carried, after.layout())
  } else if before.step != :load or after.step == :load {
    prove pins.is_shuffle(carried, after.layout())
  }

  pins.move_keeps_pins(:front, carried, after.layout())
}

proof fn repair_keeps_pins(before: Machine, after: Machine) {
  spec is_repair =
    is_same_cycle(before, after) and after.clockwork() == before.clockwork().repaired()
  claim if is_repair { pins.are_kept(:front, before.layout(), after.layout()) }

  if not is_repair { return }
  before.rack_is_whole()
  after.rack_is_whole()
  prove pins.is_shuffle(before.layout(), after.layout())
  pins.move_keeps_pins(:front, before.layout(), after.layout())
}
