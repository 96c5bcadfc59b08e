// Why a step through each table keeps the scoreboard and the deck together.
part of lane

spec fn State.standing(self) -> Spots { spots.all & ~@down }

// The scoreboard, the machine and the lane's own mask all have as many pins standing, and the
// machine is at rest. Only a rack that's had its first ball has any pins down or nudged.
spec fn State.is_sound(self) -> Bool {
  @turn < turns.positions.size
    and @rest < cycles.rests.size
    and cycles.rests[@rest].is_at_rest()
    and cycles.standing_in(@rest) == @standing().count_ones()
    and turns.positions[@turn].standing() == @standing().count_ones()
    and @nudged & @down == 0
    and (turns.positions[@turn].first is not none or @down | @nudged == 0)
    and @kept.count_ones() <= cycles.rests[@rest].conveyors.bin.count_ones()
}

spec fn position_at(turn: Turn) -> Position { turns.positions.get(turn) else Position {} }

spec fn conveyors_at(rest: Rest, kept: Spots) -> Conveyors {
  (cycles.rests.get(rest) else cycles.rests[0]).conveyors.rearranged(kept)
}

spec fn State.scene(self) -> Scene {
  Scene {
    position: position_at(@turn),
    rack: Rack { pins: @standing(), nudged: @nudged & @standing() },
    conveyors: conveyors_at(@rest, @kept),
  }
}

spec fn State.allows(self, entry: Entry) -> Bool {
  entry.ball_at(@standing()).is_possible(@standing())
}

spec fn State.move(self, entry: Entry) -> Move { turns.move(@turn, throw.of_entry(entry).hit()) }

spec fn State.kind(self, entry: Entry) -> Kind {
  kinds.of_ball(entry.ball_at(@standing()), @move(entry).is_last_at_rack, @is_rack_untouched())
}

spec fn State.outcome(self, entry: Entry) -> Outcome {
  ball = entry.ball
  cycles.outcome(@rest, @kind(entry), ball.early_cam, ball.upside_down.count_ones())
}

spec fn State.after(self, entry: Entry) -> State {
  (ball, move) = (entry.ball_at(@standing()), @move(entry))
  State {
    turn: move.next,
    rest: @outcome(entry).rest,
    down: if ball.foul { 0 } else { ball.knocked & move.stays_down },
    nudged: ball.nudged & move.stays_down,
    kept: @kind(entry).kept_after(@standing() & ~ball.knocked, @kept),
  }
}

// The Kind of a ball that isn't the last at its rack, or that's only sent back.
spec fn first_kind(ball: Ball) -> Kind {
  if ball.gutter { return kinds.gutter }
  fallen = ball.knocked.count_ones()
  if ball.foul { kinds.of_foul(fallen) } else { kinds.of_first_ball(fallen) }
}

// Says whether the machine sweeps all that the ball leaves, and sets ten.
spec fn State.is_cleared_by(self, ball: Ball) -> Bool {
  @scene().is_last_at_rack(ball) and not machine.is_only_returned(ball, @scene().left_by(ball))
}

// Says whether these are the ball's Kind and time, both in the table and for the machine.
spec fn State.has_cycle(self, ball: Ball, kind: Kind, ticks: u8) -> Bool {
  upside_down = ball.upside_down.count_ones()
  kind == (if @is_cleared_by(ball) { last_ball } else { first_kind(ball) })
    and (kind == last_ball or @down | @nudged == 0)
    and cycles.can_come(@rest, kind, upside_down)
    and ticks == cycles.outcome(@rest, kind, ball.early_cam, upside_down).ticks
    and ticks == @scene().timing_of(ball).ticks
}

// One step through each table does what the machine and the rules do.
proof fn tables_follow_the_scene(state: State, entry: Entry) {
  require state.is_sound(), state.allows(entry)

  spec ball = entry.ball_at(state.standing())
  spec count = model.count_of(ball)
  spec scene = state.scene()
  spec move = state.move(entry)
  spec kind = state.kind(entry)
  spec next = state.after(entry)
  claim next.is_sound() and next.scene() == scene.after(ball)
  claim move.ends_game == scene.position.ends_game(count)
  claim move.is_misplaced_spare
    == (entry.fall == :spare and not ball.foul and scene.position.first is none)
  claim state.has_cycle(ball, kind, state.outcome(entry).ticks)
  claim ball.foul or ball.gutter or kind == move.ordinary_kind

  prove next.nudged & next.down == 0
  spots.removing_lowers_count(state.standing(), ball.knocked)
  spots.removing_lowers_count(spots.all, ball.knocked)
  spots.removing_lowers_count(ball.knocked, ball.upside_down)
  turns.table_is_right(state.turn, throw.of_entry(entry).hit())
  prove ball.foul or count == min(throw.of_entry(entry).hit(), state.standing().count_ones())
  spec leaves_pins = move.ordinary_kind.routine() == :respot
  prove next.down == if leaves_pins and not ball.foul { ball.knocked } else { 0 }
  prove next.nudged == if leaves_pins { ball.nudged } else { 0 }
  prove kind == if state.is_cleared_by(ball) { last_ball } else { first_kind(ball) }
  prove next.standing().count_ones() == kind.standing_after()

  prove move.is_last_at_rack == scene.is_last_at_rack(ball)
  prove if not move.is_last_at_rack { state.down == 0 and state.nudged == 0 }
  prove if not move.is_last_at_rack { scene.left_by(ball).nudged == ball.nudged }
  prove next.scene().rack == scene.after(ball).rack

  spec (left, upside_down) = (scene.left_by(ball).pins, ball.upside_down.count_ones())
  spec sample = cycles.sample_gist(state.rest, kind, ball.early_cam, upside_down)
  cycles.table_is_right(state.rest, kind, ball.early_cam, upside_down)
  ball_is_like_its_sample(
    state.rest,
    kind,
    ball,
    state.standing(),
    scene.left_by(ball),
    scene.is_last_at_rack(ball),
  )
  spec kept = kind.kept_by_load(left)
  machine.timing_ignores_slots(cycles.rests[state.rest].conveyors, sample, state.kept, kept)
  prove next.kept == if sample.is_respot { state.kept } else { kept }
  prove next.scene().conveyors == scene.after(ball).conveyors
}

// A ball has the Gist of its Kind's sample, apart from which slots its load leaves full.
proof fn ball_is_like_its_sample(
  rest: Rest,
  kind: Kind,
  ball: Ball,
  standing: Spots,
  left: Rack,
  is_last_ball: Bool,
) {
  require rest < cycles.rests.size, cycles.standing_in(rest) == standing.count_ones()
  require ball.is_possible(standing), left.pins == standing & ~ball.knocked
  require kind == last_ball or (kind == first_kind(ball) and standing == spots.all)
  require (kind == kinds.gutter) == machine.is_only_returned(ball, left)
  require kind == kinds.gutter or (kind == last_ball) == is_last_ball

  spec kept = kind.kept_by_load(left.pins)
  spec sample = cycles.sample_gist(rest, kind, ball.early_cam, ball.upside_down.count_ones())
  claim machine.gist_of(ball, left, is_last_ball) == machine.Gist { ..sample, kept }
  claim kept.count_ones() == sample.kept.count_ones()

  spots.removing_lowers_count(standing, ball.knocked)
  prove (left.pins == standing) == (ball.knocked.count_ones() == 0) by bits
}

proof fn plain_throw_is_possible(state: State, next: Throw) {
  require state.is_sound(), not next.has_entry_or_names(state.down)
  require if not next.has_entry() { next == throw.of_entry(next.entry()) }
  claim not next.has_entry() and state.allows(next.entry())
  claim state.after(next.entry()).down == next.bits & state.move(next.entry()).stays_down

  tables_follow_the_scene(state, next.entry())
}
