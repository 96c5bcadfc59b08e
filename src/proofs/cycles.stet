// Nothing is proved about how the survey fills the table. As the claims are proved, each entry is
// checked against one run of the machine, and that run stands for all that have its Gist.
part of cycles

type Check { has_passed: Bool }
  claim if @has_passed {
    every rest: Rest { is_rest_right(rest) }
  }

const check = Check.run()

fn Check.run() -> Check { Check { has_passed: check_rests() } }

fn check_rests() -> Bool {
  claim if result {
    every rest: Rest { is_rest_right(rest) }
  }

  for rest in 0..256 {
    invariant every done in 0..rest { is_rest_right(Rest(done)) }

    if not check_rest(Rest(rest)) { return false }
  }

  true
}

spec fn is_rest_right(rest: Rest) -> Bool {
  opaque

  every index in 0..kind_count { is_kind_right(rest, kinds.at(index)) }
}

fn check_rest(rest: Rest) -> Bool {
  claim if result { is_rest_right(rest) }

  for index in 0..kind_count {
    if not check_kind(rest, kinds.at(index)) { return false }
  }

  true
}

spec fn is_kind_right(rest: Rest, kind: Kind) -> Bool {
  opaque

  every upside_down in 0..11 { is_count_right(rest, kind, upside_down) }
}

fn check_kind(rest: Rest, kind: Kind) -> Bool {
  claim if result { is_kind_right(rest, kind) }

  for upside_down in 0..11 {
    if not check_count(rest, kind, upside_down) { return false }
  }

  true
}

spec fn is_count_right(rest: Rest, kind: Kind, upside_down: Size) -> Bool {
  opaque

  not can_come(rest, kind, upside_down)
    or (is_right(rest, kind, false, upside_down) and is_right(rest, kind, true, upside_down))
}

fn check_count(rest: Rest, kind: Kind, upside_down: Size) -> Bool {
  claim if result { is_count_right(rest, kind, upside_down) }

  start = rests.get(rest) else return true
  standing = start.deck.standing.pins.count_ones()
  if (kind != last_ball and standing != 10) or upside_down > kind.swept(standing) { return true }
  check_entry(rest, kind, false, upside_down) and check_entry(rest, kind, true, upside_down)
}

fn check_entry(rest: Rest, kind: Kind, is_cam_early: Bool, upside_down: Size) -> Bool {
  proved require can_come(rest, kind, upside_down)
  claim if result { is_right(rest, kind, is_cam_early, upside_down) }

  var now = copy rests[rest]
  standing = now.deck.standing.pins
  sample = sample_ball(now, kind, is_cam_early)
  ball = Ball {
    ..sample,
    upside_down: spots.of(spots.numbers(sample.knocked).first_items(upside_down)),
  }

  is_sample = ball.is_possible(standing)
    and ball.knocked.count_ones() == kind.swept(standing.count_ones())
    and ball.upside_down.count_ones() == upside_down
    and kind.kept_by_load(standing & ~ball.knocked) == sample_kept(kind)
    and now.deck.standing.nudged == 0
  if not now.is_at_rest() or not is_sample { return false }

  proof spots.removing_lowers_count(standing, ball.knocked)
  spec left = Rack { pins: standing & ~ball.knocked }
  prove standing.count_ones() != 10 or standing == spots.all by bits
  prove machine.gist_of(ball, left, kind == last_ball)
    == sample_gist(rest, kind, is_cam_early, upside_down)
  prove machine.rack_after(left, kind == last_ball, ball.foul).pins.count_ones()
    == kind.standing_after()
  report = now.cycle(ball, kind == last_ball, _ => {})
  end = outcome(rest, kind, is_cam_early, upside_down)
  next = rests.get(end.rest) else return false
  end.ticks == report.ticks
    and next.is_at_rest()
    and next.conveyors == now.conveyors
    and next.deck.standing.pins.count_ones() == now.deck.standing.pins.count_ones()
}
