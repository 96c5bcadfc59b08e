import ./samples { last_pins }

test "every outcome is what the machine does with that many upside-down pins" {
  set_time_limit(120s)
  samples.each_case(case => {
    // These are the last pins of the rack, where `sample_ball` takes others.
    knocked = last_pins(case.standing(), case.swept())
    kept = if case.kind.routine() == :top_up { case.standing() & ~knocked } else { 0 }
    for count in 0..=case.swept() {
      var machine = case.machine(), ticks = 0
      ball = case.ball(knocked, last_pins(knocked, count))
      _ = machine.cycle(ball, case.kind == last_ball, _ => { ticks += 1 })
      end = outcome(case.rest, case.kind, case.is_cam_early, count)
      expect end.ticks == ticks
      expect rests[end.rest].conveyors.rearranged(kept) == machine.conveyors
    }
  })
}
