// The last pins of the rack, where `sample_ball` takes others.
fn last_pins(pins: spots.Spots, count: Size) -> spots.Spots {
  spots.of(spots.numbers(pins).last_items(count))
}

test "every outcome is what the machine does with that many upside-down pins" {
  set_time_limit(120s)
  for rest, start in rests {
    standing = start.deck.standing.pins
    for kind in kinds_after(start) {
      knocked = last_pins(standing, kind.swept(10))
      foul = kind.routine() == :top_up
      for count in 0..=knocked.count_ones() {
        for early_cam in [false, true] {
          var machine = copy start, ticks = 0
          ball = if kind == kinds.gutter {
            Ball { gutter: true }
          } else {
            Ball { knocked, upside_down: last_pins(knocked, count), early_cam, foul }
          }

          _ = machine.cycle(ball, kind == last_ball, _ => { ticks += 1 })
          end = outcome(Rest(rest), kind, early_cam, count)
          kept = if foul { standing & ~knocked } else { 0 }
          expect end.ticks == ticks
          expect rests[end.rest].conveyors.rearranged(kept) == machine.conveyors
        }
      }
    }
  }
}
