// A cycle told in words and pictures.
import ./explanation
import ./film { Film }
import ./picture
import ../sequence { Step }

table purpose(step: Step, holds_pins: Bool) -> Str {
  :ready  | _     => "the lane is ready for the next ball"
  :guard  | _     => "the sweep drops, to guard the machine from another ball"
  :settle | _     => "the machine waits for rocking pins to fall"
  :reach  | _     => "the table comes down to feel for standing pins"
  :lift   | _     => "the grippers have closed, and the table lifts what they found"
  :rake   | _     => "the sweep rakes the deck into the pit"
  :back   | _     => "the deck is clear, and the sweep comes back"
  :load   | true  => "the table keeps its pins, and waits for the rest from the bin"
  :load   | false => "the table is empty, and waits for ten pins from the bin"
  :set    | _     => "the table takes its pins down"
  :rise   | _     => "the table has let go, and rises"
  :park   | _     => "the sweep and the table go home"
  :gutter | _     => "the ball missed the pins, and the machine only sends it back"
}

// Shows the machine as each step of the cycle begins, and whenever it stops.
pub fn tell(cycle: Film) -> Text {
  var out = "{cycle.title}\n\n"
  start = cycle.shots[0]
  ball = start.ball
  if start.is_on(:last_ball) and (ball.off_spot != 0 or ball.slip != 0 or ball.early_cam) {
    out.add("Only an upside-down pin can jam a rack's last ball: ")
    out.add("the table stays up while the sweep rakes.\n\n")
  }

  for tick, now in cycle.shots {
    if tick == 0 or cycle.shots[tick - 1].step != now.step {
      why = if now.step == :ready and cycle.shots[tick..].any(later => later.is_jammed()) {
        "the cycle is over, but the bowler waits for an upside-down pin"
      } else {
        purpose(now.step, now.deck.held.pins != 0)
      }

      out.add("{film.time(tick)}, {now.step.name}: {why}.\n{picture.draw(now)}\n")
    }

    if now.is_jammed() { out.add(explanation.of_stop(tick, now)) }
  }

  out
}
