// A cycle told in words and pictures.
import ./explanation
import ./film { Film }
import ./picture
import ../sequence { Step }

table purpose(step: Step) -> Str {
  :ready  => "the lane is ready for the next ball"
  :guard  => "the sweep drops, to guard the machine from another ball"
  :settle => "the machine waits for rocking pins to fall"
  :reach  => "the table comes down to feel for standing pins"
  :lift   => "the grippers have closed, and the table lifts what they found"
  :rake   => "the sweep rakes the deck into the pit"
  :back   => "the deck is clear, and the sweep comes back"
  :load   => "the table is empty, and waits for ten pins from the bin"
  :set    => "the table takes its pins down"
  :rise   => "the table has let go, and rises"
  :park   => "the sweep and the table go home"
}

// Shows the machine as each step of the cycle begins, and whenever it stops.
pub fn tell(cycle: Film) -> Text {
  var out = "{cycle.title}\n\n"
  for tick, now in cycle.shots {
    if tick == 0 or cycle.shots[tick - 1].step != now.step {
      out.add("{film.time(tick)}, {now.step.name}: {purpose(now.step)}.\n{picture.draw(now)}\n")
    }

    if now.is_jammed() { out.add(explanation.of_stop(tick, now)) }
  }

  out
}
