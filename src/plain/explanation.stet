// What a mechanic needs to know about a jam: what stopped the machine, why, and what to do.
import ./captions { describe }
import ./film { Film }
import ../machine { Jam, Machine }
import ./picture
import ../shafts { degrees_per_notch }

data Explanation { symptom: Text, cause: Text, danger: Str, repair: Str }

// Explains every jam at this tick, above a picture of the machine as it stopped.
pub fn of_stop(tick: Size, now: Machine) -> Text {
  var out = ""
  for jam in Jam.all {
    if not now.has(jam) { continue }
    why = explain(jam, now)
    out.add("{film.time(tick)}, STOPPED in step {now.step.name}: {jam.name}\n")
    out.add("  Symptom  {why.symptom}\n  Cause    {why.cause}\n")
    out.add("  Danger   {why.danger}\n  Repair   {why.repair}\n")
  }

  "{out}\n{picture.draw(now)}\n"
}

// Explains each stop of a cycle.
pub fn of_cycle(cycle: Film) -> Text {
  var out = "{cycle.title}\n\n"
  for tick, now in cycle.shots {
    if now.is_jammed() { out.add(of_stop(tick, now)) }
  }

  out
}

fn explain(jam: Jam, now: Machine) -> Explanation {
  sweep_angle = now.shafts.sweep * degrees_per_notch
  table_angle = now.shafts.table * degrees_per_notch
  slip_angle = shafts.early_notches * degrees_per_notch
  gripped = now.left.pins
  held = now.deck.held.pins
  match jam {
    :off_spot => Explanation {
      symptom: "The table stopped at {table_angle} degrees, before it got to the bottom.",
      cause: "The ball slid {describe(now.deck.off_spot)} out of the grippers' reach.",
      danger: "The table would have driven down on a pin's head.",
      repair: "Stand each such pin on its spot, and restart.",
    }
    :dropped_pin => Explanation {
      symptom: "The table gripped {describe(gripped)}, and now holds {describe(held)}.",
      cause: "The grippers let go of {describe(gripped & ~held)}.",
      danger: "The sweep would have taken a pin that the bowler left standing.",
      repair: "Hang each dropped pin in its gripper as it was, and restart.",
    }
    :interlock => Explanation {
      symptom: "Both motors cut out: sweep at {sweep_angle} degrees, table at {table_angle}.",
      cause: "The table_clear cam has slipped, and started the sweep {slip_angle} degrees early.",
      danger: "In another 0.2 s the sweep would have hit the table.",
      repair: "Crank the table up to home, reset the cam, and restart.",
    }
    :upside_down => Explanation {
      symptom: "A pin is wedged in the chute at the top of the wheel.",
      cause: "It went into its pocket upside down, and the chute takes pins only base first.",
      danger: "The table would have set a pin on its head.",
      repair: "Turn the pin over, and restart.",
    }
  }
}
