// What a mechanic needs to know about a jam: what stopped the machine, why, and what to do.
import ./captions { put_pins, put_time, put_title, title_room }
import ./film { Film }
import ./lane { Play }
import ./machine { Jam }
import ./page { Page, phrase, put, put_number, put_text }
import ./picture { Front }
import ./reels { Pose, Tick }
import ./sequence { Step }
import ./shafts { degrees_per_notch }

const words_room = 512

const step_names = Step.all.map(step => phrase<32>("STOPPED in step {step.name}: "))

// Explains each stop of each ball's cycle.
pub simd fn add_all(edit page: Page, plays: [Play]) {
  for play in plays {
    film = Film.new(play)
    page.add(title_room, (edit out) => put_text(edit out, put_title(edit out, 0, play), "\n"))
    film.each_stop((tick, jam) => add_stop(edit page, film, tick, jam))
  }
}

// Explains the jam, above a picture of the machine as it stopped.
pub simd fn add_stop(edit page: Page, film: Film, tick: Tick, jam: Jam) {
  pose = film.script.poses[tick]
  page.add(words_room, (edit out) => {
    at = put(edit out, put_time(edit out, 0, tick), step_names[Int(pose.step)])
    explain(edit out, at, jam, film.play, pose)
  })

  front = Front.of(film.racks(pose.stage))
  page.add(picture.room, (edit out) => picture.draw(edit out, film, tick, front))
}

inline fn explain(edit out: [u8], start: Size, jam: Jam, play: Play, pose: Pose) -> Size {
  var at = start
  match jam {
    :off_spot => {
      at = put_text(edit out, at, "off_spot\n  Symptom  The table stopped at ")
      at = put_angle(edit out, at, pose.table)
      at = put_text(edit out, at, " degrees, before it got to the bottom.\n")
      at = put_text(edit out, at, "  Cause    The ball slid ")
      at = put_pins(edit out, at, play.ball.off_spot)
      at = put_text(edit out, at, " out of the grippers' reach.\n")
      at = put_text(edit out, at, "  Danger   The table would have driven down on a pin's head.\n")
      put_text(edit out, at, "  Repair   Stand each such pin on its spot, and restart.\n\n")
    }
    :dropped_pin => {
      at = put_text(edit out, at, "dropped_pin\n  Symptom  The table gripped ")
      at = put_pins(edit out, at, play.left)
      at = put_text(edit out, at, ", and now holds ")
      at = put_pins(edit out, at, play.left & ~play.ball.slip)
      at = put_text(edit out, at, ".\n  Cause    The grippers let go of ")
      at = put_pins(edit out, at, play.ball.slip)
      at = put_text(edit out, at, ".\n  Danger   The sweep would have taken a pin that the ")
      at = put_text(edit out, at, "bowler left standing.\n  Repair   Hang each dropped pin ")
      put_text(edit out, at, "in its gripper as it was, and restart.\n\n")
    }
    :interlock => {
      at = put_text(edit out, at, "interlock\n  Symptom  Both motors cut out: sweep at ")
      at = put_angle(edit out, at, pose.sweep)
      at = put_text(edit out, at, " degrees, table at ")
      at = put_angle(edit out, at, pose.table)
      at = put_text(edit out, at, ".\n  Cause    The table_clear cam has slipped, ")
      at = put_text(edit out, at, "and started the sweep ")
      at = put_angle(edit out, at, shafts.early_notches)
      at = put_text(edit out, at, " degrees early.\n")
      at = put_text(edit out, at, "  Danger   In another 0.2 s the sweep would have hit the table.")
      at = put_text(edit out, at, "\n  Repair   Crank the table up to home, reset the cam, ")
      put_text(edit out, at, "and restart.\n\n")
    }
    :upside_down => {
      at = put_text(edit out, at, "upside_down\n")
      at = put_text(edit out, at, "  Symptom  A pin is wedged in the chute at the top of the ")
      at = put_text(edit out, at, "wheel.\n  Cause    It went into its pocket upside down, ")
      at = put_text(edit out, at, "and the chute takes pins only base first.\n")
      at = put_text(edit out, at, "  Danger   The table would have set a pin on its head.\n")
      put_text(edit out, at, "  Repair   Turn the pin over, and restart.\n\n")
    }
  }
}

inline fn put_angle(edit out: [u8], at: Size, notch: u8) -> Size {
  put_number(edit out, at, Int(notch) * degrees_per_notch)
}
