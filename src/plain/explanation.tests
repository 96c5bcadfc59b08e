import ../ball { Ball }
import ./lane { Lane }
import ./reader
import ../spots

// Returns the lines of a first ball's explanations that start with this word.
fn lines_of(line: Str, word: Str) -> List<Text> {
  var lane = Lane.new()
  ball = reader.parse(line, spots.all, is_first_at_rack: true) else panic("no ball")
  text = of_cycle(film.record(edit lane, ball))
  text.lines().filter(each => each.contains(word)).map(each => "{each.trim()}")
}

const every_fault = "1 2 3 4 5 6 8 off-spot:7 slip:9,10 early-cam upside-down:1"

test "each fault is explained at the moment when it stops the machine" {
  expect lines_of(every_fault, "STOPPED") == [
    "4.6 s, STOPPED in step reach: off_spot",
    "5.4 s, STOPPED in step lift: dropped_pin",
    "5.8 s, STOPPED in step rake: interlock",
    "13.4 s, STOPPED in step ready: upside_down",
  ]
}

test "an explanation names the pins and the angles" {
  expect lines_of(every_fault, "Symptom")[..3] == [
    "Symptom  The table stopped at 135 degrees, before it got to the bottom.",
    "Symptom  The table gripped pins 7 9 10, and now holds pin 7.",
    "Symptom  Both motors cut out: sweep at 75 degrees, table at 225.",
  ]
  expect lines_of(every_fault, "Cause")[..2] == [
    "Cause    The ball slid pin 7 out of the grippers' reach.",
    "Cause    The grippers let go of pins 9 10.",
  ]
}

test "the collision that the interlock is said to prevent is a real one" {
  var lane = Lane.new()
  shots = film.record(edit lane, Ball { early_cam: true }).shots
  stop = shots.first_where(now => now.has(:interlock)) else panic("no stop")
  var unchecked = copy stop.shafts
  unchecked.turn(stop.step.sweep, stop.step.table)
  expect unchecked.collide() and not stop.shafts.collide()
}
