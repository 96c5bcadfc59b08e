// The timing chart of one cycle, which has a column for each tick.
import ./film { Film }
import ../machine { Jam, Machine, ticks_per_second }
import ../shafts { Cam }

const label_width = 13

// A cycle with no delays fits in one strip.
const strip_ticks = 15 * ticks_per_second

pub const key = "A column is 0.2 s. # is on, ! is a stop, and in a count X is ten and + is more.\n"

pub fn draw(film: Film) -> Text {
  var out = "{film.title}\n"
  for start in 0..film.shots.size by strip_ticks {
    add_strip(edit out, start, film.shots[start..].first_items(strip_ticks))
  }

  out
}

fn add_strip(edit out: Text, start: Size, shots: [Machine]) {
  var axis = ""
  for tick in start..start + shots.size by ticks_per_second {
    axis.add("{tick / ticks_per_second}".pad_end(ticks_per_second))
  }

  add_row(edit out, "seconds", axis)
  add_steps(edit out, shots)
  add_trace(
    edit out,
    "sweep motor",
    shots,
    now => level(shafts.turns(now.shafts.sweep, now.step.sweep)),
  )
  add_trace(
    edit out,
    "table motor",
    shots,
    now => level(now.shafts.is_table_driven(now.step.table)),
  )
  for cam in Cam.all {
    add_trace(edit out, cam.name, shots, now => level(now.is_on(:cam(cam))))
  }

  add_trace(edit out, "bin_full", shots, now => level(now.is_on(:bin_full)))
  add_trace(edit out, "pins standing", shots, now => digit(now.deck.standing.pins.count_ones()))
  add_trace(edit out, "     fallen", shots, now => digit(now.deck.deadwood.count_ones()))
  add_trace(edit out, "     in pit", shots, now => digit(now.conveyors.pit))
  add_trace(edit out, "     in wheel", shots, now => digit(now.conveyors.wheel.count_ones()))
  add_trace(edit out, "     on belt", shots, now => digit(now.conveyors.belt.count_ones()))
  add_trace(edit out, "     in bin", shots, now => digit(now.conveyors.bin.count_ones()))
  add_trace(edit out, "     in table", shots, now => digit(now.deck.held.pins.count_ones()))
  for jam in Jam.all {
    if shots.any(now => now.has(jam)) {
      add_trace(edit out, jam.name, shots, now => if now.has(jam) { '!' } else { ' ' })
    }
  }

  out.push('\n')
}

// The names take turns on two rows, since a step can be narrower than its name.
fn add_steps(edit out: Text, shots: [Machine]) {
  var rows: [Text; 2] = ["", ""], row = 0
  for at, now in shots {
    if at > 0 and shots[at - 1].step == now.step { continue }
    rows[row] = "{rows[row].pad_end(at)}|{now.step.name}"
    row = 1 - row
  }

  add_row(edit out, "step", rows[0])
  add_row(edit out, "", rows[1])
}

fn add_trace(edit out: Text, label: Str, shots: [Machine], symbol: fn(Machine) -> Char) {
  var trace = ""
  for now in shots { trace.push_char(symbol(now)) }
  add_row(edit out, label, trace)
}

fn add_row(edit out: Text, label: Str, cells: Str) {
  out.add("{label.pad_end(label_width)} {cells}".trim_end())
  out.push('\n')
}

fn level(is_on: Bool) -> Char {
  if is_on { '#' } else { '_' }
}

fn digit(count: Size) -> Char {
  if count > 10 { '+' } else { Char(".123456789X"[count]) }
}
