// The timing chart of a cycle, which has a column for each tick.
//
// The rows are drawn when the program is built, as long as they could ever be. A chart copies them,
// puts in the ball's own counts, and cuts them off where its cycle ends.
import ./captions { put_title, title_room }
import ./film { Film }
import ./kinds { Routine }
import ./lane { Play }
import ./machine { Jam, ticks_per_second }
import ./page { Page, Phrase, phrase, put, put_text }
import ./reels { Look, Pose, Script, Stage, most_ticks }
import ./shafts { Cam, Shafts }

pub const key = "A column is 0.2 s. # is on, ! is a stop, and in a count X is ten and + is more.\n"

const label_width = 14

// A cycle with no delays fits in one strip.
const strip_ticks = 15 * ticks_per_second
const strips_per_script = 2

const row_room = 96
const strip_room = 32 * row_room

// No leg takes up more of one strip than this.
const leg_room = 64

// A label, and then cells.
type Row = [u8; row_room]

// In a Row, this stands for a count of pins that depends on the ball.
const some_pins = '?'

// What a script decides about one strip.
data Strip {
  steps: Phrase<192>,
  // The two motors, and each cam.
  signals: [Row; 10],
  standing: Row,
  fallen: Row,
  held: Row,
}

const strips = List.filled_by(
  reels.scripts.size * strips_per_script,
  at => draw_strip(at / strips_per_script, at % strips_per_script * strip_ticks),
)

// By the last second that a strip shows.
const axes = List.filled_by(most_ticks / ticks_per_second + 1, draw_axis)

// The conveyors' rows, for the whole tape.
const bin_full = trace_of(look => level(look.bin == 10))
const in_pit = trace_of(look => digit(look.pit))
const in_wheel = trace_of(look => digit(look.wheel.count_ones()))
const on_belt = trace_of(look => digit(look.belt.count_ones()))
const in_bin = trace_of(look => digit(look.bin))

const jam_rows = Jam.all.map(jam => row_of(jam.name, []))

pub simd fn add_all(edit page: Page, plays: [Play]) {
  for play in plays {
    film = Film.new(play)
    page.add(title_room, (edit out) => put_title(edit out, 0, play))
    for number in 0..Int(play.ticks).ceil_div(strip_ticks) {
      page.add(strip_room, (edit out) => put_strip(edit out, film, number))
    }
  }
}

// The part of one of the cycle's legs that a strip shows.
data Piece { on_tape: Size, column: Size }

inline fn put_strip(edit out: [u8], film: Film, number: Size) -> Size {
  strip = strips[Int(film.reel.script) * strips_per_script + number]
  start = number * strip_ticks
  end = min(start + strip_ticks, Int(film.play.ticks))
  width = label_width + end - start
  pieces = [piece(film, 0, start), piece(film, 1, start), piece(film, 2, start)]
  left = digit(film.play.left.count_ones())

  var at = put(edit out, put(edit out, 0, axes[(end - 1) / ticks_per_second]), strip.steps)
  for row in strip.signals { at = put_row(edit out, at, width, row) }
  at = put_trace(edit out, at, width, "bin_full      ", bin_full, pieces)
  at = put_counts(edit out, at, width, strip.standing, left)
  fallen_at = at
  at = put_counts(edit out, at, width, strip.fallen, digit(film.play.ball.knocked.count_ones()))
  at = put_trace(edit out, at, width, "     in pit   ", in_pit, pieces)
  at = put_trace(edit out, at, width, "     in wheel ", in_wheel, pieces)
  at = put_trace(edit out, at, width, "     on belt  ", on_belt, pieces)
  at = put_trace(edit out, at, width, "     in bin   ", in_bin, pieces)
  held_at = at
  at = put_counts(edit out, at, width, strip.held, left)

  var last_jam: Jam? = none, row_at = at
  film.each_stop((tick, jam) => if start <= tick < end {
    column = label_width + tick - start
    if jam == :dropped_pin {
      racks = film.racks(:dropped)
      out[fallen_at + column] = digit(racks.deadwood.count_ones())
      out[held_at + column] = digit(racks.held.count_ones())
    }

    // A jam's row ends at its last stop, so another stop takes the newline back.
    if jam == last_jam {
      out[at - 1] = ' '
    } else {
      (last_jam, row_at) = (jam, at)
      _ = put_text(edit out, at, jam_rows[Int(jam)])
    }

    at = put_text(edit out, row_at + column, "!\n")
  })

  put_text(edit out, at, "\n")
}

inline fn piece(film: Film, leg: Size, start: Size) -> Piece {
  column = Int(film.script.leg_starts[leg]) - start
  Piece { on_tape: film.reel.legs[leg] + max(-column, 0), column: label_width + max(column, 0) }
}

inline fn put_row(edit out: [u8], at: Size, width: Size, row: Row) -> Size {
  _ = put_text(edit out, at, row)
  put_text(edit out, at + width, "\n")
}

inline fn put_counts(edit out: [u8], at: Size, width: Size, row: Row, count: u8) -> Size {
  edit cells = out[at..at + row_room]
  for k in 0..row_room {
    cells[k] = if row[k] == some_pins { count } else { row[k] }
  }

  put_text(edit out, at + width, "\n")
}

// Each piece is written over the end of the one before.
inline fn put_trace(
  edit out: [u8],
  at: Size,
  width: Size,
  label: Str,
  cells: [u8],
  pieces: [Piece; 3],
) -> Size {
  _ = put_text(edit out, at, label)
  for part in pieces {
    _ = put_text(edit out, at + part.column, cells[part.on_tape..part.on_tape + leg_room])
  }

  put_text(edit out, at + width, "\n")
}

inline fn digit(count: Size) -> u8 { ".123456789X+"[min(count, 11)] }

// The rest runs when the program is built.

fn level(is_on: Bool) -> u8 {
  if is_on { '#' } else { '_' }
}

// The padding is for a piece that starts past the end of the tape's last leg.
fn trace_of(symbol: fn(Look) -> u8) -> List<u8> {
  reels.tape.map(symbol) + List.filled(strip_ticks + leg_room, u8(' '))
}

fn row_of(label: Str, cells: [u8]) -> Row {
  phrase<row_room>(concat([label.pad_end(label_width), cells])).bytes
}

fn line_of(label: Str, cells: Str) -> Text {
  "{"{label.pad_end(label_width)}{cells}".trim_end()}\n"
}

fn draw_axis(last_second: Size) -> Phrase<row_room> {
  var axis = ""
  for second in last_second.round_down(strip_ticks / ticks_per_second)..=last_second {
    axis.add("{second}".pad_end(ticks_per_second))
  }

  phrase<row_room>(line_of("seconds", axis))
}

fn draw_strip(script_number: Size, start: Size) -> Strip {
  script = reels.scripts[script_number]
  poses = script.poses[start..].first_items(strip_ticks)
  var signals: [Row; 10] = [[0; row_room]; 10]
  signals[0] = row_of("sweep motor", poses.map(at => level(shafts.turns(at.sweep, at.step.sweep))))
  signals[1] =
    row_of("table motor", poses.map(at => level(shafts_of(at).is_table_driven(at.step.table))))
  for row, cam in Cam.all {
    signals[2 + row] = row_of(cam.name, poses.map(pose => level(shafts_of(pose).is_closed(cam))))
  }

  counts = poses.map(pose => counts_at(pose.stage, script.routine))
  Strip {
    steps: phrase<192>(draw_steps(poses)),
    signals,
    standing: row_of("pins standing", counts.map(cells => cells[0])),
    fallen: row_of("     fallen", counts.map(cells => cells[1])),
    held: row_of("     in table", counts.map(cells => cells[2])),
  }
}

fn shafts_of(pose: Pose) -> Shafts {
  Shafts { sweep: pose.sweep, table: pose.table, is_cam_early: pose.is_cam_early }
}

// The cells for the pins that are standing, fallen and in the table, unless some were dropped.
table counts_at(stage: Stage, routine: Routine) -> Str {
  :hit or :straightened | _                  => "??."
  :lifted or :dropped   | _                  => ".??"
  :swept                | :respot or :top_up => "..?"
  :swept                | _                  => "..."
  :loaded               | :respot            => "..?"
  :loaded               | _                  => "..X"
  :set                  | :respot            => "?.."
  :set                  | _                  => "X.."
}

// The names take turns on two rows, since a step can be narrower than its name.
fn draw_steps(poses: [Pose]) -> Text {
  var rows: [Text; 2] = ["", ""], row = 0
  for at, pose in poses {
    if at > 0 and poses[at - 1].step == pose.step { continue }
    rows[row] = "{rows[row].pad_end(at)}|{pose.step.name}"
    row = 1 - row
  }

  line_of("step", rows[0]) + line_of("", rows[1])
}
