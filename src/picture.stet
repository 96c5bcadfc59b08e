// A picture of the machine at one moment: a view from the side, and its three racks from above.
//
// Everything but the pins depends only on the shafts' angles, so it's drawn when the program is
// built. Each of the 60 cells that can show a pin is left as a blank with a number. A picture works
// out all of their symbols in one vector, and shuffles those into the blanks.
import ./conveyors { belt_places, wheel_pockets }
import ./film { Film, Racks }
import ./page { phrase, put_text }
import ./reels { Tick }
import ./shafts { Shafts, degrees_per_notch, notches }
import ./spots { Spot, Spots }

pub const key = """
  o pin   n nudged   ? off its spot   x fallen   v upside down   . empty
  From the side, # is the sweep, [==] the table and i a row of pins. The bowler is to the left.

  """

// The room that a picture needs.
pub const room = 9 * 64

// A bit for each numbered cell. These are the first of each kind.
type Cells = u64

const wheel_cells = 0
const belt_cells = wheel_cells + wheel_pockets
const bin_cells = belt_cells + belt_places
const deck_cells = bin_cells + 10
const table_cells = deck_cells + 10

// The side view has a cell for each row of a rack. A low table has its pins where the deck does.
const standing_cells = table_cells + 10
const held_cells = standing_cells + 4
const upright_cells = held_cells + 4
const fallen_cells = upright_cells + 4

// By cell, its symbol with a pin and without.
const full: [u8; 64] = phrase<64>("o".repeat(standing_cells) + "i".repeat(12) + "xxxx").bytes
const empty: [u8; 64] = phrase<64>(".".repeat(standing_cells)).bytes

// In a backdrop, a blank is this plus its cell's number.
const blank: u8 = 0x80

type Place = u16 where it <= room - 2

data Backdrop { text: [u8; room], size: u16, pit_count: Place }

// Which cells of the deck and the table have which symbols.
pub data Front { pins: Cells = 0, fallen: Cells = 0, nudged: Cells = 0, off_spot: Cells = 0 }

const angles = Set.of(
  reels.scripts.flat_map(script => script.poses.map(pose => (pose.sweep, pose.table)))
).keys()

const backdrops = angles.map(((sweep, table)) => draw_backdrop(Shafts { sweep, table }))

const backdrop_numbers = List.filled_by(
  notches * notches,
  at => u8(angles.find((u8(at / notches), u8(at % notches))) else 0),
)

// By a rack's pins, a bit for each of its rows that has any.
const occupied_rows = List.filled_by(spots.all + 1, pins => rows_of(Spots(pins)))

// By a count of pins.
const bin_counts = List.filled_by(11, count => pair_of("{count}".pad_start(2)))
const pit_counts = List.filled_by(conveyors.stock + 1, count => pair_of("{count}".pad_end(2)))

pub inline fn Front.of(racks: Racks) -> Front {
  standing = u64(racks.standing) << deck_cells
  held = u64(racks.held) << table_cells
  standing_rows = u64(occupied_rows[racks.standing])
  held_rows = u64(occupied_rows[racks.held])
  side = (standing_rows << standing_cells)
    | (held_rows << held_cells)
    | ((standing_rows | held_rows) << upright_cells)
    | (u64(occupied_rows[racks.deadwood]) << fallen_cells)
  nudged = (u64(racks.nudged) << deck_cells) | (u64(racks.nudged) << table_cells)
  Front {
    pins: standing | held | side,
    fallen: u64(racks.deadwood) << deck_cells,
    nudged: nudged & (standing | held),
    off_spot: u64(racks.off_spot) << deck_cells,
  }
}

// Draws the machine at this tick, with a blank line under it. Returns how many bytes that took.
pub inline fn draw(edit out: [u8], film: Film, tick: Tick, front: Front) -> Size {
  require out.size == room

  pose = film.script.poses[tick]
  look = film.look(tick)
  bin = u64(film.bin(tick)) << bin_cells
  pins = front.pins | bin | (u64(look.belt) << belt_cells) | look.wheel
  var symbols = [u8(0); 64]
  for k in 0..64 {
    symbols[k] = if (pins >> k) & 1 == 1 { full[k] } else { empty[k] }
  }

  mark(edit symbols, front.fallen, 'x')
  if front.nudged | front.off_spot | film.play.ball.upside_down != 0 {
    mark(edit symbols, front.nudged, 'n')
    mark(edit symbols, front.off_spot, '?')
    mark(edit symbols, film.inverted_in_wheel(tick), 'v')
  }

  backdrop = backdrops[backdrop_numbers[Int(pose.sweep) * notches + pose.table]]
  for at in 0..room by 64 {
    var row = [u8(0); 64]
    for k in 0..64 {
      byte = backdrop.text[at + k]
      row[k] = if byte >= blank { symbols[Int(byte & 63)] } else { byte }
    }

    for k in 0..64 { out[at + k] = row[k] }
  }

  out.store_le16(bin_count_column, bin_counts[look.bin])
  out.store_le16(backdrop.pit_count, pit_counts[look.pit])
  backdrop.size
}

inline fn mark(edit symbols: [u8; 64], cells: Cells, symbol: u8) {
  for k in 0..64 {
    symbols[k] = if (cells >> k) & 1 == 1 { symbol } else { symbols[k] }
  }
}

// The rest runs when the program is built.

// Each @ is an angle.
const scenery = """
          [ bin:    ]<--------......<(.)     deck       table       bin
                               belt  (.)    . . . .    . . . .    . . . .
                                     (.)     . . .      . . .      . . .
                                     (.)      . .        . .        . .
                                     (.)       .          .          .
                                     (.)
                                     (.)
                                     (.)    sweep shaft at @ degrees
    ~~~~~~~~~~~~~~~~~~~~~~~~~pit:    wheel  table shaft at @ degrees


  """

const deck_row = 7
const head_pin_column = 9
const bin_count_column = 15
const belt_column = 28
const pit_count_column = 32
const pocket_column = 36
const racks_column = 42
const rack_spacing = 11

const cm_per_column = 6
const cm_per_row = 11
const cm_between_pin_rows = 26

// Each row of a rack, from the head pin back.
const rack_rows: [(Spot, Spot); 4] = [(1, 1), (2, 3), (4, 6), (7, 10)]

type Canvas { text: [u8; room], row_starts: List<Size> }

fn Canvas.write(edit self, row: Int, column: Int, text: [u8]) {
  _ = put_text(edit @text, @row_starts[row] + column, text)
}

fn Canvas.leave_blank(edit self, row: Int, column: Int, cell: Int) {
  @write(row, column, [blank + u8(cell)])
}

fn draw_backdrop(shafts: Shafts) -> Backdrop {
  drawing = scenery
    .replace_first("@", "{shafts.sweep * degrees_per_notch}")
    .replace_first("@", "{shafts.table * degrees_per_notch}")
  row_starts: List<Size> = [0] + drawing.bytes.find_all_bytes("\n").map(end => Size(end + 1))
  var canvas = Canvas { text: phrase<room>(drawing).bytes, row_starts }
  canvas.draw_conveyors()
  canvas.draw_racks()
  canvas.draw_front(shafts)
  Backdrop {
    text: canvas.text,
    size: u16(drawing.size),
    pit_count: Place(row_starts[deck_row + 1] + pit_count_column),
  }
}

fn Canvas.draw_conveyors(edit self) {
  for place in 0..belt_places { @leave_blank(0, belt_column + place, belt_cells + place) }
  for pocket in 0..wheel_pockets {
    @leave_blank(deck_row - pocket, pocket_column, wheel_cells + pocket)
  }
}

// The head pin is at the bottom.
fn Canvas.draw_racks(edit self) {
  for rack, cells in [deck_cells, table_cells, bin_cells] {
    for row, (first, last) in rack_rows {
      left = racks_column + rack * rack_spacing + 3 - row
      for spot in first..=last {
        @leave_blank(4 - row, left + 2 * (spot - first), cells + spot - 1)
      }
    }
  }
}

fn Canvas.draw_front(edit self, shafts: Shafts) {
  table = shafts.table_outline()
  held_row = row_at(table.bottom)
  inside = column_at(table.back) - column_at(table.front) - 1
  @write(held_row - 1, column_at(table.front), "[{"=".repeat(inside)}]")

  for row in 0..rack_rows.size {
    column = column_at(row * cm_between_pin_rows)
    @leave_blank(deck_row, column + 1, fallen_cells + row)
    @leave_blank(deck_row, column, standing_cells + row)
    @leave_blank(
      held_row,
      column,
      row + if held_row == deck_row { upright_cells } else { held_cells },
    )
  }

  sweep = shafts.sweep_outline()
  @write(row_at(sweep.bottom), column_at(sweep.front), "#")
  @write(row_at(sweep.bottom) - 1, column_at(sweep.front), "#")
}

fn row_at(height: Int) -> Int { deck_row - height / cm_per_row }

fn column_at(distance: Int) -> Int { head_pin_column + distance.floor_div(cm_per_column) }

type Rows = u8 where it < 16

fn rows_of(pins: Spots) -> Rows {
  var rows: Rows = 0
  for row, (first, last) in rack_rows {
    for spot in first..=last {
      if spots.has(pins, spot) { rows |= u8(1) << row }
    }
  }

  rows
}

fn pair_of(text: Str) -> u16 { text.bytes.load_le16(0) }
