// A picture of the machine at one moment: a view from the side, and its three racks from above.
//
// Everything but the pins depends only on the shafts' angles, so it's drawn when the program is
// built. The pins are then stamped on a copy of that backdrop, up to eight cells at a time.
import ./conveyors { belt_places, wheel_pockets }
import ./film { Film, Racks }
import ./page { Phrase, phrase, put, put_text }
import ./reels { Look, Tick }
import ./shafts { Shafts, degrees_per_notch, notches }
import ./spots { Spot, Spots }

pub const key = """
  o pin   n nudged   ? off its spot   x fallen   v upside down   . empty
  From the side, # is the sweep, [==] the table and i a row of pins. The bowler is to the left.

  """

// The room that a picture needs.
pub const room = 576

// The sweep and the table are left out, and each @ is an angle. The sizes of these rows never
// change, so the pins always go in the same places, up to the first @.
const scenery = """
          [ bin:    ]<--------......<(.)     deck       table       bin
                               belt  (.)    . . . .    . . . .    . . . .
                                     (.)     . . .      . . .      . . .
                                     (.)      . .        . .        . .
                                     (.)       .          .          .
                                     (.)
                                     (.)
                                     (.)    sweep shaft at @ degrees
    ~~~~~~~~~~~~~~~~~~~~~~~~~pit:    wheel  table shaft at @ degrees


  """

const row_starts = [0, 70, 142, 213, 283, 352, 391, 430]
const deck_row = 7

const head_pin_column = 9
const bin_count_column = 15
const belt_column = 28
const pocket_column = 36
const racks_column = 42
const rack_spacing = 11

const cm_per_column = 6
const cm_per_row = 11
const cm_between_pin_rows = 26

// Each row of a rack, from the head pin back.
const rack_rows: [(Spot, Spot); 4] = [(1, 1), (2, 3), (4, 6), (7, 10)]

type Place = u16 where it <= room - 16

data Backdrop {
  text: Phrase<room>,
  // Where the side view of the table's pins begins.
  held: Place,
  sweep: [Place; 2],
  pit: Place,
}

// Eight cells. In a stencil, each is 1 if it has a pin and otherwise 0.
type Cells = u64

// Where a rack's pins show, in its four rows from above and its 16 columns from the side.
data Stencil { rows: [Cells; 4], side: [Cells; 2] }

const angles = Set.of(
  reels.scripts.flat_map(script => script.poses.map(pose => (pose.sweep, pose.table)))
).keys()

const backdrops = angles.map(((sweep, table)) => draw_backdrop(Shafts { sweep, table }))

const backdrop_numbers = List.filled_by(
  notches * notches,
  at => u8(angles.find((u8(at / notches), u8(at % notches))) else 0),
)

const stencils = List.filled_by(spots.all + 1, pins => stencil_of(Spots(pins)))
const empty_rack = rack_cells(0, 0)
const bin_racks = List.filled_by(11, count => rack_cells(2, filled_slots(count)))
const bin_counts = List.filled_by(11, count => phrase<2>("{count}".pad_start(2)).bytes)
const pit_counts = List.filled_by(conveyors.stock + 1, count => phrase<2>("{count}").bytes)

const belts =
  List.filled_by(1 << belt_places, belt => phrase<8>("{places(belt, belt_places)}<(").bytes)

const wheels =
  List.filled_by(1 << wheel_pockets, wheel => phrase<8>(places(wheel, wheel_pockets)).bytes)

const blank_cells: Cells = 0x2020_2020_2020_2020

// Draws the machine at this tick, with a blank line under it. Returns how many bytes that took.
pub inline fn draw(edit out: [u8], film: Film, tick: Tick, racks: Racks) -> Size {
  require out.size == room

  pose = film.script.poses[tick]
  backdrop = backdrops[backdrop_numbers[Int(pose.sweep) * notches + pose.table]]
  size = put(edit out, 0, backdrop.text)
  draw_conveyors(edit out, film.look(tick), backdrop)
  draw_pins(edit out, racks, backdrop)
  if film.play.ball.upside_down != 0 { mark_inverted(edit out, film.inverted_in_wheel(tick)) }
  size
}

inline fn draw_conveyors(edit out: [u8], look: Look, backdrop: Backdrop) {
  _ = put_text(edit out, bin_count_column, bin_counts[look.bin])
  _ = put_text(edit out, belt_column, belts[look.belt])
  _ = put_text(edit out, backdrop.pit, pit_counts[look.pit])
  pockets = wheels[look.wheel]
  for pocket in 0..wheel_pockets { out[pocket_place(pocket)] = pockets[pocket] }
  bin = bin_racks[look.bin]
  for row in 0..4 { out.store_le64(rack_place(2, row), bin[row]) }
}

fn mark_inverted(edit out: [u8], pockets: u8) {
  for pocket in 0..wheel_pockets {
    if (pockets >> pocket) & 1 == 1 { out[pocket_place(pocket)] = 'v' }
  }
}

inline fn draw_pins(edit out: [u8], racks: Racks, backdrop: Backdrop) {
  standing = stencils[racks.standing]
  deadwood = stencils[racks.deadwood]
  held = stencils[racks.held]
  for row in 0..4 {
    with_pins = stamp(empty_rack[row], standing.rows[row], '.', 'o')
    out.store_le64(rack_place(0, row), stamp(with_pins, deadwood.rows[row], '.', 'x'))
    out.store_le64(rack_place(1, row), stamp(empty_rack[row], held.rows[row], '.', 'o'))
  }

  if racks.nudged | racks.off_spot != 0 {
    restamp(edit out, 0, racks.standing & racks.nudged, 'n')
    restamp(edit out, 1, racks.held & racks.nudged, 'n')
    restamp(edit out, 0, racks.off_spot, '?')
  }

  // A fallen pin lies just behind where it stood. A table that's low has its pins in the same row.
  deck = row_starts[deck_row] + head_pin_column
  is_low = u64(Int(backdrop.held == deck))
  for half in 0..2 {
    upright = standing.side[half] | (held.side[half] *% is_low)
    cells = stamp(stamp(blank_cells, upright, ' ', 'i'), deadwood.side[half] <<% 8, ' ', 'x')
    out.store_le64(backdrop.held + 8 * half, stamp(blank_cells, held.side[half], ' ', 'i'))
    out.store_le64(deck + 8 * half, cells)
  }

  for place in backdrop.sweep { out[place] = '#' }
}

// Changes the stencil's cells from one symbol to a later one. No cell carries into the next.
inline fn stamp(cells: Cells, stencil: Cells, from: u8, to: u8) -> Cells {
  cells +% stencil *% u64(to - from)
}

fn restamp(edit out: [u8], rack: Size, pins: Spots, symbol: u8) {
  for row, stencil in stencils[pins].rows {
    at = rack_place(rack, row)
    out.store_le64(at, (out.load_le64(at) & ~(stencil * 0xff)) | (stencil * symbol))
  }
}

inline fn pocket_place(pocket: Size) -> Size { row_starts[deck_row - pocket] + pocket_column }

// The head pin is at the bottom.
inline fn rack_place(rack: Size, row: Size) -> Size {
  row_starts[4 - row] + racks_column + rack * rack_spacing
}

// The rest runs when the program is built.

fn draw_backdrop(shafts: Shafts) -> Backdrop {
  drawing = scenery
    .replace_first("@", "{shafts.sweep * degrees_per_notch}")
    .replace_first("@", "{shafts.table * degrees_per_notch}")
  var text = phrase<room>(drawing)

  table = shafts.table_outline()
  held_row = row_at(table.bottom)
  bar = "[{"=".repeat(column_at(table.back) - column_at(table.front) - 1)}]"
  _ = put_text(edit text.bytes, row_starts[held_row - 1] + column_at(table.front), bar)

  sweep = shafts.sweep_outline()
  Backdrop {
    text,
    held: Place(row_starts[held_row] + head_pin_column),
    sweep: [
      Place(row_starts[row_at(sweep.bottom)] + column_at(sweep.front)),
      Place(row_starts[row_at(sweep.bottom) - 1] + column_at(sweep.front)),
    ],
    pit: Place((drawing.find_bytes("pit: ") else panic("the scenery has a pit")) + 5),
  }
}

fn row_at(height: Int) -> Int { deck_row - height / cm_per_row }

fn column_at(distance: Int) -> Int { head_pin_column + distance.floor_div(cm_per_column) }

fn stencil_of(pins: Spots) -> Stencil {
  var stencil = Stencil { rows: [0; 4], side: [0; 2] }
  for row, (first, last) in rack_rows {
    column = column_at(row * cm_between_pin_rows) - head_pin_column
    for spot in first..=last {
      if not spots.has(pins, spot) { continue }
      stencil.rows[row] |= u64(1) << (8 * (3 - row + 2 * (spot - first)))
      stencil.side[column / 8] |= u64(1) << (8 * (column % 8))
    }
  }

  stencil
}

fn rack_cells(rack: Size, pins: Spots) -> [Cells; 4] {
  var cells = stencil_of(pins).rows
  for row, edit stencil in cells {
    stencil = stamp(scenery.bytes.load_le64(rack_place(rack, row)), stencil, '.', 'o')
  }

  cells
}

fn filled_slots(count: Size) -> Spots { spots.of(conveyors.feed_order[..count]) }

fn places(mask: Int, count: Size) -> Text {
  List.filled_by(count, at => if (mask >> at) & 1 == 1 { "o" } else { "." }).join("")
}
