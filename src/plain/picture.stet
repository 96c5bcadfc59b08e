// A picture of the machine at one moment: a view from the side, and its three racks from above.
import ../conveyors { Conveyors, belt_places, wheel_pockets }
import ../deck { Deck }
import ../machine { Machine }
import ../shafts { Shafts, degrees_per_notch }
import ../spots { Spot, Spots }

pub const key = """
  o pin   n nudged   ? off its spot   x fallen   v upside down   . empty
  From the side, # is the sweep, [==] the table and i a row of pins. The bowler is to the left.

  """

// The side view has a row for each of the wheel's pockets, and the floor is under those.
const floor_row = wheel_pockets
const head_pin_column = 9
const pit_column = 29
const wheel_column = 35
const racks_column = 42

const cm_per_column = 6
const cm_per_row = 11
const cm_between_pin_rows = 26

// Each row of a rack, from the head pin back.
const rack_rows: [(Spot, Spot); 4] = [(1, 1), (2, 3), (4, 6), (7, 10)]

type Canvas { rows: [[u8; 80]; floor_row + 1] = [[' '; 80]; floor_row + 1] }

fn Canvas.write(edit self, row: Int, column: Int, text: Str) {
  @rows[row][column..column + text.size].copy_from(text.bytes)
}

pub fn draw(machine: Machine) -> Text {
  var canvas = Canvas {}
  canvas.draw_conveyors(machine.conveyors)
  canvas.draw_front(machine.deck, machine.shafts)
  canvas.draw_racks(machine.deck, machine.conveyors.bin)

  sweep_angle = machine.shafts.sweep * degrees_per_notch
  table_angle = machine.shafts.table * degrees_per_notch
  canvas.write(floor_row - 1, racks_column, "sweep shaft at {sweep_angle} degrees")
  canvas.write(floor_row, racks_column, "table shaft at {table_angle} degrees")

  var out = ""
  for row in canvas.rows { out.add("{row.trim_end().utf8_lossy()}\n") }
  out
}

fn Canvas.draw_conveyors(edit self, conveyors: Conveyors) {
  belt_column = wheel_column - belt_places - 1
  @write(0, head_pin_column - 1, "[ bin: {"{conveyors.bin.count_ones()}".pad_start(2)} ]<---------")
  for place in 0..belt_places {
    @write(0, belt_column + place, if (conveyors.belt >> place) & 1 == 1 { "o" } else { "." })
  }

  @write(0, wheel_column - 1, "<")
  @write(1, belt_column + 1, "belt")
  for pocket in 0..wheel_pockets {
    symbol = if (conveyors.inverted_in_wheel >> pocket) & 1 == 1 {
      "v"
    } else if (conveyors.wheel >> pocket) & 1 == 1 {
      "o"
    } else {
      "."
    }

    @write(floor_row - 1 - pocket, wheel_column, "({symbol})")
  }

  @write(floor_row, 2, "~".repeat(pit_column - 4))
  @write(floor_row, pit_column - 2, "pit: {"{conveyors.pit}".pad_end(2)} wheel")
}

fn Canvas.draw_front(edit self, deck: Deck, shafts: Shafts) {
  table = shafts.table_outline()
  held_row = row_at(table.bottom)
  inside = column_at(table.back) - column_at(table.front) - 1
  @write(held_row - 1, column_at(table.front), "[{"=".repeat(inside)}]")

  for at, (first, last) in rack_rows {
    row_spots = (spots.only(last) - spots.only(first)) | spots.only(last)
    column = column_at(at * cm_between_pin_rows)
    if deck.deadwood & row_spots != 0 { @write(floor_row - 1, column + 1, "x") }
    if deck.standing.pins & row_spots != 0 { @write(floor_row - 1, column, "i") }
    if deck.held.pins & row_spots != 0 { @write(held_row, column, "i") }
  }

  sweep = shafts.sweep_outline()
  @write(row_at(sweep.bottom), column_at(sweep.front), "#")
  @write(row_at(sweep.bottom) - 1, column_at(sweep.front), "#")
}

fn row_at(height: Int) -> Int { floor_row - 1 - height / cm_per_row }

fn column_at(distance: Int) -> Int { head_pin_column + distance.floor_div(cm_per_column) }

fn Canvas.draw_racks(edit self, deck: Deck, bin: Spots) {
  @draw_rack(0, "deck", [
    (deck.off_spot, "?"),
    (deck.standing.nudged, "n"),
    (deck.standing.pins, "o"),
    (deck.deadwood, "x"),
  ])
  @draw_rack(1, "table", [(deck.held.nudged, "n"), (deck.held.pins, "o")])
  @draw_rack(2, "bin", [(bin, "o")])
}

// Each spot gets the symbol of the first layer that has it. The head pin is at the bottom.
fn Canvas.draw_rack(edit self, position: Int, name: Str, layers: [(Spots, Str)]) {
  left = racks_column + 11 * position
  @write(0, left + (7 - name.size) / 2, name)
  for at, (first, last) in rack_rows {
    for spot in first..=last {
      layer = layers.first_where(((mask, _)) => spots.has(mask, spot))
      @write(4 - at, left + 3 - at + 2 * (spot - first), layer?.1 else ".")
    }
  }
}
