import ../ball { Ball }
import ./film
import ./lane { Lane }

fn shots_of(ball: Ball) -> List<Machine> {
  var lane = Lane.new()
  film.record(edit lane, ball).shots
}

test "the table holds a split while the sweep waits" {
  ball = Ball { knocked: spots.all & ~spots.of([7, 10]), nudged: spots.of([7]) }
  expect draw(shots_of(ball)[32]).lines() == [
    "        [ bin: 10 ]<--------o.....<(.)     deck       table       bin",
    "                             belt  (.)    . x x .    n . . o    o o o o",
    "                                   (.)     x x x      . . .      o o o",
    "                                   (.)      x x        . .        o o",
    "        [=================]        (.)       x          .          o",
    "                      i            (.)",
    "    #                              (.)",
    "    #     x   x   x    x           (.)    sweep shaft at 60 degrees",
    "  ~~~~~~~~~~~~~~~~~~~~~~~~~pit: 0  wheel  table shaft at 270 degrees",
  ]
}

test "every picture of a cycle shows all 21 pins" (knocked: Spots) {
  left = spots.all & ~knocked
  ball = Ball { knocked, upside_down: knocked & 0b11, off_spot: left & 0xf0, nudged: left & 0x0f }
  for now in shots_of(ball) {
    rows = draw(now).lines().map(row => "{row}")
    var pins = rows[0][28..34].count("o") + now.conveyors.pit
    for row in rows[..8] {
      pins += row[35..38].bytes.count(symbol => symbol is 'o' | 'v')
    }

    for row in rows[1..5] {
      pins += row[42..].bytes.count(symbol => symbol is not ' ' | '.')
    }

    expect pins == 21 and rows[8].contains("pit: {now.conveyors.pit} ")
  }
}
