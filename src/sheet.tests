import ./game { Count, Game }
import ./hits { all_standing }
import ./plain/sheet as plain
import ./spots

// If `names_all`, a ball that takes every standing pin is written by their numbers, and not as X.
// Otherwise a second ball that's aimed at ten is a /. One with no aim is a foul, and takes them
// all.
fn expect_plain_sheets(aims: [Count?], names_all: Bool) {
  var played = Game.new(), card = Card.new()
  for aim in aims {
    if played.is_over() { break }
    count = min(aim else 10, played.standing)
    is_x = count == played.standing and not names_all
    var throws: List<Throw> = [
      if aim is none {
        throw.foul
      } else if is_x and played.is_second_at_rack and aim == 10 {
        throw.spare
      } else if is_x {
        throw.takes_all
      } else {
        throw.of_pins(spots.all >> (10 - count))
      },
    ]

    _ = played.roll(count, aim is none)

    // The next game's first ball mustn't count as a bonus.
    if played.is_over() { throws.push(throw.takes_all) }
    var sheets = Page.new()
    card.add(edit sheets, throws)
    if played.is_over() {
      expect card.hits == [all_standing]
    } else {
      card.add_unfinished(edit sheets)
    }

    expect sheets.bytes().utf8_lossy() == plain.score_sheet(1, played)
  }
}

test "a game has the plain version's sheet after every ball" (aims: [Count; 21], names_all: Bool) {
  expect_plain_sheets(aims.map(aim => some(aim)), names_all)
}

test "a game with fouls has the plain version's sheets" (aims: [Count?; 21], names_all: Bool) {
  expect_plain_sheets(aims, names_all)
}

test "every tenth frame has the plain version's sheet" {
  names_all = each(false, true)
  for ending in 0..12 * 12 * 12 {
    aims = List.filled(9, 10) + [ending % 12, ending / 12 % 12, ending / 144]
    expect_plain_sheets(aims.map(aim => Count.of(aim)), names_all)
  }
}
