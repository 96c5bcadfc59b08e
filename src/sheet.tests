import ./game { Count, Game }
import ./plain/sheet as plain
import ./spots

// If `names_all`, a ball that takes every standing pin is written by their numbers, and not as X.
fn expect_plain_sheets(aims: [Count], names_all: Bool) {
  var played = Game.new(), card = Card.new()
  for aim in aims {
    if played.is_over() { break }
    count = min(aim, played.standing)
    is_x = count == played.standing and not names_all
    var throws: List<Throw> = [
      if is_x { throw.takes_all } else { throw.of_pins(spots.all >> (10 - count)) },
    ]

    _ = played.roll(count)

    // The next game's first ball mustn't count as a bonus.
    if played.is_over() { throws.push(throw.takes_all) }
    var sheets = Page.new()
    card.add(edit sheets, throws)
    if played.is_over() {
      expect card.hits == [all_standing]
    } else {
      card.add_unfinished(edit sheets)
    }

    expect sheets.bytes().utf8_lossy() == plain.score_sheet(1, played)
  }
}

test "a game has the plain version's sheet after every ball" (aims: [Count; 21], names_all: Bool) {
  expect_plain_sheets(aims, names_all)
}

test "every tenth frame has the plain version's sheet" {
  names_all = each(false, true)
  for ending in 0..11 * 11 * 11 {
    aims: List<Count> = [ending % 11, ending / 11 % 11, ending / 121]
    expect_plain_sheets(List.filled(9, Count(10)) + aims, names_all)
  }
}
