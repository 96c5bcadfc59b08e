import ./game { Game }
import ./plain/sheet as plain

fn expect_plain_sheets(aims: [game.Count]) {
  var played = Game.new(), counts = List<Count>()
  for aim in aims {
    if played.is_over() { break }
    counts.push(Count(min(aim, played.standing)))
    _ = played.roll(counts[counts.size - 1])

    var sheets = Page.new()
    if played.is_over() {
      // The next game's first ball mustn't count as a bonus.
      followed = counts + List.filled(window, Count(10))
      expect add_finished(edit sheets, 7, 1, followed) == counts.size
    } else {
      add_unfinished(edit sheets, 7, counts)
    }

    expect sheets.bytes().utf8_lossy() == plain.score_sheet(7, played)
  }
}

test "a game has the plain version's sheet after every ball" (aims: [game.Count; 21]) {
  expect_plain_sheets(aims)
}

test "every tenth frame has the plain version's sheet" {
  for ending in 0..11 * 11 * 11 {
    aims: List<game.Count> = [ending % 11, ending / 11 % 11, ending / 121]
    expect_plain_sheets(List.filled(9, game.Count(10)) + aims)
  }
}
