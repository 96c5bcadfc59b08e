import ./game { Count, Game }
import ./hits { all_standing }
import ./plain/sheet as plain
import ./spots

// A bowler takes that many pins, or as many as are standing. A foul takes them all.
type Aim = up_to(Count) | foul

// How a ball that takes every standing pin is written. Where a / isn't allowed, X stands in for it.
type Spelling = numbers | x | slash

fn throw_of(count: Count, spelling: Spelling, played: Game) -> Throw {
  if count < played.standing or spelling == :numbers {
    return throw.of_pins(spots.all >> (10 - count))
  }

  if spelling == :slash and played.is_second_at_rack { throw.spare } else { throw.takes_all }
}

fn expect_plain_sheets(aims: [Aim], spellings: [Spelling]) {
  var played = Game.new(), card = Card.new()
  for at, aim in aims {
    if played.is_over() { break }
    var throws = List<Throw>()
    match aim {
      :up_to(most) => {
        count = min(most, played.standing)
        throws.push(throw_of(count, spellings[at], played))
        _ = played.roll(count)
      }
      :foul => {
        throws.push(throw.foul)
        _ = played.roll(played.standing, is_foul: true)
      }
    }

    // The next game's first ball mustn't count as a bonus.
    if played.is_over() { throws.push(throw.takes_all) }
    var sheets = Page.new()
    card.add(edit sheets, throws)
    if played.is_over() {
      expect card.hits == [all_standing]
    } else {
      card.add_unfinished(edit sheets)
    }

    expect sheets.bytes().utf8_lossy() == plain.score_sheet(1, played)
  }
}

test "a game has the plain version's sheet after every ball" (
  counts: [Count; most_balls],
  spellings: [Spelling; most_balls],
) {
  expect_plain_sheets(counts.map(count => Aim.up_to(count)), spellings)
}

test "a game with fouls has the plain version's sheets" (
  aims: [Aim; most_balls],
  spellings: [Spelling; most_balls],
) {
  expect_plain_sheets(aims, spellings)
}

test "every tenth frame has the plain version's sheet" {
  spellings = List.filled(12, each(Spelling.all))
  aims = List.filled_by(11, count => Aim.up_to(count)) + [Aim.foul]
  nine_strikes = List.filled(9, Aim.up_to(10))
  for first in aims {
    for second in aims {
      for third in aims {
        expect_plain_sheets(nine_strikes + [first, second, third], spellings)
      }
    }
  }
}
