// Why looking a frame up by its three balls gives what the rules do.
part of sheet

spec fn are_hits(game: [u8]) -> Bool {
  every hit in game { is_bowled(hit) }
}

// `hits` has the start of the game, padded if that's too short.
spec fn is_window_on(game: [u8], hits: [u8]) -> Bool {
  hits.size == window and are_hits(game) and every k in 0..window {
    hits[k] == if k < game.size { game[k] } else { unbowled }
  }
}

spec fn is_frame_start(game: [u8], frame: Int, ball: Int) -> Bool {
  ball == rules.frame_start(game, frame) and not rules.is_second_at_rack(game, ball)
}

spec fn is_blank(out: [u8], frame: Int) -> Bool {
  require out.size == blank_size, 0 <= frame <= tenth

  at = total_start(frame)
  out[at] == ' ' and out[at + 1] == ' ' and out[at + 2] == ' '
}

proof fn box_follows_the_rules(game: [u8], hits: [u8], frame: Int, ball: Int) {
  require is_window_on(game, hits), 0 <= frame <= tenth, is_frame_start(game, frame, ball)

  spec box = boxes[place_of(hits[ball], hits[ball + 1], hits[ball + 2])]
  claim 2 <= box.balls <= 3
  claim rules.is_scored(game, frame) == (hits[ball + box.balls - 1] != unbowled)
  claim if rules.is_scored(game, frame) {
    box.points == rules.points(game, frame) and ball + box.balls == rules.counted_until(game, frame)
  }

  claim is_frame_start(game, frame + 1, ball + if is_strike(hits[ball]) { 1 } else { 2 })
  claim if rules.is_over(game) { rules.is_scored(game, frame) }

  prove check.has_passed
  place = place_of(hits[ball], hits[ball + 1], hits[ball + 2])
  prove is_box_right(place)
}

proof fn total_is_spelled(total: Int) {
  require 0 <= total <= 300
  claim is_total_right(total)

  // The check below has tried every total.
  prove check.has_passed
}

spec fn place_of(first: u8, second: u8, third: u8) -> Int { first + 256 * second + 16 * third }

// Nothing is proved about how the tables are filled. As the claims are proved, each entry is
// checked.
type Check { has_passed: Bool }
  claim if @has_passed {
    (every place in 0..boxes.size { is_box_right(place) })
      and every total in 0..301 { is_total_right(total) }
  }

const check = Check.run()

fn Check.run() -> Check {
  Check {
    has_passed: (every place in 0..boxes.size { is_box_right(place) })
      and every total in 0..301 { is_total_right(total) },
  }
}

fn counted(hit: Size) -> Size {
  if hit == foul { 0 } else { hit }
}

fn is_box_right(place: Size) -> Bool {
  require place < boxes.size

  (first, second, third) = (counted(place % 16), counted(place / 256), counted(place / 16 % 16))
  box = boxes[place]
  if not is_bowled(first) or not is_bowled(second) { return box.balls == 3 }

  two = if first >= 10 { 10 + min(second, 10) } else { min(first + second, 10) }
  bonus = min(third, if first >= 10 and second < 10 { 10 - second } else { 10 })
  if two < 10 { return box.balls == 2 and box.points == two }
  box.balls == 3 and (not is_bowled(third) or box.points == two + bonus)
}

fn is_total_right(total: Size) -> Bool {
  require total <= 300

  digits = totals[total]
  digits[0] == (if total >= 100 { '0' + total / 100 } else { ' ' })
    and digits[1] == (if total >= 10 { '0' + total / 10 % 10 } else { ' ' })
    and digits[2] == '0' + total % 10
}
