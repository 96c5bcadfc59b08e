// Nothing is proved about how the survey fills the table. As the claims are proved, each entry is
// checked against the rules.
part of turns

type Check { has_passed: Bool }
  claim if @has_passed {
    every turn: Turn { is_turn_right(turn) }
  }

const check = Check.run()

fn Check.run() -> Check {
  for turn in 0..256 {
    invariant every done in 0..turn { is_turn_right(Turn(done)) }

    if not check_turn(Turn(turn)) { return Check { has_passed: false } }
  }

  Check { has_passed: true }
}

spec fn is_turn_right(turn: Turn) -> Bool {
  opaque

  every hit in 0..16 { not can_come(turn, Hit(hit)) or is_right(turn, Hit(hit)) }
}

fn check_turn(turn: Turn) -> Bool {
  claim if result { is_turn_right(turn) }

  for hit in 0..16 {
    if not check_move(turn, Hit(hit)) { return false }
  }

  true
}

fn check_move(turn: Turn, hit: Hit) -> Bool {
  claim if result and can_come(turn, hit) { is_right(turn, hit) }

  now = positions.get(turn) else return true
  if hit > now.standing() and hit != all_standing and hit != spare and hit != foul { return true }

  count = Count(if hit == foul { 0 } else { min(Int(hit), now.standing()) })
  made = move(turn, hit)
  next = positions.get(made.next) else return false
  next == now.after(count)
    and made.ends_game == now.ends_game(count)
    and made.is_misplaced_spare == (hit == spare and now.first is none)
    and made.is_last_at_rack == now.is_last_at_rack(count)
    and made.ordinary_kind
      == (if made.is_last_at_rack { last_ball } else { kinds.of_first_ball(count) })
    and made.stays_down == (if next.first is none { 0 } else { spots.all })
}
