test "the moves follow the scoreboard through any run of games" (aims: [Count; 60]) {
  var game = Game.new(), turn: Turn = 0
  for aim in aims {
    count = min(aim, game.standing)
    made = move(turn, Hit(count))
    if count == game.standing { expect move(turn, all_standing) == made }
    expect positions[turn].frame == game.current
    expect made.is_last_at_rack == game.roll(count)
    expect made.is_last_at_rack == (made.ordinary_kind == last_ball)
    expect made.ends_game == game.is_over()
    if game.is_over() { game = Game.new() }
    turn = made.next
  }
}
