// Every point that a game can get to, found by running the scoreboard when the program is built.
part proofs/turns

import ./game { Count, Frame, Game }
import ./hits { Hit, all_standing, foul, spare }
import ./kinds { Kind, last_ball }
import ./position { Position }
import ./spots { Spots }

// A frame, and the balls that have been bowled in it, by its place in `games`.
pub type Turn = u8

// What a ball does to the game. A foul or a gutter ball has a miss's Move.
pub data Move {
  next: Turn = 0,
  is_last_at_rack: Bool = false,
  // What `kinds.of_ball` gives for a ball that's neither a foul nor a gutter ball, ready for a loop
  // that plays no others.
  ordinary_kind: Kind = last_ball,
  ends_game: Bool = false,
  // It's a / on a rack's first ball, so it mustn't be played.
  is_misplaced_spare: Bool = false,
  // The spots whose fallen pins stay down for the next ball, which is all of them or none.
  stays_down: Spots = 0,
  // This makes a Move eight bytes, which is cheaper to index.
  padding: u8 = 0,
}

type Survey {
  games: List<Game> = [],
  numbers: Map<(Int, Frame), Turn> = Map(),
  // By Hit and then Turn, which leaves just one load between a ball's Turn and the next ball's.
  moves: [[Move; 256]; 16] = [[Move {}; 256]; 16],
}

const survey = Survey.of_game()

// A game at each Turn. The first is a new one.
const games = copy survey.games

// Where each Turn is in its game.
pub const positions = games.map(position_of)

const moves = survey.moves

// The hit can't be of more pins than are standing.
pub inline fn move(turn: Turn, hit: Hit) -> Move { moves[hit][turn] }

fn position_of(game: Game) -> Position {
  Position {
    frame: u8(game.current),
    balls: u8(game.frames[game.current].size),
    first: if game.is_second_at_rack { 10 - game.standing } else { none },
  }
}

pub spec fn can_come(turn: Turn, hit: Hit) -> Bool {
  turn < positions.size
    and (hit <= positions[turn].standing() or hit == all_standing or hit == spare or hit == foul)
}

// Says whether the table has the move that the rules give.
pub spec fn is_right(turn: Turn, hit: Hit) -> Bool {
  require can_come(turn, hit)

  now = positions[turn]
  count = Count(if hit == foul { 0 } else { min(hit, now.standing()) })
  made = move(turn, hit)
  made.next < positions.size
    and positions[made.next] == now.after(count)
    and made.ends_game == now.ends_game(count)
    and made.is_misplaced_spare == (hit == spare and now.first is none)
    and made.is_last_at_rack == now.is_last_at_rack(count)
    and made.ordinary_kind
      == (if made.is_last_at_rack { last_ball } else { kinds.of_first_ball(count) })
    and made.stays_down == (if now.after(count).first is none { 0 } else { spots.all })
}

// The table has the right move for every ball that can come.
pub proof fn table_is_right(turn: Turn, hit: Hit) {
  require can_come(turn, hit)
  claim is_right(turn, hit)

  prove check.has_passed
}

fn Survey.of_game() -> Survey {
  var found = Survey {}, done = 0
  _ = found.number(Game.new())
  while done < found.games.size {
    standing = found.games[done].standing
    for count in 0..=standing { found.moves[count][done] = found.try_ball(done, count) }
    found.moves[all_standing][done] = found.moves[standing][done]
    found.moves[spare][done] = Move {
      ..found.moves[standing][done],
      is_misplaced_spare: not found.games[done].is_second_at_rack,
    }

    found.moves[foul][done] = found.moves[0][done]
    done += 1
  }

  found
}

fn Survey.number(edit self, game: Game) -> Turn {
  if game.is_over() { return 0 }
  turn = @numbers.get_or_insert((game.current, game.frames[game.current]), Turn(@games.size))
  if turn == @games.size { @games.push(game) }
  turn
}

fn Survey.try_ball(edit self, turn: Size, count: Count) -> Move {
  var game = copy @games[turn]
  is_last_ball = game.roll(count)
  Move {
    next: @number(game),
    is_last_at_rack: is_last_ball,
    ordinary_kind: if is_last_ball { last_ball } else { kinds.of_first_ball(count) },
    ends_game: game.is_over(),
    stays_down: if is_last_ball or count == 10 { 0 } else { spots.all },
  }
}
