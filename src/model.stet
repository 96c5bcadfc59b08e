// What a run of balls has to come to, with no tables and no guesses. Only claims use it.
//
// It's put together from the machine's claims and from Position, which follows the rules.
import ./ball { Ball }
import ./batch { Batch }
import ./conveyors { Conveyors }
import ./deck { Rack }
import ./game { Count }
import ./machine { Machine, Report, Timing, gist_of, rack_after, stops_for, timing }
import ./position { Position }
import ./spots

// How things stand between balls.
pub spec data Scene { position: Position, rack: Rack, conveyors: Conveyors }

pub spec fn Scene.of(machine: Machine, position: Position) -> Scene {
  Scene { position, rack: machine.deck.standing, conveyors: machine.conveyors }
}

// How many pins the ball scores.
pub fn count_of(ball: Ball) -> Count {
  if ball.foul { 0 } else { ball.knocked.count_ones() }
}

pub spec fn Scene.is_last_at_rack(self, ball: Ball) -> Bool {
  @position.is_last_at_rack(count_of(ball))
}

pub spec fn Scene.left_by(self, ball: Ball) -> Rack {
  pins = @rack.pins & ~ball.knocked
  Rack { pins, nudged: (@rack.nudged | ball.nudged) & pins }
}

pub spec fn Scene.timing_of(self, ball: Ball) -> Timing {
  timing(@conveyors, gist_of(ball, @left_by(ball), @is_last_at_rack(ball)))
}

pub spec fn Scene.calls_for(self, ball: Ball) -> Int { stops_for(ball, @is_last_at_rack(ball)) }

pub spec fn Scene.after(self, ball: Ball) -> Scene {
  Scene {
    position: @position.after(count_of(ball)),
    rack: rack_after(@left_by(ball), @is_last_at_rack(ball), ball.foul),
    conveyors: @timing_of(ball).conveyors,
  }
}

// Whatever a foul knocks over, the game goes on as it does after a miss, and ten pins stand.
pub proof fn foul_is_like_a_miss(scene: Scene, ball: Ball) {
  require ball.foul
  claim scene.after(ball).position == scene.after(Ball {}).position
  claim scene.after(ball).rack.pins == spots.all
}

// A gutter ball can come at any rack. It needs no help, and leaves the game and the pins as a miss
// does, so every later line means the same.
pub proof fn gutter_is_like_a_miss(scene: Scene, foul: Bool) {
  spec (gutter, miss) = (Ball { gutter: true, foul }, Ball { foul })
  claim gutter.is_possible(scene.rack.pins) and scene.calls_for(gutter) == 0
  claim scene.after(gutter).position == scene.after(miss).position
  claim scene.after(gutter).rack == scene.after(miss).rack
}

// Runs the machine a tick at a time. Nothing calls this: it's here for its claims.
pub fn run_machine(edit machine: Machine, position: Position, ball: Ball) -> Report {
  require machine.is_at_rest(), ball.is_possible(machine.deck.standing.pins)

  spec before = Scene.of(old machine, position)
  claim machine.is_at_rest()
  claim Scene.of(machine, position.after(count_of(ball))) == before.after(ball)
  claim result.ticks == before.timing_of(ball).ticks
  claim result.calls_for_help == before.calls_for(ball)

  spec rack = machine.deck.standing
  prove before.left_by(ball).nudged == (rack.nudged & ~ball.knocked) | ball.nudged
  machine.cycle(ball, position.is_last_at_rack(count_of(ball)), _ => {})
}

// All that the reports may say about a ball.
pub spec data Account {
  number: Int,
  game: Int,
  position: Position,
  conveyors: Conveyors,
  ball: Ball,
  is_last_at_rack: Bool,
  left: Rack,
  ticks: Int,
  calls_for_help: Int,
}

// A lane that has `played` so many of a batch's throws.
pub spec data Model {
  scene: Scene,
  played: Int,
  balls: Int = 0,
  fouls: Int = 0,
  finished_games: Int = 0,
  calls_for_help: Int = 0,
  ticks: Int = 0,
}

pub spec fn Model.new() -> Model {
  Model { scene: Scene.of(Machine.new(), Position {}), played: 0 }
}

// The next line's ball, unless there's none before `end` or it can't have happened.
pub spec fn Model.next_ball(self, lines: Batch, end: Int) -> Ball? {
  if not 0 <= @played < min(end, lines.throws().size) { return none }
  entry = lines.entry_at(@played)
  if entry.fall == :spare and @scene.position.first is none { return none }
  ball = entry.ball_at(@scene.rack.pins)
  if ball.is_possible(@scene.rack.pins) { ball } else { none }
}

// A / is never a strike. If it's played, it's a foul or takes the rest of a first ball's ten pins.
pub proof fn spare_is_no_strike(now: Model, lines: Batch, end: Int) {
  require now.scene.position.standing() == now.scene.rack.pins.count_ones()
  claim if now.next_ball(lines, end) is some(ball) and lines.entry_at(now.played).fall == :spare {
    now.scene.position.first is some(first) and (ball.foul or first + count_of(ball) == 10)
  }
}

pub spec fn Model.after(self, ball: Ball) -> Model {
  Model {
    scene: @scene.after(ball),
    played: @played + 1,
    balls: @balls + 1,
    fouls: @fouls + Int(ball.foul),
    finished_games: @finished_games + Int(@scene.position.ends_game(count_of(ball))),
    calls_for_help: @calls_for_help + @scene.calls_for(ball),
    ticks: @ticks + @scene.timing_of(ball).ticks,
  }
}

pub spec fn Model.account(self, ball: Ball) -> Account {
  Account {
    number: @balls + 1,
    game: @finished_games + 1,
    position: @scene.position,
    conveyors: @scene.conveyors,
    ball,
    is_last_at_rack: @scene.is_last_at_rack(ball),
    left: @scene.left_by(ball),
    ticks: @scene.timing_of(ball).ticks,
    calls_for_help: @scene.calls_for(ball),
  }
}

// Plays every ball up to `end`, or up to the first that can't have happened.
pub spec fn Model.until(self, lines: Batch, end: Int) -> Model {
  decreases end - @played
  claim result.next_ball(lines, end) is none and result.played <= max(@played, end)

  if @next_ball(lines, end) is some(ball) { @after(ball).until(lines, end) } else { self }
}

pub spec fn Model.accounts_until(self, lines: Batch, end: Int) -> [Account] {
  decreases end - @played

  ball = @next_ball(lines, end) else return []
  [@account(ball)] + @after(ball).accounts_until(lines, end)
}

pub spec fn Model.jams_until(self, lines: Batch, end: Int) -> [Account] {
  @accounts_until(lines, end).filter(account => account.calls_for_help > 0)
}

// A run can be played in two goes.
pub proof fn runs_join(start: Model, lines: Batch, middle: Int, end: Int) {
  require middle <= end
  decreases middle - start.played

  spec halfway = start.until(lines, middle)
  claim halfway.until(lines, end) == start.until(lines, end)
  claim start.jams_until(lines, middle) + halfway.jams_until(lines, end)
    == start.jams_until(lines, end)

  if start.next_ball(lines, middle) is some(ball) {
    runs_join(start.after(ball), lines, middle, end)
  }
}

pub spec fn Model.counted_from(self, earlier: Model) -> Model {
  Model {
    ..self,
    balls: earlier.balls + @balls,
    fouls: earlier.fouls + @fouls,
    finished_games: earlier.finished_games + @finished_games,
    calls_for_help: earlier.calls_for_help + @calls_for_help,
    ticks: earlier.ticks + @ticks,
  }
}

pub spec fn numbered_from(accounts: [Account], earlier: Model) -> [Account] {
  accounts.map(each => Account {
    ..each,
    number: earlier.balls + each.number,
    game: earlier.finished_games + each.game,
  })
}

// It makes no difference whether the earlier counts are added before a run or after it.
pub proof fn counts_carry_over(start: Model, earlier: Model, lines: Batch, end: Int) {
  decreases end - start.played

  spec later = start.counted_from(earlier)
  claim later.until(lines, end) == start.until(lines, end).counted_from(earlier)
  claim later.jams_until(lines, end) == numbered_from(start.jams_until(lines, end), earlier)

  if start.next_ball(lines, end) is some(ball) {
    counts_carry_over(start.after(ball), earlier, lines, end)
  }
}
