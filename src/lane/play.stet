// What the lane tells the reports about each ball.
part of lane

// A ball, and all that's needed to show its cycle.
pub type Play {
  // These two count from 1.
  pub readonly number: Size,
  pub readonly game: Size,
  pub readonly turn: Turn,
  pub readonly rest: Rest,
  pub readonly kind: Kind,
  pub readonly ball: Ball,
  // The pins that the ball left standing.
  pub readonly left: Spots,
  // Those that were nudged by this ball or the one before, whether or not they've fallen since.
  pub readonly nudged: Spots,
  // The bin's slots that the last load before this ball left full. Only a foul's leaves any.
  pub readonly kept: Spots,
  pub readonly ticks: u8,
  pub readonly calls_for_help: Size,
}
  // The ball is a possible one, and its Rest and Kind pick a cycle that has its pins.
  claim @ball.is_possible(@left | @ball.knocked) and @left & @ball.knocked == 0
  claim cycles.can_come(@rest, @kind, @ball.upside_down.count_ones())
    and @left.count_ones() + @ball.knocked.count_ones() == cycles.standing_in(@rest)
    and (@kind == last_ball or @kind == first_kind(@ball))
  claim if @kind == kinds.gutter { @nudged == 0 }
  claim @ticks
    == cycles.outcome(@rest, @kind, @ball.early_cam, @ball.upside_down.count_ones()).ticks
  claim @calls_for_help == machine.stops_for(@ball, @kind == last_ball)

// What a Play stands for.
pub spec fn Play.account(self) -> Account {
  Account {
    number: @number,
    game: @game,
    position: position_at(@turn),
    conveyors: conveyors_at(@rest, @kept),
    ball: @ball,
    is_last_at_rack: if @kind == kinds.gutter {
      position_at(@turn).is_last_at_rack(0)
    } else {
      @kind == last_ball
    },
    left: Rack { pins: @left, nudged: @nudged & @left },
    ticks: @ticks,
    calls_for_help: @calls_for_help,
  }
}

pub spec fn accounts(plays: [Play]) -> [Account] { plays.map(play => play.account()) }
