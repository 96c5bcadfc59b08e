// The kinds of cycle that a ball can start, and what the machine does in each.
must only panic explicitly

import ./ball { Ball }
import ./game { Count }
import ./spots { Spots }

// A cycle's steps, however many pins fell.
//
// reaches: The table comes down to feel for standing pins, so a slipped cam can jam it.
// lifts_pins: It finds some, lifts them clear of the sweep and puts them back.
// loads: It takes pins from the bin, so that ten stand afterward.
pub table Routine | reaches: Bool | lifts_pins: Bool | loads: Bool {
  // A first ball has left pins for the second. That includes a foul that took none.
  respot          | true          | true             | false
  // A first ball has taken all ten, foul or not.
  strike          | true          | false            | true
  // No other ball may be bowled at this rack, so all its pins go to the pit.
  last_ball       | false         | false            | true
  // A foul has taken one to nine pins, which have to be replaced for the second ball.
  top_up          | true          | true             | true
  // A gutter ball has found ten pins on their spots, and is only sent back.
  gutter          | false         | false            | false
}

// A Routine, and for a respot or a top-up how many pins fell. It's one byte, so that the tables of
// cycles can be looked up by it. Only this module knows which index is which.
pub type Kind { pub readonly index: u8 } where index < kind_count

// Ten respots come first, by how many pins fell. The nine top-ups come between `last_ball` and
// `gutter`, in the same way.
const strike = Kind { index: 10 }
pub const last_ball = Kind { index: 11 }
pub const gutter = Kind { index: 21 }
pub const kind_count = 22

pub fn at(index: Size) -> Kind {
  require index < kind_count

  Kind { index: u8(index) }
}

// `is_rack_untouched` says that ten pins stood on their spots as the ball was bowled.
pub inline fn of_ball(ball: Ball, is_last_at_rack: Bool, is_rack_untouched: Bool) -> Kind {
  if ball.gutter and is_rack_untouched { return gutter }
  if is_last_at_rack { return last_ball }
  fallen = ball.knocked.count_ones()
  if ball.foul { of_foul(fallen) } else { of_first_ball(fallen) }
}

// These two are for a ball that isn't the last at its rack.

pub inline fn of_first_ball(fallen: Count) -> Kind { Kind { index: u8(fallen) } }

pub inline fn of_foul(fallen: Count) -> Kind {
  if 0 < fallen < 10 { Kind { index: last_ball.index + u8(fallen) } } else { of_first_ball(fallen) }
}

pub inline fn Kind.routine(self) -> Routine {
  if @index < strike.index { return :respot }
  if self == strike { return :strike }
  if self == last_ball { return :last_ball }
  if self == gutter { :gutter } else { :top_up }
}

// How many of the `standing` pins go to the pit.
pub fn Kind.swept(self, standing: Size) -> Size {
  match @routine() {
    :respot | :strike => min(Int(@index), standing)
    :last_ball => standing
    :top_up => Int(@index - last_ball.index)
    :gutter => 0
  }
}

// How many pins stand once the cycle is over.
pub fn Kind.standing_after(self) -> Size {
  if @routine().loads { 10 } else { 10 - @swept(10) }
}

// The bin's slots that the cycle's load leaves full, if its ball left these pins standing.
pub inline fn Kind.kept_by_load(self, left: Spots) -> Spots {
  if @routine() == :top_up { left } else { 0 }
}

// The slots that the last load has left full once the cycle is over. One with no load leaves those
// that an `earlier` load did.
pub inline fn Kind.kept_after(self, left: Spots, earlier: Spots) -> Spots {
  if @routine().loads { @kept_by_load(left) } else { earlier }
}
