// The pins at the front of the machine: standing on the deck, lying on it, or held by the table.
must only panic explicitly

import ./ball { Ball }
import ./spots { Spots }

// Upright pins. Those that are `nudged` are a little off their spots, but in a gripper's reach.
pub data Rack { pins: Spots = 0, nudged: Spots = 0 } where nudged & ~pins == 0

pub fn Rack.without(self, gone: Spots) -> Rack {
  Rack { pins: @pins & ~gone, nudged: @nudged & ~gone }
}

pub type Deck {
  pub readonly standing: Rack = Rack { pins: spots.all },
  // The standing pins that are too far from their spots for a gripper.
  pub readonly off_spot: Spots = 0,
  // Fallen pins, by the spot that each fell from.
  pub readonly deadwood: Spots = 0,
  pub readonly held: Rack = Rack {},
}

pub fn Deck.new() -> Deck { Deck {} }

pub fn Deck.pin_count(self) -> Int {
  @standing.pins.count_ones() + @deadwood.count_ones() + @held.pins.count_ones()
}

pub fn Deck.hit(edit self, ball: Ball) {
  require ball.is_possible(@standing.pins), @deadwood == 0
  claim @pin_count() == (old self).pin_count()

  @standing = @standing.without(ball.knocked)
  @standing.nudged |= ball.nudged
  @off_spot = ball.off_spot
  @deadwood = ball.knocked
}

pub fn Deck.grip(edit self) {
  require @held.pins == 0

  @held = replace(edit @standing, Rack {})
}

// Opens these grippers. Any pins in them fall over.
pub fn Deck.drop(edit self, grippers: Spots) {
  require @held.pins & @deadwood == 0
  claim if (old @held.pins) & grippers == 0 {
    self == old self
  } else {
    @held.pins != old @held.pins
  }

  claim @pin_count() == (old self).pin_count()

  @deadwood |= @held.pins & grippers
  @held = @held.without(grippers)
}

// The pins that the table isn't holding.
pub spec fn Deck.loose_count(self) -> Int { @standing.pins.count_ones() + @deadwood.count_ones() }

// The sweep takes whatever is on the deck, whether it's standing or not.
pub fn Deck.sweep(edit self) -> Spots {
  require @standing.pins & @deadwood == 0
  claim @pin_count() == (old self).pin_count() - result.count_ones()
  claim result.count_ones() == (old self).loose_count()

  @off_spot = 0
  replace(edit @standing, Rack {}).pins | replace(edit @deadwood, 0)
}

pub fn Deck.empty_grippers(self) -> Spots { spots.all & ~@held.pins }

pub fn Deck.load_table(edit self, pins: Spots) {
  require @held.pins & pins == 0
  claim @pin_count() == (old self).pin_count() + pins.count_ones()

  @held.pins |= pins
}

pub fn Deck.release(edit self) {
  require @standing.pins == 0

  @standing = replace(edit @held, Rack {})
}

// The mechanic stands each pin that's out of reach on its spot.
pub fn Deck.straighten(edit self) { @off_spot = 0 }

// The mechanic picks up the pins that fell from this rack, and hangs them as they were.
pub fn Deck.rehang(edit self, rack: Rack) {
  require @held.pins & ~rack.pins == 0, rack.pins & @deadwood == rack.pins & ~@held.pins
  claim @pin_count() == (old self).pin_count()

  @deadwood &= ~rack.pins
  @held = rack
}
