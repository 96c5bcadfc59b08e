// The pins at the front of the machine: standing on the deck, lying on it, or held by the table.
import ./spots { Spots }

pub type Deck {
  pub readonly standing: Spots,
  // Fallen pins, by the spot that each fell from.
  pub readonly deadwood: Spots,
  pub readonly held: Spots,
}

pub fn Deck.new() -> Deck { Deck { standing: spots.all, deadwood: 0, held: 0 } }

pub fn Deck.pin_count(self) -> Int {
  @standing.count_ones() + @deadwood.count_ones() + @held.count_ones()
}

pub fn Deck.knock_over(edit self, pins: Spots) {
  require pins & ~@standing == 0, pins & @deadwood == 0
  claim @pin_count() == (old self).pin_count()

  @standing &= ~pins
  @deadwood |= pins
}

pub fn Deck.grip(edit self) {
  require @held == 0

  @held = replace(edit @standing, 0)
}

// The sweep takes whatever is on the deck, whether it's standing or not.
pub fn Deck.sweep(edit self) -> Spots {
  require @standing & @deadwood == 0
  claim @pin_count() == (old self).pin_count() - result.count_ones()

  replace(edit @standing, 0) | replace(edit @deadwood, 0)
}

pub fn Deck.load_table(edit self, pins: Spots) {
  require @held == 0

  @held = pins
}

pub fn Deck.release(edit self) {
  require @standing == 0

  @standing = replace(edit @held, 0)
}
