// The ten places of a rack, as a bit mask. The deck, the table and the bin all use it.

pub type Spot = Int where 1 <= it <= 10

// Spot n is bit n - 1.
pub type Spots = u16 where it <= all

pub const all: u16 = 0b11_1111_1111

pub fn only(spot: Spot) -> Spots { u16(1) << (spot - 1) }

pub fn of(numbers: [Spot]) -> Spots {
  var spots: Spots = 0
  for spot in numbers { spots |= only(spot) }
  spots
}

pub fn has(spots: Spots, spot: Spot) -> Bool { spots & only(spot) != 0 }

pub fn first(spots: Spots) -> Spot? {
  if spots == 0 { none } else { spots.trailing_zeros() + 1 }
}

pub fn describe(spots: Spots) -> Text {
  if spots == 0 { return "no pins" }
  if spots == all { return "all ten pins" }

  var text = if spots.count_ones() == 1 { "pin" } else { "pins" }
  for spot in 1..=10 {
    if has(spots, spot) { text.add(" {spot}") }
  }

  text
}
