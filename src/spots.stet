// The ten places of a rack, as a bit mask. The deck, the table and the bin all use it.
must only panic explicitly

pub type Spot = Int where 1 <= it <= 10

// Spot n is bit n - 1.
pub type Spots = u16 where it <= all

pub const all: u16 = 0b11_1111_1111

pub fn only(spot: Spot) -> Spots { u16(1) << (spot - 1) }

pub fn of(numbers: [Spot]) -> Spots {
  var spots: Spots = 0
  for spot in numbers { spots |= only(spot) }
  spots
}

pub fn has(spots: Spots, spot: Spot) -> Bool { spots & only(spot) != 0 }

pub fn first(spots: Spots) -> Spot? {
  if spots == 0 { none } else { spots.trailing_zeros() + 1 }
}

pub fn numbers(spots: Spots) -> List<Spot> {
  var list = List<Spot>()
  for spot in 1..=10 {
    if has(spots, spot) { list.push(spot) }
  }

  list
}

pub fn join(spots: Spots, separator: Str) -> Text {
  numbers(spots).map(spot => "{spot}").join(separator)
}

pub proof fn removing_lowers_count(spots: Spots, gone: Spots) {
  require gone & ~spots == 0
  claim (spots & ~gone).count_ones() == spots.count_ones() - gone.count_ones() by bits
  claim (spots & ~gone == 0) == (gone.count_ones() == spots.count_ones()) by bits
}
