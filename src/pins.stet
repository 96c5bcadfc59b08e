// Where each single pin goes, though the machine only keeps masks and a count. Only claims use it.
part proofs/pins

import ./spots { Spots }

// A spot's bit, a pocket or a place on the belt counts from 0. The pit is a heap, so its numbers
// are only there to tell its pins apart.
pub spec type Place =
  | standing(Int)
  | fallen(Int)
  | held(Int)
  | pit(Int)
  | wheel(Int)
  | belt(Int)
  | bin(Int)

// Which places have a pin.
pub spec data Layout {
  standing: Spots,
  fallen: Spots,
  held: Spots,
  pit: Int,
  wheel: u8,
  belt: u8,
  bin: Spots,
}

spec fn is_set(mask: u16, bit: Int) -> Bool { 0 <= bit < 10 and (mask >> bit) & 1 == 1 }

pub spec fn Layout.has(self, place: Place) -> Bool {
  match place {
    :standing(spot) => is_set(@standing, spot)
    :fallen(spot) => is_set(@fallen, spot)
    :held(spot) => is_set(@held, spot)
    :pit(at) => 0 <= at < @pit
    :wheel(at) => is_set(@wheel, at)
    :belt(at) => is_set(@belt, at)
    :bin(spot) => is_set(@bin, spot)
  }
}

spec fn below(bit: Int) -> u16 {
  if 0 <= bit <= 10 { (u16(1) << bit) - 1 } else { 0 }
}

// What changes the places of pins.
pub spec type Mover =
  | belt
  | wheel
  | front  // The ball, the table, the sweep or the mechanic.

// These are the only moves that a pin may make. At the front it keeps to its own spot until it's
// swept.
pub spec fn next_place(place: Place, mover: Mover, before: Layout, after: Layout) -> Place {
  match mover {
    :belt => along_belt(place, before, after)
    :wheel => round_wheel(place, before)
    :front => if after.has(place) { place } else { at_front(place, before, after) }
  }
}

spec fn along_belt(place: Place, before: Layout, after: Layout) -> Place {
  if place is not :belt(at) { return place }
  is_queued = after.bin == before.bin and u16(before.belt) & below(at) == below(at)
  if is_queued { return place }
  if at > 0 { :belt(at - 1) } else { :bin((after.bin & ~before.bin).trailing_zeros()) }
}

// If the belt is backed up, the top pin rides over and goes round again.
spec fn round_wheel(place: Place, before: Layout) -> Place {
  is_backed_up = before.has(:wheel(7)) and before.has(:belt(5))
  match place {
    :wheel(at) => if at < 7 { :wheel(at + 1) } else if is_backed_up { :wheel(0) } else { :belt(5) }
    :pit(at) => if at == before.pit - 1 and not is_backed_up { :wheel(0) } else { place }
    else => place
  }
}

spec fn at_front(place: Place, before: Layout, after: Layout) -> Place {
  match place {
    :standing(spot) => if after.has(:held(spot)) {
      :held(spot)
    } else if after.has(:fallen(spot)) {
      :fallen(spot)
    } else {
      swept(spot, before)
    }
    :fallen(spot) => if after.has(:held(spot)) { :held(spot) } else { swept(spot, before) }
    :held(spot) => if after.has(:standing(spot)) { :standing(spot) } else { :fallen(spot) }
    :bin(spot) => :held(spot)
    else => place
  }
}

spec fn swept(spot: Int, before: Layout) -> Place {
  :pit(before.pit + ((before.standing | before.fallen) & below(spot)).count_ones())
}

// Says whether every pin has gone to a place of its own.
pub spec fn are_kept(mover: Mover, before: Layout, after: Layout) -> Bool {
  opaque

  every one: Place {
    every other: Place { are_both_kept(one, other, mover, before, after) }
  }
}

spec fn are_both_kept(
  one: Place,
  other: Place,
  mover: Mover,
  before: Layout,
  after: Layout,
) -> Bool {
  next = next_place(one, mover, before, after)
  not before.has(one)
    or (after.has(next)
      and (one == other
        or not before.has(other)
        or next != next_place(other, mover, before, after)))
}

// Paints a number on each pin. Pin n is at `ledger[n]`, so it has just one place.
pub spec fn is_ledger(ledger: [Place], layout: Layout) -> Bool {
  ledger.size == 21 and every pin in 0..21 {
    layout.has(ledger[pin])
      and every other in 0..21 { other == pin or ledger[other] != ledger[pin] }
  }
}

// After a move, all 21 pins are still there, and no two share a place.
pub proof fn ledger_is_kept(ledger: [Place], mover: Mover, before: Layout, after: Layout) {
  require is_ledger(ledger, before), are_kept(mover, before, after)
  claim is_ledger(ledger.map(place => next_place(place, mover, before, after)), after)
}
