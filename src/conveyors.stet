// The way back from the pit: the wheel lifts pins to the distributor, whose belt feeds the bin.
must only panic explicitly

import ./deck { Deck }
import ./pins { Layout }
import ./spots { Spot, Spots }

pub const stock = 21
pub const wheel_pockets = 8
pub const belt_places = 6

pub const ticks_per_pocket = 4
const ticks_per_place = 2

const top_pocket: u8 = 1 << (wheel_pockets - 1)
const belt_tail: u8 = 1 << (belt_places - 1)

// The order in which the distributor's arm visits the bin's slots.
const feed_order: [Spot; 10] = [1, 3, 2, 4, 7, 8, 5, 6, 10, 9]

// Bit 0 is the head of the belt, next to the bin.
type Belt = u8 where it < 1 << belt_places

pub type Conveyors {
  // The pit is a heap, so its pins have no positions.
  pub readonly pit: Size,
  // The pockets on the rising side. Bit 0 is in the pit.
  pub readonly wheel: u8,
  pub readonly belt: Belt,
  pub readonly bin: Spots,
  // How many of the pit's pins are upside down, and which of the wheel's.
  pub readonly inverted_in_pit: Size = 0,
  pub readonly inverted_in_wheel: u8 = 0,
  // One motor drives the wheel and the belt. This counts ticks since the wheel last moved.
  phase: Int,
} where 0 <= phase < ticks_per_pocket
  claim @inverted_in_pit <= @pit and @inverted_in_wheel & ~@wheel == 0

// Holds all but the ten pins on the deck: a full bin, and a spare at the head of the belt.
pub fn Conveyors.new() -> Conveyors {
  Conveyors { pit: 0, wheel: 0, belt: 1, bin: spots.all, phase: 0 }
}

pub fn Conveyors.pin_count(self) -> Int {
  @pit + @wheel.count_ones() + @belt.count_ones() + @bin.count_ones()
}

pub fn Conveyors.is_bin_full(self) -> Bool { @bin == spots.all }

pub fn Conveyors.has_inverted_pin(self) -> Bool { @inverted_in_pit > 0 or @inverted_in_wheel != 0 }

pub spec fn Conveyors.inverted_count(self) -> Int {
  @inverted_in_pit + @inverted_in_wheel.count_ones()
}

// A pin that's upside down can't get through the chute at the top of the wheel.
pub fn Conveyors.is_wedged(self) -> Bool { @inverted_in_wheel & top_pocket != 0 }

// Conveyors that have no upside-down pin are equal just when their fingerprints are. A constant can
// keep a Map by these without upsetting the proof of the claim above.
pub type Fingerprint = (Size, u8, u8, u16, Int)

pub fn Conveyors.fingerprint(self) -> Fingerprint { (@pit, @wheel, @belt, @bin, @phase) }

// How long the next pin that the wheel picks up will take to get to the top pocket.
pub fn Conveyors.ticks_to_top(self) -> Int { wheel_pockets * ticks_per_pocket - @phase }

// The mechanic turns the pin in the top pocket the right way up.
pub fn Conveyors.unwedge(edit self) {
  require @is_wedged()
  claim @inverted_count() == (old self).inverted_count() - 1
  claim @work_to_clear_inverted() <= (old self).work_to_clear_inverted()
  claim @work_to_fill_bin() == (old self).work_to_fill_bin()

  @inverted_in_wheel &= ~top_pocket
}

pub fn Conveyors.receive(edit self, pins: Spots, inverted: Spots = 0) {
  require inverted & ~pins == 0, @pit <= stock
  claim @pin_count() == (old self).pin_count() + pins.count_ones()
  claim self == (old self).with_more(pins.count_ones(), inverted.count_ones())

  @pit += pins.count_ones()
  @inverted_in_pit += inverted.count_ones()
}

// Returns the pins that were in these slots. The others stay where they are.
pub fn Conveyors.empty_slots(edit self, slots: Spots) -> Spots {
  claim result == (old @bin) & slots
  claim @pin_count() == (old self).pin_count() - result.count_ones()

  taken = @bin & slots
  @bin &= ~slots
  taken
}

pub fn Conveyors.tick(edit self) {
  require not @is_wedged(), @pit <= stock
  claim never panics
  claim @pin_count() == (old self).pin_count()
  claim @has_inverted_pin() == (old self).has_inverted_pin()
  claim @inverted_count() == (old self).inverted_count()
  claim if @pin_count() >= 10 and not @is_bin_full() {
    @work_to_fill_bin() < (old self).work_to_fill_bin()
  }

  claim if @has_inverted_pin() {
    @work_to_clear_inverted() < (old self).work_to_clear_inverted()
  }

  @phase = (@phase + 1) % ticks_per_pocket
  if @phase % ticks_per_place == 0 { @run_belt() }
  if @phase == 0 { @turn_wheel() }
}

fn Conveyors.run_belt(edit self) {
  claim never panics
  claim @pin_count() == (old self).pin_count()
  claim if (old @belt) == 0 { self == old self }
  claim if (old self).is_bin_full() { @is_bin_full() }
  claim if (old @belt) != 0 and not @is_bin_full() {
    @moves_to_fill_bin() < (old self).moves_to_fill_bin()
  }

  if @belt & 1 != 0 and not @is_bin_full() {
    // This step helps the prover to follow the pin.
    prove (@belt & ~1).count_ones() == @belt.count_ones() - 1 by bits
    @belt &= ~1
    @bin = with_one_more(@bin)
  }

  @belt = close_up(@belt)
}

fn Conveyors.turn_wheel(edit self) {
  require not @is_wedged()
  claim @pin_count() == (old self).pin_count()
  claim @has_inverted_pin() == (old self).has_inverted_pin()
  claim @inverted_count() == (old self).inverted_count()
  claim if @has_inverted_pin() {
    @moves_to_clear_inverted() < (old self).moves_to_clear_inverted()
  }

  claim @moves_to_fill_bin() <= (old self).moves_to_fill_bin()
  claim if (old @belt) == 0 and @pin_count() > @bin.count_ones() {
    @moves_to_fill_bin() < (old self).moves_to_fill_bin()
  }

  if @wheel & top_pocket != 0 {
    // If the belt is backed up, the pin rides over the top and drops into the pit again.
    if @belt & belt_tail == 0 { @belt |= belt_tail } else { @pit += 1 }
  }

  @wheel = (@wheel & ~top_pocket) << 1
  @inverted_in_wheel <<= 1
  if @pit == 0 { return }

  @pit -= 1
  @wheel |= 1
  if @inverted_in_pit > 0 {
    @inverted_in_pit -= 1
    @inverted_in_wheel |= 1
  }
}

// Moves each pin one place along, apart from those that are queued at the head.
fn close_up(belt: Belt) -> Belt {
  claim result.count_ones() == belt.count_ones()
  claim if belt != 0 and belt & 1 == 0 { result.trailing_zeros() == belt.trailing_zeros() - 1 }

  queued = belt & ~(belt + 1)
  queued | ((belt & ~queued) >> 1)
}

// Fills the first empty slot that the arm comes to.
fn with_one_more(bin: Spots) -> Spots {
  require bin != spots.all
  claim result.count_ones() == bin.count_ones() + 1 and result & bin == bin

  for spot in feed_order {
    if not spots.has(bin, spot) { return bin | spots.only(spot) }
  }

  never
}

// The bin when it has `count` pins, if its last load left the `kept` slots full.
pub fn refilled(kept: Spots, count: Size) -> Spots {
  require count <= 10
  claim never panics
  claim result == filled_to(kept, count)

  var bin: Spots = kept
  for done in 0..count {
    if bin.count_ones() == done { bin = with_one_more(bin) }
  }

  bin
}

spec fn filled_to(kept: Spots, count: Int) -> Spots {
  require count <= 10
  decreases count
  claim result.count_ones() == max(kept.count_ones(), count)

  if count <= kept.count_ones() { kept } else { with_one_more(filled_to(kept, count - 1)) }
}

// The same conveyors, if the bin's last load had left the `kept` slots full.
pub fn Conveyors.rearranged(self, kept: Spots) -> Conveyors {
  Conveyors { ..self, bin: refilled(kept, @bin.count_ones()) }
}

// What each of the changes above comes to, for the machine's proofs.

pub spec fn Conveyors.ticked(self) -> Conveyors {
  var next = self
  if not @is_wedged() and @pit <= stock { next.tick() }
  next
}

pub spec fn Conveyors.unwedged(self) -> Conveyors {
  Conveyors { ..self, inverted_in_wheel: @inverted_in_wheel & ~top_pocket }
}

pub spec fn Conveyors.with_more(self, pins: Int, inverted: Int) -> Conveyors {
  if not (0 <= inverted <= pins <= 10 and @pit <= stock) { return self }
  Conveyors { ..self, pit: @pit + pins, inverted_in_pit: @inverted_in_pit + inverted }
}

pub spec fn Conveyors.emptied_except(self, kept: Spots) -> Conveyors {
  Conveyors { ..self, bin: @bin & kept }
}

// Where all the pins are, with this deck at the front.
pub spec fn Conveyors.layout(self, deck: Deck) -> Layout {
  Layout {
    standing: deck.standing.pins,
    fallen: deck.deadwood,
    held: deck.held.pins,
    pit: @pit,
    wheel: @wheel,
    belt: @belt,
    bin: @bin,
  }
}

// Says whether a tick takes each pin to a place of its own. The belt moves first, if it moves.
pub spec fn Conveyors.carries_each_pin(self, deck: Deck) -> Bool {
  opaque

  before = @layout(deck)
  middle = @after_belt().layout(deck)
  after = @ticked().layout(deck)
  (if @phase % ticks_per_place == 1 {
    pins.are_kept(:belt, before, middle)
  } else {
    middle == before
  })
    and if @phase == ticks_per_pocket - 1 {
      pins.are_kept(:wheel, middle, after)
    } else {
      after == middle
    }
}

spec fn Conveyors.after_belt(self) -> Conveyors {
  var next = self
  if @phase % ticks_per_place == 1 { next.run_belt() }
  next
}

pub proof fn Conveyors.tick_carries_each_pin(self, deck: Deck) {
  require not @is_wedged(), @pit <= stock
  claim @carries_each_pin(deck)

  spec middle = @after_belt().layout(deck)
  if @phase % ticks_per_place == 1 { pins.move_keeps_pins(:belt, @layout(deck), middle) }
  if @phase == ticks_per_pocket - 1 { pins.move_keeps_pins(:wheel, middle, @ticked().layout(deck)) }
}

// The conveyors run alike whichever slots are empty, and fill those in order.
pub proof fn Conveyors.tick_ignores_slots(self, kept: Spots) {
  require kept.count_ones() <= @bin.count_ones()
  claim @rearranged(kept).ticked() == @ticked().rearranged(kept)
  claim @bin.count_ones() <= @ticked().bin.count_ones()

  @is_as_full(kept)
  spec count = @bin.count_ones()
  prove if count < 10 {
    filled_to(kept, count + 1) == with_one_more(filled_to(kept, count))
  }
}

pub proof fn Conveyors.is_as_full(self, kept: Spots) {
  require kept.count_ones() <= @bin.count_ones()
  claim @rearranged(kept).is_bin_full() == @is_bin_full()
}

// These two go down with each tick, so the machine can't wait for the conveyors forever. Each adds
// up the pins that are still to come, how far the first has to go, and the wait for its next move.

pub spec fn Conveyors.work_to_fill_bin(self) -> Int {
  opaque

  claim 0 <= result < 2000

  ticks_per_pocket * (@moves_to_fill_bin() + 1) - @phase
}

pub spec fn Conveyors.work_to_clear_inverted(self) -> Int {
  opaque

  claim 0 <= result and (result < 2000 or @pin_count() > stock)

  ticks_per_pocket * (@moves_to_clear_inverted() + 1) - @phase
}

spec fn Conveyors.moves_to_fill_bin(self) -> Int {
  distance = if @belt != 0 { @belt.trailing_zeros() } else { belt_places + @wheel.leading_zeros() }
  16 * (10 - @bin.count_ones()) + distance
}

spec fn Conveyors.moves_to_clear_inverted(self) -> Int {
  16 * @inverted_count() + @inverted_in_wheel.leading_zeros()
}
