// A line of input in 16 bits, which is enough for a ball with no faults, foul or gutter.
must only panic explicitly

import ./ball { Ball, Entry, Fall }
import ./hits { Hit, all_standing }
import ./spots { Spots }

// From the bottom: the ten pins that the line names, two flags, and a Hit. Adding the bits of two
// pin numbers gives those of both.
pub data Throw { bits: u16 }

const hit_shift = 12

// The line has more to say than the throw does.
pub const entry_bit: u16 = 1 << 10

// The line goes on with a higher pin number, which hasn't been added yet.
pub const linked_bit: u16 = 1 << 11

pub const takes_all = Throw { bits: all_standing << hit_shift }
pub const spare = Throw { bits: hits.spare << hit_shift }

// Only a foul's entry says what fell.
pub const foul = Throw { bits: (hits.foul << hit_shift) | entry_bit }

pub fn of_pins(named: Spots) -> Throw {
  Throw { bits: named | (u16(named.count_ones()) << hit_shift) }
}

pub fn of_entry(entry: Entry) -> Throw {
  claim result.adds_up() and result.bits & linked_bit == 0

  // The sheets see only throws, so what a foul knocks over can't change a score.
  claim (result == foul) == entry.ball.foul and (result.hit() == hits.foul) == entry.ball.foul

  if entry.ball.foul { return foul }
  pins = match entry.fall {
    :named => of_pins(entry.ball.knocked)
    :all => takes_all
    :spare => spare
  }

  has_more = entry.ball.has_fault() or entry.ball.nudged != 0 or entry.ball.gutter
  Throw { bits: pins.bits | if has_more { entry_bit } else { 0 } }
}

// The sheets use only a throw's Hit, so they can't tell a gutter ball from a miss.
pub proof fn gutter_hits_as_a_miss(is_foul: Bool) {
  claim of_entry(Entry { ball: Ball { gutter: true, foul: is_foul } }).hit()
    == of_entry(Entry { ball: Ball { foul: is_foul } }).hit()
}

pub inline fn Throw.has_entry(self) -> Bool { @bits & entry_bit != 0 }

// The flag and the pins are in the same word, so one test finds either.
pub inline fn Throw.has_entry_or_names(self, pins: Spots) -> Bool {
  @bits & (entry_bit | pins) != 0
}

pub inline fn Throw.is_unfinished(self) -> Bool { @bits & (entry_bit | linked_bit) != 0 }

pub inline fn Throw.hit(self) -> Hit { Hit(@bits >> hit_shift) }

pub inline fn Throw.named(self) -> Spots { @bits & spots.all }

pub inline fn Throw.entry(self) -> Entry {
  fall: Fall = if @hit() == hits.spare {
    :spare
  } else if @hit() == all_standing {
    :all
  } else {
    :named
  }

  Entry { ball: Ball { knocked: @named() }, fall }
}

// Its Hit counts the pins that it names, or else it names none, and takes all or is a foul.
pub spec fn Throw.adds_up(self) -> Bool {
  @hit() == @named().count_ones() or (hits.takes_all(@hit()) and @named() == 0) or self == foul
}
