// What each Mover does to the masks, and why that takes every pin to a place of its own.
part of pins

pub spec fn is_belt_move(before: Layout, after: Layout) -> Bool {
  fed = after.bin & ~before.bin
  rest = before.belt & ~u8(fed != 0)
  queued = rest & ~(rest +% 1)
  before.belt < 64
    and after == Layout { ..before, belt: queued | ((rest & ~queued) >> 1), bin: before.bin | fed }
    and (fed == 0 or before.belt & 1 == 1)
}

proof fn belt_keeps_both(one: Place, other: Place, before: Layout, after: Layout) {
  require is_belt_move(before, after)
  claim are_both_kept(one, other, :belt, before, after)
}

pub spec fn is_wheel_move(before: Layout, after: Layout) -> Bool {
  is_full = before.wheel & 128 != 0
  is_fed = is_full and before.belt & 32 == 0
  pit = before.pit + Int(is_full and not is_fed)
  before.pit >= 0
    and after == Layout {
      ..before,
      pit: max(pit - 1, 0),
      wheel: (before.wheel <<% 1) | u8(pit > 0),
      belt: before.belt | if is_fed { 32 } else { 0 },
    }
}

proof fn wheel_keeps_both(one: Place, other: Place, before: Layout, after: Layout) {
  require is_wheel_move(before, after)
  claim are_both_kept(one, other, :wheel, before, after)
}

pub spec fn is_front_move(before: Layout, after: Layout) -> Bool {
  is_load = after
    == Layout { ..before, held: before.held | before.bin, bin: before.bin & before.held }
  before.has_one_pin_per_spot()
    and (is_shuffle(before, after) or is_sweep(before, after) or is_load)
}

pub spec fn Layout.has_one_pin_per_spot(self) -> Bool {
  opaque

  @pit >= 0 and @standing & @fallen == 0 and (@standing | @fallen) & @held == 0
}

// Each pin stays at its spot, and none that has fallen stands up.
pub spec fn is_shuffle(before: Layout, after: Layout) -> Bool {
  opaque

  after == Layout { ..before, standing: after.standing, fallen: after.fallen, held: after.held }
    and after.standing | after.fallen | after.held == before.standing | before.fallen | before.held
    and after.standing & before.fallen == 0
}

pub spec fn is_sweep(before: Layout, after: Layout) -> Bool {
  opaque

  pit = before.pit + before.standing.count_ones() + before.fallen.count_ones()
  after == Layout { ..before, standing: 0, fallen: 0, pit }
}

proof fn front_keeps_both(one: Place, other: Place, before: Layout, after: Layout) {
  require is_front_move(before, after)
  claim are_both_kept(one, other, :front, before, after)

  spec loose = before.standing | before.fallen
  prove before.pit >= 0 and before.standing & before.fallen == 0 and loose & before.held == 0
  prove loose.count_ones() == before.standing.count_ones() + before.fallen.count_ones()
  if one is :standing(a) | :fallen(a) and is_set(loose, a) {
    swept_pins_stay_apart(loose, a, 10)
    prove loose & below(10) == loose
    if other is :standing(b) | :fallen(b) and is_set(loose, b) and a != b {
      swept_pins_stay_apart(loose, min(a, b), max(a, b))
    }
  }
}

proof fn swept_pins_stay_apart(loose: Spots, spot: Int, later: Int) {
  require is_set(loose, spot), spot < later <= 10
  claim (loose & below(spot)).count_ones() < (loose & below(later)).count_ones()
}

pub proof fn move_keeps_pins(mover: Mover, before: Layout, after: Layout) {
  require match mover {
    :belt => is_belt_move(before, after)
    :wheel => is_wheel_move(before, after)
    :front => is_front_move(before, after)
  }

  claim are_kept(mover, before, after)

  prove every one: Place {
    every other: Place { are_both_kept(one, other, mover, before, after) }
  } by {
    match mover {
      :belt => belt_keeps_both(one, other, before, after)
      :wheel => wheel_keeps_both(one, other, before, after)
      :front => front_keeps_both(one, other, before, after)
    }
  }
}
