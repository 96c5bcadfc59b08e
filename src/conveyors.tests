test close_up {
  0b000000 => 0b000000
  0b100000 => 0b010000
  0b101011 => 0b010111
  0b111111 => 0b111111
}

test "a pin takes ten seconds or so to get from the pit to the bin" {
  var conveyors = Conveyors.new()
  expect conveyors.empty_slots(spots.all) == spots.all
  conveyors.receive(spots.of([7]))
  for _ in 0..47 { conveyors.tick() }
  expect conveyors.bin == spots.of([1])  // This is the spare.
  conveyors.tick()
  expect conveyors.bin == spots.of([1, 3])
}

test "with the bin and the belt full, the other pins go round in the wheel" {
  var conveyors = Conveyors.new()
  conveyors.receive(spots.all)
  for _ in 0..200 { conveyors.tick() }
  expect conveyors.belt == 0b111111 and conveyors.pit + conveyors.wheel.count_ones() == 5
}

test "an upside-down pin wedges in the top pocket, and goes on once it's turned over" {
  var conveyors = Conveyors.new()
  conveyors.receive(spots.of([1, 2]), spots.of([2]))
  for _ in 0..32 { conveyors.tick() }
  expect conveyors.is_wedged() and conveyors.wheel == 0b1100_0000
  conveyors.unwedge()
  for _ in 0..40 { conveyors.tick() }
  expect conveyors.belt == 0b111 and not conveyors.has_inverted_pin()
}

test "whichever slots are emptied, they're filled in the usual order" {
  for taken in 0..=spots.all {
    var conveyors = Conveyors.new(), filled = List<Spot>()
    conveyors.receive(conveyors.empty_slots(taken))
    while not conveyors.is_bin_full() {
      before = conveyors.bin
      conveyors.tick()
      filled.append(spots.numbers(conveyors.bin & ~before))
      expect conveyors.bin == refilled(spots.all & ~taken, conveyors.bin.count_ones())
    }

    order: [Spot; 10] = [1, 3, 2, 4, 7, 8, 5, 6, 10, 9]
    expect filled == order.filter(spot => spots.has(taken, spot))
  }
}

// The plain version paints a number on each pin, and moves them one at a time.
type Plain {
  pit: List<Int> = [],
  wheel: List<Int?> = [none, none, none, none, none, none, none, none],
  belt: List<Int?> = [11, none, none, none, none, none],
  bin: List<Int> = [1, 2, 3, 4, 5, 6, 7, 8, 9, 10],
  elsewhere: List<Int> = [12, 13, 14, 15, 16, 17, 18, 19, 20, 21],
  ticks: Int = 0,
}

fn Plain.tick(edit self) {
  @ticks += 1
  if @ticks % 2 == 0 {
    if @bin.size < 10 and @belt[0].take() is some(pin) { @bin.push(pin) }
    for place in 1..6 {
      if @belt[place - 1] is none { @belt.swap(place - 1, place) }
    }
  }

  if @ticks % 4 == 0 {
    if @wheel.remove(7) is some(pin) {
      if @belt[5] is none { @belt[5] = pin } else { @pit.push(pin) }
    }

    @wheel.insert(0, @pit.pop())
  }
}

fn mask_of(places: [Int?]) -> Int {
  var mask = 0
  for at, pin in places {
    if pin is not none { mask += Int(2).pow(at) }
  }

  mask
}

type Event = sweep(Spots) | load | run(u8)

test "the masks agree with a plain version that numbers its pins" (events: List<Event>) {
  var conveyors = Conveyors.new(), plain = Plain {}
  for event in events {
    match event {
      :sweep(pins) => if pins.count_ones() <= plain.elsewhere.size {
        conveyors.receive(pins)
        plain.pit.append(plain.elsewhere.split_off(plain.elsewhere.size - pins.count_ones()))
      }
      :load => {
        _ = conveyors.empty_slots(spots.all)
        plain.elsewhere.append(plain.bin.split_off(0))
      }
      :run(ticks) => for _ in 0..ticks {
        conveyors.tick()
        plain.tick()
      }
    }

    order: [Spot; 10] = [1, 3, 2, 4, 7, 8, 5, 6, 10, 9]
    expect conveyors.pit == plain.pit.size
    expect conveyors.wheel == mask_of(plain.wheel) and conveyors.belt == mask_of(plain.belt)
    expect conveyors.bin == spots.of(order[..plain.bin.size])

    carried = (plain.wheel + plain.belt).filter_map(pin => pin)
    expect (plain.pit + carried + plain.bin + plain.elsewhere).sorted()
      == List.filled_by(21, at => at + 1)
  }
}
