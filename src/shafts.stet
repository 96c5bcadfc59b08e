// The sweep's shaft and the table's: where each turn puts its part, and the cams that it works.
must only panic explicitly

pub const notches = 24
pub const degrees_per_notch = 360 / notches

// A shaft's angle. It turns one notch in a tick, and 0 is home.
pub type Notch = Int where 0 <= it < notches

pub type Shaft = sweep | table

// A cam's switch is closed at each notch whose bit is set in `lobes`.
pub table Cam  | shaft: Shaft | lobes: u32 {
  sweep_home   | :sweep       | lobe(0, 0)
  sweep_guard  | :sweep       | (lobe(4, 4) | lobe(18, 18))
  sweep_rear   | :sweep       | lobe(11, 11)
  sweep_zone   | :sweep       | lobe(5, 16)
  table_home   | :table       | lobe(0, 0)
  table_bottom | :table       | lobe(12, 12)
  table_clear  | :table       | lobe(18, 18)
  table_zone   | :table       | lobe(6, 17)
}

fn lobe(first: Notch, last: Notch) -> u32 {
  require first <= last

  (u32(2) << last) - (u32(1) << first)
}

// A motor that runs `to_home` stops by itself when its shaft gets there.
pub type Drive = off | run | to_home

// How far ahead of its place the table_clear cam is when it has slipped on its shaft.
pub const early_notches = 4

pub data Shafts { sweep: Notch = 0, table: Notch = 0, is_cam_early: Bool = false }

pub fn Shafts.turn(edit self, sweep: Drive, table: Drive) {
  @sweep = turned(@sweep, sweep)
  @table = turned(@table, table)
}

// Says whether a shaft at this notch moves in the next tick.
pub fn turns(notch: Notch, drive: Drive) -> Bool {
  drive == :run or (drive == :to_home and notch != 0)
}

fn turned(notch: Notch, drive: Drive) -> Notch {
  if not turns(notch, drive) { return notch }
  if notch == notches - 1 { 0 } else { notch + 1 }
}

pub fn Shafts.is_closed(self, cam: Cam) -> Bool {
  notch = match cam.shaft {
    :sweep => @sweep
    :table => @table
  }

  lobes = if cam == :table_clear and @is_cam_early { cam.lobes >> early_notches } else { cam.lobes }
  (lobes >> notch) & 1 == 1
}

// Both motors lose power while both zone switches are closed. Each zone's lobe starts a notch
// before its part can be in the way, which leaves room to stop.
pub fn Shafts.is_interlocked(self) -> Bool { @is_closed(:sweep_zone) and @is_closed(:table_zone) }

// Says whether the table's motor runs in the next tick. It doesn't start again after the interlock,
// since the mechanic cranks the table home.
pub fn Shafts.is_table_driven(self, drive: Drive) -> Bool {
  turns(@table, drive) and not @is_interlocked()
}

// The linkages, in centimeters. The controller knows nothing of these, and goes by the cams.

// How far the sweep is behind the head pin. It drops in front of the deck, goes to the pit and
// back, and rises.
const sweep_travel: [Int; notches] = [
  -30, -30, -30, -30, -30, -12, 8, 30, 52, 72, 88, 95,
  88, 72, 52, 30, 8, -12, -30, -30, -30, -30, -30, -30,
]

// The gap under the sweep.
const sweep_lift: [Int; notches] = [
  48, 36, 24, 12, 0, 0, 0, 0, 0, 0, 0, 0,
  0, 0, 0, 0, 0, 0, 0, 8, 16, 24, 32, 40,
]

// The gap under the table, measured from the base of any pin that it holds.
const table_lift: [Int; notches] = [
  50, 49, 47, 43, 38, 31, 25, 19, 13, 7, 3, 1,
  0, 1, 3, 7, 13, 19, 25, 31, 38, 43, 47, 49,
]

const sweep_depth = 3
const sweep_height = 20
const table_front = -6
const table_back = 104
const table_height = 60

// The space that a part takes up, seen from the side of the lane.
pub data Outline { front: Int, back: Int, bottom: Int, top: Int }

pub fn Shafts.sweep_outline(self) -> Outline {
  front = sweep_travel[@sweep]
  bottom = sweep_lift[@sweep]
  Outline { front, back: front + sweep_depth, bottom, top: bottom + sweep_height }
}

pub fn Shafts.table_outline(self) -> Outline {
  bottom = table_lift[@table]
  Outline { front: table_front, back: table_back, bottom, top: bottom + table_height }
}

// Says whether the sweep and the table touch or overlap.
pub fn Shafts.collide(self) -> Bool {
  sweep = @sweep_outline()
  table = @table_outline()
  sweep.front <= table.back
    and table.front <= sweep.back
    and sweep.bottom <= table.top
    and table.bottom <= sweep.top
}

// However the controller drives the motors, the interlock cuts them before the parts meet.
pub fn interlock_is_in_time(start: Shafts, sweep: Drive, table: Drive) -> Bool {
  claim result

  var next = start
  next.turn(sweep, table)
  start.is_interlocked() or not next.collide()
}
