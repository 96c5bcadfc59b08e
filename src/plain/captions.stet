// The words that more than one report uses.
import ../spots { Spots }

pub fn describe(pins: Spots) -> Text {
  match pins.count_ones() {
    0 => "no pins"
    1 => "pin {spots.join(pins, " ")}"
    10 => "all ten pins"
    else => "pins {spots.join(pins, " ")}"
  }
}
