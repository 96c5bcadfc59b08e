// The words that more than one report uses. Each function returns where the next piece goes.
import ./lane { Play }
import ./machine { ticks_per_second }
import ./page { phrase, put, put_number, put_text }
import ./reels { Tick }
import ./spots { Spots }
import ./turns

// The room that a title needs.
pub const title_room = 128

// The numbers of the pins in the low and the high five bits of a mask.
const low_pins = List.filled_by(32, pins => phrase<16>(listed(Spots(pins))))
const high_pins = List.filled_by(32, pins => phrase<16>(listed(Spots(pins << 5))))

const times = List.filled_by(
  reels.most_ticks,
  tick => phrase<8>(
    "{tick / ticks_per_second}.{tick % ticks_per_second * 10 / ticks_per_second} s, "
  ),
)

const frames = turns.positions.map(now => phrase<32>(", frame {now.frame + 1}) knocks over "))

// By how many pins there are.
const nouns = List.filled_by(11, count => phrase<16>(match count {
  0 => "no pins"
  1 => "pin"
  10 => "all ten pins"
  else => "pins"
}))

fn listed(pins: Spots) -> Text { spots.numbers(pins).map(spot => " {spot}").join("") }

// A whole line, such as "Ball 4 (game 1, frame 3) knocks over pins 1 2 3".
pub inline fn put_title(edit out: [u8], start: Size, play: Play) -> Size {
  var at = put_text(edit out, start, "Ball ")
  at = put_number(edit out, at, play.number)
  at = put_text(edit out, at, " (game ")
  at = put_number(edit out, at, play.game)
  at = put(edit out, at, frames[play.turn])
  at = put_pins(edit out, at, play.ball.knocked)
  if play.ball.foul { at = put_text(edit out, at, ", and is a foul") }
  put_text(edit out, at, "\n")
}

// Such as "no pins", "pin 5" or "pins 7 10".
pub inline fn put_pins(edit out: [u8], start: Size, pins: Spots) -> Size {
  named = pins * u16(Int(pins != spots.all))
  var at = put(edit out, start, nouns[pins.count_ones()])
  at = put(edit out, at, low_pins[named & 31])
  put(edit out, at, high_pins[named >> 5])
}

// Such as "4.6 s, ".
pub inline fn put_time(edit out: [u8], at: Size, tick: Tick) -> Size {
  put(edit out, at, times[tick])
}
