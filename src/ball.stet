// One line of input, which says what one ball did.
import ./spots { Spot, Spots }

pub data Ball {
  knocked: Spots = 0,
  // These pins slide a little, and stay in a gripper's reach.
  nudged: Spots = 0,
  // These slide out of reach.
  off_spot: Spots = 0,
  // These pins' grippers will let go as the table lifts them.
  slip: Spots = 0,
  // These fallen pins will go into the wheel the wrong way up.
  upside_down: Spots = 0,
  // The table_clear cam closes too soon, for this ball's cycle.
  early_cam: Bool = false,
}

// Says whether the ball could have done all this to the `standing` pins.
pub fn Ball.is_possible(self, standing: Spots) -> Bool {
  left = standing & ~@knocked
  @knocked & ~standing == 0
    and (@nudged | @off_spot | @slip) & ~left == 0
    and @nudged & @off_spot == 0
    and @upside_down & ~@knocked == 0
}

pub type Problem =
  | unknown_word(Text)
  | no_such_pin(Text)
  | already_down(Spot)
  | repeated(Spot)
  | mixed

pub Problem is Shown {
  fn text(self) -> LogLine {
    match self {
      :unknown_word(word) => "{word} isn't a pin, X, / or -"
      :no_such_pin(word) => "there's no pin {word}: they go from 1 to 10"
      :already_down(spot) => "pin {spot} is already down"
      :repeated(spot) => "pin {spot} is named twice"
      :mixed => "X, / and - can't be mixed with each other or with pin numbers"
    }
  }
}

// Reads a ball that's bowled at the `standing` pins. Returns none for a blank line or a comment.
pub fn Ball.parse(line: [u8], standing: Spots) -> Ball? {
  (content, _) = line.cut('#')
  var ball = Ball {}, pin_words = 0, has_symbol = false
  for word in content.words() {
    pin_words += 1
    if word == "X" or word == "x" or word == "/" or word == "-" {
      has_symbol = true
      if word != "-" { ball.knocked = standing }
    } else if not word.all(byte => byte.is_digit()) {
      fail Problem.unknown_word(word.utf8_lossy())
    } else if not has_symbol {
      add_pin(edit ball.knocked, word, standing)
    }

    if has_symbol and pin_words > 1 { fail Problem.mixed }
  }

  if pin_words == 0 { none } else { ball }
}

fn add_pin(edit pins: Spots, word: [u8], standing: Spots) {
  number = word.parse_digits(10) else fail Problem.no_such_pin(word.utf8_lossy())
  spot = Spot.of(number) else fail Problem.no_such_pin(word.utf8_lossy())
  if not spots.has(standing, spot) { fail Problem.already_down(spot) }
  if spots.has(pins, spot) { fail Problem.repeated(spot) }
  pins |= spots.only(spot)
}
