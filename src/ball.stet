// One line of input, which says what one ball did. `Entry.read` reads the line, and
// `Entry.bowled_at` makes a Ball of it once the standing pins are known.
must only panic explicitly

import ./spots { Spot, Spots }

pub data Ball {
  knocked: Spots = 0,
  // These pins slide a little, and stay in a gripper's reach.
  nudged: Spots = 0,
  // These slide out of reach.
  off_spot: Spots = 0,
  // These pins' grippers will let go as the table lifts them.
  slip: Spots = 0,
  // These fallen pins will go into the wheel the wrong way up.
  upside_down: Spots = 0,
  // The table_clear cam closes too soon, for this ball's cycle.
  early_cam: Bool = false,
  // The bowler stepped over the line, so the pins that fell don't count.
  foul: Bool = false,
  // The ball left the lane, and touched no pin.
  gutter: Bool = false,
}

// Says whether the ball could have done all this to the `standing` pins.
pub fn Ball.is_possible(self, standing: Spots) -> Bool {
  left = standing & ~@knocked
  @knocked & ~standing == 0
    and (@nudged | @off_spot | @slip) & ~left == 0
    and @nudged & @off_spot == 0
    and @upside_down & ~@knocked == 0
    and (not @gutter or (@knocked | @nudged == 0 and not @has_fault()))
}

// A nudged pin isn't a fault, since the machine has to cope with it. Nor is a foul.
pub fn Ball.has_fault(self) -> Bool { @off_spot | @slip | @upside_down != 0 or @early_cam }

pub type Problem =
  | inner_return
  | unknown_word(Text)
  | no_such_pin(Text)
  | already_down(Spot)
  | repeated(Spot)
  | mixed
  | mixed_gutter
  | gutter_with_faults
  | only_faults
  | misplaced_spare
  | not_left_standing(Spot)
  | not_knocked_over(Spot)
  | in_two_places(Spot)

pub Problem is Shown {
  fn text(self) -> LogLine {
    match self {
      :inner_return => "a carriage return can't end a line: use line feeds"
      :unknown_word(word) =>
        "{word} isn't a pin, X, /, -, gutter, foul or a fault such as off-spot:7"
      :no_such_pin(word) => "there's no pin {word}: they go from 1 to 10"
      :already_down(spot) => "pin {spot} is already down"
      :repeated(spot) => "pin {spot} is named twice"
      :mixed => "X, / and - can't be mixed with each other or with pin numbers"
      :mixed_gutter => "gutter can't be repeated, or mixed with X, /, - or pin numbers"
      :gutter_with_faults => "a gutter ball can't have faults"
      :only_faults => "say which pins fell, or write - for a miss"
      :misplaced_spare => "/ is a spare, and this is a rack's first ball"
      :not_left_standing(spot) => "pin {spot} has to be left standing to have that fault"
      :not_knocked_over(spot) => "pin {spot} has to fall on this ball to arrive upside down"
      :in_two_places(spot) => "pin {spot} can't be both nudged and off-spot"
    }
  }
}

// Which pins fell: those that the line names, or all that were standing. X says that of either
// ball, and / only of a rack's second.
pub type Fall = named | all | spare

// What a line says, before it's known which pins are standing.
pub data Entry { ball: Ball = Ball {}, fall: Fall = :named }

// The words that say what fell. Any other has to be a fault or a foul.
type Mark = pin | all | spare | miss | gutter

inline fn mark_of(word: [u8]) -> Mark? {
  if word.all(byte => byte.is_digit()) { return :pin }
  match word {
    "X" | "x" => :all
    "/" => :spare
    "-" => :miss
    "gutter" => :gutter
    else => none
  }
}

// What's wrong with a line that has both. Only pin numbers go together.
table clash(earlier: Mark, later: Mark) -> Problem? {
  :pin    | :pin    => none
  :gutter | _       => :mixed_gutter
  _       | :gutter => :mixed_gutter
  _       | _       => :mixed
}

// Returns none for a blank line or a comment.
pub fn Entry.read(line: [u8]) -> Entry? {
  if line.trim().find('\r') is not none { fail Problem.inner_return }

  (content, _) = line.cut('#')
  var entry = Entry {}, has_words = false, last_mark: Mark? = none
  for word in content.words() {
    has_words = true
    if mark_of(word) is some(mark) {
      if last_mark is some(earlier) and clash(earlier, mark) is some(problem) { fail problem }
      entry.add_mark(mark, word)
      last_mark = mark
    } else {
      entry.ball.add_fault_or_foul(word)
    }
  }

  if not has_words { return none }
  if last_mark is none { fail Problem.only_faults }
  entry
}

inline fn Entry.add_mark(edit self, mark: Mark, word: [u8]) {
  match mark {
    :pin => add_pin(edit @ball.knocked, word)
    :all => @fall = :all
    :spare => @fall = :spare
    :miss => {}
    :gutter => @ball.gutter = true
  }
}

pub inline fn Entry.ball_at(self, standing: Spots) -> Ball {
  Ball { ..@ball, knocked: if @fall == :named { @ball.knocked } else { standing } }
}

// Fails with the reason if the ball isn't possible.
pub fn Entry.bowled_at(self, standing: Spots, is_first_at_rack: Bool) -> Ball {
  claim succeeds
    == (@ball_at(standing).is_possible(standing) and not (@fall == :spare and is_first_at_rack))
  claim if succeeds { result == @ball_at(standing) }

  if @fall == :spare and is_first_at_rack { fail Problem.misplaced_spare }
  ball = @ball_at(standing)
  ball.check(standing)
  ball
}

pub fn Ball.add_fault_or_foul(edit self, word: [u8]) {
  match word {
    "early-cam" => @early_cam = true
    "foul" => @foul = true
    else => @add_fault_of_pins(word)
  }
}

// Such as slip:7,10.
fn Ball.add_fault_of_pins(edit self, word: [u8]) {
  match word.cut(':') {
    ("nudged", some(list)) => add_pins(edit @nudged, list)
    ("off-spot", some(list)) => add_pins(edit @off_spot, list)
    ("slip", some(list)) => add_pins(edit @slip, list)
    ("upside-down", some(list)) => add_pins(edit @upside_down, list)
    else => fail Problem.unknown_word(word.utf8_lossy())
  }
}

fn add_pins(edit pins: Spots, list: [u8]) {
  for word in list.split(',') { add_pin(edit pins, word) }
}

fn add_pin(edit pins: Spots, word: [u8]) {
  number = word.parse_digits(10) else fail Problem.no_such_pin(word.utf8_lossy())
  spot = Spot.of(number) else fail Problem.no_such_pin(word.utf8_lossy())
  if spots.has(pins, spot) { fail Problem.repeated(spot) }
  pins |= spots.only(spot)
}

// Fails with the reason if the ball isn't possible.
fn Ball.check(self, standing: Spots) {
  claim succeeds == @is_possible(standing)

  if @gutter {
    if @knocked != 0 { fail Problem.mixed_gutter }
    if @nudged != 0 or @has_fault() { fail Problem.gutter_with_faults }
  }

  left = standing & ~@knocked
  if spots.first(@knocked & ~standing) is some(spot) { fail Problem.already_down(spot) }
  if spots.first((@nudged | @off_spot | @slip) & ~left) is some(spot) {
    fail Problem.not_left_standing(spot)
  }

  if spots.first(@nudged & @off_spot) is some(spot) { fail Problem.in_two_places(spot) }
  if spots.first(@upside_down & ~@knocked) is some(spot) { fail Problem.not_knocked_over(spot) }
}

// Writes the ball as a line of input. If the ball isn't possible, nor is the line.
pub fn Ball.line(self) -> Text {
  var line = match @knocked {
    0 => if @gutter { "gutter" } else { "-" }
    spots.all => "X"
    else => spots.join(@knocked, " ")
  }

  // No gutter ball knocks a pin over. Without the word, this one's line would be read back as a
  // different ball, where it has to be refused.
  if @gutter and @knocked != 0 { line.add(" gutter") }
  if @nudged != 0 { line.add(" nudged:{spots.join(@nudged, ",")}") }
  if @off_spot != 0 { line.add(" off-spot:{spots.join(@off_spot, ",")}") }
  if @slip != 0 { line.add(" slip:{spots.join(@slip, ",")}") }
  if @upside_down != 0 { line.add(" upside-down:{spots.join(@upside_down, ",")}") }
  if @early_cam { line.add(" early-cam") }
  if @foul { line.add(" foul") }
  line
}
