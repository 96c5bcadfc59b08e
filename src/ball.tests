import ./plain/reader

const split = spots.of([7, 10])

// A rack's second ball may be a /. After a miss, it has all ten pins to aim at.
fn second_ball(line: Str, standing: Spots) -> Ball? {
  reader.parse(line, standing, is_first_at_rack: false)
}

test "a line names the pins that fell" {
  expect second_ball(" 1 3\t10  # a thin hit", spots.all) == Ball { knocked: spots.of([1, 3, 10]) }
  expect second_ball(each("X", "x", "/"), split) == Ball { knocked: split }
  expect second_ball("-", split) == Ball {}
  expect second_ball(each("", "  ", "# X"), split) is none
}

test "a / is refused on a rack's first ball, foul or not" {
  line = each("/", "/ foul")
  expect reader.parse(line, spots.all, is_first_at_rack: true) fails :misplaced_spare
}

test "a ball that can't have happened is refused" {
  expect second_ball("7 8", split) fails :already_down(8)
  expect second_ball("7 7", split) fails :repeated(7)
  expect second_ball(each("0", "11", "99999999999999999999999"), split) fails :no_such_pin(_)
  expect second_ball(each("7 X", "X 7", "- -", "7 -"), split) fails :mixed
  expect second_ball("7,10", split) fails :unknown_word("7,10")
}

test "a carriage return inside a line is its first problem, even in a comment" {
  line = each("7\r10", "7 \r # c", "# c\rX", "7 # c \r\t#", "11\r7", "7 7 miss # \r.", "/\rfoul")
  expect reader.parse(line, split, is_first_at_rack: true) fails :inner_return
  expect second_ball(each("\r7", " \r\t7 # c\r \r"), split) == Ball { knocked: spots.of([7]) }
}

test "faults can go anywhere on the line" {
  expect second_ball("early-cam 1 slip:7,10 2 nudged:7 off-spot:10 upside-down:2 slip:3", spots.all)
    == Ball {
      knocked: spots.of([1, 2]),
      nudged: spots.of([7]),
      off_spot: spots.of([10]),
      slip: spots.of([3, 7, 10]),
      upside_down: spots.of([2]),
      early_cam: true,
    }
}

test "a fault that can't have happened is refused" {
  expect second_ball(
    "7 {each("nudged", "off-spot", "slip")}:{each(7, 8)}",
    split,
  ) fails :not_left_standing(_)
  expect second_ball("7 upside-down:10", split) fails :not_knocked_over(10)
  expect second_ball("- nudged:7 off-spot:7", split) fails :in_two_places(7)
  expect second_ball("slip:7", split) fails :only_faults
}

test "a fault that's misspelled is refused" {
  expect second_ball(each("- slip", "- early-cam:7", "- wobble:7"), split) fails :unknown_word(_)
  expect second_ball(each("- slip:", "- slip:7,", "- slip:x"), split) fails :no_such_pin(_)
}

test "foul can go anywhere on the line, any number of times, and isn't a fault" {
  ball = Ball { knocked: split, foul: true }
  expect second_ball(each("7 10 foul", "7 foul 10", "foul X", "foul / foul"), split) == ball
  expect not ball.has_fault()
  expect second_ball("- # foul", split) == Ball {}
}

test "a foul's line is checked as any other is" {
  expect second_ball(each("foul", "foul slip:7"), split) fails :only_faults
  expect second_ball("8 foul", split) fails :already_down(8)
  expect second_ball("7 foul nudged:7", split) fails :not_left_standing(7)
  expect second_ball(each("- foul:7", "- fouls", "- Foul", "F"), split) fails :unknown_word(_)
}

test "gutter says that nothing fell, and may be a foul" {
  expect second_ball(each("gutter", " gutter # 7"), split) == Ball { gutter: true }
  expect second_ball(each("gutter foul", "foul gutter foul"), split)
    == Ball { gutter: true, foul: true }
  expect second_ball(each("Gutter", "gutters", "gutter:7"), split) fails :unknown_word(_)

  ball = Ball { gutter: true, foul: each(false, true) }
  expect second_ball(ball.line(), split) == ball
}

test "gutter can't be mixed with another way to say what fell" {
  other = each("gutter", "7", "X", "x", "/", "-")
  expect second_ball(each("gutter {other}", "{other} foul gutter"), split) fails :mixed_gutter
}

test "a gutter ball can't have faults, whichever pins are standing" {
  fault = each("nudged:7", "off-spot:7", "slip:7", "upside-down:7", "early-cam", "slip:1")
  line = each("gutter {fault}", "{fault} foul gutter")
  expect second_ball(line, each(split, spots.all)) fails :gutter_with_faults
}

// Hardly any generated Ball is possible, so these are built from what happens to each pin.
type Fate = stands | falls | nudged | off_spot | slips | inverts

test "a ball's line reads back as that ball" (fates: [Fate; 10], early_cam: Bool, foul: Bool) {
  var ball = Ball { early_cam, foul }
  for at, fate in fates {
    pin = spots.only(at + 1)
    if fate is :falls | :inverts { ball.knocked |= pin }
    if fate is :inverts { ball.upside_down |= pin }
    if fate is :nudged { ball.nudged |= pin }
    if fate is :off_spot { ball.off_spot |= pin }
    if fate is :slips { ball.slip |= pin }
  }

  expect second_ball(ball.line(), spots.all) == ball
}

test "an impossible ball's line is refused" (ball: Ball) {
  if not ball.is_possible(spots.all) { expect second_ball(ball.line(), spots.all) fails _ }
}
