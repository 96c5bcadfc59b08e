const split = spots.of([7, 10])

test "a line names the pins that fell" {
  expect Ball.parse(" 1 3\t10  # a thin hit", spots.all) == Ball { knocked: spots.of([1, 3, 10]) }
  expect Ball.parse(each("X", "x", "/"), split) == Ball { knocked: split }
  expect Ball.parse("-", split) == Ball {}
  expect Ball.parse(each("", "  ", "# X"), split) is none
}

test "a ball that can't have happened is refused" {
  expect Ball.parse("7 8", split) fails :already_down(8)
  expect Ball.parse("7 7", split) fails :repeated(7)
  expect Ball.parse(each("0", "11", "99999999999999999999999"), split) fails :no_such_pin(_)
  expect Ball.parse(each("7 X", "X 7", "- -", "7 -"), split) fails :mixed
  expect Ball.parse("7,10", split) fails :unknown_word("7,10")
}
