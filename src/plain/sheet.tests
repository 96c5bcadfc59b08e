fn sheet_of(counts: [Count]) -> Text {
  var game = Game.new()
  for count in counts { _ = game.roll(count) }
  score_sheet(1, game)
}

test "a finished game" {
  expect sheet_of([10, 7, 3, 9, 0, 10, 0, 8, 8, 2, 0, 6, 10, 10, 10, 8, 1]).lines()[..4] == [
    "Game 1: 167",
    "|  1  |  2  |  3  |  4  |  5  |  6  |  7  |  8  |  9  |   10  |",
    "| X   | 7 / | 9 - | X   | - 8 | 8 / | - 6 | X   | X   | X 8 1 |",
    "|  20 |  39 |  48 |  66 |  74 |  84 |  90 | 120 | 148 |   167 |",
  ]
}

test "an unfinished game leaves blank what isn't known" {
  expect sheet_of([0, 10, 10, 4]).lines()[..4] == [
    "Game 1: 20 so far",
    "|  1  |  2  |  3  |  4  |  5  |  6  |  7  |  8  |  9  |   10  |",
    "| - / | X   | 4   |     |     |     |     |     |     |       |",
    "|  20 |     |     |     |     |     |     |     |     |       |",
  ]
}

test "the tenth frame's marks" {
  cases: [(List<Count>, Str); 5] = [
    ([10, 10, 10], "X X X"),
    ([10, 0, 10], "X - /"),
    ([0, 10, 10], "- / X"),
    ([5, 5, 5], "5 / 5"),
    ([4, 5], "4 5  "),
  ]

  for (counts, expected) in cases {
    expect sheet_of(List.filled(18, Count(0)) + counts).contains("| - - | {expected} |\n")
  }
}

test "a foul is marked F, and scores nothing in its own frame or as a bonus" {
  // None is a foul that takes every pin.
  cases: [(List<Count?>, Str, Int); 6] = [
    ([10, none, 10], "X F /", 20),
    ([10, 10, none], "X X F", 20),
    ([10, 3, none], "X 3 F", 13),
    ([none, 10, 10], "F / X", 20),
    ([9, none], "9 F  ", 9),
    ([none, none], "F F  ", 0),
  ]

  for (counts, expected, score) in cases {
    var game = Game.new()
    for _ in 0..18 { _ = game.roll(0) }
    for count in counts { _ = game.roll(count else game.standing, count is none) }
    expect game.is_over() and game.score() == score
    expect score_sheet(1, game).contains("| - - | {expected} |\n")
  }
}

expect running_time(5 * 3725 + 4) == "1:02:05"
