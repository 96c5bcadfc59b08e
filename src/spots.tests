test "a mask has just the spots that it was made of" (numbers: List<Spot>, spot: Spot) {
  expect has(of(numbers), spot) == numbers.has(spot)
}

expect of([1, 2, 3, 4, 5, 6, 7, 8, 9, 10]) == all
