fn written(number: Size) -> Text {
  var page = Page.new()
  page.add(number_room, (edit out) => put_number(edit out, 0, number))
  page.bytes().utf8_lossy()
}

test "any number is written in decimal" (number: Size) { expect written(number) == "{number}" }

test "the numbers at each end of a size are written in decimal" {
  number = Int(10).pow(each(0..=16)) - each(0, 1)
  expect written(number) == "{number}"
}
