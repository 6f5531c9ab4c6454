test "a close reading earns half a mark, whatever the decimal point earns" {
  var score = Score.new()
  score.add(Grade { reading: :close, places_off: 1 })
  expect "{score}" == "Reading ½/1   Decimal 0/1"
  score.add(Grade { reading: :good, places_off: -2 })
  score.add(Grade { reading: :misread, places_off: 0 })
  expect "{score}" == "Reading 1½/3   Decimal 1/3"
}
