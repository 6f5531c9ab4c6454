expect minutes_and_seconds(42) == "0:42"
expect minutes_and_seconds(75 * 60) == "75:00"

test "a time is written as its minutes and two digits of seconds" (time: Seconds) {
  text = minutes_and_seconds(time)
  (before, some(after)) = text.cut(':') else panic("{text} has no colon")
  (some(minutes), some(seconds)) =
    (before.to_int(), after.to_int()) else panic("{text} isn't a time")
  expect before == "{minutes}" and after.size == 2 and 0 <= seconds < 60
  expect 60 * minutes + seconds == time
}
