// How long a problem is said to have taken, and the averages of those times.
import ../desk { Desk }
import ../problem { Sort }

fn Desk.shows_time(edit self, time: Str) -> Bool { @below_question()[0].ends_with(" Time {time}") }

test "the reading's line ends with the time, which stays as it was, even after a replay" {
  var desk = Desk(seed: 3)
  expect desk.screen().contains("√11.4") and not desk.screen().contains("Time")
  desk.press_after(3.7s, "3.38\r")
  marks = desk.below_question()
  expect marks[0] == "✓ Reading  good, 0.1% high   Time 0:03"
  desk.press_after(5s, "")
  expect desk.below_question() == marks
  desk.press("r")
  desk.press_after(5s, "\x1b")
  expect desk.below_question() == marks
}

test "looking at the marks or the replay is part of no problem's time" {
  var desk = Desk(seed: 3)
  desk.press_after(3.7s, each("3.38\r", "3.38\rr"))
  desk.press_after(10s, each("\r", "c"))
  desk.press_after(6.7s, "101.5\r")
  expect desk.shows_time("0:06")
}

test "any part of a second is dropped from the time, whatever the marks" {
  (time, shown) = each((0.9s, "0:00"), (4.5s, "0:04"), (59.9s, "0:59"), (60s, "1:00"))
  var desk = Desk(seed: 3)
  desk.press_after(time, each("3.38\r", "33.8\r", "3.42\r", "99\r"))
  expect desk.shows_time(shown)
}

test "no clock shows while I'm answering" {
  var desk = Desk(sort: each(Sort.all))
  if each(false, true) {
    desk.press("1\r")
    desk.move_on()
  }

  before = desk.screen()
  desk.press_after(90s, "")
  expect desk.screen() == before and not before.contains("Time")
}

test "the longest words about a reading fit beside the time on the smallest screen" {
  var desk = Desk((68, 22), seed: 3)
  desk.press_after(75m + 3s, "3.444\r")
  expect desk.below_question()[0] == "✗ Reading  the digits are just over 2.0% high   Time 75:03"
}

test "a refused answer neither stops the clock nor starts it again" {
  var desk = Desk(seed: 3)
  desk.press_after(2.6s, "3,\r")
  desk.press_after(2.6s, "\x7f.38\r")
  expect desk.shows_time("0:05")
}

test "a question about quitting that I decline costs me no time" {
  var desk = Desk(seed: 3)
  desk.press_after(2.6s, "q")
  desk.press_after(30s, "n")
  desk.press_after(2.6s, "3.38\r")
  expect desk.shows_time("0:05")
}

test "the clock waits while the window is too small" {
  var desk = Desk(seed: 3)
  for (time, size) in [(2.6s, (67, 22)), (30s, (68, 22))] {
    desk.session.advance(time)
    desk.resize(size)
  }

  desk.press_after(2.6s, "3.38\r")
  expect desk.shows_time("0:05")
}

test "the first problem's time starts when there's room for it to appear" {
  var desk = Desk((40, 10), seed: 3)
  desk.session.advance(30s)
  desk.resize((80, 24))
  desk.press_after(2.6s, "3.38\r")
  expect desk.shows_time("0:02")
}

type Millis = Int where 0 <= it <= 200_000
type Miss = half_reading | wrong_digits | wrong_point

// One problem: how long it's worked on and then looked at, how it goes, and which sort comes next.
data Turn { working: Millis, looking: Millis, miss: Miss?, is_switched: Bool }

fn Desk.finish(edit self, turn: Turn) -> List<Text> {
  @session.advance(turn.working * 1ms)
  @answer_times(match turn.miss {
    none => "1"
    some(:half_reading) => "1.015"
    some(:wrong_digits) => "1.3"
    some(:wrong_point) => "10"
  })

  marks = @below_question()

  // After the space, Enter counts however short the look was.
  @press_after(turn.looking * 1ms, if turn.is_switched { "c" } else { " \r" })
  marks
}

fn on_a_clock(seconds: Int) -> Text { "{seconds / 60}:{seconds % 60 / 10}{seconds % 10}" }

test "the averages agree with the times that I was shown" (turns: List<Turn>) {
  var desk = Desk((68, 22)), singles = List<Int>(), chains = List<Int>()
  for turn in turns.first_items(8) {
    edit counted = if desk.screen().contains("by turns") { chains } else { singles }
    marks = desk.finish(turn)
    seconds = turn.working / 1000
    expect marks[0].ends_with(" Time {on_a_clock(seconds)}")
    if marks[0].starts_with("✓") and marks[1].starts_with("✓") { counted.push(seconds) }
  }

  var averages = List<Text>()
  for (name, shown) in [("single problems", singles), ("chains", chains)] {
    if not shown.is_empty() {
      averages.push("{name} {on_a_clock(shown.sum() / shown.size)}")
    }
  }

  expect desk.app.times.summary()
    == if averages.is_empty() {
      none
    } else {
      "Average time with full marks: {averages.join(", ")}"
    }
}

test "how long I take never changes my marks, my weak spots or the next problem" (
  turns: List<Turn>,
) {
  var timed = Desk((68, 22)), instant = Desk((68, 22))
  for turn in turns.first_items(6) {
    marks = timed.finish(turn)
    instant_marks = instant.finish(Turn { ..turn, working: 0, looking: 0 })
    expect marks[0].cut_text("Time").0 == instant_marks[0].cut_text("Time").0
    expect marks[1..] == instant_marks[1..]
    expect timed.screen() == instant.screen() and timed.app.coach == instant.app.coach
  }
}

test "the parts of a second that I wasn't shown don't add up in the average" {
  var desk = Desk(seed: 3)
  desk.press_after(1.9s, "3.38\r")
  desk.move_on()
  desk.press_after(2.9s, "101.5\r")
  expect desk.app.times.summary() == "Average time with full marks: single problems 0:01"
}
