// Which weak spots are named after a miss.
import ../desk { Desk }
import ../helpers { proper_setting }
import ../problem { Sort }

test "Enter moves on to the next problem, and the weak spots are named" {
  var desk = Desk()
  missed = desk.app.round.kind
  desk.answer_times("10")
  desk.move_on()
  expect desk.screen().contains("2. {desk.app.round.problem} = _")
  expect desk.score() == "Reading 1/1   Decimal 0/1"
  expect desk.screen().contains("Weak spots: {missed.operation.topic}, {missed.magnitude.topic}\n")
}

test "a miss that's put down to the setting doesn't make a part of D a weak spot" {
  (keys, said, weak_spots) = each(
    ("lllllkkkkkkk1.068", "Those digits come from the other half of A.", "square roots"),
    ("3.5", "The hairline wasn't on the answer.", "square roots"),
    ("35", "The hairline wasn't on the answer.", "square roots, the point in plain numbers"),
  )

  var desk = Desk(seed: 3)
  desk.press("{keys}\r")
  expect desk.below_question()[2] == said
  desk.move_on()
  expect desk.below_question()[2] == "Weak spots: {weak_spots}"
}

test "miscounted ticks make a part of D a weak spot, and a later wrong setting leaves it one" {
  var desk = Desk(seed: 3)
  desk.press("LLLLLLLLLLlllllkkkkkkk3.5\r")
  expect desk.below_question()[2] == "The hairline was on the answer, so count the ticks again."
  desk.move_on()
  expect desk.screen().contains("2. √10300 = _")
  expect desk.below_question()[2] == "Weak spots: square roots, reading 2–4"
  desk.press_after(1s, "120\r")
  desk.move_on()
  expect desk.below_question()[2] == "Weak spots: square roots, reading 2–4"
}

test "a chain's topic is named only during a chain, and an operation only during a single problem" {
  var desk = Desk(sort: each(Sort.all))
  missed = desk.app.round.kind
  desk.answer_times("10")
  desk.move_on()
  expect desk.below_question()[2]
    == "Weak spots: {missed.operation.topic}, {missed.magnitude.topic}"
  desk.answer_times("1")
  desk.press("c")
  expect desk.below_question()[2] == "Weak spots: {missed.magnitude.topic}"
}

test "after a chain, a part of D is named just when I was told to count the ticks again" {
  var desk = Desk(seed: each(1..=4), sort: :chain)
  missed = desk.app.round.kind
  proper = proper_setting(desk.app.round.problem)
  is_set = each(true, false)
  if is_set { desk.app.push(:cursor, proper.cursor) }
  desk.answer_times(each("1.015", "1.3"))
  expect desk.screen().contains("count the ticks again") == is_set
  desk.move_on()
  expect desk.below_question()[2]
    == "Weak spots: {missed.operation.topic}{if is_set { ", {missed.zone.topic}" } else { "" }}"
}

// Leaves the rule closed, and answers 1 to each of these problems, which have to come in this
// order.
fn Desk.answer_1_to(edit self, problems: [Str]) {
  for at, problem in problems {
    expect @screen().contains("{at + 1}. {problem} = _")
    @press_after(1s, "1\r")
    @move_on()
  }
}

test "a run of misses on single problems leans toward square roots of small numbers" {
  var desk = Desk(seed: 7)
  desk.answer_1_to(["√0.0128", "√0.00466", "96400 × 2.67", "√0.00771", "√0.0171", "√201"])
  expect desk.screen().contains("7. √0.134 = _") and desk.score() == "Reading 0/6   Decimal 0/6"
  expect desk.below_question()[2] == "Weak spots: square roots, the point in small numbers"
}

test "a run of misses on chains leans toward index swaps with small numbers" {
  var desk = Desk(seed: 7, sort: :chain)
  desk.answer_1_to([
    "0.383 × 0.627 × 91.2 ÷ 0.171",
    "0.00374 × 40.7 ÷ 0.011",
    "0.00527 × 80.5 ÷ 2.5",
    "0.0737 × 97.1 × 2.19 ÷ 0.0221",
    "9.97 × 27.3 ÷ 22.1 ÷ 3.48",
    "0.22 × 38.2 × 2.6 ÷ 0.0243",
  ])

  expect desk.screen().contains("7. 0.039 × 0.146 ÷ 0.651 = _")
  expect desk.score() == "Reading 0/6   Decimal 1/6"
  expect desk.below_question()[2] == "Weak spots: index swaps, the point in small numbers"
}
