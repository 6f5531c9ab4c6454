// What's shown once an answer is graded: the true value, the marks and the blame for a miss.
import extra/tui { Color }
import ../desk { Desk }
import ../helpers { proper_setting }

test "the answer and the readings are shown only after Enter" {
  var desk = Desk()
  desk.press("LLLLLLkk1")
  expect not desk.screen().contains("Answer") and not desk.screen().contains("D 2 ")
  desk.press("\r")
  expect desk.screen().contains("Answer: {desk.truth().rounded(4)}")
  expect desk.screen().contains("▲─ A 4  C 2  D 2 ─")
}

test "each scale's reading is its own, and C has none where the slide has gone" {
  var desk = Desk()
  desk.press("FFFFFFdd1\r")
  expect desk.screen().contains("▲─ A 1  D 1 ─")
  desk.press("LLLLLLLLLLLLLLLlllllkkkkkk")
  expect desk.screen().contains("▲─ A 36  C 3  D 6 ─")
}

test "with both parts at their right stops, A and D are read at their ends and C at its start" {
  var desk = Desk(seed: 3)
  desk.press("{"L".repeat(25)}{"F".repeat(25)}1\r")
  expect desk.screen().contains("▲─ A 100  C 1  D 10 ─")
}

test "the answer is shown to four digits" {
  var desk = Desk(seed: 3)
  desk.press("3.38\r")
  expect desk.screen().contains("1. √11.4 = 3.38   Answer: 3.376\n")
}

fn Desk.color_of(edit self, text: Str) -> Color? {
  runs = @frame().runs().flat_map(row => copy row)
  runs.first_where(run => run.text.contains(text))?.style.color
}

test "a mark is green, half a mark is yellow, and no mark is red" {
  var desk = Desk()
  (factor, mark, color) = each(
    ("10", "✓ Reading", Color.green),
    ("1.01", "½ Reading", Color.yellow),
    ("1.1", "✗ Reading", Color.red),
    ("1.1", "✓ Decimal", Color.green),
    ("10", "✗ Decimal", Color.red),
  )

  desk.answer_times(factor)
  expect desk.color_of(mark) == color
}

test "each grade has its own line" {
  (factor, reading, decimal) = each(
    ("1", "✓ Reading  spot on", "✓ Decimal  the point is in the right place"),
    ("1.001", "✓ Reading  good, 0.1% high", "✓ Decimal"),
    ("99.7", "✓ Reading  good, 0.3% low", "✗ Decimal  the point is 2 places too far right"),
    ("0.101", "½ Reading  close, 1.0% high", "✗ Decimal  the point is 1 place too far left"),
    ("1.1", "✗ Reading  the digits are 10.0% high", "✓ Decimal"),
  )

  var desk = Desk()
  desk.answer_times(factor)
  expect desk.screen().contains(reading) and desk.screen().contains(decimal)
}

test "an error that's just past a limit isn't shown as the limit" {
  (answer, reading) = each(
    ("3.397", "½ Reading  close, just over 0.6% high"),
    ("3.445", "✗ Reading  the digits are just over 2.0% high"),
  )

  var desk = Desk(seed: 3)
  desk.press("{answer}\r")
  expect desk.screen().contains(reading)
}

test "what's said of the hairline goes by where it was" {
  (steps_out, factor, said) = each(
    (0, "1", ""),
    (100, "10", ""),
    (0, "1.01", "The hairline was on the answer, so count the ticks again."),
    (-2, "1.3", "The hairline was on the answer, so count the ticks again."),
    (10, "1.01", "The hairline wasn't on the answer."),
    (-10, "1.3", "The hairline wasn't on the answer."),
  )

  var desk = Desk.working_on(each("×", "÷", "√"))
  proper = proper_setting(desk.app.round.problem)
  desk.app.push(:slide, proper.slide)
  desk.app.push(:cursor, proper.cursor + steps_out)
  desk.answer_times(factor)
  expect desk.below_question()[2] == said
}

test "only a root is put down to the other half of A" {
  var desk = Desk.working_on(each("×", "÷", "√"))
  desk.answer_times(each("3.16", "0.32"))
  expect desk.below_question()[2]
    == if desk.app.round.problem is :root(_) {
      "Those digits come from the other half of A."
    } else {
      "The hairline wasn't on the answer."
    }
}
