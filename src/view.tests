// The layout, at every size of screen. src/screen_tests/ has the tests of each thing that I can do.
import ./desk { Desk }
import ./rule { Rule }
import ./solution

test "both views show the learner's setting, and the whole rule fills any width" {
  var desk = Desk(each((68, 22), (81, 24), (151, 40), (400, 100)))
  desk.press("FFfLLLLLk")
  desk.expect_rule(Rule { slide: 210, cursor: 501 })
}

test "a window that's too small says so, and keeps the setting" {
  var desk = Desk()
  desk.press("L")
  desk.resize(each((67, 22), (68, 21)))
  expect desk.screen().contains("Enlarge the window")
  desk.press("L")
  desk.resize((68, 22))
  expect desk.screen().contains("magnified") and desk.app.round.setting == Rule { cursor: 100 }
}

test "a screen of any size can be drawn" (columns: u8, rows: u8) {
  _ = Desk((Int(columns), Int(rows)))
}

test "each operation's method is shown until it's answered" {
  (sign, first, second) = each(
    (
      "×",
      "Slide a 1 or 10 of C over the first number on D.",
      "Find the second number on C, and read D below it.",
    ),
    (
      "÷",
      "Slide the second number on C over the first number on D.",
      "Read D below the 1 or 10 of C.",
    ),
    (
      "√",
      "Move the point two places at a time to get a number from 1 to 100.",
      "Find that on A, and read D below it.",
    ),
  )

  var desk = Desk.working_on(sign)
  expect desk.below_question()[..2] == [first, second]
  desk.press("1\r")
  expect not desk.screen().contains(first)
}

test "a chain's method is shown until it's answered" {
  var desk = Desk((68, 22), sort: :chain)
  expect desk.below_question()[..2] == [
    "Start on D, divide and multiply by turns while both remain, and",
    "swap the index when a number is off the end. Then read D.",
  ]
  desk.press("1\r")
  expect not desk.screen().contains("by turns")
}

test "no text is cut short on a small screen" {
  var desk = Desk((min_columns, min_rows + each(0, 2, 3)))
  for round in 0..100 {
    expect not desk.screen().contains("…") and desk.screen().contains("q quit")
    desk.press("{round + 1}\r")
    for _ in 0..6 {
      expect not desk.screen().contains("…")
      desk.press("r")
    }

    desk.press("\r")
  }
}

test "no chain, nor its keys or its replay, is cut short on the smallest screen" {
  set_time_limit(120s)
  var desk = Desk((min_columns, min_rows), sort: :chain)
  for _ in 0..100 {
    problem = copy desk.app.round.problem
    expect not desk.screen().contains("…") and desk.screen().contains("q quit")
    desk.press("1.234567\r")
    expect not desk.screen().contains("…") and desk.screen().contains("r replay  Enter next\n")
    for move in solution.moves(problem) {
      desk.press("r")
      expect desk.below_question()[1..] == [move.action, move.reason]
      expect desk.screen().contains("{problem} = 1.234567 ") and not desk.screen().contains("…")
      expect desk.screen().contains(" Answer: {problem.truth().value.rounded(4)}\n")
    }

    desk.press("\r")
  }
}

test "no keys break the session" (choices: List<u8>) {
  keys = ["\r", "\r", "r", "r", "7", "0", ".", "\x7f", "\x1b", "A", "F", "H", "L", "q", "n", "c"]
  var desk = Desk()
  for choice in choices.first_items(60) {
    desk.press(keys[choice % keys.size])
    desk.wait(1)
    expect desk.app.round.replay is none or desk.app.round.verdict is not none
  }
}
