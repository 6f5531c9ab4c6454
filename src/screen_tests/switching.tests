// Switching between single problems and chains.
import ../desk { Desk }
import ../problem { Sort }
import ../rule { Rule }

fn Desk.is_on_chain(edit self, round_number: Int) -> Bool {
  expect @screen().contains("{round_number}. {@app.round.problem} = _")
  @app.round.problem is :chain(_)
}

test "c switches between single problems and chains, which share a score and a numbering" {
  var desk = Desk(seed: 3)
  before = desk.screen()
  desk.press("c")
  expect desk.screen() == before and before.contains("1. √11.4 = _")

  desk.press("3.38\rc")
  expect desk.is_on_chain(2) and desk.score() == "Reading 1/1   Decimal 1/1"
  desk.answer_times("1")
  graded = desk.screen()
  desk.press("qcn")
  expect desk.screen() == graded

  desk.press("\rFLc")
  expect desk.is_on_chain(3)
  desk.answer_times("1")
  desk.press("rc")
  expect not desk.is_on_chain(4) and desk.score() == "Reading 3/3   Decimal 3/3"
  desk.expect_rule(Rule {})
}

test "Enter after a single problem brings the seed's next single problem" {
  var desk = Desk(seed: 3)
  desk.press("3.38\r")
  desk.move_on()
  expect desk.screen().contains("2. √10300 = _")
}

test "c is listed just when it works, with the sort that it brings" {
  (sort, listed) =
    each((Sort.single, "c chains  q quit"), (Sort.chain, "c single problems  q quit"))
  var desk = Desk((68, 22), sort: sort)
  expect not desk.screen().contains(" c ")
  desk.press(each("1\r", "1\rr"))
  expect desk.screen().contains(listed)
    and desk.screen().contains("H L leap") == (desk.app.round.replay is none)
}
