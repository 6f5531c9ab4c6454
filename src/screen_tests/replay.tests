// Playing the proper setting move by move, and leaving it.
import ../desk { Desk }
import ../problem { Sort }
import ../rule { Rule }
import ../solution

test "r replays the proper setting one move at a time, and then returns to the grades" {
  var desk = Desk(sort: each(Sort.all))
  for _ in 0..8 {
    desk.press("FL1\r")
    moves = solution.moves(desk.app.round.problem)
    for at, move in moves {
      desk.press("r")
      desk.wait(50)
      expect desk.screen().contains("move {at + 1} of {moves.size}")
      expect desk.screen().contains(move.action) and desk.app.round.shown_setting() == move.setting
      expect desk.screen().contains(move.reason)
      expect desk.screen().contains(if at + 1 == moves.size { "r finish" } else { "r next move" })
      desk.expect_rule(move.setting)
    }

    desk.press("r")
    expect desk.screen().contains("Decimal  the point")
    expect desk.app.round.shown_setting() == Rule { slide: 100, cursor: 100 }
    desk.press("\r")
  }
}

test "in a replay the hairline glides to its mark, and r finishes the move at once" {
  var desk = Desk()
  desk.press("1\rr")
  desk.wait(3)
  first = solution.moves(desk.app.round.problem)[0].setting
  expect 0 < desk.app.round.shown_setting().cursor < first.cursor
  desk.press("r")
  expect desk.app.round.shown_setting() == first
}

test "in a replay the slide glides to its mark" {
  var desk = Desk.working_on("÷")
  desk.press("1\rrr")
  desk.wait(3)
  second = solution.moves(desk.app.round.problem)[1].setting
  expect 0 < desk.app.round.shown_setting().slide.abs() < second.slide.abs()
}

test "Enter leaves a replay for the next problem" {
  var desk = Desk()
  desk.press("1\rrr\r")
  expect desk.screen().contains("2. {desk.app.round.problem} = _")
  desk.expect_rule(Rule {})
}

test "there's no replay before the answer is in" {
  var desk = Desk()
  desk.press("r")
  expect desk.app.round.replay is none
}

test "a replay leaves the learner's setting alone" {
  var desk = Desk()
  desk.press("L1\rrrFL")
  desk.press("\x1b")
  expect desk.app.round.shown_setting() == Rule { cursor: 100 }
}

test "a replay takes no keys while the window is too small" {
  var desk = Desk(seed: 3)
  desk.press("3.38\rr")
  desk.resize((40, 10))
  desk.press("r\rc")
  desk.resize((80, 24))
  expect desk.screen().contains("1. √11.4 = 3.38 ")
  expect desk.below_question()[0] == "Replay, move 1 of 3"
}
