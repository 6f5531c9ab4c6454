// The question about quitting, and that it costs nothing to decline.
import ../desk { Desk, stages }
import ../problem { Sort }
import ../rule { Rule }
import ../solution

const asks_to_quit = "Quit? Press y to quit, or n to go on."

test "q asks before quitting, at every stage and on the smallest screen, and y or Y quits" {
  var desk = Desk((68, 22), seed: 3)
  desk.press("{each(stages)}q")
  expect desk.screen().contains(asks_to_quit) and not desk.session.has_quit()
  desk.press(each("y", "Y"))
  expect desk.session.has_quit()
}

test "an answer that's typed after a stray q isn't graded, and the question stays" {
  var desk = Desk(seed: 3)
  before = desk.screen()
  for keys in ["q3.38\r", "q", "L", "\x7f", "\n"] {
    desk.press(keys)
    expect desk.score() == "Reading 0/0   Decimal 0/0"
    expect desk.screen().contains(asks_to_quit) and desk.screen().contains("√11.4 = _")
  }

  desk.press(each("n", "N", "\x1b"))
  expect desk.screen() == before
}

// Every ASCII code but y, Y, n, N, Esc, Ctrl-C and Ctrl-Z, and then an arrow, Shift with one, F1,
// Alt-y, Alt-n and é. A session with no terminal never resumes, so test/suspend.py tries Ctrl-Z.
const other_keys = List
    .filled_by(128, code => "{Char(u8(code))}")
    .filter(key => not "yYnN\x1b\x03\x1a".contains(key))
  + ["\x1b[C", "\x1b[1;2C", "\x1bOP", "\x1by", "\x1bn", "é"]

// Presses q, then each of `keys`, which have to change nothing, and then goes on.
fn Desk.expect_question_to_outlast(edit self, keys: [Text], going_on: Str) {
  (round, runs) = (copy @app.round, @frame().runs())
  @press("q")
  asking = @frame().runs()
  expect @screen().contains(asks_to_quit)
  for key in keys {
    @press(key)
    expect @frame().runs() == asking
  }

  @press(going_on)
  expect @app.round == round and @frame().runs() == runs and not @session.has_quit()
}

test "n, N or Esc only takes the question about quitting away, and no other key does" {
  set_time_limit(120s)
  var desk = Desk(seed: 3, sort: each(Sort.all))
  desk.press(each(stages))
  desk.wait(50)
  for going_on in ["n", "N", "\x1b"] { desk.expect_question_to_outlast(other_keys, going_on) }
}

test "whatever I press at the question about quitting, going on leaves everything as it was" (
  stage: u8,
  choices: List<u8>,
) {
  var desk = Desk(seed: 3)
  desk.press(stages[stage % stages.size])
  keys = choices.first_items(10).map(choice => copy other_keys[choice % other_keys.size])
  desk.expect_question_to_outlast(keys, "n")
}

test "the keys work again after the question about quitting, even if they arrive together" {
  var desk = Desk(seed: 3)
  desk.press("y3.3q8nqqnqLnq\rny8\r")
  expect desk.screen().contains("√11.4 = 3.38 ") and desk.app.round.setting == Rule {}
  expect desk.score() == "Reading 1/1   Decimal 1/1" and not desk.session.has_quit()
}

test "pasted text doesn't answer the question about quitting" {
  var desk = Desk()
  desk.press("q\x1b[200~y\x1b[201~")
  expect desk.screen().contains(asks_to_quit) and not desk.session.has_quit()
}

test "Esc at the question about quitting leaves a replay at its move" {
  var desk = Desk(seed: 3)
  desk.press("3.38\rrr")
  before = desk.screen()
  desk.press("q\x1b")
  expect desk.screen() == before and before.contains("Replay, move 2")
}

test "a replay's move waits for the question about quitting, and then glides on" {
  var desk = Desk()
  desk.press("1\rr")
  desk.wait(3)
  before = desk.screen()
  desk.press("q")
  desk.wait(50)
  desk.press("n")
  expect desk.screen() == before
  desk.wait(50)
  expect desk.app.round.shown_setting() == solution.moves(desk.app.round.problem)[0].setting
}

test "in a window that's too small, q alone quits, and no question is shown" {
  var desk = Desk()
  desk.press(each("", "q"))
  desk.resize(each((40, 10), (67, 22), (68, 21)))
  expect not desk.screen().contains("Quit?")
  desk.press("y")
  expect not desk.session.has_quit()
  desk.press("q")
  expect desk.session.has_quit()
}

test "the question about quitting outlasts a spell in a window that's too small" {
  var desk = Desk()
  desk.press("q")
  desk.resize((40, 10))
  desk.press("n")
  desk.resize((80, 24))
  expect desk.screen().contains(asks_to_quit)
}
