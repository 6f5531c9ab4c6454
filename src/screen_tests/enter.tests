// The two Enter keys, and the wait that keeps a doubled Enter from counting twice.
import ../desk { Desk, asks_for_a_number, stages }

test "a doubled Enter leaves my marks showing, until 0.3 seconds after the one that counted" {
  var desk = Desk(seed: 3)
  desk.press("3.38\r")
  marks = desk.screen()
  for time in [30ms, 260ms] {
    desk.press_after(time, "\r")
    expect desk.screen() == marks and marks.contains("✓ Reading")
  }

  desk.press_after(10ms, "\r")
  expect desk.screen().contains("2. √10300 = _")
}

test "any key between two Enters, even one that does nothing, lets the second count at once" {
  var desk = Desk(seed: 3)
  desk.press("3.38\r{each("r", "k", "5", " ", "\t", "\x7f", "\x1b[A", "qn")}\r")
  expect desk.screen().contains("2. √10300 = _")
}

test "a paste or a click between two Enters isn't a key, so my marks stay" {
  (paste, click) = ("\x1b[200~5\x1b[201~", "\x1b[<0;10;10M\x1b[<0;10;10m")
  var desk = Desk(seed: 3)
  desk.press("3.38\r{each(paste, click)}\r")
  expect desk.screen().contains("1. √11.4 = 3.38 ") and desk.screen().contains("✓ Reading")
}

test "a line feed, which is the number pad's Enter in tmux, grades an answer and moves on" {
  var desk = Desk(seed: 3)
  desk.press("3.38{each("\n", "\r")}")
  expect desk.score() == "Reading 1/1   Decimal 1/1"
  desk.press_after(1s, each("\n", "r\n"))
  expect desk.screen().contains("2. √10300 = _")
}

test "a carriage return with a line feed right behind it is one press" {
  var desk = Desk(seed: 3)
  desk.press("3.38\r\n")
  expect desk.screen().contains("1. √11.4 = 3.38 ") and desk.screen().contains("✓ Reading")
  desk.press_after(1s, "\r\n")
  expect desk.screen().contains("2. √10300 = _") and not desk.screen().contains(asks_for_a_number)
}

// One key, and the pause before it. Both are drawn from short lists, so that Enters often meet.
data Press { pause_choice: u8, key_choice: u8 }

const pauses = [0ms, 30ms, 150ms, 299ms, 300ms, 1s]
const pressed_keys = ["\r", "\r", "\r", "\n", "\n", "7", ",", "\x7f", " ", "r", "c", "q\rn"]

fn Press.pause(self) -> Duration { pauses[@pause_choice % pauses.size] }

fn Press.key(self) -> Text { pressed_keys[@key_choice % pressed_keys.size] }

test "both Enter keys do the same, and are ignored just when they come too soon" (
  stage: u8,
  presses: List<Press>,
) {
  // The calm learner presses only the keys that should count, waits a second before each, and
  // always uses the main Enter.
  var hasty = Desk(seed: 3), calm = Desk(seed: 3), since_enter: Duration? = none
  start = "{stages[stage % stages.size]} "
  hasty.press(start)
  calm.press(start)
  for press in presses.first_items(20) {
    hasty.press_after(press.pause(), press.key())
    since_enter = since_enter.map(time => time + press.pause())
    key = press.key().replace("\n", "\r")
    is_enter = key == "\r"
    if not (is_enter and since_enter is some(time) and time < 0.3s) {
      calm.press_after(1s, key)
      since_enter = if is_enter { 0s } else { none }
    }

    (round, expected) = (hasty.app.round, calm.app.round)
    expect hasty.app.round_number == calm.app.round_number and hasty.score() == calm.score()
    expect round.typed == expected.typed and round.refusal == expected.refusal
    expect round.verdict == expected.verdict and round.replay?.at == expected.replay?.at
  }
}
