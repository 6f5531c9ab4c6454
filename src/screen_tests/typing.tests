// Which keys reach the answer, and which answers are refused.
import ../desk { Desk, asks_for_a_number, asks_for_digits }
import ../helpers { as_float }
import ../rule { Rule }

test "the problem and the answer so far are shown" {
  var desk = Desk()
  desk.press("1g2.5\x7f7")
  expect desk.screen().contains("1. {desk.app.round.problem} = 12.7_")
}

test "Backspace erases, whichever of its two codes the terminal sends" {
  var desk = Desk()
  desk.press("L3.39{each("\x7f", "\x08")}8")
  expect desk.app.round.typed == "3.38" and desk.app.round.setting == Rule { cursor: 100 }
}

test "pasted text is ignored" {
  var desk = Desk()
  desk.press("\x1b[200~12L\r\x1b[201~3")
  expect desk.app.round.typed == "3" and desk.app.round.setting == Rule {}
}

test "Enter without an answer asks for one" {
  var desk = Desk()
  for _ in 0..2 { desk.move_on() }
  expect desk.screen().contains(asks_for_a_number)
}

test "an answer with a comma is refused, and can be corrected" {
  var desk = Desk((68, 22), seed: 3)
  desk.press("3,38\r")
  expect desk.screen().contains("√11.4 = 3,38_") and desk.screen().contains(asks_for_digits)
  expect desk.score() == "Reading 0/0   Decimal 0/0"
  desk.press("\x7f\x7f\x7f.38\r")
  expect desk.score() == "Reading 1/1   Decimal 1/1"
}

test "a refusal stays while the rule is moved, and goes when the answer changes" {
  var desk = Desk(seed: 3)
  desk.press("3,\rLf")
  expect desk.below_question()[2] == asks_for_digits
  desk.press("\x7f")
  expect desk.screen().contains("√11.4 = 3_") and not desk.screen().contains(asks_for_digits)
}

test "an answer with an exponent, a separator, a sign or a second point is refused, even a zero" {
  answer = each("6.81e4", "6.81E+4", "68,100", "-68100", "68.100.0", "0,0")
  var desk = Desk(seed: 4)
  desk.press("{answer}\r")
  expect desk.screen().contains("30400 × 2.24 = {answer}_")
    and desk.below_question()[2] == asks_for_digits
  desk.press("{"\x7f".repeat(answer.size)}68100\r")
  expect desk.score() == "Reading 1/1   Decimal 1/1"
}

test "an answer with a power of ten is shown whole and refused, and can be corrected" {
  var desk = Desk(seed: 3)
  desk.press("3.38x10^2\r")
  expect desk.screen().contains("√11.4 = 3.38x10^2_")
    and desk.below_question()[2] == asks_for_digits
  expect desk.score() == "Reading 0/0   Decimal 0/0"
  desk.press("{"\x7f".repeat(5)}\r")
  expect desk.screen().contains("√11.4 = 3.38 ")
  expect desk.score() == "Reading 1/1   Decimal 1/1"
}

test "an answer with a symbol in it is refused, and a symbol outside ASCII shows as ?" {
  (answer, shown) = each(
    ("3.38X1", "3.38X1"),
    ("3.38*100", "3.38*100"),
    ("27/8", "27/8"),
    ("3'38", "3'38"),
    ("3.3;8", "3.3;8"),
    ("3·38", "3?38"),
    ("3.38×10²", "3.38?10?"),
  )

  var desk = Desk(seed: 3)
  desk.press("{answer}\r")
  expect desk.screen().contains("√11.4 = {shown}_") and desk.below_question()[2] == asks_for_digits
  expect desk.score() == "Reading 0/0   Decimal 0/0"
}

test "one Backspace erases a character outside ASCII" {
  var desk = Desk(seed: 3)
  desk.press("3·38\r\x7f\x7f\x7f.38\r")
  expect desk.score() == "Reading 1/1   Decimal 1/1"
}

test "a stray letter or a space is ignored" {
  var desk = Desk(seed: 3)
  desk.press("3g.3 8\r")
  expect desk.screen().contains("√11.4 = 3.38 ")
  expect desk.score() == "Reading 1/1   Decimal 1/1"
}

test "Tab, and a key with Alt or Ctrl, never reach the answer" {
  var desk = Desk(seed: 3)
  desk.press("3.\t3\x1b5\x018")
  expect desk.screen().contains("√11.4 = 3.38_")
  desk.press("\r")
  expect desk.score() == "Reading 1/1   Decimal 1/1"
}

test "Enter on a zero asks for a number above zero" {
  var desk = Desk(seed: 3)
  desk.press("0\r")
  expect desk.below_question()[2] == asks_for_a_number
}

const never_typed = " abcdfghijklmnopqrstuvwyzABCDFGHIJKLMNOPQRSTUVWYZ"

test "every printable ASCII key goes into the answer, but the space and most letters" {
  for code in 32..127 {
    key = "{Char(u8(code))}"
    var desk = Desk()
    desk.press("1.5{key}")
    expect desk.app.round.typed == if never_typed.contains(key) { "1.5" } else { "1.5{key}" }
  }
}

type Stroke =
  | digit(Digit)
  | zero
  | point
  | ascii(TypedAscii)
  | beyond_ascii(BeyondAscii)
  | backspace
  | enter

type Digit = Int where 1 <= it <= 9
type TypedAscii = u8 where 32 <= it < 127 and not never_typed.bytes.has(it)

// The codes from 128 to 159 are control characters.
type BeyondAscii = u32 where 160 <= it <= 0x10ffff and Char.of(it) is not none

table key_for(stroke: Stroke) -> Text {
  :digit(digit)       => "{digit}"
  :zero               => "0"
  :point              => "."
  :ascii(code)        => "{Char(code)}"
  :beyond_ascii(code) => "{Char.of(code) else panic("{code} isn't a character")}"
  :backspace          => "\x7f"
  :enter              => "\r"
}

// What Enter should say of an answer, or none if it should be graded.
fn complaint_about(answer: Str) -> Text? {
  if answer.count(".") > 1 or not answer.trim_chars(ascii_set("0123456789.")).is_empty() {
    return asks_for_digits
  }

  if answer.trim_chars(ascii_set("0.")).is_empty() { return asks_for_a_number }

  none
}

test "I'm graded on the number that I typed, or told why not at no cost" (strokes: List<Stroke>) {
  // A miss comes first, so that there's a score and some weak spots to lose.
  var desk = Desk()
  desk.answer_times("13")
  desk.move_on()
  desk.press("FL")
  before = copy desk.app
  (score, weak_spots) = (desk.score(), copy desk.below_question()[2])

  var answer = "", said = copy weak_spots
  for stroke in strokes.first_items(30) {
    desk.press_after(1s, key_for(stroke))
    match stroke {
      :enter => said = complaint_about(answer) else {
        verdict = desk.app.round.verdict else panic("{answer} wasn't graded")
        meant = answer.to_float() else panic("{answer} isn't a number")
        expect (as_float(verdict.answer) / meant - 1.0).abs() < 1e-5
        return
      }
      :backspace => if answer.pop() is not none { said = weak_spots }
      :beyond_ascii(_) => (answer, said) = (answer + "?", weak_spots)
      else => (answer, said) = (answer + key_for(stroke), weak_spots)
    }

    expect desk.app.round.typed == answer and desk.below_question()[2] == said
    expect desk.app.round.problem == before.round.problem and desk.app.round.verdict is none
    expect desk.app.round.setting == before.round.setting
    expect desk.score() == score
    expect desk.app.coach.weak_spots(:single) == before.coach.weak_spots(:single)
  }
}

test "keys that arrive together go to the right problem" {
  var desk = Desk()
  desk.press("1\r5\r2\r6\r3")
  expect desk.score() == "Reading 0/2   Decimal 0/2" and desk.app.round.typed == "3"
}

test "a very long answer scrolls, and is graded" {
  var desk = Desk()
  desk.press("{"7".repeat(300)}123\r")
  expect desk.screen().contains("= …7777777777123") and desk.screen().contains("too far right")
}
