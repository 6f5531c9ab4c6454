// A careful learner, who sees only the text on the screen and acts only through keys. It finds a
// label in the magnified view, counts ticks from there, and judges by eye between two ticks.
import ../desk { Desk }
import ../problem { Sort }

// A scale as the learner knows it: its rows in the magnified view, and its ticks in hundredths.
data Known { label_row: Int, tick_row: Int, ticks: List<Int> }

// Each stretch is its last value and its step.
fn divided(stretches: [(Int, Int)]) -> List<Int> {
  var values: List<Int> = [100]
  for (end, step) in stretches {
    while values[values.size - 1] < end { values.push(values[values.size - 1] + step) }
  }

  values
}

const one_decade = divided([(200, 1), (400, 2), (1000, 5)])
const two_decades = divided([(200, 2), (500, 5), (1000, 10), (2000, 20), (5000, 50), (10_000, 100)])
const scale_a = Known { label_row: 1, tick_row: 2, ticks: two_decades }
const scale_c = Known { label_row: 3, tick_row: 4, ticks: one_decade }
const scale_d = Known { label_row: 6, tick_row: 5, ticks: one_decade }

fn read_scale(screen: Str, scale: Known) -> F64 {
  lines = screen.lines().map(line => line.char_list())
  top = lines.find_where(line => line.has('╭')) else panic("there's no magnified view")
  hairline = lines[top].find('▼') else panic("there's no hairline")
  left = lines[top].find('╭') else panic("there's no left rim")
  right = lines[top].find('╮') else panic("there's no right rim")

  var columns = List<Int>()
  for column in left + 1..right {
    if lines[top + scale.tick_row][column] is '┃' | '│' | '╵' | '╷' { columns.push(column) }
  }

  // Values are counted from the first long tick that has a label.
  for at, column in columns {
    if lines[top + scale.tick_row][column] is '╵' | '╷' { continue }
    label = label_at(lines[top + scale.label_row], column) else continue
    anchor = scale.ticks.find_where(tick => (F64(tick) - label * 100.0).abs() < 0.01)
    first = (anchor else panic("{label} isn't a tick")) - at
    return interpolate(columns, scale.ticks[first..], hairline) / 100.0
  }

  panic("no label is in sight:\n{screen}")
}

fn label_at(row: [Char], column: Int) -> F64? {
  var start = column, label = ""
  while row[start] is '0'..='9' | '.' { start -= 1 }
  for char in row[start + 1..] {
    if start == column or char is not '0'..='9' | '.' { break }
    label.push_char(char)
  }

  label.to_float()
}

fn interpolate(columns: [Int], values: [Int], hairline: Int) -> F64 {
  at = columns.find_last_where(column => column <= hairline) else panic("it's off the scale")
  if columns[at] == hairline { return F64(values[at]) }
  share = F64(hairline - columns[at]) / F64(columns[at + 1] - columns[at])
  F64(values[at]) + share * F64(values[at + 1] - values[at])
}

// The leap, coarse and fine keys that raise a reading, and those that lower it.
data Keys { up: [Str; 3], down: [Str; 3] }

const cursor = Keys { up: ["L", "l", "k"], down: ["H", "h", "j"] }
const slide = Keys { up: ["A", "a", "s"], down: ["F", "f", "d"] }

// Closes in from one side, until the scale shows `target` or the part meets its stop.
fn bring(edit desk: Desk, keys: Keys, scale: Known, target: F64) {
  var seen = read_scale(desk.screen(), scale)
  is_rising = seen < target
  step = if scale == scale_a { 1.0023 } else { 1.00115 }
  loop {
    steps_left = (if is_rising { target / seen } else { seen / target }).ln() / step.ln()
    if steps_left < 0.5 { return }
    size = if steps_left > 102.0 { 0 } else if steps_left > 12.0 { 1 } else { 2 }
    desk.press(if is_rising { keys.up[size] } else { keys.down[size] })

    before = replace(edit seen, read_scale(desk.screen(), scale))
    if seen == before { return }
  }
}

fn number_in(text: Str) -> F64 { text.to_float() else panic("{text} isn't a number") }

// Moves the point `places` at a time, until the value is on a scale that has that many decades.
fn on_scale(value: F64, places: F64) -> F64 {
  value / 10.0.pow((value.log10() / places).floor() * places)
}

// Which of the problem's two numbers the method on the screen says to use on this scale.
fn number_for(letter: Str, screen: Str, first: F64, second: F64) -> F64 {
  is_first = screen.contains("the first number on {letter}")
  expect is_first != screen.contains("the second number on {letter}")
  on_scale(if is_first { first } else { second }, 1.0)
}

// Goes to whichever index of C is over D, and returns it.
fn find_index(edit desk: Desk) -> F64 {
  screen = desk.screen()
  index = if read_scale(screen, scale_c) <= read_scale(screen, scale_d) { 1.0 } else { 10.0 }
  bring(edit desk, cursor, scale_c, index)
  index
}

// Heads for a number on C, and swaps the index if the cursor meets its stop first.
fn find_multiplier(edit desk: Desk, target: F64) {
  bring(edit desk, cursor, scale_c, target)
  if (read_scale(desk.screen(), scale_c) / target).ln().abs() < 0.001 { return }
  other_index = 10.0 / find_index(edit desk)
  bring(edit desk, slide, scale_c, other_index)
  bring(edit desk, cursor, scale_c, target)
}

// Follows a chain's method, and returns its value. `words` are its numbers and signs.
fn work_chain(edit desk: Desk, words: [Str]) -> F64 {
  var value = number_in(words[0]), multipliers = List<F64>(), divisors = List<F64>()
  bring(edit desk, cursor, scale_d, on_scale(value, 1.0))
  for pair in words[1..].chunks(2) {
    operand = number_in(pair[1])
    edit operands = if pair[0] == "×" { multipliers } else { divisors }
    operands.push(on_scale(operand, 1.0))
    value = if pair[0] == "×" { value * operand } else { value / operand }
  }

  for turn in 0..max(multipliers.size, divisors.size) {
    bring(edit desk, slide, scale_c, if turn < divisors.size { divisors[turn] } else { 1.0 })
    if turn < multipliers.size {
      find_multiplier(edit desk, multipliers[turn])
    } else {
      _ = find_index(edit desk)
    }
  }

  value
}

// Sets the rule for the problem on the screen, and returns a rough idea of the answer.
fn set_rule(edit desk: Desk) -> F64 {
  screen = desk.screen()
  question = screen.lines().first_where(line => line.contains("= _")) else panic("no question")
  words = question.words().list()
  if words[1].strip_prefix("√") is some(radicand) {
    bring(edit desk, cursor, scale_a, on_scale(number_in(radicand), 2.0))
    return number_in(radicand).sqrt() * 1.5
  }

  if screen.contains("divide and multiply by turns") {
    return work_chain(edit desk, words[1..words.size - 2]) * 1.5
  }

  (x, y) = (number_in(words[1]), number_in(words[3]))
  (a, b) = (number_for("D", screen, x, y), number_for("C", screen, x, y))
  bring(edit desk, cursor, scale_d, a)
  if words[2] == "×" {
    bring(edit desk, slide, scale_c, if a * b < 10.0 { 1.0 } else { 10.0 })
    bring(edit desk, cursor, scale_c, b)
    return x * y * 1.5
  }

  bring(edit desk, slide, scale_c, b)
  bring(edit desk, cursor, scale_c, if a > b { 1.0 } else { 10.0 })
  x / y * 1.5
}

fn solve(edit desk: Desk) {
  rough = set_rule(edit desk)
  seen = read_scale(desk.screen(), scale_d)
  digits = number_in(seen.to_fixed(if seen < 2.0 { 3 } else { 2 }))
  answer = digits * 10.0.pow((rough / digits).log10().round())
  desk.press("{answer.to_fixed(9)}\r")
}

test "a careful reading of the screen earns full marks" {
  set_time_limit(120s)
  size = each((68, 22), (80, 24), (133, 40))
  var desk = Desk(size, seed: size.0, sort: each(Sort.all))
  for _ in 0..40 {
    solve(edit desk)
    expect desk.screen().contains("✓ Reading") and desk.screen().contains("✓ Decimal")
    desk.move_on()
  }

  expect desk.score() == "Reading 40/40   Decimal 40/40"
}

test "on the smallest screen, each scale can be read to a column at every step" {
  set_time_limit(120s)
  var desk = Desk((68, 22))
  for step in 0..=2000 {
    screen = desk.screen()
    expect (read_scale(screen, scale_a).log10() * 1000.0 - F64(step)).abs() < 0.6
    expect (read_scale(screen, scale_c).log10() * 2000.0 - F64(step)).abs() < 0.6
    expect (read_scale(screen, scale_d).log10() * 2000.0 - F64(step)).abs() < 0.6
    desk.press("k")
  }
}
