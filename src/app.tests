import ./advice
import ./desk { Desk }
import ./helpers { as_float, chain_of, kind_of, problems_of_every_kind, proper_setting, written }
import ./problem { Magnitude }
import ./verdict { Slip }

fn App.working_on(problem: Problem) -> App {
  var app = App.new(1)
  app.round.problem = problem
  app
}

fn App.answer(edit self, text: Str) {
  for char in text.chars { @type_char(char) }
  @submit()
}

fn root_of_40() -> App { App.working_on(:root(written("40"))) }

test "9.99 for 10.01 earns both marks" {
  var app = App.working_on(:product(written("7.7"), written("1.3")))
  app.answer("9.99")
  expect "{app.score}" == "Reading 1/1   Decimal 1/1"
}

test "an answer that's exactly at a limit earns its mark, though the quotient never ends" {
  (dividend, divisor, answer, score) = each(
    ("5", "1.5", "3.4", "Reading ½/1"),        // 2% high
    ("1.01", "5.03", "0.202", "Reading 1/1"),  // 0.6% high
  )

  var app = App.working_on(:quotient(written(dividend), written(divisor)))
  app.answer(answer)
  expect "{app.score}".starts_with(score)
}

test "where nothing was cut from the true answer, one that's past a limit misses its mark" {
  (answer, reading) = each(("974.612", "1"), ("974.613", "½"), ("988.176", "½"), ("988.177", "0"))

  var app = App.new(2)
  expect "{app.round.problem}" == "56 × 17.3"
  app.answer(answer)
  expect "{app.score}" == "Reading {reading}/1   Decimal 1/1"
}

test "where a quotient or a root comes out exactly, an answer past a limit misses its mark" {
  problem = each(Problem.quotient(written("5"), written("2")), Problem.root(written("6.25")))
  (answer, reading) = each(("2.515", "1"), ("2.51501", "½"), ("2.55", "½"), ("2.55001", "0"))
  var app = App.working_on(problem)
  app.answer(answer)
  expect "{app.score}" == "Reading {reading}/1   Decimal 1/1"
}

test "a chain's full reading mark allows 0.8% for three numbers, and 1.0% for four" {
  (chain, answer, reading, said) = each(
    ("2.5 × 4.8 ÷ 1.5", "8.064", "1", "good, 0.8% high"),
    ("2.5 × 4.8 ÷ 1.5", "7.936", "1", "good, 0.8% low"),
    ("2.5 × 4.8 ÷ 1.5", "8.06401", "½", "close, just over 0.8% high"),
    ("2.5 × 4.8 ÷ 1.5", "7.93599", "½", "close, just over 0.8% low"),
    ("2.5 × 4.8 ÷ 1.5", "8.16", "½", "close, 2.0% high"),
    ("2.5 × 4.8 ÷ 1.5", "8.16001", "0", "the digits are just over 2.0% high"),
    ("7.2 × 3.5 ÷ 1.4 ÷ 4.5", "4.04", "1", "good, 1.0% high"),
    ("7.2 × 3.5 ÷ 1.4 ÷ 4.5", "3.96", "1", "good, 1.0% low"),
    ("7.2 × 3.5 ÷ 1.4 ÷ 4.5", "4.04001", "½", "close, just over 1.0% high"),
  )

  problem = Problem.chain(chain_of(chain))
  var app = App.working_on(problem)
  app.answer(answer)
  verdict = app.round.verdict else panic("it wasn't graded")
  expect "{app.score}" == "Reading {reading}/1   Decimal 1/1"
  expect advice.on_reading(verdict, problem.truth().value, problem.number_count()) == said
}

test "a chain's point is judged across a power of ten, and a comma is refused at no cost" {
  (answer, score) = each(
    ("9.99", "Reading 1/1   Decimal 1/1"),
    ("99.9", "Reading 1/1   Decimal 0/1"),
    ("9,99", "Reading 0/0   Decimal 0/0"),
  )

  var app = App.working_on(:chain(chain_of("3.16 × 7.52 ÷ 2.37")))
  app.answer(answer)
  expect "{app.score}" == score
  expect app.round.refusal == if answer == "9,99" { Refusal.not_a_numeral } else { none }
}

test "an answer is kept as it's typed, and can be corrected" {
  var app = root_of_40()
  for char in "6..3.9".chars { app.type_char(char) }
  app.erase_char()
  expect app.round.typed == "6..3."
}

test "an answer that's blank or zero isn't graded, and can't be skipped" {
  var app = root_of_40()
  app.answer(each("", ".", "0.0"))
  app.next_problem()
  expect app.round.refusal == :not_above_zero and app.score.answered == 0 and app.round_number == 1
  app.type_char('6')
  expect app.round.refusal is none
}

test "a graded answer can't be changed or graded again" {
  var app = root_of_40()
  app.answer("6.3")
  app.erase_char()
  app.answer("2")
  expect app.round.typed == "6.3" and app.score.answered == 1
}

test "the next problem starts with the rule closed" {
  var app = root_of_40()
  app.push(:slide, 50)
  app.answer("6.32")
  app.next_problem()
  expect app.round.setting == Rule {} and app.round.typed == "" and app.round_number == 2
}

fn slip_on(problem: Problem, cursor: Int, answer: Str) -> Slip? {
  var app = App.working_on(problem)
  app.push(:cursor, cursor)
  app.answer(answer)
  verdict = app.round.verdict else panic("it wasn't graded")
  verdict.slip
}

fn slip_after(cursor: Int, answer: Str) -> Slip? { slip_on(:root(written("40")), cursor, answer) }

test "wrong digits are put down to the setting, the reading or the half of A" {
  expect slip_after(1602, "63.2") is none
  expect slip_after(1602, "6.42") == :reading
  expect slip_after(1615, "6.42") == :setting
  expect slip_after(602, "2") == :wrong_half
}

test "a true reading of a hairline that's six columns out is put down to the setting" {
  expect slip_on(:root(written("4")), 608, "2.014") == :setting
}

test "reading A in place of D, on the proper half, is put down to the reading" {
  expect slip_on(:root(written("9.87")), 994, "9.87") == :reading
}

test "a chain's hairline is on the answer within a column and a half for each number" {
  // The answers are 0.18 and 0.12 of a column to the right of steps 1806 and 1204.
  (chain, leftmost, rightmost) =
    each(("2.5 × 4.8 ÷ 1.5", 1802, 1810), ("7.2 × 3.5 ÷ 1.4 ÷ 4.5", 1199, 1210))

  problem = Problem.chain(chain_of(chain))
  expect slip_on(problem, each(leftmost, rightmost), "8.5") == :reading
  expect slip_on(problem, each(leftmost - 1, rightmost + 1), "8.5") == :setting
}

test "a learner who set the rule properly is never blamed for the setting" {
  for problem in problems_of_every_kind() {
    var app = App.working_on(problem)
    app.round.setting = proper_setting(problem)
    app.answer("{problem.truth().value.times(written("1.05"))}")
    expect app.round.verdict is some(verdict) and verdict.slip == :reading
  }
}

test "whatever is typed, the blame fits where the hairline was" {
  set_time_limit(120s)
  for problem in problems_of_every_kind() {
    truth = problem.truth().value
    place = as_float(truth).log10() * 2000.0
    for nudge in -8..=8 {
      step = place.round().to_int_clamped(-100_000, 100_000) + nudge
      (cursor, columns_out) = (step.floor_mod(2000), (F64(step) - place).abs())

      // Reading the hairline truly, however finely, is never a reading error.
      under_hairline = 10.0.pow(F64(cursor) / 2000.0)
      for places in (if under_hairline < 2.0 { 3 } else { 2 })..=4 {
        expect slip_on(problem, cursor, under_hairline.to_fixed(places)) != :reading
      }

      // A careful setting is within two columns, and the closest ticks are four apart. A chain's
      // limit is given exactly.
      (on, off) = match problem.number_count() {
        :one_or_two => (2.0, 4.0)
        :three => (4.49, 4.51)
        :four => (5.99, 6.01)
      }

      for factor in [if problem is :chain(_) { "1.012" } else { "1.01" }, "0.9", "3.162"] {
        slip = slip_on(problem, cursor, "{truth.times(written(factor))}")
        if columns_out <= on { expect slip == :reading }
        if columns_out >= off { expect slip is some(:setting | :wrong_half) }
      }
    }
  }
}

test "a learner who misses only roots is given mostly roots" {
  var app = App.new(7), roots = 0
  for _ in 0..300 {
    truth = app.round.problem.truth().value
    is_root = app.round.problem is :root(_)
    if is_root { roots += 1 }
    app.answer("{if is_root { truth.times(written("1.3")) } else { truth }}")
    app.next_problem()
  }

  expect 180 < roots < 250
}

test "a learner who misses only index swaps is given mostly those" {
  var app = App.new(7, :chain), swaps = 0
  for _ in 0..300 {
    truth = app.round.problem.truth().value
    is_swap = kind_of(app.round.problem).operation is :index_swap
    if is_swap { swaps += 1 }
    app.answer("{if is_swap { truth.times(written("1.3")) } else { truth }}")
    app.next_problem()
  }

  expect 180 < swaps < 250
}

test "a learner's weak zone and size of number come up most, and every kind still comes up" {
  (weak_zone, weak_size) = each((Zone.low, Magnitude.large), (Zone.high, Magnitude.small))
  var app = App.new(7, each(Sort.all)), dealt = List<Kind>()
  for _ in 0..1000 {
    kind = kind_of(app.round.problem)
    expect app.round.kind == kind
    dealt.push(kind)

    var answer = app.round.problem.truth().value
    app.push(:cursor, rule.Scale.d.position_of(answer))
    if kind.zone == weak_zone { answer = answer.times(written("1.3")) }
    if kind.magnitude == weak_size { answer.exponent += 1 }
    app.answer("{answer}")
    app.next_problem()
  }

  // A topic that's always missed has five chances in seven.
  expect 660 < dealt.count(kind => kind.zone == weak_zone) < 760
  expect 660 < dealt.count(kind => kind.magnitude == weak_size) < 760
  expect Set.of(dealt).size == 27
}

test "a long session keeps its score" {
  var app = App.new(1)
  for round in 0..300 {
    factor = ["1", "1.01", "11"][round % 3]
    app.answer("{app.round.problem.truth().value.times(written(factor))}")
    app.next_problem()
  }

  expect "{app.score}" == "Reading 150/300   Decimal 200/300"
}

// This is about the view, but only this module's tests can set a problem and its number.
test "on the smallest screen, the longest chain fits with its answer and eight typed characters" {
  set_time_limit(120s)
  longest = "0.00101 × 0.0102 ÷ 0.0998 ÷ 0.0999"
  round_number = each(1, 10, 100, 9999)
  typed = each("1", "0.001033", "0.0010333", "0.00103330000000000001")
  var desk = Desk((each(68, 69, 80), 22))
  desk.app.round.problem = :chain(chain_of(longest))
  desk.app.round_number = round_number
  desk.press(typed)
  expect desk.screen().contains("{typed.last_bytes(13)}_\n")

  for key in ["\r", "r"] {
    desk.press(key)
    screen = desk.screen()
    question = screen.lines().first_where(line => line.contains(" = ")) else panic("no question")
    [.., shown, _, _] = question.words().list() else panic("{question} is too short")
    expect question.words().list().join(" ")
      == "{round_number}. {longest} = {shown} Answer: 0.001033"
    expect shown == typed
      or (typed.size > 8 and shown.char_count() >= 8 and typed.ends_with(shown.trim_prefix("…")))
  }
}
