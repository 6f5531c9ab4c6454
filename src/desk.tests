// The program on a screen with no terminal, for the tests that press its keys and read its screen.
import extra/term_ui as ui
import extra/tui { Frame }
import ./app { App }
import ./drawing
import ./enter_filter { EnterFilter }
import ./helpers { written }
import ./number { Number }
import ./problem { Sort }
import ./rule { Rule }
import ./view

const frame_time = 30ms
const max_lens_columns = 111

// The keys that lead to each stage of a problem: answering, refused, graded and replaying.
pub const stages = ["L3.3", "L\r", "L3.38\r", "L3.38\rr"]

// The two ways that an answer is refused.
pub const asks_for_digits = "Use only digits and one decimal point."
pub const asks_for_a_number = "Type your answer first, as a number above zero."

pub data Desk { app: App, enters: EnterFilter, session: ui.Session }

pub fn Desk.new(size: (Int, Int) = (80, 24), seed: Int = 1, sort: Sort = :single) -> Desk {
  var desk = Desk { app: App.new(seed, sort), enters: EnterFilter(), session: ui.Session.new(size) }
  _ = desk.screen()
  desk
}

// Goes on through the problems until one has this sign.
pub fn Desk.working_on(sign: Str) -> Desk {
  var desk = Desk()
  while not "{desk.app.round.problem}".contains(sign) {
    desk.press("1\r")
    desk.move_on()
  }

  desk
}

pub fn Desk.press(edit self, keys: Str) {
  @session.send_keys(keys)
  _ = @screen()
}

pub fn Desk.press_after(edit self, time: Duration, keys: Str) {
  @session.advance(time)
  @press(keys)
}

// Presses Enter for the next problem, after a second's pause so that it counts.
pub fn Desk.move_on(edit self) { @press_after(1s, "\r") }

pub fn Desk.truth(self) -> Number { @app.round.problem.truth().value }

pub fn Desk.answer_times(edit self, factor: Str) { @press("{@truth().times(written(factor))}\r") }

pub fn Desk.wait(edit self, frames: Int) {
  for _ in 0..frames {
    @session.advance(frame_time)
    _ = @screen()
  }
}

pub fn Desk.resize(edit self, size: (Int, Int)) {
  @session.resize(size)
  _ = @screen()
}

pub fn Desk.frame(edit self) -> Frame {
  edit app = @app
  edit enters = @enters
  @session.render((edit provider) => with ui.View = edit provider {
    view.show(edit app, edit enters)
  })
}

pub fn Desk.screen(edit self) -> Text { @frame().text() }

// The score as it's shown, to the right of the title.
pub fn Desk.score(edit self) -> Text {
  screen = @screen()
  score = screen.lines()[0].cut_text("Slide Rule Practice").1 else panic("there's no title")
  score.trim()
}

// The three rows for the method, the grades or the replay.
pub fn Desk.below_question(edit self) -> List<Text> {
  screen = @screen()
  lines = screen.lines()
  question = lines.find_where(line => line.contains(" = ")) else panic("there's no question")
  lines[question + 1..question + 4].map(line => "{line.trim()}")
}

// The drawing's own tests say what these rows should be, so this only looks for them on the screen.
pub fn Desk.expect_rule(edit self, setting: Rule) {
  screen = @frame()
  var whole = Frame.new((screen.columns, drawing.whole_rows))
  drawing.draw_whole(edit whole, setting)
  expect screen.text().contains(whole.text())

  margin = max(screen.columns - max_lens_columns, 0) / 2
  var magnified = Frame.new((screen.columns - 2 * margin, drawing.lens_rows))
  drawing.draw_lens(edit magnified, setting)
  rows = magnified.text().lines()[..drawing.lens_rows - 1].map(row => " ".repeat(margin) + row)
  expect screen.text().contains(rows.join("\n"))
}
