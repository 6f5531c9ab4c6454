// The program on a screen with no terminal, for the tests of the view and of a whole learner.
import extra/term_ui as ui
import extra/tui { Frame }
import ./app { App }
import ./problem { Sort }
import ./view

pub data Desk { app: App, session: ui.Session }

pub fn Desk.new(size: (Int, Int) = (80, 24), seed: Int = 1, sort: Sort = :single) -> Desk {
  var desk = Desk { app: App.new(seed, sort), session: ui.Session.new(size) }
  _ = desk.screen()
  desk
}

pub fn Desk.frame(edit self) -> Frame {
  edit app = @app
  @session.render((edit provider) => with ui.View = edit provider { view.show(edit app) })
}

pub fn Desk.screen(edit self) -> Text { @frame().text() }

pub fn Desk.press(edit self, keys: Str) {
  @session.send_keys(keys)
  _ = @screen()
}

pub fn Desk.press_after(edit self, time: Duration, keys: Str) {
  @session.advance(time)
  @press(keys)
}

// Looks at the marks for a second, so that the Enter for the next problem counts.
pub fn Desk.move_on(edit self) { @press_after(1s, "\r") }
