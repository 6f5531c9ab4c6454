// A Session runs the view with no terminal.
import ./rule { Rule }

type Desk { app: App, session: ui.Session }

fn Desk.new(size: (Int, Int) = (80, 24)) -> Desk {
  var desk = Desk { app: App.new(1), session: ui.Session.new(size) }
  _ = desk.screen()
  desk
}

fn Desk.screen(edit self) -> Text {
  edit app = @app
  @session.render((edit provider) => with ui.View = edit provider { show(edit app) }).text()
}

fn Desk.press(edit self, keys: Str) {
  @session.send_keys(keys)
  _ = @screen()
}

fn setting_after(keys: Str) -> Rule {
  var desk = Desk()
  desk.press(keys)
  desk.app.round.setting
}

test "single keys move the slide in three sizes of step" {
  expect setting_after("Fffddd") == Rule { slide: 123 }
  expect setting_after("Aaasss") == Rule { slide: -123 }
}

test "and so the cursor, which the arrows move too" {
  expect setting_after("Lllkkk") == Rule { cursor: 123 }
  expect setting_after("LLHhhjjj") == Rule { cursor: 77 }
  expect setting_after("\x1b[1;2C\x1b[1;2C\x1b[C\x1b[C\x1b[1;2D\x1b[D") == Rule { cursor: 11 }
}

test "a window that's too small says so, and keeps the setting" {
  var desk = Desk()
  desk.press("L")
  desk.session.resize(each((67, 22), (68, 21)))
  expect desk.screen().contains("Enlarge the window")
  desk.press("L")
  desk.session.resize((68, 22))
  expect desk.screen().contains("magnified") and desk.app.round.setting == Rule { cursor: 100 }
}

test "a screen of any size can be drawn" (columns: u8, rows: u8) {
  _ = Desk((Int(columns), Int(rows)))
}
