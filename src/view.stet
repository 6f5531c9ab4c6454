// What the screen shows, and what each key does.
import extra/term_ui as ui
import extra/tui { Event, Key, Mods, Run, Style }
import ./advice
import ./app { App }
import ./drawing
import ./enter_filter { EnterFilter }
import ./problem { Sort }
import ./replay { Replay }
import ./rule { Part }
import ./times
import ./verdict { Verdict }

// The smallest screen that holds everything, with a label of every scale in the magnified view.
const min_columns = 68
const min_rows = 22
const max_lens_columns = 111

// The text below the rule is one block of this size, so that nothing jumps when it changes.
const text_columns = 66
const message_rows = 3
const key_rows = 2

// A longer answer scrolls.
const answer_columns = 14

// The blank columns between a graded answer and the true one.
const answer_gap = 3

// The three sizes of move, in steps.
const fine = 1
const coarse = 10
const leap = 100

const frame_time = 30ms

const strong = Style { bold: true }
const muted = Style { dim: true }
const good = Style { color: :green, bold: true }
const fair = Style { color: :yellow, bold: true }
const bad = Style { color: :red, bold: true }
const key_style = Style { color: :cyan, bold: true }

data Nudge { key: Key, mods: Mods = :plain, part: Part, steps: Int }

const nudges = [
  Nudge { key: :char('A'), part: :slide, steps: -leap },
  Nudge { key: :char('a'), part: :slide, steps: -coarse },
  Nudge { key: :char('s'), part: :slide, steps: -fine },
  Nudge { key: :char('d'), part: :slide, steps: fine },
  Nudge { key: :char('f'), part: :slide, steps: coarse },
  Nudge { key: :char('F'), part: :slide, steps: leap },
  Nudge { key: :char('H'), part: :cursor, steps: -leap },
  Nudge { key: :char('h'), part: :cursor, steps: -coarse },
  Nudge { key: :char('j'), part: :cursor, steps: -fine },
  Nudge { key: :char('k'), part: :cursor, steps: fine },
  Nudge { key: :char('l'), part: :cursor, steps: coarse },
  Nudge { key: :char('L'), part: :cursor, steps: leap },
  Nudge { key: :left, mods: :shift, part: :cursor, steps: -coarse },
  Nudge { key: :left, part: :cursor, steps: -fine },
  Nudge { key: :right, part: :cursor, steps: fine },
  Nudge { key: :right, mods: :shift, part: :cursor, steps: coarse },
]

// This runs again after every key or timer, so the state changes only inside a handler. Keeping
// time needs none, since that comes out the same however often it's done.
pub fn show(edit app: App, edit enters: EnterFilter) {
  ui.with_size((columns, rows) => {
    is_too_small = columns < min_columns or rows < min_rows
    app.keep_time(ui.elapsed(), is_in_sight: not is_too_small)
    notice_other_keys(edit enters)
    if is_too_small {
      ui.text(
        "The rule needs {min_columns} columns and {min_rows} rows. Enlarge the window, or press q."
      )

      if ui.is_pressed(:char('q')) { ui.quit() }
    } else {
      practice(edit app, edit enters, columns, rows)
    }
  })
}

fn practice(edit app: App, edit enters: EnterFilter, columns: Size, rows: Size) {
  ui.row(padding: (1, 0), () => {
    ui.label("Slide Rule Practice", style: strong)
    ui.spacer()
    ui.label("{app.score}", style: strong)
  })

  ui.spacer()

  // The text stays near the lens on a tall screen, since the eye goes back and forth between them.
  // The first spare rows go around the text, and the next between the two views.
  spare_rows = rows - min_rows
  ui.column(gap: if spare_rows >= 3 { 1 } else { 0 }, () => {
    whole_rule(app)
    centered(max_lens_columns, columns, () => lens(app))
  })

  ui.column(padding: (0, if spare_rows >= 2 { 1 } else { 0 }), () => {
    question(app, columns)
    centered(text_columns, columns, () => {
      ui.column(height: :fixed(message_rows), () => message(app))
    })
  })

  ui.spacer()
  centered(text_columns, columns, () => ui.row(height: :fixed(key_rows), () => {
    if app.is_asking_to_quit { return quit_question(edit app) }
    if ui.is_pressed(:char('q')) { app.ask_to_quit() }
    if app.round.replay is some(playing) { return replay_keys(edit app, edit enters, playing) }
    movement_keys(edit app)
    ui.spacer()
    if app.round.verdict is none {
      answer_keys(edit app, edit enters)
    } else {
      review_keys(edit app, edit enters)
    }
  }))
}

fn centered(width: Size, columns: Size, children: fn()) {
  ui.column(padding: (max(columns - width, 0) / 2, 0), children: children)
}

fn whole_rule(app: App) {
  ui.canvas(height: :fixed(drawing.whole_rows), (edit frame) => {
    drawing.draw_whole(edit frame, app.round.shown_setting())
  })
}

fn lens(app: App) {
  setting = app.round.shown_setting()
  ui.canvas(height: :fixed(drawing.lens_rows), (edit frame) => {
    drawing.draw_lens(edit frame, setting)

    // Reading the scale is the exercise, so this waits until the answer is in.
    if app.round.verdict is not none { drawing.draw_readings(edit frame, setting) }
  })
}

// The longest chain and its true answer take 53 columns. To keep them whole, the line spreads into
// the margins, then closes the gap, and only then scrolls more of what was typed.
fn question(app: App, columns: Size) {
  is_graded = app.round.verdict is not none
  label = "{app.round_number}. "
  asked = "{app.round.problem} = "
  ending = if is_graded { "Answer: {app.round.problem.answer().rounded(4)}" } else { "_" }

  room = columns - label.size - asked.char_count() - ending.size
  shown = scrolled(app.round.typed, min(answer_columns, room - 1))
  spare = room - shown.char_count()
  gap = if is_graded { min(answer_gap, spare) } else { 0 }
  indent = min((columns - text_columns) / 2, spare - gap)
  line([
    Run { text: " ".repeat(indent) },
    Run { text: label, style: muted },
    Run { text: "{asked}{shown}", style: strong },
    Run { text: "{" ".repeat(gap)}{ending}", style: if is_graded { Style {} } else { key_style } },
  ])
}

fn scrolled(typed: Str, width: Int) -> Text {
  if typed.size > width { "…{typed.last_bytes(width - 1)}" } else { typed }
}

fn message(app: App) {
  if app.round.replay is some(playing) { return commentary(playing) }
  if app.round.verdict is some(verdict) { feedback(app, verdict) } else { guidance(app) }
}

fn guidance(app: App) {
  for sentence in advice.method(app.round.problem) { ui.label(sentence, style: muted) }
  weak_spots = app.coach.weak_spots(app.round.sort())
  if app.round.was_refused {
    ui.label(advice.on_refusal(app.round.typed), style: fair)
  } else if not weak_spots.is_empty() {
    ui.label("Weak spots: {weak_spots.join(", ")}", style: muted)
  }
}

fn feedback(app: App, verdict: Verdict) {
  reading = match verdict.grade.reading {
    :good => Run { text: "✓ Reading", style: good }
    :close => Run { text: "½ Reading", style: fair }
    :misread => Run { text: "✗ Reading", style: bad }
  }

  decimal = if verdict.grade.is_decimal_right() {
    Run { text: "✓ Decimal", style: good }
  } else {
    Run { text: "✗ Decimal", style: bad }
  }

  problem = app.round.problem
  line([
    reading,
    Run { text: "  {advice.on_reading(verdict, problem.answer(), problem.length())}" },
    Run { text: "   Time {times.minutes_and_seconds(app.round.seconds())}" },
  ])
  line([decimal, Run { text: "  {advice.on_decimal(verdict.grade)}" }])
  if verdict.slip is some(slip) { ui.label(advice.on_slip(slip)) }
}

fn commentary(playing: Replay) {
  move = playing.current()
  ui.label("Replay, move {playing.at + 1} of {playing.moves.size}", style: key_style)
  ui.label(move.action, style: strong)
  ui.label(move.reason)
}

// Inside tmux, the number pad's Enter arrives as a line feed, which is Ctrl-J.
fn is_enter(event: Event) -> Bool { event is :key(:enter, :plain) | :key(:char('j'), :ctrl) }

// Whether Enter was pressed, and counts.
fn is_enter_pressed(edit enters: EnterFilter) -> Bool {
  var counts = false
  ui.on_event(event => {
    if not is_enter(event) { return false }
    counts = enters.press_enter(ui.elapsed())
    true
  })

  counts
}

// This sees every key, even one that does nothing, and passes it on.
fn notice_other_keys(edit enters: EnterFilter) {
  ui.intercept_keys(event => {
    if event is :key(_, _) and not is_enter(event) { enters.press_other_key() }
    false
  })
}

fn movement_keys(edit app: App) {
  for nudge in nudges {
    if ui.is_pressed(nudge.key, mods: nudge.mods) { app.push(nudge.part, nudge.steps) }
  }

  ui.column(() => {
    key_line("slide   ", [("s d", "fine"), ("a f", "coarse"), ("A F", "leap")])
    key_line("cursor  ", [("j k", "fine"), ("h l", "coarse"), ("H L", "leap")])
  })
}

fn answer_keys(edit app: App, edit enters: EnterFilter) {
  ui.on_event(event => {
    char = typed_char(event) else return false
    app.type_char(char)
    true
  })

  // Some terminals send Backspace as Ctrl-H.
  if ui.is_pressed(:backspace) or ui.is_pressed(:char('h'), mods: :ctrl) { app.erase_char() }
  if is_enter_pressed(edit enters) { app.submit() }
  key_menu([("0-9 .", "type"), ("Enter", "check")])
}

// What an event adds to the answer. Most characters get it refused, since to drop them would turn
// 3,38 into 338. The e and the x are those of 3e2 and 3x10^2.
fn typed_char(event: Event) -> Char? {
  match event {
    :key(:char(char), :plain) => match char.lower_ascii() {
      'e' | 'x' => char
      ' ' | 'a'..='z' => none
      '!'..='~' => char
      else => '?'
    }
    // This is a character outside ASCII, from a terminal that doesn't send UTF-8.
    :unknown(bytes) if bytes.utf8() is none and not bytes.starts_with("\x1b") => '?'
    else => none
  }
}

fn review_keys(edit app: App, edit enters: EnterFilter) {
  if is_enter_pressed(edit enters) { app.next_problem() }
  if ui.is_pressed(:char('r')) { app.step_replay() }
  if ui.is_pressed(:char('c')) { app.switch_sort() }
  key_menu([("r", "replay"), ("Enter", "next")], [("c", other_sort(app.round.sort()))])
}

fn replay_keys(edit app: App, edit enters: EnterFilter, playing: Replay) {
  if playing.is_gliding() and ui.every("glide", frame_time) { app.animate() }
  if ui.is_pressed(:char('r')) { app.step_replay() }
  if ui.is_pressed(:escape) { app.stop_replay() }
  if is_enter_pressed(edit enters) { app.next_problem() }
  if ui.is_pressed(:char('c')) { app.switch_sort() }
  keys = [
    ("r", if playing.is_at_last_move() { "finish" } else { "next move" }),
    ("Esc", "back to your setting"),
    ("Enter", "next problem"),
  ]

  key_menu(keys, [("c", other_sort(app.round.sort()))])
}

table other_sort(sort: Sort) -> Str {
  :single => "chains"
  :chain  => "single problems"
}

// No other key is taken here, so the library still quits at Ctrl-C and suspends at Ctrl-Z.
fn quit_question(edit app: App) {
  ui.on_event(event => {
    match event {
      :key(:char('y' | 'Y'), :plain) => ui.quit()
      :key(:char('n' | 'N') | :escape, :plain) => app.go_on()
      else => return false
    }

    true
  })

  ui.label("Quit? Press y to quit, or n to go on.", style: fair)
}

fn key_menu(keys: [(Str, Str)], keys_below: [(Str, Str)] = []) {
  ui.column(() => {
    key_line("", keys)
    key_line("", keys_below + [("q", "quit")])
  })
}

// One row of keys, each with what it does.
fn key_line(title: Str, keys: [(Str, Str)]) {
  var runs: List<Run> = [Run { text: title }]
  for at, (key, action) in keys {
    runs.push(Run { text: if at == 0 { key } else { "  {key}" }, style: key_style })
    runs.push(Run { text: " {action}", style: muted })
  }

  line(runs)
}

fn line(take runs: List<Run>) { ui.styled_text(runs, wraps: false) }
