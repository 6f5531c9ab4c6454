// What the screen shows.
import extra/term_ui as ui
import extra/tui { Run, Style }
import ./advice
import ./app { App }
import ./drawing
import ./enter_filter { EnterFilter }
import ./keys
import ./replay { Replay }
import ./times
import ./verdict { Verdict }

// The smallest screen that holds everything, with a label of every scale in the magnified view.
const min_columns = 68
const min_rows = 22
const max_lens_columns = 111

// The text below the rule is one block of this size, so that nothing jumps when it changes.
const text_columns = 66
const message_rows = 3
const key_rows = 2

// A longer answer scrolls.
const answer_columns = 14

// The blank columns between a graded answer and the true value.
const answer_gap = 3

const frame_time = 30ms

const strong = Style { bold: true }
const muted = Style { dim: true }
const good = Style { color: :green, bold: true }
const fair = Style { color: :yellow, bold: true }
const bad = Style { color: :red, bold: true }
const key_style = Style { color: :cyan, bold: true }

// This runs again after every key or timer, so the state changes only inside a handler. Keeping
// time needs none, since that comes out the same however often it's done.
pub fn show(edit app: App, edit enters: EnterFilter) {
  ui.with_size((columns, rows) => {
    is_too_small = columns < min_columns or rows < min_rows
    app.keep_time(ui.elapsed(), is_in_sight: not is_too_small)
    stage = keys.stage_of(app, is_too_small)
    keys.handle(edit app, edit enters, stage)
    if stage is :replaying and app.round.is_gliding() and ui.every("glide", frame_time) {
      app.animate()
    }

    if is_too_small {
      ui.text(
        "The rule needs {min_columns} columns and {min_rows} rows. Enlarge the window, or press q."
      )
    } else {
      practice(app, columns, rows)
    }
  })
}

fn practice(app: App, columns: Size, rows: Size) {
  ui.row(padding: (1, 0), () => {
    ui.label("Slide Rule Practice", style: strong)
    ui.spacer()
    ui.label("{app.score}", style: strong)
  })

  ui.spacer()

  // The text stays near the lens on a tall screen, since the eye goes back and forth between them.
  // The first spare rows go around the text, and the next between the two views.
  spare_rows = rows - min_rows
  ui.column(gap: if spare_rows >= 3 { 1 } else { 0 }, () => {
    whole_rule(app)
    centered(max_lens_columns, columns, () => lens(app))
  })

  ui.column(padding: (0, if spare_rows >= 2 { 1 } else { 0 }), () => {
    question(app, columns)
    centered(text_columns, columns, () => {
      ui.column(height: :fixed(message_rows), () => message(app))
    })
  })

  ui.spacer()
  centered(text_columns, columns, () => ui.row(height: :fixed(key_rows), () => key_help(app)))
}

fn centered(width: Size, columns: Size, children: fn()) {
  ui.column(padding: (max(columns - width, 0) / 2, 0), children: children)
}

fn whole_rule(app: App) {
  ui.canvas(height: :fixed(drawing.whole_rows), (edit frame) => {
    drawing.draw_whole(edit frame, app.round.shown_setting())
  })
}

fn lens(app: App) {
  setting = app.round.shown_setting()
  ui.canvas(height: :fixed(drawing.lens_rows), (edit frame) => {
    drawing.draw_lens(edit frame, setting)

    // Reading the scale is the exercise, so this waits until the answer is in.
    if app.round.verdict is not none { drawing.draw_readings(edit frame, setting) }
  })
}

// The longest chain and its true value take 53 columns. To keep them whole, the line spreads into
// the margins, then closes the gap, and only then scrolls more of what was typed.
fn question(app: App, columns: Size) {
  is_graded = app.round.verdict is not none
  label = "{app.round_number}. "
  asked = "{app.round.problem} = "
  ending = if is_graded { "Answer: {app.round.problem.truth().value.rounded(4)}" } else { "_" }

  room = columns - label.size - asked.char_count() - ending.size
  shown = scrolled(app.round.typed, min(answer_columns, room - 1))
  spare = room - shown.char_count()
  gap = if is_graded { min(answer_gap, spare) } else { 0 }
  indent = min((columns - text_columns) / 2, spare - gap)
  line([
    Run { text: " ".repeat(indent) },
    Run { text: label, style: muted },
    Run { text: "{asked}{shown}", style: strong },
    Run { text: "{" ".repeat(gap)}{ending}", style: if is_graded { Style {} } else { key_style } },
  ])
}

fn scrolled(typed: Str, width: Int) -> Text {
  if typed.size > width { "…{typed.last_bytes(width - 1)}" } else { typed }
}

fn message(app: App) {
  if app.round.replay is some(playing) { return commentary(playing) }
  if app.round.verdict is some(verdict) { feedback(app, verdict) } else { guidance(app) }
}

fn guidance(app: App) {
  for sentence in advice.method(app.round.problem) { ui.label(sentence, style: muted) }
  weak_spots = app.coach.weak_spots(app.round.sort())
  if app.round.refusal is some(refusal) {
    ui.label(advice.on_refusal(refusal), style: fair)
  } else if not weak_spots.is_empty() {
    ui.label("Weak spots: {weak_spots.join(", ")}", style: muted)
  }
}

fn feedback(app: App, verdict: Verdict) {
  reading = match verdict.grade.reading {
    :good => Run { text: "✓ Reading", style: good }
    :close => Run { text: "½ Reading", style: fair }
    :misread => Run { text: "✗ Reading", style: bad }
  }

  decimal = if verdict.grade.is_decimal_right() {
    Run { text: "✓ Decimal", style: good }
  } else {
    Run { text: "✗ Decimal", style: bad }
  }

  problem = app.round.problem
  line([
    reading,
    Run { text: "  {advice.on_reading(verdict, problem.truth().value, problem.number_count())}" },
    Run { text: "   Time {times.minutes_and_seconds(app.round.seconds())}" },
  ])
  line([decimal, Run { text: "  {advice.on_decimal(verdict.grade)}" }])
  if verdict.slip is some(slip) { ui.label(advice.on_slip(slip)) }
}

fn commentary(playing: Replay) {
  move = playing.current()
  ui.label("Replay, move {playing.at + 1} of {playing.moves.size}", style: key_style)
  ui.label(move.action, style: strong)
  ui.label(move.reason)
}

fn key_help(app: App) {
  if app.is_asking_to_quit {
    return ui.label("Quit? Press y to quit, or n to go on.", style: fair)
  }

  switch = ("c", app.round.sort().other().plural)
  if app.round.replay is some(playing) {
    step = ("r", if playing.is_at_last_move() { "finish" } else { "next move" })
    return key_menu([step, ("Esc", "back to your setting"), ("Enter", "next problem")], [switch])
  }

  ui.column(() => {
    key_line("slide   ", [("s d", "fine"), ("a f", "coarse"), ("A F", "leap")])
    key_line("cursor  ", [("j k", "fine"), ("h l", "coarse"), ("H L", "leap")])
  })

  ui.spacer()
  if app.round.verdict is none {
    key_menu([("0-9 .", "type"), ("Enter", "check")])
  } else {
    key_menu([("r", "replay"), ("Enter", "next")], [switch])
  }
}

fn key_menu(above: [(Str, Str)], below: [(Str, Str)] = []) {
  ui.column(() => {
    key_line("", above)
    key_line("", below + [("q", "quit")])
  })
}

// One row of keys, each with what it does.
fn key_line(title: Str, listed: [(Str, Str)]) {
  var runs: List<Run> = [Run { text: title }]
  for at, (key, action) in listed {
    runs.push(Run { text: if at == 0 { key } else { "  {key}" }, style: key_style })
    runs.push(Run { text: " {action}", style: muted })
  }

  line(runs)
}

fn line(take runs: List<Run>) { ui.styled_text(runs, wraps: false) }
