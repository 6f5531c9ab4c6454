// What the screen shows, and what each key does.
import extra/term_ui as ui
import extra/tui { Key, Mods, Run, Style }
import ./app { App }
import ./drawing
import ./rule { Part }

// The smallest screen that holds everything, with a label of every scale in the magnified view.
const min_columns = 68
const min_rows = 22
const max_lens_columns = 111

// The three sizes of move, in steps.
const fine = 1
const coarse = 10
const leap = 100

const strong = Style { bold: true }
const muted = Style { dim: true }
const key_style = Style { color: :cyan, bold: true }

data Nudge { key: Key, mods: Mods = :plain, part: Part, steps: Int }

const nudges = [
  Nudge { key: :char('A'), part: :slide, steps: -leap },
  Nudge { key: :char('a'), part: :slide, steps: -coarse },
  Nudge { key: :char('s'), part: :slide, steps: -fine },
  Nudge { key: :char('d'), part: :slide, steps: fine },
  Nudge { key: :char('f'), part: :slide, steps: coarse },
  Nudge { key: :char('F'), part: :slide, steps: leap },
  Nudge { key: :char('H'), part: :cursor, steps: -leap },
  Nudge { key: :char('h'), part: :cursor, steps: -coarse },
  Nudge { key: :char('j'), part: :cursor, steps: -fine },
  Nudge { key: :char('k'), part: :cursor, steps: fine },
  Nudge { key: :char('l'), part: :cursor, steps: coarse },
  Nudge { key: :char('L'), part: :cursor, steps: leap },
  Nudge { key: :left, mods: :shift, part: :cursor, steps: -coarse },
  Nudge { key: :left, part: :cursor, steps: -fine },
  Nudge { key: :right, part: :cursor, steps: fine },
  Nudge { key: :right, mods: :shift, part: :cursor, steps: coarse },
]

// This runs again after every key or timer, so the state changes only inside a handler.
pub fn show(edit app: App) {
  ui.with_size((columns, rows) => {
    if columns < min_columns or rows < min_rows {
      ui.text(
        "The rule needs {min_columns} columns and {min_rows} rows. Enlarge the window, or press q."
      )
    } else {
      practice(edit app, columns)
    }
  })

  if ui.is_pressed(:char('q')) { ui.quit() }
}

fn practice(edit app: App, columns: Size) {
  ui.label(" Slide Rule Practice", style: strong)
  ui.spacer()
  ui.canvas(height: :fixed(drawing.whole_rows), (edit frame) => {
    drawing.draw_whole(edit frame, app.round.setting)
  })

  ui.spacer()

  margin = max(columns - max_lens_columns, 0) / 2
  ui.column(padding: (margin, 0), () => {
    ui.canvas(height: :fixed(drawing.lens_rows), (edit frame) => {
      drawing.draw_lens(edit frame, app.round.setting)
    })
  })

  ui.spacer()
  movement_keys(edit app)
  key_line([("q", "quit")])
}

fn movement_keys(edit app: App) {
  for nudge in nudges {
    if ui.is_pressed(nudge.key, mods: nudge.mods) { app.push(nudge.part, nudge.steps) }
  }

  key_line([("A a s ◂▸ d f F", "slide"), ("H h j ◂▸ k l L", "cursor")])
}

// One row of keys, each with what it does.
fn key_line(keys: [(Str, Str)]) {
  var runs = List<Run>()
  for (key, action) in keys {
    if not runs.is_empty() { runs.push(Run { text: "    " }) }
    runs.push(Run { text: key, style: key_style })
    runs.push(Run { text: " {action}", style: muted })
  }

  ui.styled_text(runs, wraps: false, align: :center)
}
