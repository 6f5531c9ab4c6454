// Draws the rule, either whole or magnified under the hairline. The two differ only in their
// Window, so they can't disagree about where anything is.
import extra/tui { Color, Frame, Style }
import ./rule { Rule, Scale }
import ./ticks { Rank, Tick }

// A row of ticks and a row of labels for each scale.
const face_rows = 6
pub const whole_rows = face_rows + 1
pub const lens_rows = face_rows + 2

// The columns at the left for the scales' letters, and the blank ones beyond each index.
const gutter = 2
const overhang = 2

// With only 16 colors these come out as black, white, yellow, red and bright red. Shades close to
// them can come out alike.
const ink: Color = :numbered(16)
const celluloid: Color = :numbered(255)
const boxwood: Color = :numbered(222)
const hairline_ink: Color = :numbered(124)
const hairline_tint: Color = :numbered(217)
const pointer = Style { color: :red, bold: true }
const rim = Style { dim: true }

// Maps steps to columns. The step `anchor` is at `anchor_column`, with `zoom` columns to a step.
data Window { anchor: Int, anchor_column: Int, zoom: F64 }

fn Window.column_of(self, step: F64) -> Int {
  offset = ((step - F64(@anchor)) * @zoom).round().to_int() else panic("the zoom is finite")
  @anchor_column + offset
}

// Stretches the body across the frame. What the slide pushes past an edge is cut off.
pub fn draw_whole(edit frame: Frame, setting: Rule) {
  left_index = gutter + overhang
  right_index = frame.columns - overhang - 2
  window = Window {
    anchor: 0,
    anchor_column: left_index,
    zoom: F64(right_index - left_index) / F64(rule.length),
  }

  draw_face(edit frame, setting, window, frame.columns)
  frame.put(window.column_of(F64(setting.cursor)), 0, "▼", pointer)
}

// The magnification is one column to a step whatever the frame's width, which the grading relies
// on.
pub fn draw_lens(edit frame: Frame, setting: Rule) {
  middle = frame.columns / 2
  window = Window { anchor: setting.cursor, anchor_column: middle, zoom: 1.0 }
  right_edge = frame.columns - 1
  draw_face(edit frame, setting, window, right_edge)

  line = "─".repeat(max(frame.columns - 2, 0))
  frame.put(0, 0, "╭{line}╮", rim)
  frame.put(0, lens_rows - 1, "╰{line}╯", rim)
  for row in 1..=face_rows {
    frame.put(0, row, "│", rim)
    frame.put(right_edge, row, "│", rim)
  }

  frame.put(2, 0, " magnified ", rim)
  frame.put(middle, 0, "▼", pointer)
  frame.put(middle, lens_rows - 1, "▲", pointer)
}

// Writes what each scale shows under the hairline on the lens's lower rim.
pub fn draw_readings(edit frame: Frame, setting: Rule) {
  readings = Scale.all.filter_map(scale => "{scale.letter} {try setting.reading(scale)}")
  frame.put(frame.columns / 2 + 2, lens_rows - 1, " {readings.join("  ")} ", Style { bold: true })
}

// Draws the three scales below the frame's first row, in the columns before `end`.
fn draw_face(edit frame: Frame, setting: Rule, window: Window, end: Int) {
  hairline = window.column_of(F64(setting.cursor))
  for place, scale in Scale.all {
    start = setting.start_of(scale)
    strip = engrave(scale, start, window, end)
    first = window.column_of(F64(start)) - overhang
    last = window.column_of(F64(start + rule.length)) + overhang
    stock = Style { color: ink, background: if scale is :c { boxwood } else { celluloid } }

    // C and D face each other, so that their ticks meet.
    top = 1 + 2 * place
    (label_row, tick_row) = if scale is :d { (top + 1, top) } else { (top, top + 1) }
    for column in gutter..end {
      style = if first <= column <= last { stock } else { Style {} }
      draw_cell(edit frame, column, label_row, strip.labels[column], style, column == hairline)
      draw_cell(edit frame, column, tick_row, strip.ticks[column], style, column == hairline)
    }

    frame.put(gutter - 1, label_row, scale.letter, Style { bold: true })
  }
}

// The hairline tints what it crosses and never hides it. It's dotted so that it can't be taken for
// a tick on a terminal without colors.
fn draw_cell(
  edit frame: Frame,
  column: Int,
  row: Int,
  char: Char,
  style: Style,
  is_hairline: Bool,
) {
  if not is_hairline { return frame.put(column, row, "{char}", style) }
  tinted = Style { color: if char == ' ' { hairline_ink } else { ink }, background: hairline_tint }
  frame.put(column, row, if char == ' ' { "┊" } else { "{char}" }, tinted)
}

// One scale's two rows, with a character for each column.
data Strip { ticks: List<Char>, labels: List<Char> }

fn engrave(scale: Scale, start: Int, window: Window, end: Int) -> Strip {
  blank = List.filled(max(end, 0), Char(' '))
  var strip = Strip { ticks: blank, labels: blank }

  // Where labels are crowded, the more prominent ones get the room.
  for tick in ticks.along(scale, window.zoom).sorted_by(tick => Int(tick.rank)) {
    column = window.column_of(F64(start) + scale.distance_to(tick.value()))
    if not (gutter <= column < end) { continue }
    strip.ticks[column] = glyph(scale, tick.rank)
    if tick.rank is not :minor { strip.add_label(column, tick.label()) }
  }

  strip
}

// Leaves the label out unless all of it fits, since 1.35 cut short would read as 1.3.
fn Strip.add_label(edit self, column: Int, label: Str) {
  first = column - (label.size - 1) / 2
  end = first + label.size
  if first <= gutter or end > @labels.size { return }
  if @labels[first - 1..min(end + 1, @labels.size)].any(char => char != ' ') { return }
  for at, char in label.char_list() { @labels[first + at] = char }
}

table glyph(scale: Scale, rank: Rank) -> Char {
  _  | :index           => '┃'
  _  | :whole or :major => '│'
  :d | :minor           => '╵'
  _  | :minor           => '╷'
}
