import colors { ColorSupport }
import extra/tui
import ./rule { Offset, Position }

type Width = Int where 60 <= it <= 400

fn lens(setting: Rule, columns: Int) -> Frame {
  var frame = Frame.new((columns, lens_rows))
  draw_lens(edit frame, setting)
  frame
}

fn whole(setting: Rule, columns: Int) -> Frame {
  var frame = Frame.new((columns, whole_rows))
  draw_whole(edit frame, setting)
  frame
}

fn row_of(frame: Frame, row: Int) -> List<Char> {
  frame.text().lines()[row].pad_end(frame.columns).char_list()
}

table tick_row(scale: Scale) -> Int {
  :a => 2
  :c => 4
  :d => 5
}

// Where a scale should be drawn: the column of its left index, and how many columns long it is.
data Span { start: F64, columns: F64 }

fn slide_offset(setting: Rule, scale: Scale) -> Int {
  if scale is :c { setting.slide } else { 0 }
}

fn span_in_lens(setting: Rule, scale: Scale, columns: Int) -> Span {
  Span { start: F64(columns / 2 - setting.cursor + slide_offset(setting, scale)), columns: 2000.0 }
}

fn span_in_whole(setting: Rule, scale: Scale, columns: Int) -> Span {
  length = F64(columns - 8)
  Span { start: 4.0 + F64(slide_offset(setting, scale)) / 2000.0 * length, columns: length }
}

// Works from powers where the drawing works from logarithms: a column has to have a tick exactly if
// one of the scale's values lies between the values at that column's two edges.
fn expect_true_ticks(frame: Frame, scale: Scale, span: Span, end: Int) {
  values = ticks.along(scale, span.columns / 2000.0).map(tick => tick.value())
  drawn = row_of(frame, tick_row(scale))
  for column in 2..end {
    middle = (F64(column) - span.start) / span.columns * F64(scale.decades)
    half = 0.5 / span.columns * F64(scale.decades)
    (low, high) = (10.0.pow(middle - half), 10.0.pow(middle + half))

    // A value that's right on an edge may go to either side.
    if drawn[column] is '┃' | '│' | '╵' | '╷' {
      expect values.any(value => low - 1e-9 < value < high + 1e-9)
    } else {
      expect not values.any(value => low + 1e-9 < value < high - 1e-9)
    }
  }
}

test "magnified ticks sit at their logarithms" (slide: Offset, cursor: Position, columns: Width) {
  setting = Rule { slide, cursor }
  frame = lens(setting, columns)
  for scale in Scale.all {
    expect_true_ticks(frame, scale, span_in_lens(setting, scale, columns), columns - 1)
  }
}

test "the whole rule's ticks sit at their logarithms" (slide: Offset, columns: Width) {
  setting = Rule { slide }
  frame = whole(setting, columns)
  for scale in Scale.all {
    expect_true_ticks(frame, scale, span_in_whole(setting, scale, columns), columns)
  }
}

test "the magnified view of 2 × 3" {
  expect lens(Rule { slide: 602, cursor: 1556 }, 68).text().lines() == [
    "╭─ magnified ─────────────────────▼────────────────────────────────╮",
    "│A       34           35          36          37          38       │",
    "│  ╷     │      ╷     │     ╷     │     ╷     │     ╷     │    ╷   │",
    "│C  2.9                           3                           3.1  │",
    "│    │     ╷     ╷     ╷    ╷     │     ╷     ╷    ╷     ╷     │   │",
    "│    │      ╵       │      ╵      │       ╵      │      ╵      │   │",
    "│D  5.8            5.9            6             6.1           6.2  │",
    "╰─────────────────────────────────▲────────────────────────────────╯",
  ]
}

test "the whole rule, set for 2 × 3" {
  expect whole(Rule { slide: 602, cursor: 1556 }, 80).text().lines() == [
    "                                                            ▼",
    " A  1          2     3    4  5  6 7  8  10         20    30 ┊ 40 50 60     100",
    "    ┃  ╷ ╷ ╷ ╷ │  ╷  │  ╷ │ ╷│  │ │  ││ ┃  ╷ ╷ ╷ ╷ │  ╷  │  ╷ │ ╷│  │ │  ││ ┃",
    " C                        1          1.5       2            3        4      5",
    "                          ┃  ╷ ╷  ╷ ╷ │ ╷ ╷ ╷ ╷│  ╷  ╷  ╷ ╷ │ ╷ ╷ ╷╷ │   ╷  │  ╷",
    "    ┃  ╵  ╵ ╵  ╵ │ ╵ ╵╵ ╵ │  ╵ ╵  ╵ ╵ │ ╵ ╵ ╵ ╵│   ╵  │  ╵  │  ╵ │ ╵ │ ╵ │╵ ┃",
    " D  1           1.5       2           3        4      5     6    7   8   9  10",
  ]
}

test "a label at the edge is shown whole or not at all" {
  for cursor in 200..330 {
    for word in lens(Rule { cursor }, 64).text().lines()[6].replace("┊", " ").words() {
      label = word.trim_prefix("│D").trim_suffix("│")
      expect ["", "1.2", "1.25", "1.3", "1.35", "1.4", "1.45", "1.5"].has(label)
    }
  }
}

table label_row(scale: Scale) -> Int {
  :a => 1
  :c => 3
  :d => 6
}

// `column` is the label's middle, or the left one of its two middle columns.
data Label { text: Text, column: Int }

fn labels_of(frame: Frame, scale: Scale) -> List<Label> {
  var labels = List<Label>(), text = ""
  for column, char in row_of(frame, label_row(scale)) + [' '] {
    if char is '0'..='9' | '.' {
      text.push_char(char)
    } else if not text.is_empty() {
      labels.push(Label { text, column: column - 1 - text.size / 2 })
      text = ""
    }
  }

  labels
}

// Takes each label at its word: it has to be on a long tick, at the logarithm of what it says.
fn expect_true_labels(frame: Frame, scale: Scale, span: Span) {
  drawn = row_of(frame, tick_row(scale))
  for label in labels_of(frame, scale) {
    value = label.text.to_float() else panic("{label.text} isn't a number")
    wanted = span.start + value.log10() / F64(scale.decades) * span.columns
    expect (F64(label.column) - wanted).abs() < 0.5 + 1e-9
    expect drawn[label.column] is '┃' | '│'
  }
}

// Every width up to 400, since a few generated ones can all be narrow, and some far beyond. At 2008
// the whole rule is as large as the magnified one.
const widths = List.filled_by(333, at => 68 + at) + [500, 1000, 2008, 3000]

// A different setting for each width, spread over all the travel of both parts.
fn setting_for(columns: Int) -> Rule {
  Rule { slide: columns * 613 % 4001 - 2000, cursor: columns * 389 % 2001 }
}

test "at every width, the whole rule's ticks and labels sit at their logarithms" {
  set_time_limit(120s)
  for columns in widths {
    setting = setting_for(columns)
    frame = whole(setting, columns)
    for scale in Scale.all {
      span = span_in_whole(setting, scale, columns)
      expect_true_ticks(frame, scale, span, columns)
      expect_true_labels(frame, scale, span)
    }
  }
}

test "at every width, the whole rule has enough labels to find a number by" {
  set_time_limit(120s)
  for columns in widths {
    frame = whole(Rule {}, columns)
    for scale in Scale.all {
      shown = labels_of(frame, scale).map(label => label.text)
      wanted = if scale is :a { "1 2 3 4 5 10 20 30 40 100" } else { "1 2 3 4 5 6 7 8 9 10" }
      expect wanted.words().filter(text => not shown.has(text)).is_empty()
    }
  }
}

test "at every width, the magnified labels sit at their logarithms" {
  set_time_limit(120s)
  for columns in widths {
    setting = setting_for(columns)
    frame = lens(setting, columns)
    for scale in Scale.all {
      expect_true_labels(frame, scale, span_in_lens(setting, scale, columns))
    }

    expect not labels_of(frame, :a).is_empty() and not labels_of(frame, :d).is_empty()
  }
}

data Cell { char: Char, style: Style }

fn cells_of(frame: Frame) -> List<List<Cell>> {
  frame.runs().map(runs => {
    var row = runs.flat_map(run => run.text.chars.map(char => Cell { char, style: run.style }))
    row.grow_to(frame.columns, Cell { char: ' ', style: Style {} })
    row
  })
}

// How bright a color looks, from 0 to 1. Only those from 16 up are the same on every terminal.
fn luminance(color: Color) -> F64 {
  :numbered(code) = color else panic("{color} depends on the terminal's theme")
  cube = Int(code) - 16
  levels = [0, 95, 135, 175, 215, 255]
  channels = match code {
    0..=15 => panic("color {code} depends on the terminal's theme")
    16..=231 => [levels[cube / 36], levels[cube / 6 % 6], levels[cube % 6]]
    else => [8 + 10 * (Int(code) - 232); 3]
  }

  light = channels.map(level => (F64(level) / 255.0).pow(2.2))
  0.2126 * light[0] + 0.7152 * light[1] + 0.0722 * light[2]
}

// WCAG's contrast ratio, which should be 4.5 for text and 3 for a line.
fn contrast(style: Style) -> F64 {
  (front, back) = (luminance(style.color) + 0.05, luminance(style.background) + 0.05)
  if front > back { front / back } else { back / front }
}

// Compares the hairline's column with the same place on the rule when the hairline is elsewhere.
fn expect_clear_hairline(frame: Frame, elsewhere: Frame, column_elsewhere: Int) {
  column = row_of(frame, 0).find('▼') else panic("there's no pointer")
  (cells, bare_cells) = (cells_of(frame), cells_of(elsewhere))
  for row in 1..=6 {
    (cell, bare) = (cells[row][column], bare_cells[row][column_elsewhere])
    expect cell.style.background != bare.style.background
    if bare.char == ' ' {
      expect cell.char == '┊' and contrast(cell.style) >= 3.0
      expect cell.style.color != bare.style.color
    } else {
      expect cell.char == bare.char and contrast(cell.style) >= 4.5
    }

    expect cells[row].count(other => other.style.background == cell.style.background) == 1
  }
}

test "the whole rule's hairline can be seen, and so can every tick and label under it" {
  set_time_limit(120s)
  for cursor in 0..=2000 by 20 {
    frame = whole(Rule { slide: 300, cursor }, 108)
    elsewhere = whole(Rule { slide: 300, cursor: (cursor + 1000) % 2000 }, 108)
    expect_clear_hairline(frame, elsewhere, 4 + cursor / 20)
  }
}

test "the magnified hairline can be seen, and so can every tick and label under it" {
  set_time_limit(120s)
  start = each(0, 560, 1940)
  for cursor in start..=start + 60 {
    step = if cursor == 2000 { -1 } else { 1 }
    elsewhere = lens(Rule { slide: 30, cursor: cursor + step }, 68)
    expect_clear_hairline(lens(Rule { slide: 30, cursor }, 68), elsewhere, 34 - step)
  }
}

test "the pointer is over the cursor's place on the whole rule, at every width" {
  set_time_limit(120s)
  for columns in widths {
    setting = setting_for(columns)
    column = row_of(whole(setting, columns), 0).find('▼') else panic("there's no pointer")
    expect (F64(column) - 4.0 - F64(setting.cursor * (columns - 8)) / 2000.0).abs() < 0.5 + 1e-9
  }
}

test "every tick and label stands out from the rule, and the slide from the body" {
  setting = Rule { slide: each(-700, 0, 700), cursor: 1000 }
  cells = cells_of(each(whole(setting, 120), lens(setting, 111)))
  for row in cells[1..=6] {
    for cell in row[2..row.size - 1] {
      if cell.char is not ' ' | '┊' { expect contrast(cell.style) >= 4.5 }
    }
  }

  expect cells[tick_row(:c)][50].style.background != cells[tick_row(:d)][50].style.background
}

test "each scale's stock runs two columns past its ends, and moves with it" {
  slide = each(-700, 0, 700)
  cells = cells_of(whole(Rule { slide, cursor: 1000 }, 108))
  for scale in Scale.all {
    start = 4 + (if scale is :c { slide / 20 } else { 0 })
    for column in 2..108 {
      is_stock = cells[tick_row(scale)][column].style.background is not :usual
      expect is_stock == (start - 2 <= column <= start + 102)
    }
  }
}

test "the magnified hairline is in the middle, between two red pointers" (columns: Width) {
  cells = cells_of(lens(Rule { cursor: 1 }, columns))
  red = Style { color: :red, bold: true }
  expect cells[0][columns / 2] == Cell { char: '▼', style: red }
  expect cells[tick_row(:d)][columns / 2].char == '┊'
  expect cells[lens_rows - 1][columns / 2] == Cell { char: '▲', style: red }
}

// What a terminal with this palette shows when it's sent the frame.
fn shown_in(palette: ColorSupport, frame: Frame) -> Frame {
  var terminal = tui.Pane.new(
    tui.Dimension.of(frame.columns) else panic("it's too wide"),
    tui.Dimension.of(frame.rows) else panic("it's too tall"),
    0,
  )

  _ = terminal.push(frame.runs().map(runs => tui.format_runs(runs, palette)).join("\r\n"))
  terminal.frame(0)
}

test "on a terminal with 16 colors, the hairline shows where it crosses the slide" {
  row = cells_of(shown_in(:ansi16, lens(Rule { cursor: 605 }, 68)))[tick_row(:c)]
  (hairline, beside) = (row[34], row[35])
  expect hairline.char == '┊' and hairline.style.color != hairline.style.background
  expect hairline.style.background != beside.style.background
}

// Whatever a terminal's theme, it can only show a difference between colors that aren't the same.
test "in every palette, the hairline, the slide and every tick and label can be made out" {
  set_time_limit(120s)
  palette = each(ColorSupport.ansi16, ColorSupport.ansi256, ColorSupport.true_color)
  drawn_out = each(-700, 0, 700)
  for cursor in 0..=2000 by 67 {
    setting = Rule { slide: drawn_out, cursor }
    for frame in [whole(setting, 68), lens(setting, 68)] {
      hairline = row_of(frame, 0).find('▼') else panic("there's no pointer")
      cells = cells_of(shown_in(palette, frame))
      for row in cells[1..=6] {
        expect row.count(cell => cell.style.background == row[hairline].style.background) == 1
        for cell in row[2..67] {
          if cell.char != ' ' { expect cell.style.color != cell.style.background }
        }
      }

      for column in 2..67 {
        (slide, body) = (cells[tick_row(:c)][column].style, cells[tick_row(:d)][column].style)
        if column != hairline and body.background is not :usual {
          expect slide.background != body.background
        }
      }
    }
  }
}
