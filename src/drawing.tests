import ./rule { Offset, Position }

type Width = Int where 60 <= it <= 400

fn lens(setting: Rule, columns: Int) -> Frame {
  var frame = Frame.new((columns, lens_rows))
  draw_lens(edit frame, setting)
  frame
}

fn whole(setting: Rule, columns: Int) -> Frame {
  var frame = Frame.new((columns, whole_rows))
  draw_whole(edit frame, setting)
  frame
}

fn row_of(frame: Frame, row: Int) -> List<Char> {
  frame.text().lines()[row].pad_end(frame.columns).char_list()
}

table tick_row(scale: Scale) -> Int {
  :a => 2
  :c => 4
  :d => 5
}

// Works from powers where the drawing works from logarithms: a column has to have a tick exactly if
// one of the scale's values lies between the values at that column's two edges.
fn expect_true_ticks(frame: Frame, scale: Scale, index_column: F64, scale_columns: F64, end: Int) {
  values = ticks.along(scale, scale_columns / 2000.0).map(tick => tick.value())
  drawn = row_of(frame, tick_row(scale))
  for column in 2..end {
    middle = (F64(column) - index_column) / scale_columns * F64(scale.decades)
    half = 0.5 / scale_columns * F64(scale.decades)
    (low, high) = (10.0.pow(middle - half), 10.0.pow(middle + half))

    // A value that's right on an edge may go to either side.
    if drawn[column] is '┃' | '│' | '╵' | '╷' {
      expect values.any(value => low - 1e-9 < value < high + 1e-9)
    } else {
      expect not values.any(value => low + 1e-9 < value < high - 1e-9)
    }
  }
}

test "magnified ticks sit at their logarithms" (slide: Offset, cursor: Position, columns: Width) {
  frame = lens(Rule { slide, cursor }, columns)
  for scale in Scale.all {
    index_column = columns / 2 - cursor + (if scale is :c { slide } else { 0 })
    expect_true_ticks(frame, scale, F64(index_column), 2000.0, columns - 1)
  }
}

test "so do the whole rule's, across the full width" (slide: Offset, columns: Width) {
  frame = whole(Rule { slide }, columns)
  scale_columns = F64(columns - 8)
  for scale in Scale.all {
    shift = if scale is :c { F64(slide) / 2000.0 * scale_columns } else { 0.0 }
    expect_true_ticks(frame, scale, 4.0 + shift, scale_columns, columns)
  }
}

test "the magnified view of 2 × 3" {
  expect lens(Rule { slide: 602, cursor: 1556 }, 68).text().lines() == [
    "╭─ magnified ─────────────────────▼────────────────────────────────╮",
    "│A       34           35          36          37          38       │",
    "│  ╷     │      ╷     │     ╷     │     ╷     │     ╷     │    ╷   │",
    "│C  2.9                           3                           3.1  │",
    "│    │     ╷     ╷     ╷    ╷     │     ╷     ╷    ╷     ╷     │   │",
    "│    │      ╵       │      ╵      │       ╵      │      ╵      │   │",
    "│D  5.8            5.9            6             6.1           6.2  │",
    "╰─────────────────────────────────▲────────────────────────────────╯",
  ]
}

test "the whole rule, set for 2 × 3" {
  expect whole(Rule { slide: 602, cursor: 1556 }, 80).text().lines() == [
    "                                                            ▼",
    " A  1          2     3    4  5  6 7  8  10         20    30 ┊ 40 50 60     100",
    "    ┃  ╷ ╷ ╷ ╷ │  ╷  │  ╷ │ ╷│  │ │  ││ ┃  ╷ ╷ ╷ ╷ │  ╷  │  ╷ │ ╷│  │ │  ││ ┃",
    " C                        1          1.5       2            3        4      5",
    "                          ┃  ╷ ╷  ╷ ╷ │ ╷ ╷ ╷ ╷│  ╷  ╷  ╷ ╷ │ ╷ ╷ ╷╷ │   ╷  │  ╷",
    "    ┃  ╵  ╵ ╵  ╵ │ ╵ ╵╵ ╵ │  ╵ ╵  ╵ ╵ │ ╵ ╵ ╵ ╵│   ╵  │  ╵  │  ╵ │ ╵ │ ╵ │╵ ┃",
    " D  1           1.5       2           3        4      5     6    7   8   9  10",
  ]
}

test "a label at the edge is shown whole or not at all" {
  for cursor in 200..330 {
    for word in lens(Rule { cursor }, 64).text().lines()[6].replace("┊", " ").words() {
      label = word.trim_prefix("│D").trim_suffix("│")
      expect ["", "1.2", "1.25", "1.3", "1.35", "1.4", "1.45", "1.5"].has(label)
    }
  }
}
