fn values(low: Int, high: Int, step: Int) -> List<Int> {
  List.filled_by((high - low) / step, at => low + at * step)
}

fn labels(scale: Scale, zoom: F64) -> Text {
  along(scale, zoom).filter(tick => tick.rank is not :minor).map(tick => tick.label()).join(" ")
}

test "magnified, C and D are divided like a ten-inch rule" {
  expect along(each(Scale.c, Scale.d), 1.0).map(tick => tick.hundredths)
    == values(100, 200, 1) + values(200, 400, 2) + values(400, 1005, 5)
}

test "magnified, both halves of A are divided alike" {
  half = values(100, 200, 2) + values(200, 500, 5) + values(500, 1000, 10)
  expect along(:a, 1.0).map(tick => tick.hundredths)
    == half + half.map(value => value * 10) + [10_000]
}

test "magnified, the labels fall on round values" {
  expect labels(:d, 1.0).starts_with("1 1.05 1.1 1.15 ")
  expect labels(:d, 1.0).contains(" 1.95 2 2.1 2.2 ")
  expect labels(:a, 1.0).contains(" 9 9.5 10 11 12 ")
}

test "a short scale has fewer labels" { expect labels(:d, 0.037) == "1 1.5 2 3 4 5 6 7 8 9 10" }

test "no two ticks share a column, however long the scale is drawn" (extra_columns: u8) {
  scale = each(Scale.all)
  zoom = F64(50 + Int(extra_columns)) / F64(rule.length)
  columns = along(scale, zoom).map(tick => scale.distance_to(tick.value()) * zoom)
  for at in 1..columns.size { expect columns[at] - columns[at - 1] > 1.0 }
}

// The drawing's tests take their values from `along`, so this is what says that a learner can count
// ticks from a label.
test "at every width, each whole number has a long tick, and the way to the next is cut evenly" {
  scale = each(Scale.all)
  wholes = values(100, 1000, 100) + (if scale is :a { values(1000, 10_000, 1000) } else { [] })
  for columns in 60..=400 {
    ticks = along(scale, F64(columns) / F64(rule.length))
    var at = 0
    for whole in wholes {
      next = whole + (if whole < 1000 { 100 } else { 1000 })
      wanted = values(whole, next, ticks[at + 1].hundredths - whole)
      expect ticks[at].rank is :index | :whole
      expect ticks[at..at + wanted.size + 1].map(tick => tick.hundredths) == wanted + [next]
      at += wanted.size
    }

    expect at == ticks.size - 1
  }
}

test "a longer scale never has fewer ticks" {
  scale = each(Scale.all)
  counts = List.filled_by(200, at => along(scale, F64(60 + 10 * at) / F64(rule.length)).size)
  expect counts.is_sorted()
}
