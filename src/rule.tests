import ./helpers { as_float, written }

test "numbers are set at their logarithms" {
  expect Scale.d.position_of(written("1")) == 0
  expect Scale.d.position_of(written("0.2")) == 602
  expect Scale.c.position_of(written("300")) == 954
  expect Scale.d.position_of(written("9.99999")) == 2000
}

test "the half of A depends on where the point is" {
  expect Scale.a.position_of(written(each("4", "400", "0.04"))) == 602
  expect Scale.a.position_of(written(each("40", "4000", "0.4"))) == 1602
}

test "the rule shows that 2 × 3 is 6, and that 6 squared is 36" {
  set = Rule { slide: 602, cursor: 1556 }
  expect set.reading(:c) == written("3") and set.reading(:d) == written("6")
  expect set.reading(:a) == written("36")
}

test "a reading has four digits if the first is 1" {
  expect Rule { cursor: 1 }.reading(:d) == written("1.001")
  expect Rule { cursor: 1999 }.reading(:d) == written("9.99")
  expect Rule { cursor: 2000 }.reading(:d) == written("10")
}

test "there's no reading beyond the end of the slide" {
  expect Rule { slide: 100, cursor: 99 }.reading(:c) is none
  expect Rule { slide: -100, cursor: 1901 }.reading(:c) is none
}

test "every number reads back as it was set, to within a step and a last digit" {
  for whole in 100..1000 {
    setting = Number(whole, -2)
    reading = Rule { cursor: Scale.d.position_of(setting) }.reading(:d) else panic("D is missing")
    expect (as_float(reading) - as_float(setting)).abs()
      < (if whole < 200 { 0.0011 } else { 0.011 })
  }
}

test "each part moves alone, and stops at the ends" {
  var moved = Rule {}
  moved.push(:cursor, -1)
  moved.push(:slide, -7)
  expect moved == Rule { slide: -7, cursor: 0 }
  moved.push(:cursor, 5000)
  moved.push(:slide, 5000)
  expect moved == Rule { slide: 2000, cursor: 2000 }
  moved.push(:slide, -5000)
  expect moved == Rule { slide: -2000, cursor: 2000 }
}
