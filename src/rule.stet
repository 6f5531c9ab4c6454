// The instrument: a body with the A and D scales, a slide with the C scale, and a cursor that
// carries the hairline. Distances are in steps. A step is the finest move, and is one column of the
// magnified view.
import ./number { Number }

// The steps from one end of a scale to the other.
pub const length = 2000

// A distance from a scale's left index.
pub type Position = Int where 0 <= it <= length

// How far the slide is drawn out to the right.
pub type Offset = Int where -length <= it <= length

pub data Rule { slide: Offset = 0, cursor: Position = 0 }

pub type Part = slide | cursor

pub table Scale | letter: Str | decades: Int {
  a             | "A"         | 2
  c             | "C"         | 1
  d             | "D"         | 1
}

// Moves a part to the right, or to the left if `steps` is negative, until it meets its stop.
pub fn Rule.push(edit self, part: Part, steps: Int) {
  match part {
    :slide => @slide = (@slide + steps).clamp(-length, length)
    :cursor => @cursor = (@cursor + steps).clamp(0, length)
  }
}

// Where the scale's left index is on the body.
pub fn Rule.start_of(self, scale: Scale) -> Offset {
  if scale is :c { @slide } else { 0 }
}

// Returns what a careful user would read under the hairline, or none if the scale isn't there.
pub fn Rule.reading(self, scale: Scale) -> Number? {
  position = try Position.of(@cursor - @start_of(scale))
  value = 10.0.pow(F64(position * scale.decades) / F64(length))
  exact = Number((value * 1e6).round().to_int() else panic("a scale ends at 100"), -6)
  exact.rounded(readable_digits(exact))
}

// How far the hairline is from a number on D, whose two ends are the same place.
pub fn Rule.steps_from(self, target: Number) -> F64 {
  gap = (F64(@cursor) - Scale.d.distance_to(F64(target.digits) / F64(number.one))).abs()
  min(gap, F64(length) - gap)
}

// As on a real rule, four digits can be read if the first is 1, and otherwise three.
pub fn readable_digits(value: Number) -> Int {
  if value.digits < 2 * number.one { 4 } else { 3 }
}

// The steps from the left index to a value, which runs from 1 to 10, or to 100 on A.
pub fn Scale.distance_to(self, value: F64) -> F64 { value.log10() * F64(length / @decades) }

// Returns the step where a number is set. A has two halves, so that a number's square root is on D
// below it: 4 and 400 are on the left, and 40 and 0.4 on the right.
pub fn Scale.position_of(self, setting: Number) -> Position {
  digits = if self is :a and setting.has_odd_exponent() {
    setting.digits * 10
  } else {
    setting.digits
  }

  distance = @distance_to(F64(digits) / F64(number.one))
  distance.round().to_int(0, length) else panic("every number is on the scale")
}
