import ./number { Number }

pub type Exponent = Int where -12 <= it <= 12

pub fn written(text: Str) -> Number { number.parse(text) else panic("{text} isn't a number") }

pub fn as_float(value: Number) -> F64 { F64(value.digits) * 10.0.powi(value.exponent - 5) }
