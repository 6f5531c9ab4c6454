// Judges an answer twice: once for its digits, and once for its decimal point. Throughout the code,
// an answer is what the learner typed, and the truth is what the problem is really worth.
import ./number { Digits, Number }

// How many numbers a problem has to set, and how much error that allows.
//
// `setting_tolerance` is how many magnified columns the hairline may be from the true value, and
// still be on it. A single problem gets one for each of two settings and a reading, and a chain one
// and a half for each number.
//
// `good_tolerance` is what the full reading mark allows, in thousandths, of which a column is 1.15.
// It's the setting's tolerance and the rounding of a reading to three digits, which can take two
// columns. So a true reading of a hairline that's on the value earns the mark.
pub table NumberCount | setting_tolerance: F64 | good_tolerance: Int {
  one_or_two          | 3.0                    | 6
  three               | 4.5                    | 8
  four                | 6.0                    | 10
}

// What half a reading mark allows, in thousandths.
pub const close_tolerance = 20

pub table Reading | half_marks: Int {
  good            | 2
  close           | 1
  misread         | 0
}

pub data Grade {
  reading: Reading,
  // How many powers of ten too large the answer is. It's negative if the answer is too small.
  places_off: Int,
}

pub fn Grade.is_decimal_right(self) -> Bool { @places_off == 0 }

// The true value's first six digits, and whether they're the whole of it.
pub data Truth { value: Number, is_exact: Bool }

pub fn judge(answer: Number, truth: Truth, count: NumberCount) -> Grade {
  // An answer that's near the exact value earns its marks, even across a power of ten, and whatever
  // was cut off after the sixth digit of `truth`.
  claim if counts_as_good(answer, truth, count) { result.reading is :good }
  claim if counts_as_between(answer, truth, 980, 1020) { result.reading is not :misread }
  claim if may_be_between(answer, truth.value, 500, 2000) { result.is_decimal_right() }

  // No answer earns a mark from further away. The decimal mark stretches to a factor of five, for
  // a wild reading of the right order of magnitude.
  claim if result.is_decimal_right() {
    is_between(answer, truth.value, 200, 5000)
      and (result.reading is :misread or counts_as_between(answer, truth, 980, 1020))
      and (result.reading is not :good or counts_as_good(answer, truth, count))
  }

  Grade {
    reading: judge_digits(answer.digits, truth, count),
    places_off: answer.exponent + carry(answer.digits, truth.value.digits) - truth.value.exponent,
  }
}

// Moving an answer's point leaves its reading grade alone, and is counted place for place.
pub proof fn grades_are_separate(answer: Number, moved: Number, truth: Truth, count: NumberCount) {
  require moved.digits == answer.digits
  claim judge(moved, truth, count).reading == judge(answer, truth, count).reading
  claim judge(moved, truth, count).places_off - judge(answer, truth, count).places_off
    == moved.exponent - answer.exponent
}

pub fn judge_digits(answer: Digits, truth: Truth, count: NumberCount) -> Reading {
  if is_within(answer, truth, count.good_tolerance) { return :good }
  if is_within(answer, truth, close_tolerance) { :close } else { :misread }
}

fn is_within(answer: Digits, truth: Truth, tolerance: Int) -> Bool {
  (given, wanted) = side_by_side(answer, truth.value.digits)
  if truth.is_exact { return 1000 * (given - wanted).abs() <= tolerance * wanted }

  // The exact value may be almost one more in its sixth digit, and the learner gets the benefit of
  // that doubt.
  sixth_digit = if carry(answer, truth.value.digits) == 1 { 10 } else { 1 }
  (1000 - tolerance) * wanted <= 1000 * given < (1000 + tolerance) * (wanted + sixth_digit)
}

// How far the digits are above the true ones, wherever the point is.
pub fn percent_error(answer: Digits, truth: Digits) -> F64 {
  (given, wanted) = side_by_side(answer, truth)
  100.0 * F64(given - wanted) / F64(wanted)
}

// The two ends of a scale are the same place, so 9-9-9 is just below 1-0-0-1. This is 1 if the
// answer fell short of a power of ten that the truth passed, and -1 the other way around. Only
// digits within a factor of two across the end count, so that a wild reading is compared as it
// stands and its decimal point is judged by its order of magnitude.
fn carry(answer: Digits, truth: Digits) -> Int {
  if answer >= 5 * truth { 1 } else if truth >= 5 * answer { -1 } else { 0 }
}

fn side_by_side(answer: Digits, truth: Digits) -> (Int, Int) {
  match carry(answer, truth) {
    1 => (answer, truth * 10)
    -1 => (answer * 10, truth)
    else => (answer, truth)
  }
}

// Whether answer / truth is from `low` to `high` thousandths, for bounds between 0.1 and 10.
spec fn is_between(answer: Number, truth: Number, low: Int, high: Int) -> Bool {
  gap = answer.exponent - truth.exponent
  given = if gap == 1 { answer.digits * 10 } else { answer.digits }
  wanted = if gap == -1 { truth.digits * 10 } else { truth.digits }
  -1 <= gap <= 1 and low * wanted <= 1000 * given <= high * wanted
}

// The same, for at least one of the exact values that `truth` could have been cut from.
spec fn may_be_between(answer: Number, truth: Number, low: Int, high: Int) -> Bool {
  gap = answer.exponent - truth.exponent
  given = if gap == 1 { answer.digits * 10 } else { answer.digits }
  unit = if gap == -1 { 10 } else { 1 }
  -1 <= gap <= 1 and low * truth.digits * unit <= 1000 * given < high * (truth.digits + 1) * unit
}

// There's no doubt to get the benefit of where nothing was cut.
spec fn counts_as_between(answer: Number, truth: Truth, low: Int, high: Int) -> Bool {
  if truth.is_exact {
    is_between(answer, truth.value, low, high)
  } else {
    may_be_between(answer, truth.value, low, high)
  }
}

spec fn counts_as_good(answer: Number, truth: Truth, count: NumberCount) -> Bool {
  match count {
    :one_or_two => counts_as_between(answer, truth, 994, 1006)
    :three => counts_as_between(answer, truth, 992, 1008)
    :four => counts_as_between(answer, truth, 990, 1010)
  }
}
