// The words that the learner is given before and after answering. Each line fits in 66 columns.
import ./grade { Grade, NumberCount }
import ./number { Number, Refusal }
import ./problem { Problem }
import ./verdict { Slip, Verdict }

pub table method(problem: Problem) -> [Str; 2] {
  :product(_, _)  => [
    "Slide a 1 or 10 of C over the first number on D.",
    "Find the second number on C, and read D below it.",
  ]
  :quotient(_, _) => [
    "Slide the second number on C over the first number on D.",
    "Read D below the 1 or 10 of C.",
  ]
  :root(_)        => [
    "Move the point two places at a time to get a number from 1 to 100.",
    "Find that on A, and read D below it.",
  ]
  :chain(_)       => [
    "Start on D, divide and multiply by turns while both remain, and",
    "swap the index when a number is off the end. Then read D.",
  ]
}

pub table on_refusal(refusal: Refusal) -> Str {
  :not_a_numeral  => "Use only digits and one decimal point."
  :not_above_zero => "Type your answer first, as a number above zero."
}

pub fn on_reading(verdict: Verdict, truth: Number, count: NumberCount) -> Text {
  error = grade.percent_error(verdict.answer.digits, truth.digits)
  if error.abs() < 0.05 { return "spot on" }

  size = error.abs().to_fixed(1)
  side = if error > 0.0 { "high" } else { "low" }
  match verdict.grade.reading {
    :good => "good, {size}% {side}"
    :close => "close, {past(count.good_tolerance, size)}% {side}"
    :misread => "the digits are {past(grade.close_tolerance, size)}% {side}"
  }
}

// An error that's past a tolerance can round to it, and would then seem to have earned the mark.
fn past(tolerance: Int, percent: Str) -> Text {
  if percent == (F64(tolerance) / 10.0).to_fixed(1) { "just over {percent}" } else { percent }
}

pub fn on_decimal(marks: Grade) -> Text {
  if marks.is_decimal_right() { return "the point is in the right place" }
  side = if marks.places_off > 0 { "right" } else { "left" }
  "the point is {marks.places_off.abs().with_noun("place", "places")} too far {side}"
}

pub table on_slip(slip: Slip) -> Str {
  :wrong_half => "Those digits come from the other half of A."
  :reading    => "The hairline was on the answer, so count the ticks again."
  :setting    => "The hairline wasn't on the answer."
}
