// The two running scores: one for reading the scale, and one for placing the point.
import ./grade { Grade }

pub type Score {
  pub readonly answered: Int = 0,
  pub readonly reading_half_marks: Int = 0,
  pub readonly decimal_marks: Int = 0,
}
  // Neither score is ever more than one mark for each answer.
  claim 0 <= @reading_half_marks <= 2 * @answered and 0 <= @decimal_marks <= @answered

// Whether this is `before` with one more answer, and just the marks that it earned.
pub spec fn Score.follows(self, before: Score, marks: Grade) -> Bool {
  half_marks = match marks.reading {
    :good => 2
    :close => 1
    :misread => 0
  }

  @answered == before.answered + 1
    and @reading_half_marks == before.reading_half_marks + half_marks
    and @decimal_marks == before.decimal_marks + (if marks.places_off == 0 { 1 } else { 0 })
}

pub fn Score.new() -> Score { Score {} }

pub fn Score.add(edit self, marks: Grade) {
  claim @follows(old self, marks)

  @answered += 1
  @reading_half_marks += marks.reading.half_marks
  if marks.is_decimal_right() { @decimal_marks += 1 }
}

pub Score is Shown {
  fn text(self) -> Text {
    whole = if @reading_half_marks == 1 { "" } else { "{@reading_half_marks / 2}" }
    half = if @reading_half_marks % 2 == 1 { "½" } else { "" }
    "Reading {whole}{half}/{@answered}   Decimal {@decimal_marks}/{@answered}"
  }
}
