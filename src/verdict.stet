// What's made of an answer: its marks, and what's to blame if its digits missed.
import ./grade { Grade }
import ./number { Number }
import ./problem { Problem }
import ./rule { Rule }

// What probably went wrong with the digits.
pub type Slip = wrong_half | reading | setting

// There's a slip unless the answer earned the full reading mark.
pub data Verdict { answer: Number, grade: Grade, slip: Slip? }

// `setting` is the rule as the learner left it.
pub fn Verdict.new(answer: Number, problem: Problem, setting: Rule) -> Verdict {
  marks = grade.judge(answer, problem.truth(), problem.number_count())
  slip: Slip? = if marks.reading is :good { none } else { slip_behind(answer, problem, setting) }
  Verdict { answer, grade: marks, slip }
}

fn slip_behind(answer: Number, problem: Problem, setting: Rule) -> Slip {
  count = problem.number_count()
  if setting.steps_from(problem.truth().value) <= count.setting_tolerance { return :reading }
  if problem is :root(radicand) {
    other_root = Problem.root(radicand.times(Number(10, 0))).truth()
    if grade.judge_digits(answer.digits, other_root, count) is not :misread { return :wrong_half }
  }

  :setting
}
