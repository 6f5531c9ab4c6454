import ./grade { NumberCount, Reading, Truth }
import ./helpers { written }

test "the error that's shown earns the mark that's given, by the limits in README.md" {
  set_time_limit(120s)
  truth = written(each("1.001", "3.37638", "5", "9.99"))
  is_exact = each(true, false)
  (count, limit) =
    each((NumberCount.one_or_two, 0.6), (NumberCount.three, 0.8), (NumberCount.four, 1.0))
  for parts in 97_500..=102_500 by 5 {
    answer = truth.times(Number(parts, -5))
    marks = grade.judge(answer, Truth { value: truth, is_exact }, count)
    said = on_reading(Verdict { answer, grade: marks, slip: none }, truth, count)
    figure = said.words().filter_map(word => word.strip_suffix("%")?.to_float()).first() else 0.0
    expect (figure - F64((parts - 100_000).abs()) / 1000.0).abs() < 0.052

    error = if said.contains("just over") { figure + 0.01 } else { figure }
    earned: Reading = if error <= limit { :good } else if error <= 2.0 { :close } else { :misread }
    expect marks.reading == earned
  }
}
