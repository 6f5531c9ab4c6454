// How long problems took, as the learner is shown it.
import ./grade { Grade }
import ./problem { Sort }

pub type Seconds = Int where it >= 0

// There are no hours, so an hour and a quarter is 75:00.
pub fn minutes_and_seconds(time: Seconds) -> Text { "{time / 60}:{(time % 60).zero_pad(2)}" }

// The problems of one sort that earned full marks.
type Tally { count: Int = 0, total: Seconds = 0 }

pub type Times { by_sort: [Tally; 2] = [Tally {}; 2] }

pub fn Times.new() -> Times { Times {} }

pub fn Times.record(edit self, sort: Sort, marks: Grade, time: Seconds) {
  if marks.reading is not :good or not marks.is_decimal_right() { return }
  edit tally = @by_sort[Int(sort)]
  tally.count += 1
  tally.total += time
}

pub fn Times.average(self, sort: Sort) -> Seconds? {
  tally = @by_sort[Int(sort)]
  if tally.count == 0 { none } else { tally.total / tally.count }
}

// The line that follows the score, if any problem earned full marks.
pub fn Times.summary(self) -> Text? {
  averages = Sort.all.filter_map(sort => "{plural(sort)} {minutes_and_seconds(try @average(sort))}")
  if averages.is_empty() { none } else { "Average time with full marks: {averages.join(", ")}" }
}

table plural(sort: Sort) -> Str {
  :single => "single problems"
  :chain  => "chains"
}
