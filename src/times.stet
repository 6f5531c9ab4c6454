// How long problems took, as the learner is shown it.
import ./grade { Grade }
import ./problem { Sort }

pub type Seconds = Int where it >= 0

// There are no hours, so an hour and a quarter is 75:00.
pub fn minutes_and_seconds(time: Seconds) -> Text { "{time / 60}:{(time % 60).zero_pad(2)}" }

type Count = Int where it >= 0

// The problems of one sort that earned full marks.
type Tally { count: Count = 0, total: Seconds = 0 }

pub type Times { by_sort: [Tally; 2] = [Tally {}; 2] }

// Whether this is `before` with one more answer, which counts for its own sort, and only if it
// earned both marks in full.
pub spec fn Times.follows(self, before: Times, sort: Sort, marks: Grade, time: Seconds) -> Bool {
  every other: Sort {
    (now, was) = (@by_sort[Int(other)], before.by_sort[Int(other)])
    if other == sort and marks.reading is :good and marks.places_off == 0 {
      now.count == was.count + 1 and now.total == was.total + time
    } else {
      now == was
    }
  }
}

pub fn Times.new() -> Times {
  claim every tally in result.by_sort { tally.count == 0 and tally.total == 0 }

  Times {}
}

pub fn Times.record(edit self, sort: Sort, marks: Grade, time: Seconds) {
  claim @follows(old self, sort, marks, time)

  // A quick answer never makes my average worse, and a slow one never makes it better.
  claim if (old self).average(sort) is some(before) {
    @average(sort) is some(after) and min(before, time) <= after <= max(before, time)
  }

  if marks.reading is not :good or not marks.is_decimal_right() { return }
  edit tally = @by_sort[Int(sort)]
  tally.count += 1
  tally.total += time
}

pub fn Times.average(self, sort: Sort) -> Seconds? {
  spec counted = @by_sort[Int(sort)]
  claim (result is none) == (counted.count == 0)
  claim if result is some(mean) {
    mean * counted.count <= counted.total < (mean + 1) * counted.count
  }

  tally = @by_sort[Int(sort)]
  if tally.count == 0 { none } else { tally.total / tally.count }
}

// The line that follows the score, if any problem earned full marks.
pub fn Times.summary(self) -> Text? {
  averages = Sort.all.filter_map(sort => "{sort.plural} {minutes_and_seconds(try @average(sort))}")
  if averages.is_empty() { none } else { "Average time with full marks: {averages.join(", ")}" }
}
