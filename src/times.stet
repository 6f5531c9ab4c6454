// How long problems took, as the learner is shown it.

pub type Seconds = Int where it >= 0

// There are no hours, so an hour and a quarter is 75:00.
pub fn minutes_and_seconds(time: Seconds) -> Text { "{time / 60}:{(time % 60).zero_pad(2)}" }
