// Measures how long the practice has been in sight, from one reading of the clock to the next.

pub type Stopwatch {
  // The last reading, as how long the program had been running.
  pub readonly now: Duration = 0s,
  // Whether the practice has been in sight since then.
  pub readonly is_in_sight: Bool = false,
}

pub fn Stopwatch.new() -> Stopwatch { Stopwatch {} }

// Takes a new reading, and returns the time in sight since the last one.
pub fn Stopwatch.lap(edit self, now: Duration, is_in_sight: Bool) -> Duration {
  require now >= @now

  time_in_sight = if @is_in_sight { now - @now } else { 0s }
  (@now, @is_in_sight) = (now, is_in_sight)
  time_in_sight
}
