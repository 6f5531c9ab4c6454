// A key can go in twice by accident, and a second Enter would take the marks away unseen. So one
// that comes too soon after another is ignored.

const min_time_between_enters = 300ms

pub type EnterFilter {
  // When an Enter last counted, unless another key has been pressed since.
  last_enter: Duration? = none,
}

pub fn EnterFilter.new() -> EnterFilter { EnterFilter {} }

// Returns whether this Enter counts. `now` is how long the program has been running.
pub fn EnterFilter.press_enter(edit self, now: Duration) -> Bool {
  claim result == not (old @last_enter is some(last) and now - last < 0.3s)

  // One that's ignored changes nothing, so it doesn't put off the next.
  claim identical(self, if result { EnterFilter { last_enter: now } } else { old self })

  if @last_enter is some(last) and now - last < min_time_between_enters { return false }
  @last_enter = now
  true
}

pub fn EnterFilter.press_other_key(edit self) {
  claim @last_enter is none

  @last_enter = none
}
