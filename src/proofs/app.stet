// A rule about two sessions, which no claim on one method can state.
part of app

// How long I take never changes my marks, my weak spots or which problem comes next. Nothing calls
// this. It says that two sessions that differ only in their times still do so after the same step.
pub fn times_change_nothing(take quick: App, take slow: App, step: Step) -> ProofOnly<Bool> {
  proved require quick.differs_only_in_times(slow)
  claim result

  quick.take_step(step)
  slow.take_step(step)
  proof_only(quick.differs_only_in_times(slow))
}

pub type Step = submit | next_problem | switch_sort

fn App.take_step(edit self, step: Step) {
  match step {
    :submit => @submit()
    :next_problem => @next_problem()
    :switch_sort => @switch_sort()
  }
}
