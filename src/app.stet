// A practice session, and what the learner can do in it. This module knows nothing about the
// screen or the keys.
part proofs/app

import random { Rng }
import ./coach { Coach }
import ./exact { is_numeral, value_of }
import ./grade
import ./number { Refusal }
import ./problem { Kind, Problem, Sort, Zone }
import ./replay { Replay }
import ./rule { Part, Rule }
import ./score { Score }
import ./stopwatch { Stopwatch }
import ./times { Seconds, Times }
import ./verdict { Verdict }

// One problem, and the learner's work on it.
pub data Round {
  kind: Kind,
  problem: Problem,
  setting: Rule = Rule {},
  typed: Text = "",
  // Why `typed` wasn't graded, if it has been submitted as it stands.
  refusal: Refusal? = none,
  time_worked: Duration = 0s,
  verdict: Verdict? = none,
  replay: Replay? = none,
}

pub type App {
  rng: Rng,
  pub readonly coach: Coach,
  pub readonly round: Round,
  pub readonly round_number: Int = 1,
  pub readonly score: Score = Score.new(),
  pub readonly times: Times = Times.new(),
  pub readonly is_asking_to_quit: Bool = false,
  stopwatch: Stopwatch = Stopwatch.new(),
}
  // Every problem that has been answered counts exactly once.
  claim @score.answered == if @round.verdict is none { @round_number - 1 } else { @round_number }

  // A grade is always for the number that was typed, against the true value of the problem that
  // was set.
  claim if @round.verdict is some(verdict) {
    is_numeral(@round.typed)
      and verdict.answer.is_cut_from(value_of(@round.typed))
      and verdict.grade
        == grade.judge(verdict.answer, @round.problem.truth(), @round.problem.number_count())
  }

  // The score, the weak spots and the averages move only when an answer is graded, and then by its
  // marks and the time that's shown with them.
  claim every method {
    if (old self).round.verdict is none and @round.verdict is some(verdict) {
      @score.follows((old self).score, verdict.grade)
        and @coach.follows((old self).coach, (old self).round.kind, verdict.grade, verdict.slip)
        and @times.follows((old self).times, @round.sort(), verdict.grade, @round.seconds())
    } else {
      @score == (old self).score and @coach == (old self).coach and @times == (old self).times
    }
  }

  // A part of D gets weaker only when I'm told that I misread it, and stronger only when I earn
  // the full reading mark in it.
  claim every method {
    every zone: Zone {
      (now, was) = (@coach.weakness_in(zone), (old self).coach.weakness_in(zone))
      if now != was {
        zone == @round.kind.zone
          and @round.verdict is some(verdict)
          and if now > was {
            verdict.slip is some(:reading)
          } else {
            verdict.grade.reading is :good
          }
      }
    }
  }

  // A problem stays until it's graded, and its grade stays until the next one.
  claim every method {
    before = (old self).round
    if @round_number == (old self).round_number {
      @round.problem == before.problem
        and (before.verdict is none or @round.verdict == before.verdict)
    } else {
      before.verdict is not none and @round.verdict is none and @round.setting == Rule {}
    }
  }

  // A problem's time starts at zero, and gains just the time that passes. It stands still after
  // the grade, at the question about quitting, and while the problem is out of sight.
  claim 0s <= @round.time_worked <= @stopwatch.now
  claim every method {
    before = old self
    gained = @round.time_worked - before.round.time_worked
    if @round_number != before.round_number {
      @round.time_worked == 0s
    } else if before.round.verdict is not none
        or before.is_asking_to_quit
        or not before.stopwatch.is_in_sight {
      gained == 0s
    } else {
      gained == @stopwatch.now - before.stopwatch.now
    }
  }

  // A problem is of the sort whose weak spots it moves.
  claim (@round.problem is :chain(_)) == (@round.sort() is :chain)

  // The replay never gives the true value away.
  claim @round.replay is none or @round.verdict is not none

pub fn App.new(seed: i128, sort: Sort = :single) -> App {
  claim result.score.answered == 0 and result.round.sort() == sort
  claim result.times == Times.new() and result.round.time_worked == 0s
  claim not result.stopwatch.is_in_sight

  var rng = random.new(seed)
  fresh = Coach.new()
  round = deal(fresh, sort, edit rng)
  App { rng, coach: fresh, round }
}

// Brings the problem's time up to `now`, which is how long the program has been running. Call it
// before anything else that happens at that moment. To call it again then adds nothing.
pub fn App.keep_time(edit self, now: Duration, is_in_sight: Bool) {
  claim @stopwatch.now == now and @stopwatch.is_in_sight == is_in_sight
  claim @differs_only_in_times(old self)

  time_in_sight = @stopwatch.lap(now, is_in_sight)

  // A question about quitting has to cost nothing, so its time isn't counted.
  if @round.verdict is none and not @is_asking_to_quit { @round.time_worked += time_in_sight }
}

pub fn App.push(edit self, part: Part, steps: Int) { @round.setting.push(part, steps) }

pub fn App.type_char(edit self, char: Char) {
  // Nothing is dropped, since what's left could be read as another number.
  claim if @round.verdict is none { @round.typed == "{old @round.typed}{char}" }

  if @round.verdict is not none { return }
  @round.typed.push_char(char)
  @round.refusal = none
}

pub fn App.erase_char(edit self) {
  if @round.verdict is none and @round.typed.pop() is not none { @round.refusal = none }
}

pub fn App.submit(edit self) {
  // Any number above zero is graded.
  claim (@round.verdict is not none)
    == (is_numeral(@round.typed) and value_of(@round.typed).whole > 0)
  claim @round.typed == old @round.typed and @round.problem == old @round.problem

  // Anything else is refused for the right reason, and that's all that changes.
  claim if @round.verdict is none {
    refusal: Refusal = if is_numeral(@round.typed) { :not_above_zero } else { :not_a_numeral }
    identical(self, App { ..old self, round: Round { ..old @round, refusal } })
  }

  if @round.verdict is not none { return }
  answer = number.parse(@round.typed) catch reason {
    @round.refusal = reason
    return
  }

  verdict = Verdict(answer, @round.problem, @round.setting)
  @round.verdict = verdict
  @score.add(verdict.grade)
  @times.record(@round.sort(), verdict.grade, @round.seconds())
  @coach.record(@round.kind, verdict.grade, verdict.slip)
}

pub fn App.next_problem(edit self) {
  claim @round.sort() == (old @round).sort()

  @move_on(@round.sort())
}

pub fn App.switch_sort(edit self) {
  claim if (old @round).verdict is none {
    identical(self, old self)
  } else {
    @round.sort() != (old @round).sort()
  }

  @move_on(@round.sort().other())
}

fn App.move_on(edit self, sort: Sort) {
  if @round.verdict is none { return }
  @round = deal(@coach, sort, edit @rng)
  @round_number += 1
}

// Starts the replay, goes on to its next move, or ends it after the last. It would give the true
// value away, so it waits until the problem has been graded.
pub fn App.step_replay(edit self) {
  if @round.verdict is none { return }
  edit playing = @round.replay else {
    @round.replay = Replay(@round.problem)
    return
  }

  if playing.is_at_last_move() { @stop_replay() } else { playing.advance() }
}

pub fn App.stop_replay(edit self) { @round.replay = none }

pub fn App.animate(edit self) {
  if edit @round.replay is some(playing) { playing.glide() }
}

pub fn App.ask_to_quit(edit self) {
  claim identical(self, App { ..old self, is_asking_to_quit: true })

  @is_asking_to_quit = true
}

pub fn App.go_on(edit self) {
  // With the claim above, a question that's declined leaves the whole session as it was.
  claim identical(self, App { ..old self, is_asking_to_quit: false })

  @is_asking_to_quit = false
}

// Compares every field but the three that hold times: the stopwatch, the averages, and how long
// this problem has been worked on.
spec fn App.differs_only_in_times(self, other: App) -> Bool {
  identical(@rng, other.rng)
    and @coach == other.coach
    and identical(@round, Round { ..other.round, time_worked: @round.time_worked })
    and @round_number == other.round_number
    and @score == other.score
    and @is_asking_to_quit == other.is_asking_to_quit
}

pub fn Round.sort(self) -> Sort { @kind.operation.sort }

// The time as it's shown, with any part of a second dropped.
pub fn Round.seconds(self) -> Seconds {
  require @time_worked >= 0s
  claim result * 1_000_000 <= @time_worked.micros() < (result + 1) * 1_000_000

  @time_worked.seconds()
}

pub fn Round.shown_setting(self) -> Rule {
  if @replay is some(playing) { playing.shown } else { @setting }
}

pub fn Round.is_gliding(self) -> Bool { @replay is some(playing) and playing.is_gliding() }

fn deal(chooser: Coach, sort: Sort, edit rng: Rng) -> Round {
  kind = chooser.choose(sort, edit rng)
  Round { kind, problem: kind.draw(edit rng) }
}
