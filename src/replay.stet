// Plays a solution on a rule of its own, so that the learner's setting is kept.
import ./problem { Problem }
import ./rule { Rule }
import ./solution { Move }

// Each frame covers this fraction of what's left, so a part slows as it nears its mark.
const glide_divisor = 7

pub type Replay {
  pub readonly moves: List<Move>,
  pub readonly at: Size = 0,
  pub readonly shown: Rule = Rule {},
} where at < moves.size

pub fn Replay.new(problem: Problem) -> Replay { Replay { moves: solution.moves(problem) } }

pub fn Replay.current(self) -> Move { @moves[@at] }

pub fn Replay.is_at_last_move(self) -> Bool { @at + 1 == @moves.size }

pub fn Replay.is_gliding(self) -> Bool { @shown != @moves[@at].setting }

// Finishes the current move at once if it's still gliding, and begins the next.
pub fn Replay.advance(edit self) {
  require not @is_at_last_move()

  @shown = @moves[@at].setting
  @at += 1
}

pub fn Replay.glide(edit self) {
  target = @moves[@at].setting
  @shown.push(:slide, stride(target.slide - @shown.slide))
  @shown.push(:cursor, stride(target.cursor - @shown.cursor))
}

fn stride(distance: Int) -> Int {
  // A part always gets closer to its mark, and never passes it.
  claim if distance > 0 { 0 < result <= distance }
  claim if distance < 0 { distance <= result < 0 }
  claim if distance == 0 { result == 0 }

  distance.sign() * distance.abs().ceil_div(glide_divisor)
}
