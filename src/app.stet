// A practice session, and what the learner can do in it. This module knows nothing about the
// screen.
import ./rule { Part, Rule }

pub type App { pub readonly setting: Rule = Rule {} }

pub fn App.new() -> App { App {} }

pub fn App.push(edit self, part: Part, steps: Int) { @setting.push(part, steps) }
