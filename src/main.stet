// slide-rule
//
// Runs a practice session on the terminal until the learner quits.
import cli
import io
import screen_io { ScreenIo }
import terminal
import extra/term_ui as ui
import ./app { App }
import ./enter_filter { EnterFilter }
import ./problem { Sort }
import ./view

// Practice products, quotients, square roots and chains on a slide rule.
data Options {
  seed: Int?,    // start from this number, to get the same problems again
  chains: Bool,  // start with a chain of three or four numbers
}

Options is cli.Cli { seed as "--seed N", chains as "--chains" }

// How long the program has to finish after a signal such as SIGTERM.
const time_to_stop = 5s

// All that the view keeps from one key to the next.
data State { app: App, enters: EnterFilter }

// Takes over the terminal, runs the view until it ends, and then puts the terminal back.
fn run_on_screen(edit state: State) -> ui.Ending {
  (ending, received) = terminal.full_screen(time_to_stop, screen => with ScreenIo = screen.io() {
    ui.run(edit state, (edit draft, edit provider) => with ui.View = edit provider {
      view.show(edit draft.app, edit draft.enters)
    })
  })

  // If a signal stopped the program, it exits by that signal once main has returned.
  if received is some(signal) { Signals.exit_with_signal(signal) }
  ending
}

fn main() -> u8 {
  options = cli.read<Options>("slide-rule") catch e { return cli.report(e) }
  seed = options.seed else Random.below(Int.max_value())
  sort: Sort = if options.chains { :chain } else { :single }
  var state = State { app: App(seed, sort), enters: EnterFilter() }
  ending = run_on_screen(edit state) catch e {
    return io.report(1, "slide-rule: can't use the terminal: {e}")
  }

  if state.app.score.answered > 0 { Console.print("{state.app.score}") }
  if state.app.times.summary() is some(averages) { Console.print(averages) }
  match ending {
    :quit => 0
    :interrupted => 130  // as a shell reports Ctrl-C
  }
}
