// What each key does, at each stage of a problem.
import extra/term_ui as ui
import extra/tui { Event }
import ./app { App }
import ./enter_filter { EnterFilter }
import ./rule { Part }

// The three sizes of move, in steps.
const fine = 1
const coarse = 10
const leap = 100

pub type Stage = answering | graded | replaying | asking_to_quit | too_small

pub fn stage_of(app: App, is_too_small: Bool) -> Stage {
  if is_too_small { return :too_small }
  if app.is_asking_to_quit { return :asking_to_quit }
  if app.round.replay is not none { return :replaying }
  if app.round.verdict is none { :answering } else { :graded }
}

type Action =
  | push(Part, Int)
  | type_char(Char)
  | erase_char
  | submit
  | next_problem
  | switch_sort
  | step_replay
  | stop_replay
  | ask_to_quit
  | go_on
  | quit

// The first row that matches wins. An event with no action goes on to the library, which quits at
// Ctrl-C and suspends at Ctrl-Z.
table action_for(stage: Stage, event: Event) -> Action? {
  :too_small            | :key(:char('q'), :plain)       => :quit
  :too_small            | _                              => none
  :asking_to_quit       | :key(:char('y' | 'Y'), :plain) => :quit
  :asking_to_quit       | :key(:char('n' | 'N'), :plain) => :go_on
  :asking_to_quit       | :key(:escape, :plain)          => :go_on
  :asking_to_quit       | _                              => none
  _                     | :key(:char('q'), :plain)       => :ask_to_quit
  :answering            | :key(:enter, :plain)           => :submit
  :answering            | :key(:backspace, :plain)       => :erase_char
  :answering            | _                              => movement(event) else typing(event)
  :graded or :replaying | :key(:enter, :plain)           => :next_problem
  :graded or :replaying | :key(:char('c'), :plain)       => :switch_sort
  :graded or :replaying | :key(:char('r'), :plain)       => :step_replay
  :graded               | _                              => movement(event)
  :replaying            | :key(:escape, :plain)          => :stop_replay
  :replaying            | _                              => none
}

table movement(event: Event) -> Action? {
  :key(:char('A'), :plain) => :push(:slide, -leap)
  :key(:char('a'), :plain) => :push(:slide, -coarse)
  :key(:char('s'), :plain) => :push(:slide, -fine)
  :key(:char('d'), :plain) => :push(:slide, fine)
  :key(:char('f'), :plain) => :push(:slide, coarse)
  :key(:char('F'), :plain) => :push(:slide, leap)
  :key(:char('H'), :plain) => :push(:cursor, -leap)
  :key(:char('h'), :plain) => :push(:cursor, -coarse)
  :key(:char('j'), :plain) => :push(:cursor, -fine)
  :key(:char('k'), :plain) => :push(:cursor, fine)
  :key(:char('l'), :plain) => :push(:cursor, coarse)
  :key(:char('L'), :plain) => :push(:cursor, leap)
  :key(:left, :shift)      => :push(:cursor, -coarse)
  :key(:left, :plain)      => :push(:cursor, -fine)
  :key(:right, :plain)     => :push(:cursor, fine)
  :key(:right, :shift)     => :push(:cursor, coarse)
  else                     => none
}

// What an event adds to the answer. Most characters get it refused, since to drop them would turn
// 3,38 into 338. The e and the x are those of 3e2 and 3x10^2.
fn typing(event: Event) -> Action? {
  match event {
    :key(:char(char), :plain) => match char.lower_ascii() {
      'e' | 'x' => :type_char(char)
      ' ' | 'a'..='z' => none
      '!'..='~' => :type_char(char)
      else => :type_char('?')
    }
    // This is a character outside ASCII, from a terminal that doesn't send UTF-8.
    :unknown(bytes) if bytes.utf8() is none and not bytes.starts_with("\x1b") => :type_char('?')
    else => none
  }
}

// Inside tmux, the number pad's Enter arrives as a line feed, which is Ctrl-J. Some terminals send
// Backspace as Ctrl-H.
table in_usual_form(event: Event) -> Event {
  :key(:char('j'), :ctrl) => :key(:enter, :plain)
  :key(:char('h'), :ctrl) => :key(:backspace, :plain)
  else                    => event
}

fn is_enter(event: Event) -> Bool { in_usual_form(event) is :key(:enter, :plain) }

pub fn handle(edit app: App, edit enters: EnterFilter, stage: Stage) {
  // This sees every key, even one that does nothing, and passes it on.
  ui.intercept_keys(event => {
    if event is :key(_, _) and not is_enter(event) { enters.press_other_key() }
    false
  })

  // The actions are taken here, since bytes that aren't UTF-8 are never intercepted.
  ui.on_event(event => {
    action = action_for(stage, in_usual_form(event)) else return false
    if not is_enter(event) or enters.press_enter(ui.elapsed()) { perform(edit app, action) }
    true
  })
}

fn perform(edit app: App, action: Action) {
  match action {
    :push(part, steps) => app.push(part, steps)
    :type_char(char) => app.type_char(char)
    :erase_char => app.erase_char()
    :submit => app.submit()
    :next_problem => app.next_problem()
    :switch_sort => app.switch_sort()
    :step_replay => app.step_replay()
    :stop_replay => app.stop_replay()
    :ask_to_quit => app.ask_to_quit()
    :go_on => app.go_on()
    :quit => ui.quit()
  }
}
