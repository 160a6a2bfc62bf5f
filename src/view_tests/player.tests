// Plays the game for the tests in this folder. A Session runs the view with no terminal.
import extra/term_ui as ui
import extra/tui { Frame }
import ../app { App }
import ../helpers { into_the_deep }
import ../pilot
import ../view

pub const right = "\x1b[C"

// These keys raise a warning on the first voyage, and wait until y can confirm it.
pub const seen_warning = into_the_deep + "|"

pub const quit_question = "Your progress will be lost. Quit?"

// The save at a q always fails here, so that it asks. sittings.tests has the real saves.
pub fn render(edit session: ui.Session, edit app: App, is_save_failing: Bool = false) -> Frame {
  session.render((edit provider) => with ui.View = edit provider {
    view.show(edit app, :true_color, is_save_failing, () => "the disk is full")
  })
}

// Each timer fires as it falls due, as it does while the real game waits for a key.
pub fn idle(edit session: ui.Session, edit app: App, wait: Duration) {
  var left = wait
  while session.next_timeout() is some(timeout) and timeout < left {
    session.advance(timeout)
    left -= timeout
    _ = render(edit session, edit app)
  }

  session.advance(left)
}

// The next frame, after some time has passed and then some keys have arrived together. A hint
// that's still wanted after those keys is ready at once.
pub fn next_frame(
  edit session: ui.Session,
  edit app: App,
  wait: Duration,
  typed: Str = "",
) -> Text {
  idle(edit session, edit app, wait)
  session.send_keys(typed, uses_alt: false)
  screen = render(edit session, edit app).text()
  app.offer_hint(pilot.hint(app.wanted_hint() else return screen))
  render(edit session, edit app).text()
}

// At a `|` the player stops to look. The clock then starts again, so that the ripples stay put.
pub fn play(edit app: App, typed: Str, size: (Int, Int) = (80, 24)) -> Text {
  (burst, rest) = typed.cut('|')
  var session = ui.Session.new(size)
  _ = next_frame(edit session, edit app, 0ms)
  screen = next_frame(edit session, edit app, 0ms, burst)
  later = rest else return screen
  _ = next_frame(edit session, edit app, 1s)
  play(edit app, later, size)
}

pub fn past_the_guide() -> App {
  var app = App.new()
  _ = play(edit app, "\r")
  app
}

pub fn screen_after(typed: Str) -> Text {
  var app = past_the_guide()
  play(edit app, typed)
}

pub const usual_keys = "arrows wade  u undo  r restart  h hint  < > voyage  l list  ? guide  q quit"

pub const keys_with_x =
  "arrows  u undo  x redo  r restart  h hint  < > voyage  l list  ? guide  q quit"

// The same screen, as it is when there's something to redo.
pub fn offering_redo(screen: Str) -> Text { screen.replace(usual_keys, keys_with_x) }

// The screen after `dd`, as it is when she comes back to it with no step to tell of.
pub fn back_at_the_brink() -> Text { screen_after("dd").replace("  up 0.3", "") }

// Whether the heading has this count of steps, and a gauge has this level.
pub fn stands_at(screen: Str, steps: Int, level: Str) -> Bool {
  screen.contains("Steps {steps} ") and screen.contains("≈≈≈ {level} in")
}

// All that a generated test may have the player do. Each test draws from its own part of this.
pub table Gesture | keys: Str {
  up              | "w"
  down            | "s"
  left            | "a"
  right           | "d"
  yes             | "y"
  no              | "n"
  undo            | "u"
  redo            | "x"
  restart         | "r"
  hint            | "h"
  next            | ">"
  previous        | "<"
  guide           | "?"
  list            | "l"
  quit            | "q"
  wait            | ""
  look_then_yes   | "|y"
  step_again      | "nd"
  wade_again      | "rddd"
  peek_ahead      | "><"
  peek_back       | "<>"
  peek_at_list    | "ll"
  nearly_quit     | "qn"
  look_around     | "ll?\rqn"
  choose_same     | "l\r"
  choose_next     | "ls\r"
}

// One key. She stays on one row, which keeps her near the flood, and asks for no slow hints.
pub type Keystroke = Gesture where it.keys.size == 1 and it is not :up | :down | :hint
