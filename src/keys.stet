// What each key does, on each screen.
import extra/term_ui as ui
import extra/tui { Key }
import ./app { App, Command }

const commands: List<(Key, Command)> = [
  (:up, :go(:up)),
  (:down, :go(:down)),
  (:left, :go(:left)),
  (:right, :go(:right)),
  (:char('w'), :go(:up)),
  (:char('s'), :go(:down)),
  (:char('a'), :go(:left)),
  (:char('d'), :go(:right)),
  (:char('y'), :confirm),
  (:char('u'), :undo),
  (:backspace, :undo),
  (:char('x'), :redo),
  (:char('r'), :restart),
  (:char('h'), :hint),
  (:char('>'), :next_voyage),
  (:char('.'), :next_voyage),
  (:char('<'), :previous_voyage),
  (:char(','), :previous_voyage),
]

// Whether this key is pressed, in any of the forms that a terminal may give it.
fn is_pressed(key: Key) -> Bool {
  ui.is_pressed(key) or match key {
    :char(letter) => ui.is_pressed(:char(letter.upper_ascii()))  // Caps Lock may be on.
    :backspace => ui.is_pressed(:char('h'), mods: :ctrl)
    else => false
  }
}

pub fn read_for_quitting(edit app: App, finish_saving: fn() -> Text?) {
  if app.quit_question is none {
    if is_pressed(:char('q')) and app.try_to_quit(finish_saving()) { ui.quit() }
    return
  }

  ui.intercept_keys(event => {
    match event {
      :key(:char('c'), :ctrl) => return false  // This goes on to end the program.
      :key(:char('y' | 'Y'), :plain) => ui.quit()
      :key(:char('q' | 'Q'), :plain) => {}
      :key(_, _) => app.keep_playing()
      else => return false
    }

    true
  })
}

pub fn read_for_guide(edit app: App) {
  for key in [Key.enter, :escape, :char(' '), :char('?')] {
    if is_pressed(key) { app.guide_page = none }
  }

  for key in [Key.right, :char('>'), :char('.')] {
    if is_pressed(key) { app.guide_page = :second }
  }

  for key in [Key.left, :char('<'), :char(',')] {
    if is_pressed(key) { app.guide_page = :first }
  }
}

pub fn read_for_list(edit app: App) {
  if is_pressed(:up) or is_pressed(:char('w')) { app.choose(-1) }
  if is_pressed(:down) or is_pressed(:char('s')) { app.choose(1) }
  if is_pressed(:enter) { app.turn_to_chosen() }
  if is_pressed(:escape) or is_pressed(:char('l')) { app.close_list() }
}

pub fn read_for_play(edit app: App) {
  if is_pressed(:char('?')) { app.guide_page = :first }
  if is_pressed(:char('l')) { app.open_list() }
  if app.attempt().warning is not none and (is_pressed(:char('n')) or is_pressed(:escape)) {
    app.obey(:undo)
  }

  if app.attempt().outcome() is :won and is_pressed(:enter) { app.obey(:next_voyage) }
  for (key, command) in commands {
    if is_pressed(key) { app.obey(command) }
  }
}
