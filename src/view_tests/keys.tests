// The forms that a key may arrive in, including an arrow in pieces.
import extra/term_ui as ui
import extra/tui { InputParser }
import ../app { App }
import ../helpers { shortest_win }
import ./player {
  back_at_the_brink, idle, next_frame, past_the_guide, play, render, right, screen_after,
  seen_warning, stands_at,
}

test "arrows and letters both move her" {
  expect screen_after(right).contains("Steps 1 ")
  expect screen_after(right) == screen_after("d")

  (arrow, letter) = each(("\x1b[A", "w"), ("\x1b[B", "s"), ("\x1b[D", "a"))
  expect screen_after(arrow) == screen_after(letter)
}

test "capital letters do what small ones do" {
  expect stands_at(screen_after("WDDDU"), 3, "+0.3")

  typed = each("w", "a", "s", "d", "du", "dr", "h", "ddd|n", "ddd|y", "ddd|d", "dddy")
  expect screen_after(typed.upper_ascii()) == screen_after(typed)
}

test "n only means no, and p does nothing" {
  expect screen_after("ddd" + each("", "|") + "nn" + each("", "p")) == back_at_the_brink()
  expect screen_after("dddnn<").contains("10. The Promise")
  expect screen_after("dddnn<.") == back_at_the_brink()

  before = each("", "h", shortest_win, seen_warning + "y")
  expect screen_after(before + each("n", "p")) == screen_after(before)
}

// The game a second after these pieces of input, each of which is followed by its gap. As in the
// real game, the parser gives up waiting for the rest of a key when its time runs out.
fn after_pieces(take app: App, pieces: [(Str, Duration)]) -> App {
  var session = ui.Session.new((80, 24)), parser = InputParser.new(100)
  _ = render(edit session, edit app)
  for (piece, gap) in pieces {
    parser.push(piece.bytes)
    hand_on(edit parser, edit session, edit app)
    patience = parser.next_timeout() else gap
    idle(edit session, edit app, min(patience, gap))
    if patience < gap {
      parser.flush()
      hand_on(edit parser, edit session, edit app)
      idle(edit session, edit app, gap - patience)
    }
  }

  _ = next_frame(edit session, edit app, 1s)
  app
}

fn hand_on(edit parser: InputParser, edit session: ui.Session, edit app: App) {
  while parser.next_without_alt() is some(event) { session.send_event(event) }
  _ = render(edit session, edit app)
}

test "on any screen, an arrow in pieces works, is dropped, or only counts as Escape" {
  set_time_limit(120s)
  var app = past_the_guide()
  _ = play(edit app, each("wdu", "ddd", "wdl", "wd?", "wdq"))

  // The last is an arrow with Ctrl held.
  (opening, modifiers) = each(("[", ""), ("O", ""), ("[", "1;5"))
  ending = modifiers + each("A", "B", "C", "D")
  allowed = ["\x1b{opening}{ending}", "", "\x1b"].map(keys => after_pieces(app, [(keys, 1s)]))
  for (first, second) in [
    (0ms, 60ms),
    (0ms, 1s),
    (30ms, 100ms),
    (60ms, 0ms),
    (500ms, 500ms),
    (1s, 0ms),
  ] {
    expect allowed.has(after_pieces(app, [("\x1b", first), (opening, second), (ending, 1s)]))
  }
}

test "a capital still works unless it ends an arrow that began within a second" {
  (front, gap, capital) = each(
    ("\x1b", 100ms, "D"),
    ("[", 100ms, "D"),
    ("O", 100ms, "A"),
    ("\x1b[", 1100ms, "D"),
    ("\x1bO", 1100ms, "A"),
    ("\x1b[", 100ms, "W"),
    ("\x1b[", 100ms, "d"),
    ("\x1b[C", 0ms, "D"),
    ("\x1b\x1b[A", 0ms, "D"),
  )

  app = past_the_guide()
  before = after_pieces(app, [(front, 1s)])
  after = after_pieces(app, [(front, gap), (capital, 0ms)])
  expect after != before and after == after_pieces(before, [(capital, 0ms)])
}
