// The question about quitting. sittings.tests has what's saved.
import extra/term_ui as ui
import ../app { App }
import ../helpers { shortest_win, words_of }
import ../view
import ./player {
  next_frame, past_the_guide, play, quit_question, right, screen_after, seen_warning,
}

fn quits(edit app: App, typed: Str, size: (Int, Int) = (80, 24)) -> Bool {
  var session = ui.Session.new(size)
  _ = next_frame(edit session, edit app, 0ms)
  _ = next_frame(edit session, edit app, 0ms, typed)
  session.has_quit()
}

test "q quits at once if everything is saved" {
  var app = App.new(), session = ui.Session.new(each((80, 24), (40, 10)))
  _ = play(edit app, each("", "\r", "\rdu", "\rdruu", "\rrr", "\rh>a", "\rdr>", "\rddd", "\rdl"))
  session.send_keys(each("q", "Q"))
  _ = session.render((edit provider) => with ui.View = edit provider {
    view.show(edit app, :true_color, false, () => none)
  })

  expect session.has_quit()
}

test "q asks if something is unsaved, and says why, even on the guide or too small a screen" {
  var app = past_the_guide()
  _ = play(edit app, each("d", "dr>", "d?", "dl", shortest_win, seen_warning, seen_warning + "y"))
  attempts = copy app.attempts
  size = each((80, 24), (40, 10))
  expect not quits(edit app, each("q", "qq", "QQQ"), size)
  screen = play(edit app, "", size)
  expect screen.contains(quit_question) and screen.contains("Not saved: the disk is full")
  expect quits(edit app, each("y", "Y", "yy"), size) and app.attempts == attempts
}

test "any other key returns from the question, and does nothing else" {
  before = each("dr>", "dh", "d?", "d?>", "dls", shortest_win)
  key = each("d", "n", "u", "r", "h", ">", "?", "é", "\r", "\t", "\x1b", "\x7f", "\x19", right)
  expect screen_after(before + "qq" + key) == screen_after(before)
}

test "a key that arrives with the answer counts as usual" {
  expect screen_after("dqnd") == screen_after("dd")
}

test "the question can be read on a tiny screen, and turned down there" {
  var app = past_the_guide()
  _ = play(edit app, "d")
  screen = play(edit app, "q", (20, 5))
  expect words_of(screen).starts_with("{quit_question} y quits.")
  expect play(edit app, "d", (20, 5)).contains("room") and play(edit app, "") == screen_after("d")
}
