// The bottom line, the room for "Not saved", and a screen that's too small.
import extra/term_ui as ui
import ../helpers { shortest_win }
import ./player { past_the_guide, play, render, screen_after, seen_warning }

test "the bottom line gives the keys for a warning, a flood and a win, and y moves no other" {
  var app = past_the_guide()
  for (typed, line) in [
    ("ddd", "             n step back   < > voyage   l list   q quit"),
    ("|", "y flood it   n step back   < > voyage   l list   q quit"),
    ("y", "u undo   r restart   < > voyage   l list   q quit"),
    ("r" + shortest_win, "Enter next voyage   u undo   r restart   < > voyage   l list   q quit"),
  ] {
    expect play(edit app, typed).lines()[23] == line
  }
}

test "the bottom line always offers the list, and fits" {
  line = screen_after(each("", "ddd", seen_warning, seen_warning + "y", shortest_win)).lines()[23]
  expect line.contains("l list") and line.ends_with("q quit")
}

test "every screen has room to say Not saved, and nothing else moves" {
  var app = past_the_guide()
  _ = play(edit app, ">".repeat(each(0..10)) + each("", "l", "?", "?>"))
  size = each((80, 24), (40, 10))
  var session = ui.Session.new(size)
  lines = render(edit session, edit app, is_save_failing: true).text().lines()
  expect lines.count(line => line.trim() == "Not saved") == 1
  expect lines.map(line => if line.contains("Not saved") { "" } else { line }).join("\n").trim_end()
    == play(edit app, "", size).trim_end()
}

test "a screen that's too small says so, and takes no steps" {
  var app = past_the_guide()
  expect play(edit app, seen_warning + "y", each((79, 24), (80, 23))).contains("more room")
  expect app == past_the_guide()
}
