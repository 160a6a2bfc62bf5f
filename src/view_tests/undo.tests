// Undoing steps and restarts.
import ../helpers { is_same_but_for_redo, shortest_win }
import ./player {
  Keystroke, back_at_the_brink, offering_redo, past_the_guide, play, screen_after, seen_warning,
  stands_at,
}

test "u and Backspace each take back one step" {
  expect screen_after("dd" + each("u", "\x7f")) == offering_redo(screen_after("d"))
}

test "Backspace undoes where it sends Ctrl-H, and h is still a hint" {
  undone = screen_after("wd\x08")
  expect undone.contains("Steps 1 ") and not undone.contains("A gull")
  expect screen_after("wd\x08x").contains("Steps 2 ")

  hinted = screen_after("wd" + each("h", "H"))
  expect hinted.contains("Steps 2 ") and hinted.contains("A gull")
}

test "after any keys, both of the bytes that Backspace may send do just what u does" (
  pressed: [Keystroke; 8],
) {
  var app = past_the_guide()
  _ = play(edit app, "dd" + pressed.map(each => each.keys).join("") + "|")
  var undone = copy app
  screen = play(edit undone, "u")
  for byte in ["\x7f", "\x08"] {
    var erased = copy app
    expect play(edit erased, byte) == screen and erased == undone
  }
}

test "r starts again" {
  expect screen_after(seen_warning + each("r", "yr")) == screen_after("")
}

test "u takes back the restart of a voyage that was won" {
  for (typed, steps) in [("", 14), ("r", 0), ("ru", 14), ("ruu", 13)] {
    screen = screen_after(shortest_win + typed)
    expect screen.contains("Steps {steps} ") and screen.contains("Voyages 1/10")
    expect screen.contains("Delivered") == (steps == 14)
    expect screen.contains("The restart is undone.") == (typed == "ru")
  }
}

test "u goes on back through earlier restarts, and holding r down adds none" {
  var app = past_the_guide()
  expect stands_at(play(edit app, "wddd"), 4, "+0.6")
  expect play(edit app, "rrrddr") == screen_after("")
  for (typed, steps, level) in [("u", 2, "+0.3"), ("uu", 0, "+0.0"), ("u", 4, "+0.6")] {
    screen = play(edit app, typed)
    expect stands_at(screen, steps, level)
    expect screen.contains("The restart is undone.") == (typed == "u")
  }

  expect play(edit app, "uuuu") == offering_redo(screen_after(""))
  expect is_same_but_for_redo(app.attempt(), past_the_guide().attempt())

  at_the_start = copy app
  expect play(edit app, "u") == offering_redo(screen_after("")) and app == at_the_start
}

test "undoing a restart brings back neither a warning nor a flood" {
  expect stands_at(screen_after(seen_warning + "y"), 3, "+1.1")

  screen = screen_after(seen_warning + each("y", "") + "ru" + each("", "|y|"))
  expect stands_at(screen, 2, "+0.3") and screen.lines()[..20] == back_at_the_brink().lines()[..20]
  expect not screen.contains("flood")
}
