// Wins, bests and par.
import ../helpers { key_for, shortest_win }
import ../pilot
import ./player { past_the_guide, play, screen_after, seen_warning }

test "the heading counts a voyage once it has a best" {
  expect screen_after(shortest_win + each("", ">", ">d<", "u", "r")).contains("Voyages 1/10")
  expect screen_after(seen_warning + each("", "y")).contains("Voyages 0/10")
}

test "the best is the shortest win so far, and only a win that beats it says so" {
  var app = past_the_guide()
  for (typed, heading, beats) in [
    ("ad" + shortest_win, "Steps 16 (par 14, best 16)", false),
    ("r", "Steps 0 (par 14, best 16)", false),
    (shortest_win, "Steps 14 (par 14, best 14)", true),
    ("radad" + shortest_win, "Steps 18 (par 14, best 14)", false),
    ("u", "Steps 17 (par 14, best 14)", false),
    ("r" + shortest_win, "Steps 14 (par 14, best 14)", false),
  ] {
    screen = play(edit app, typed)
    expect screen.contains(heading) and screen.contains("Voyages 1/10")
    expect screen.contains("beats") == beats and screen.contains("14 beats 16.") == beats
  }
}

test "a key that's held down doesn't hide a new best, but an undo or another voyage does" {
  beaten = "ad{shortest_win}r{shortest_win}"
  expect screen_after(beaten + each("sss", "h", "y", "x")) == screen_after(beaten)
  expect not screen_after(beaten + each("u", "us", "ru", ">", "\r")).contains("beats")
}

test "only a win in par is called the shortest, and one win doesn't keep her promise" {
  expect screen_after(shortest_win).contains("No giant could do it in fewer steps.")
  expect not screen_after(shortest_win).contains("Her promise is kept")

  longer = screen_after("ad" + shortest_win)
  expect longer.contains("Delivered") and longer.contains("Steps 16 (par 14, best 16)")
  expect not longer.contains("fewer steps")
}

test "par is judged by the steps since the restart" {
  expect screen_after("ddr" + shortest_win) == screen_after(shortest_win)
  expect not screen_after("ad" + shortest_win + "ru").contains("fewer steps")
}

test "the whole game can be played through, and nothing is ever cut off" {
  set_time_limit(120s)
  var app = past_the_guide(), screen = ""
  for _ in 0..app.attempts.size {
    route = pilot.shortest_route(app.attempt().track.sea) else panic("it can't be won")
    for direction in route {
      screen = play(edit app, key_for(direction))
      expect not screen.contains("…")
    }

    expect screen.contains("Delivered") and screen.contains("fewer steps")
    expect screen.contains("Her promise is kept") == screen.contains("Voyages 10/10")
    _ = play(edit app, "\r")
  }

  expect screen.contains("Voyages 10/10") and screen.contains("Her promise is kept")

  // This is the most that the message ever has to say.
  screen = play(edit app, "ru")
  for words in ["Delivered", "The restart is undone.", "fewer steps", "Her promise is kept"] {
    expect screen.contains(words) and not screen.contains("…")
  }

  // Her promise goes by the bests, so a restart of another voyage doesn't break it.
  expect play(edit app, ">r<").contains("Her promise is kept")
}
