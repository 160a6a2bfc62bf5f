// Putting back what undo took away.
import ../helpers { shortest_win, words_of }
import ./player {
  keys_with_x, past_the_guide, play, screen_after, seen_warning, stands_at, usual_keys,
}

const nothing_to_redo = "Nothing to redo."

test "the bottom line offers x just when it would redo something, beside all the other keys" {
  expect screen_after("wddd").lines()[23] == usual_keys
  expect screen_after("wddduuu").lines()[23] == keys_with_x
  expect screen_after(shortest_win + "ru").lines()[23]
    == "Enter next voyage   u undo   x redo   r restart   < > voyage   l list   q quit"

  var app = past_the_guide()
  before = each("", "d", "dd", "ddsud", "ddd|y", "ddd|yu", "du", shortest_win)
  line = play(edit app, before + each("", "u", "ru", "ux", "u>", "h")).lines()[23]
  attempts = copy app.attempts
  _ = play(edit app, "x")
  expect line.contains("x redo") == (app.attempts != attempts)
}

test "x goes forward as far as the place where she began to undo" {
  var app = past_the_guide()
  expect play(edit app, "wddduuu").contains("Steps 1 ")
  expect stands_at(play(edit app, "xx"), 3, "+0.3")

  screen = play(edit app, "X")
  expect stands_at(screen, 4, "+0.6") and screen == screen_after("wddd")

  attempts = copy app.attempts
  one_more = play(edit app, "x")
  expect one_more.lines()[20] == nothing_to_redo and one_more.contains("Steps 4 ")
  expect app.attempts == attempts and play(edit app, "u").contains("Steps 3 ")
}

test "x puts the water back over the ridge, with the usual news" {
  var app = past_the_guide()
  for (typed, phrases) in [
    (">>>ddsssdddwwuuu", "Steps 7 |Dab Water 7940 barrels|Salt Pan 0 barrels"),
    ("x", "Steps 8 |7526 barrels|Salt Pan 414 barrels|Salt Pan gains 414 barrels over the ridge."),
    ("xx", "Steps 10 |Dab Water 7540 barrels|-1.4 in|Salt Pan 400 barrels|+1.0 in"),
  ] {
    words = words_of(play(edit app, typed))
    for phrase in phrases.split('|') { expect words.contains(phrase) }
  }

  expect play(edit app, "") == screen_after(">>>ddsssdddww")
}

test "x redoes a restart, and u takes it back again" {
  var app = past_the_guide()
  for (typed, steps, level) in [
    ("wdddrdduuuu", 3, "+0.3"),
    ("x", 4, "+0.6"),
    ("x", 0, "+0.0"),
    ("xx", 2, "+0.3"),
    ("uuu", 4, "+0.6"),
  ] {
    screen = play(edit app, typed)
    expect stands_at(screen, steps, level)
    expect screen.contains("The restart is redone.") == (steps == 0)
  }
}

test "a new step empties the redo, even the same step, and so does a restart" {
  var app = past_the_guide()
  for (typed, steps) in [("wddduud", 3), ("ur", 0)] {
    expect play(edit app, typed).contains("Steps {steps} ")

    screen = play(edit app, "x")
    expect screen.contains("Steps {steps} ") and screen.contains(nothing_to_redo)
  }
}

test "r or u at the very start leaves the redo alone" {
  expect screen_after("wduu" + each("r", "uuu") + "xx") == screen_after("wd")
}

test "each voyage has its own redo, which outlasts a refusal, a hint, the list and the guide" {
  var app = past_the_guide()
  expect play(edit app, "wddduw").contains("never to tread on a village")
  _ = play(edit app, "hll" + each("", "?\r", "qn") + ">du<")
  expect play(edit app, "x") == screen_after("wddd")

  screen = play(edit app, ">")
  expect screen.starts_with("2. The Ferry") and screen.contains("Steps 0 ")
  expect play(edit app, "x") == screen_after(">d")
}

test "a redone win shows as a win, but isn't a new best" {
  screen = screen_after("ad{shortest_win}r{shortest_win}uuxx" + each("", "x"))
  expect screen.contains("Steps 14 (par 14, best 14)") and screen.contains("Voyages 1/10")
  expect screen.contains("Delivered") and screen == screen_after(shortest_win)
}

test "x changes nothing at a warning or a flood, in the guide or on too small a screen" {
  before = each("ddsud", "ddsud|", seen_warning + "y", "du?")
  var app = past_the_guide()
  _ = play(edit app, before)
  was = copy app
  _ = play(edit app, "x")
  expect app == was

  app = past_the_guide()
  _ = play(edit app, "du")
  _ = play(edit app, "x", (79, 24))
  expect app.attempt().track.past.is_empty()
}

test "a warning only empties the redo if it's confirmed, and adds nothing to it" {
  expect screen_after("ddsud|" + each("n", "u", "a") + "x") == screen_after("dds")
  expect screen_after(seen_warning + each("n", "u") + "x").contains(nothing_to_redo)
  expect screen_after("ddsud|yux") == screen_after("ddd")
}

test "x brings a flood back only as its warning, which has to be seen again" {
  undone = seen_warning + each("yux", "yuuuxxxxx", "yux|nx")
  expect screen_after(undone + each("", "y")) == screen_after("ddd")
  expect screen_after(undone + "|xy") == screen_after(seen_warning + "y")
}
