import extra/tui { InputParser }
import ./helpers { shortest_win, words_of }
import ./view_tests/player {
  back_at_the_brink, idle, next_frame, past_the_guide, play, render, right, screen_after,
  seen_warning, stands_at,
}

test "arrows and letters both move her" {
  expect screen_after(right).contains("Steps 1 ")
  expect screen_after(right) == screen_after("d")

  (arrow, letter) = each(("\x1b[A", "w"), ("\x1b[B", "s"), ("\x1b[D", "a"))
  expect screen_after(arrow) == screen_after(letter)
}

test "each voyage keeps its place while another is on the screen" {
  expect screen_after("<").contains("10. The Promise")
  expect screen_after("dd>w<") == back_at_the_brink()
}

test "n only means no, and p does nothing" {
  expect screen_after("ddd" + each("", "|") + "nn" + each("", "p")) == back_at_the_brink()
  expect screen_after("dddnn<").contains("10. The Promise")
  expect screen_after("dddnn<.") == back_at_the_brink()

  before = each("", "h", shortest_win, seen_warning + "y")
  expect screen_after(before + each("n", "p")) == screen_after(before)
}

test "the keys for the next and the previous voyage always work, and the bottom line gives them" {
  before = each("", "ddd", seen_warning, seen_warning + "y", shortest_win)
  expect screen_after(before).lines()[23].contains("< > voyage")

  (key, title) = each((">", "2. The Ferry"), (".", "2. The Ferry"), ("<", "10. "), (",", "10. "))
  expect screen_after(before + key).starts_with(title)
}

test "capital letters do what small ones do" {
  expect stands_at(screen_after("WDDDU"), 3, "+0.3")

  typed = each("w", "a", "s", "d", "du", "dr", "h", "ddd|n", "ddd|y", "ddd|d", "dddy")
  expect screen_after(typed.upper_ascii()) == screen_after(typed)
}

// The game a second after these pieces of input, each of which is followed by its gap. As in the
// real game, the parser gives up waiting for the rest of a key when its time runs out.
fn after_pieces(take app: App, pieces: [(Str, Duration)]) -> App {
  var session = ui.Session.new((80, 24)), parser = InputParser.new(100)
  _ = render(edit session, edit app)
  for (piece, gap) in pieces {
    parser.push(piece.bytes)
    hand_on(edit parser, edit session, edit app)
    patience = parser.next_timeout() else gap
    idle(edit session, edit app, min(patience, gap))
    if patience < gap {
      parser.flush()
      hand_on(edit parser, edit session, edit app)
      idle(edit session, edit app, gap - patience)
    }
  }

  _ = next_frame(edit session, edit app, 1s)
  app
}

fn hand_on(edit parser: InputParser, edit session: ui.Session, edit app: App) {
  while parser.next_without_alt() is some(event) { session.send_event(event) }
  _ = render(edit session, edit app)
}

test "on any screen, an arrow in pieces works, is dropped, or only counts as Escape" {
  set_time_limit(120s)
  var app = past_the_guide()
  _ = play(edit app, each("wdu", "ddd", "wdl", "wd?", "wdq"))

  // The last is an arrow with Ctrl held.
  (opening, modifiers) = each(("[", ""), ("O", ""), ("[", "1;5"))
  ending = modifiers + each("A", "B", "C", "D")
  allowed = ["\x1b{opening}{ending}", "", "\x1b"].map(keys => after_pieces(app, [(keys, 1s)]))
  for (first, second) in [
    (0ms, 60ms),
    (0ms, 1s),
    (30ms, 100ms),
    (60ms, 0ms),
    (500ms, 500ms),
    (1s, 0ms),
  ] {
    expect allowed.has(after_pieces(app, [("\x1b", first), (opening, second), (ending, 1s)]))
  }
}

test "a capital still works unless it ends an arrow that began within a second" {
  (front, gap, capital) = each(
    ("\x1b", 100ms, "D"),
    ("[", 100ms, "D"),
    ("O", 100ms, "A"),
    ("\x1b[", 1100ms, "D"),
    ("\x1bO", 1100ms, "A"),
    ("\x1b[", 100ms, "W"),
    ("\x1b[", 100ms, "d"),
    ("\x1b[C", 0ms, "D"),
    ("\x1b\x1b[A", 0ms, "D"),
  )

  app = past_the_guide()
  before = after_pieces(app, [(front, 1s)])
  after = after_pieces(app, [(front, gap), (capital, 0ms)])
  expect after != before and after == after_pieces(before, [(capital, 0ms)])
}

// The words in each of the list's rows, with one space between them.
fn list_rows(screen: Text) -> List<Text> {
  screen.lines().filter(line => line.contains(" par ")).map(line => words_of(line))
}

test "the list has each voyage's par, best, star and steps under way" {
  screen = screen_after("{shortest_win}>dd" + each("l", "L"))
  rows = list_rows(screen)
  expect rows.size == 10 and rows[9] == "10. The Promise par 42" and not screen.contains("…")
  expect rows[0] == "1. Wet Ankles par 14 best 14 ★"
  expect rows[1] == "> 2. The Ferry par 16 2 steps under way"

  (typed, ending) = each(
    ("ad{shortest_win}rd", " best 16 1 step under way"),
    (seen_warning, " 2 steps under way"),
    (seen_warning + "y", ""),
    ("ddr", ""),
  )

  expect list_rows(screen_after(typed + "l"))[0] == "> 1. Wet Ankles par 14{ending}"
}

test "the list goes round at its ends, and only Enter turns to the voyage that's chosen" {
  (up, down) = each(("w", "s"), ("W", "S"), ("\x1b[A", "\x1b[B"))
  listed = "{shortest_win}>ddl"
  expect screen_after("{listed}r{up}{up}\r") == screen_after("{shortest_win}<")
  expect screen_after("{listed}{up}{up}\rl{down}\r") == screen_after(shortest_win)
  expect screen_after("{listed}{up}{up}\rl{down}" + each("\x1b", "l"))
    == screen_after("{shortest_win}<")
}

test "other keys do nothing in the list, and a hint doesn't follow her to another voyage" {
  key = each("r", "u", "x", "\x7f", "a", "d", "h", "y", "n", ">", "<", "?", " ", right)
  expect screen_after("ddl{key}") == screen_after("ddl")
  expect screen_after("ddhl{key}l") == screen_after("ddh")
  expect screen_after("hls\r") == screen_after(">")
}

test "the bottom line gives the keys for a warning, a flood and a win, and y moves no other" {
  var app = past_the_guide()
  for (typed, line) in [
    ("ddd", "             n step back   < > voyage   l list   q quit"),
    ("|", "y flood it   n step back   < > voyage   l list   q quit"),
    ("y", "u undo   r restart   < > voyage   l list   q quit"),
    ("r" + shortest_win, "Enter next voyage   u undo   r restart   < > voyage   l list   q quit"),
  ] {
    expect play(edit app, typed).lines()[23] == line
  }
}

test "the bottom line always offers the list, and fits" {
  line = screen_after(each("", "ddd", seen_warning, seen_warning + "y", shortest_win)).lines()[23]
  expect line.contains("l list") and line.ends_with("q quit")
}

test "every screen has room to say Not saved, and nothing else moves" {
  var app = past_the_guide()
  _ = play(edit app, ">".repeat(each(0..10)) + each("", "l", "?", "?>"))
  size = each((80, 24), (40, 10))
  var session = ui.Session.new(size)
  lines = render(edit session, edit app, is_save_failing: true).text().lines()
  expect lines.count(line => line.trim() == "Not saved") == 1
  expect lines.map(line => if line.contains("Not saved") { "" } else { line }).join("\n").trim_end()
    == play(edit app, "", size).trim_end()
}

test "a screen that's too small says so, and takes no steps" {
  var app = past_the_guide()
  expect play(edit app, seen_warning + "y", each((79, 24), (80, 23))).contains("more room")
  expect app == past_the_guide()
}
