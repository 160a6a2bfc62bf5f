import extra/tui { Frame, InputParser }
import ./chart { Direction }
import ./helpers { key_for, shortest_win, words_of }
import ./view_tests/player {
  Gesture, back_at_the_brink, idle, next_frame, past_the_guide, play, render, right, screen_after,
  seen_warning, stands_at,
}

test "the game opens with the guide, and ? brings it back" {
  var app = App.new()
  opening = play(edit app, "")
  expect opening.contains("THE GIANT GOES WADING")
  expect play(edit app, ">").contains("spills into the next basin")
  expect screen_after(each("d?", "?>\r?")) == opening
}

test "the guide's pages turn both ways, and Enter starts play from either" {
  first = screen_after("?")
  second = screen_after("?" + each(">", ".", right, ">>"))
  expect first.lines()[23].contains("> next page") and second.lines()[23].contains("< first page")
  expect screen_after("?>" + each("<", ",", "\x1b[D", "<<")) == first
  expect screen_after(each("?", "?>") + "\r") == screen_after("")
}

test "Space, Escape and ? each close the guide's second page" {
  var app = App.new()
  expect play(edit app, ">").contains("< first page")

  screen = play(edit app, each(" ", "\x1b", "?"))
  expect screen.starts_with("1. Wet Ankles") and screen.contains("Steps 0 ")
}

// Each name in the guide, and something in the bottom row of its picture.
const pictures: List<(Text, Text)> = [
  ("The giant", "▟█▙"),
  ("The sea", "3"),
  ("A village", "E"),
  ("A millstone", "▀▀▀"),
  ("A mill", "mill"),
  ("A barge", "▜███▛"),
  ("A ford", "ford"),
  ("A ridge", "+1.0"),
  ("A sandbank", "sand"),
  ("A crag", "/  \\"),
  ("A dry pan", ". ."),
]

test "the guide fits, explains par, and has each picture by its name and apart from the others" {
  pages = screen_after("?") + "\n" + screen_after("?>")
  expect pages.contains("Par is the fewest steps") and not pages.contains("…")

  lines = pages.lines()
  for (name, picture) in pictures {
    row = lines.find_where(line => line.ends_with(name)) else panic("{name} isn't explained")
    expect lines[row + 1].trim().starts_with(picture) and lines[row + 1].ends_with(".")
    expect lines[row - 1].is_blank() and lines[row + 2].is_blank()
  }
}

test "arrows and letters both move her" {
  expect screen_after(right).contains("Steps 1 ")
  expect screen_after(right) == screen_after("d")

  (arrow, letter) = each(("\x1b[A", "w"), ("\x1b[B", "s"), ("\x1b[D", "a"))
  expect screen_after(arrow) == screen_after(letter)
}

test "the screen tells the news of the last step, and not an older refusal or hint" {
  screen = screen_after(">" + each("a", "h") + "dd")
  expect screen.lines()[20] == "The millstone rumbles aboard."
  expect screen.contains("Steps 2 (par 16)")
}

test "a step that's refused says why, and doesn't count" {
  screen = screen_after("aa")
  expect screen.contains("The map ends here.") and screen.contains("Steps 1 ")
}

test "a red ! marks the step that would flood, from where she stands now" {
  expect marks(screen_after("d")).is_empty()
  expect marks(screen_after("dd")) == [(22, 8)]
  expect marks(screen_after("dds")) == [(22, 10)]
  expect marks(screen_after("ddsu")) == [(22, 8)]
}

// The column and row of each ! on the map.
fn marks(screen: Text) -> List<(Int, Int)> {
  var found = List<(Int, Int)>()
  for row in 4..20 {
    for column, letter in screen.lines()[row].char_list() {
      if letter == '!' { found.push((column, row)) }
    }
  }

  found
}

type VoyageIndex = Int where 0 <= it < 10
type Walk = [Direction; 12]

test "the map, its marks and the gauges always show the step that she has just tried" (
  voyage: VoyageIndex,
  walk: Walk,
) {
  var app = past_the_guide()
  _ = play(edit app, ">".repeat(voyage))
  var before = copy app.attempt().track.sea, now = copy before
  for direction in walk {
    next = now.after_step(direction) catch _ { continue }
    before = replace(edit now, next)

    var expected = Frame.new((80, 16)), gauges = Frame.new((gauge.columns, 16))
    board.draw(edit expected, now, 0, :true_color)
    gauge.draw(edit gauges, now, before, :true_color)
    expected.put_frame(80 - gauge.columns, 0, gauges)
    is_dry = now.flooded().is_empty()
    for way in Direction.all {
      floods = (not now.after_step(way).flooded().is_empty()) catch _ { false }
      column = now.giant % now.chart.columns + way.east
      row = now.giant / now.chart.columns + way.south
      if is_dry and floods { expected.put(column * 5 + 2, row * 2, "!", Style {}) }
    }

    screen = play(edit app, key_for(direction))
    expect screen.lines()[4..20].join("\n").trim_end() == expected.text().trim_end()
    expect screen.contains("That step would flood") == not is_dry
    if not is_dry or now.mills_waiting() == 0 { return }
  }
}

// The gauges' words for how far the water has moved.
fn movements(screen: Str) -> List<Text> {
  screen.lines().filter_map(line => line.cut_text(" in  ").1.map(words => "{words}"))
}

test "neither an undo nor turning to a voyage tells an earlier step's news, but a redo does" {
  var app = past_the_guide()
  undone = play(edit app, ">>>ddsssdddwwuu")
  words = words_of(undone)
  for phrase in ["Steps 8 ", "Dab Water 7526 barrels", "Salt Pan 414 barrels"] {
    expect words.contains(phrase)
  }

  expect undone.lines()[20] == "" and movements(undone).is_empty()

  redone = play(edit app, "x")
  expect redone.contains("Steps 9 ") and movements(redone) == ["down 1.3", "down 0.2"]
  expect redone.lines()[20] == "Dab Water gains 14 barrels over the ridge."

  sea = copy app.attempt().track.sea
  back = play(edit app, each("><", "ls\rlw\r", "l\r"))
  expect app.attempt().track.sea == sea and back.lines()[20] == "" and movements(back).is_empty()
}

test "a refusal and a hint leave the last step's movement showing, but the list doesn't" {
  var app = past_the_guide()
  refused = play(edit app, "wdddwa")
  expect stands_at(refused, 5, "+0.3") and movements(refused) == ["down 0.3"]
  expect refused.lines()[20] == "She's careful never to tread on a village."

  hinted = play(edit app, "h")
  expect hinted.lines()[20] == "A gull calls, \"Go right!\" She could finish in 9 steps."
  expect movements(hinted) == ["down 0.3"]

  back = play(edit app, "l\r")
  expect stands_at(back, 5, "+0.3") and movements(back).is_empty() and back.lines()[20] == ""
}

test "a barge that grounds as it's pushed is marked as stuck, with no news" {
  screen = screen_after("<wdwdsswddddwasdddswaaaaaaaasdsdawdwwdd")
  expect screen.contains("Steps 38 ") and screen.contains("stuck")
  expect screen.lines()[20..23].all(line => line.is_blank())
}

fn may_step(gesture: Gesture) -> Bool {
  gesture is :up | :down | :left | :right | :look_then_yes | :redo
}

fn turns_to_a_voyage(gesture: Gesture) -> Bool { gesture is :peek_ahead | :choose_same }

type Deed = Gesture
  where may_step(it) or turns_to_a_voyage(it) or it is :no | :undo | :restart | :look_around

// The first is beside a flood, and the second beside a spill.
table Scene | keys: Str {
  deep      | "dd"
  ridge     | ">>>ddsssddd"
}

test "whatever she does, the news and the gauges tell only of what has just happened" (
  scene: Scene,
  deeds: [Deed; 12],
) {
  var app = past_the_guide()
  _ = play(edit app, scene.keys)

  // The sea that she has just stepped from, or else the one that she's in.
  var from = copy app.attempt().track.past[app.attempt().steps() - 1].from
  for deed in deeds {
    was = copy app.attempt()
    screen = play(edit app, deed.keys)
    now = app.attempt()
    if may_step(deed) and now.steps() == was.steps() + 1 {
      from = was.track.sea
    } else if turns_to_a_voyage(deed) or now != was {
      from = now.track.sea
    }

    var gauges = Frame.new((80, 24))
    gauge.draw(edit gauges, now.shown(), from, :true_color)
    expect movements(screen) == movements(gauges.text())
    if now.warning is none and now.outcome() is :underway and app.notice is none {
      expect screen.lines()[20..23].join(" ").trim() == news.between(from, now.track.sea).join(" ")
    }
  }
}

test "a hint gives the next step, or says that no way is left" {
  expect screen_after("h").contains("She could finish in 14 steps.")
  expect screen_after("wdddwddsdsddsh").contains("\"Go down!\" She could finish in 1 step.")

  // She pushes the stone west, off the island.
  expect screen_after("wdddwddsdsdddsaah").contains("no dry way")
}

// What she may do while a hint is on its way. The searches only end when she waits.
type Meanwhile = Gesture
  where it is :hint | :up | :down | :undo | :redo | :restart | :next | :peek_ahead | :choose_next
    | :wait

test "however late a hint comes, it's only shown if it's wanted, and where it was asked for" (
  events: [Meanwhile; 8],
) {
  var app = past_the_guide(), session = ui.Session.new((80, 24))
  var asked: List<Sea> = [app.attempt().track.sea]
  app.obey(:hint)
  for event in events {
    session.send_keys(event.keys)
    before = render(edit session, edit app).text()
    if event is :hint { asked.push_unique(app.attempt().track.sea) }
    if event is not :hint | :wait { expect not before.contains("A gull") }
    if event is not :wait { continue }

    // Every search that was ever begun ends now.
    is_wanted = app.wanted_hint() is not none
    for sea in asked { app.offer_hint(pilot.hint(sea)) }
    screen = render(edit session, edit app).text()
    if is_wanted {
      var fresh = copy app
      expect screen.contains("A gull") and screen.lines()[20] == play(edit fresh, "><h").lines()[20]
    } else {
      expect screen == before
    }
  }
}

test "following the hints wins in par" {
  var app = past_the_guide(), screen = ""
  for _ in 0..14 {
    hint = play(edit app, "h")
    way = Direction.all.first_where(each => hint.contains("Go {each.name}!")) else panic("no hint")
    screen = play(edit app, key_for(way))
  }

  expect screen.contains("Delivered")
}

test "each voyage keeps its place while another is on the screen" {
  expect screen_after("<").contains("10. The Promise")
  expect screen_after("dd>w<") == back_at_the_brink()
}

test "n only means no, and p does nothing" {
  expect screen_after("ddd" + each("", "|") + "nn" + each("", "p")) == back_at_the_brink()
  expect screen_after("dddnn<").contains("10. The Promise")
  expect screen_after("dddnn<.") == back_at_the_brink()

  before = each("", "h", shortest_win, seen_warning + "y")
  expect screen_after(before + each("n", "p")) == screen_after(before)
}

test "the keys for the next and the previous voyage always work, and the bottom line gives them" {
  before = each("", "ddd", seen_warning, seen_warning + "y", shortest_win)
  expect screen_after(before).lines()[23].contains("< > voyage")

  (key, title) = each((">", "2. The Ferry"), (".", "2. The Ferry"), ("<", "10. "), (",", "10. "))
  expect screen_after(before + key).starts_with(title)
}

test "capital letters do what small ones do" {
  expect stands_at(screen_after("WDDDU"), 3, "+0.3")

  typed = each("w", "a", "s", "d", "du", "dr", "h", "ddd|n", "ddd|y", "ddd|d", "dddy")
  expect screen_after(typed.upper_ascii()) == screen_after(typed)
}

// The game a second after these pieces of input, each of which is followed by its gap. As in the
// real game, the parser gives up waiting for the rest of a key when its time runs out.
fn after_pieces(take app: App, pieces: [(Str, Duration)]) -> App {
  var session = ui.Session.new((80, 24)), parser = InputParser.new(100)
  _ = render(edit session, edit app)
  for (piece, gap) in pieces {
    parser.push(piece.bytes)
    hand_on(edit parser, edit session, edit app)
    patience = parser.next_timeout() else gap
    idle(edit session, edit app, min(patience, gap))
    if patience < gap {
      parser.flush()
      hand_on(edit parser, edit session, edit app)
      idle(edit session, edit app, gap - patience)
    }
  }

  _ = next_frame(edit session, edit app, 1s)
  app
}

fn hand_on(edit parser: InputParser, edit session: ui.Session, edit app: App) {
  while parser.next_without_alt() is some(event) { session.send_event(event) }
  _ = render(edit session, edit app)
}

test "on any screen, an arrow in pieces works, is dropped, or only counts as Escape" {
  set_time_limit(120s)
  var app = past_the_guide()
  _ = play(edit app, each("wdu", "ddd", "wdl", "wd?", "wdq"))

  // The last is an arrow with Ctrl held.
  (opening, modifiers) = each(("[", ""), ("O", ""), ("[", "1;5"))
  ending = modifiers + each("A", "B", "C", "D")
  allowed = ["\x1b{opening}{ending}", "", "\x1b"].map(keys => after_pieces(app, [(keys, 1s)]))
  for (first, second) in [
    (0ms, 60ms),
    (0ms, 1s),
    (30ms, 100ms),
    (60ms, 0ms),
    (500ms, 500ms),
    (1s, 0ms),
  ] {
    expect allowed.has(after_pieces(app, [("\x1b", first), (opening, second), (ending, 1s)]))
  }
}

test "a capital still works unless it ends an arrow that began within a second" {
  (front, gap, capital) = each(
    ("\x1b", 100ms, "D"),
    ("[", 100ms, "D"),
    ("O", 100ms, "A"),
    ("\x1b[", 1100ms, "D"),
    ("\x1bO", 1100ms, "A"),
    ("\x1b[", 100ms, "W"),
    ("\x1b[", 100ms, "d"),
    ("\x1b[C", 0ms, "D"),
    ("\x1b\x1b[A", 0ms, "D"),
  )

  app = past_the_guide()
  before = after_pieces(app, [(front, 1s)])
  after = after_pieces(app, [(front, gap), (capital, 0ms)])
  expect after != before and after == after_pieces(before, [(capital, 0ms)])
}

// The words in each of the list's rows, with one space between them.
fn list_rows(screen: Text) -> List<Text> {
  screen.lines().filter(line => line.contains(" par ")).map(line => words_of(line))
}

test "the list has each voyage's par, best, star and steps under way" {
  screen = screen_after("{shortest_win}>dd" + each("l", "L"))
  rows = list_rows(screen)
  expect rows.size == 10 and rows[9] == "10. The Promise par 42" and not screen.contains("…")
  expect rows[0] == "1. Wet Ankles par 14 best 14 ★"
  expect rows[1] == "> 2. The Ferry par 16 2 steps under way"

  (typed, ending) = each(
    ("ad{shortest_win}rd", " best 16 1 step under way"),
    (seen_warning, " 2 steps under way"),
    (seen_warning + "y", ""),
    ("ddr", ""),
  )

  expect list_rows(screen_after(typed + "l"))[0] == "> 1. Wet Ankles par 14{ending}"
}

test "the list goes round at its ends, and only Enter turns to the voyage that's chosen" {
  (up, down) = each(("w", "s"), ("W", "S"), ("\x1b[A", "\x1b[B"))
  listed = "{shortest_win}>ddl"
  expect screen_after("{listed}r{up}{up}\r") == screen_after("{shortest_win}<")
  expect screen_after("{listed}{up}{up}\rl{down}\r") == screen_after(shortest_win)
  expect screen_after("{listed}{up}{up}\rl{down}" + each("\x1b", "l"))
    == screen_after("{shortest_win}<")
}

test "other keys do nothing in the list, and a hint doesn't follow her to another voyage" {
  key = each("r", "u", "x", "\x7f", "a", "d", "h", "y", "n", ">", "<", "?", " ", right)
  expect screen_after("ddl{key}") == screen_after("ddl")
  expect screen_after("ddhl{key}l") == screen_after("ddh")
  expect screen_after("hls\r") == screen_after(">")
}

test "the bottom line gives the keys for a warning, a flood and a win, and y moves no other" {
  var app = past_the_guide()
  for (typed, line) in [
    ("ddd", "             n step back   < > voyage   l list   q quit"),
    ("|", "y flood it   n step back   < > voyage   l list   q quit"),
    ("y", "u undo   r restart   < > voyage   l list   q quit"),
    ("r" + shortest_win, "Enter next voyage   u undo   r restart   < > voyage   l list   q quit"),
  ] {
    expect play(edit app, typed).lines()[23] == line
  }
}

test "the bottom line always offers the list, and fits" {
  line = screen_after(each("", "ddd", seen_warning, seen_warning + "y", shortest_win)).lines()[23]
  expect line.contains("l list") and line.ends_with("q quit")
}

test "every screen has room to say Not saved, and nothing else moves" {
  var app = past_the_guide()
  _ = play(edit app, ">".repeat(each(0..10)) + each("", "l", "?", "?>"))
  size = each((80, 24), (40, 10))
  var session = ui.Session.new(size)
  lines = render(edit session, edit app, is_save_failing: true).text().lines()
  expect lines.count(line => line.trim() == "Not saved") == 1
  expect lines.map(line => if line.contains("Not saved") { "" } else { line }).join("\n").trim_end()
    == play(edit app, "", size).trim_end()
}

test "a screen that's too small says so, and takes no steps" {
  var app = past_the_guide()
  expect play(edit app, seen_warning + "y", each((79, 24), (80, 23))).contains("more room")
  expect app == past_the_guide()
}
