// The message line and the gauges only tell of what has just happened.
import extra/tui { Frame }
import ../gauge
import ../helpers { words_of }
import ../news
import ./player { Gesture, past_the_guide, play, screen_after, stands_at }

// The gauges' words for how far the water has moved.
fn movements(screen: Str) -> List<Text> {
  screen.lines().filter_map(line => line.cut_text(" in  ").1.map(words => "{words}"))
}

test "the screen tells the news of the last step, and not an older refusal or hint" {
  screen = screen_after(">" + each("a", "h") + "dd")
  expect screen.lines()[20] == "The millstone rumbles aboard."
  expect screen.contains("Steps 2 (par 16)")
}

test "a step that's refused says why, and doesn't count" {
  screen = screen_after("aa")
  expect screen.contains("The map ends here.") and screen.contains("Steps 1 ")
}

test "neither an undo nor turning to a voyage tells an earlier step's news, but a redo does" {
  var app = past_the_guide()
  undone = play(edit app, ">>>ddsssdddwwuu")
  words = words_of(undone)
  for phrase in ["Steps 8 ", "Dab Water 7526 barrels", "Salt Pan 414 barrels"] {
    expect words.contains(phrase)
  }

  expect undone.lines()[20] == "" and movements(undone).is_empty()

  redone = play(edit app, "x")
  expect redone.contains("Steps 9 ") and movements(redone) == ["down 1.3", "down 0.2"]
  expect redone.lines()[20] == "Dab Water gains 14 barrels over the ridge."

  sea = copy app.attempt().track.sea
  back = play(edit app, each("><", "ls\rlw\r", "l\r"))
  expect app.attempt().track.sea == sea and back.lines()[20] == "" and movements(back).is_empty()
}

test "a refusal and a hint leave the last step's movement showing, but the list doesn't" {
  var app = past_the_guide()
  refused = play(edit app, "wdddwa")
  expect stands_at(refused, 5, "+0.3") and movements(refused) == ["down 0.3"]
  expect refused.lines()[20] == "She's careful never to tread on a village."

  hinted = play(edit app, "h")
  expect hinted.lines()[20] == "A gull calls, \"Go right!\" She could finish in 9 steps."
  expect movements(hinted) == ["down 0.3"]

  back = play(edit app, "l\r")
  expect stands_at(back, 5, "+0.3") and movements(back).is_empty() and back.lines()[20] == ""
}

test "a barge that grounds as it's pushed is marked as stuck, with no news" {
  screen = screen_after("<wdwdsswddddwasdddswaaaaaaaasdsdawdwwdd")
  expect screen.contains("Steps 38 ") and screen.contains("stuck")
  expect screen.lines()[20..23].all(line => line.is_blank())
}

fn may_step(gesture: Gesture) -> Bool {
  gesture is :up | :down | :left | :right | :look_then_yes | :redo
}

fn turns_to_a_voyage(gesture: Gesture) -> Bool { gesture is :peek_ahead | :choose_same }

type Deed = Gesture
  where may_step(it) or turns_to_a_voyage(it) or it is :no | :undo | :restart | :look_around

// The first is beside a flood, and the second beside a spill.
table Scene | keys: Str {
  deep      | "dd"
  ridge     | ">>>ddsssddd"
}

test "whatever she does, the news and the gauges tell only of what has just happened" (
  scene: Scene,
  deeds: [Deed; 12],
) {
  var app = past_the_guide()
  _ = play(edit app, scene.keys)

  // The sea that she has just stepped from, or else the one that she's in.
  var from = copy app.attempt().track.past[app.attempt().steps() - 1].from
  for deed in deeds {
    was = copy app.attempt()
    screen = play(edit app, deed.keys)
    now = app.attempt()
    if may_step(deed) and now.steps() == was.steps() + 1 {
      from = was.track.sea
    } else if turns_to_a_voyage(deed) or now != was {
      from = now.track.sea
    }

    var gauges = Frame.new((80, 24))
    gauge.draw(edit gauges, now.shown(), from, :true_color)
    expect movements(screen) == movements(gauges.text())
    if now.warning is none and now.outcome() is :underway and app.notice is none {
      expect screen.lines()[20..23].join(" ").trim() == news.between(from, now.track.sea).join(" ")
    }
  }
}
