// A warning can only be confirmed once it has been on the screen for a fifth of a second.
import extra/term_ui as ui
import ../app { App }
import ../sea { Sea }
import ./player {
  Gesture, Keystroke, idle, next_frame, past_the_guide, play, quit_question, screen_after,
  seen_warning,
}

test "a y that arrives with the step leaves the warning up, to be seen and answered" {
  // The last three replace a warning that has been seen, or come back to it from another voyage.
  typed = each("dd|dy", "dddyyy", "ddd?|\ry", "ddd|ndy", "ddd|rdddy", "ddd|<>y")
  expect screen_after(typed).contains("That step would flood Eelwick")
  expect screen_after(typed + "|y").contains("Eelwick is flooded.")
}

test "y is offered and taken a fifth of a second after the warning, even if its key is held" {
  var app = past_the_guide(), session = ui.Session.new((80, 24))
  expect not next_frame(edit session, edit app, 0ms, "ddd").contains("y flood it")

  early = next_frame(edit session, edit app, 199ms, "dy")
  expect early.contains("That step would flood") and not early.contains("y flood it")

  // It takes a millisecond to find out that the warning is drawn.
  expect next_frame(edit session, edit app, 2ms, "d").contains("y flood it")
  expect next_frame(edit session, edit app, 0ms, "dy").contains("Eelwick is flooded.")
}

test "the time spent on one voyage's warning doesn't count for another's" {
  var app = past_the_guide(), session = ui.Session.new((80, 24))
  _ = play(edit app, "<dwdddddsdsd")
  _ = play(edit app, "<".repeat(9))
  _ = next_frame(edit session, edit app, 0ms, "ddd")
  _ = next_frame(edit session, edit app, 199ms, "<")
  expect next_frame(edit session, edit app, 199ms, "y").contains("That step would flood Lastholm")
}

test "the time that a warning spends on too small a screen doesn't count" {
  var app = past_the_guide(), session = ui.Session.new((80, 24))
  _ = next_frame(edit session, edit app, 0ms, "ddd")
  session.resize((80, 23))
  _ = next_frame(edit session, edit app, 0ms)
  _ = next_frame(edit session, edit app, 1s)
  session.resize((80, 24))
  expect next_frame(edit session, edit app, 1s, "y").contains("That step would flood")
}

test "a warning can't be confirmed while the guide hides it" {
  expect screen_after(seen_warning + "?y\r") == screen_after(seen_warning)
}

test "a warning is still up after the list, and the wait for y starts again" {
  var app = past_the_guide(), session = ui.Session.new((80, 24))
  _ = next_frame(edit session, edit app, 0ms, "ddd")
  expect next_frame(edit session, edit app, 1s).contains("y flood it")
  listed = next_frame(edit session, edit app, 0ms, "l")
  expect next_frame(edit session, edit app, 1s, "y") == listed

  screen = next_frame(edit session, edit app, 0ms, each("ly", "\ry", "\x1by"))
  expect screen.contains("That step would flood") and screen.contains("Steps 2 ")
  expect not next_frame(edit session, edit app, 199ms, "y").contains("y flood it")
  expect next_frame(edit session, edit app, 2ms, "y").contains("Eelwick is flooded.")
}

test "a warning is still up after the question, and the wait for y starts again" {
  var app = past_the_guide(), session = ui.Session.new((80, 24))
  _ = next_frame(edit session, edit app, 0ms, "ddd")
  expect next_frame(edit session, edit app, 1s).contains("y flood it")
  expect next_frame(edit session, edit app, 0ms, "q").contains(quit_question)

  screen = next_frame(edit session, edit app, each(0ms, 1s), each("ny", "ay", "\x1by"))
  expect screen.contains("That step would flood") and screen.contains("Steps 2 ")
  expect not next_frame(edit session, edit app, 199ms, "y").contains("y flood it")
  expect next_frame(edit session, edit app, 2ms, "y").contains("Eelwick is flooded.")
  expect not session.has_quit()
}

data Burst {
  keystrokes: List<Keystroke> where it.size <= 4,
  is_after_pause: Bool,
  is_screen_small: Bool,
}

type Bursts = List<Burst> where it.size <= 12

test "however the keys are bunched, a flood only follows a frame with its warning" (
  bursts: Bursts,
) {
  var app = past_the_guide(), session = ui.Session.new((80, 24)), warned_of = List<Sea>()
  _ = next_frame(edit session, edit app, 0ms, "dd")
  for burst in bursts {
    session.resize((80, if burst.is_screen_small { 23 } else { 24 }))
    typed = burst.keystrokes.map(pressed => pressed.keys).join("")
    screen = next_frame(edit session, edit app, if burst.is_after_pause { 1s } else { 0ms }, typed)
    for attempt in app.attempts {
      expect attempt.outcome() is not :flooded or warned_of.has(attempt.track.sea)
    }

    if session.has_quit() { return }
    if screen.contains("That step would flood") { warned_of.push(app.attempt().shown()) }
  }
}

// What a player can do about the warning on the first voyage, and still have one to answer.
type Detour = Gesture
  where it is :right | :step_again | :wade_again | :peek_back | :guide | :peek_at_list
    | :nearly_quit

table Span | time: Duration {
  instant  | 0ms
  short    | 100ms
  nearly   | 199ms
  enough   | 201ms
  long     | 1s
}

// A detour takes `work` to handle. Only then is its frame drawn, and that stays up for `look`.
data Turn { detour: Detour, work: Span, look: Span }

fn would_y_flood(take session: ui.Session, take app: App) -> Bool {
  _ = next_frame(edit session, edit app, 0ms, "y")
  app.attempt().outcome() is :flooded
}

test "however slow the keys are to handle, y works only after a fifth of a second's look" (
  turns: [Turn; 6],
) {
  var app = past_the_guide(), session = ui.Session.new((80, 24)), looked = 0ms, is_drawn = true
  _ = next_frame(edit session, edit app, 0ms, "ddd")
  for turn in turns {
    screen = next_frame(edit session, edit app, 0ms, turn.detour.keys)
    session.advance(turn.work.time)
    if is_drawn {
      is_same_warning = turn.detour is :right | :guide
      looked = if is_same_warning { looked + turn.work.time } else { 0ms }
    }

    is_drawn = screen.contains("That step would flood")
    idle(edit session, edit app, turn.look.time)
    if is_drawn { looked += turn.look.time }

    if not is_drawn or looked < 200ms { expect not would_y_flood(session, app) }
    if is_drawn and turn.look.time > 200ms { expect would_y_flood(session, app) }
  }
}
