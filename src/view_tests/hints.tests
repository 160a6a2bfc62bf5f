// What a hint says, and when it's shown.
import extra/term_ui as ui
import ../chart { Direction }
import ../helpers { key_for }
import ../pilot
import ../sea { Sea }
import ./player { Gesture, past_the_guide, play, render, screen_after }

test "a hint gives the next step, or says that no way is left" {
  expect screen_after("h").contains("She could finish in 14 steps.")
  expect screen_after("wdddwddsdsddsh").contains("\"Go down!\" She could finish in 1 step.")

  // She pushes the stone west, off the island.
  expect screen_after("wdddwddsdsdddsaah").contains("no dry way")
}

test "following the hints wins in par" {
  var app = past_the_guide(), screen = ""
  for _ in 0..14 {
    hint = play(edit app, "h")
    way = Direction.all.first_where(each => hint.contains("Go {each.name}!")) else panic("no hint")
    screen = play(edit app, key_for(way))
  }

  expect screen.contains("Delivered")
}

// What she may do while a hint is on its way. The searches only end when she waits.
type Meanwhile = Gesture
  where it is :hint | :up | :down | :undo | :redo | :restart | :next | :peek_ahead | :choose_next
    | :wait

test "however late a hint comes, it's only shown if it's wanted, and where it was asked for" (
  events: [Meanwhile; 8],
) {
  var app = past_the_guide(), session = ui.Session.new((80, 24))
  var asked: List<Sea> = [app.attempt().track.sea]
  app.obey(:hint)
  for event in events {
    session.send_keys(event.keys)
    before = render(edit session, edit app).text()
    if event is :hint { asked.push_unique(app.attempt().track.sea) }
    if event is not :hint | :wait { expect not before.contains("A gull") }
    if event is not :wait { continue }

    // Every search that was ever begun ends now.
    is_wanted = app.wanted_hint() is not none
    for sea in asked { app.offer_hint(pilot.hint(sea)) }
    screen = render(edit session, edit app).text()
    if is_wanted {
      var fresh = copy app
      expect screen.contains("A gull") and screen.lines()[20] == play(edit fresh, "><h").lines()[20]
    } else {
      expect screen == before
    }
  }
}
