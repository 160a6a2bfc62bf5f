import ./helpers { directions, is_same_but_for_redo, sea_of, walked }

// Her second step to the right floods the village.
fn shore() -> Sea { sea_of(".G 1 2 1 A\nx # # # #") }

fn played(take start: Sea, route: Str) -> Attempt {
  var attempt = Attempt.new(start)
  for direction in directions(route) { attempt.step(direction) }
  attempt
}

test "a step that would flood is shown, and isn't taken until it's confirmed" {
  var attempt = played(shore(), "dd")
  expect attempt.shown() == walked(shore(), "dd") and attempt.track.sea == walked(shore(), "d")
  expect attempt.outcome() is :underway

  attempt.confirm()
  expect attempt.track.sea == walked(shore(), "dd") and attempt.outcome() is :flooded
}

test "each step is kept with its direction, even one that floods" {
  var attempt = played(shore(), "swdd")
  attempt.confirm()
  expect attempt.track.past.map(step => step.direction) == directions("swdd")
  expect attempt.track.past[3].from == walked(shore(), "d")
}

test "undo takes back a warning, a flood, and then each step" {
  var attempt = played(shore(), "dd")
  if each(false, true) { attempt.confirm() }
  attempt.undo()
  expect is_same_but_for_redo(attempt, played(shore(), "d"))

  attempt.undo()
  attempt.undo()
  expect is_same_but_for_redo(attempt, Attempt.new(shore()))
}

test "a voyage is won when every mill has its stone, but never with a village flooded" {
  start = sea_of("x .o .G 1 2 1 A")
  expect played(start, "a").outcome() is :won

  attempt = Attempt.new(walked(start, "addd"))
  expect attempt.track.sea.mills_waiting() == 0 and attempt.outcome() is :flooded
}

test "undo takes back a restart, but not as far as its warning or flood" {
  var attempt = played(shore(), each("d", "dd"))
  if each(false, true) { attempt.confirm() }
  attempt.restart()
  expect attempt.track.sea == shore() and attempt.track.past.is_empty()

  attempt.undo()
  expect is_same_but_for_redo(attempt, played(shore(), "d"))
}

test "where the very first step floods, undoing a restart gives the sea from before it" {
  brink = walked(shore(), "d")
  var attempt = played(brink, "a")
  attempt.restart()
  restarted = copy attempt
  attempt.step(:right)
  if each(false, true) {
    attempt.confirm()
    attempt.restart()
    attempt.undo()
  } else if each(false, true) {
    attempt.restart()
  } else {
    attempt.undo()
  }

  expect is_same_but_for_redo(attempt, restarted)
}

test "a flood that was undone comes back as its warning, as often as that's turned down" {
  var attempt = played(shore(), "dd")
  attempt.confirm()
  flooded = copy attempt
  attempt.undo()
  for _ in 0..each(1..=3) {
    attempt.undo()
    for _ in 0..3 { attempt.redo() }
    expect is_same_but_for_redo(attempt, played(shore(), "dd"))
  }

  attempt.confirm()
  expect attempt == flooded
}

test "a restart is redone even if the only step before it was a flood" {
  var attempt = played(sea_of(".G 2 A\nx # #"), "d")
  attempt.confirm()
  expect attempt.outcome() is :flooded

  attempt.restart()
  restarted = copy attempt
  attempt.undo()
  expect attempt.set_aside.is_empty() and attempt.next_redo() == :restart

  attempt.redo()
  expect attempt == restarted
}

type Action = left | right | confirm | undo | redo | restart

// The model keeps one list of all that undo can bring back, and one of all that redo can, each
// sea with its count of steps.
test "any play matches a plain model, and can be undone to the start" (actions: List<Action>) {
  var attempt = Attempt.new(shore()), history = List<(Sea, Int)>(), now = (shore(), 0)
  var future = List<(Sea, Int)>()
  for action in actions + List.filled(actions.size, Action.undo) {
    warning = copy attempt.warning
    is_dry = now.0.flooded().is_empty()
    match action {
      :left | :right => if warning is none and is_dry {
        direction: Direction = if action is :left { :left } else { :right }
        next = now.0.after_step(direction) catch _ { continue }
        attempt.step(direction)
        if next.flooded().is_empty() {
          history.push(replace(edit now, (next, now.1 + 1)))
          future.clear()
        }
      }
      :confirm => {
        attempt.confirm()
        if warning is some(seen) {
          history.push(replace(edit now, (seen.sea, now.1 + 1)))
          future.clear()
        }
      }
      :undo => {
        attempt.undo()
        if warning is none and history.pop() is some(before) {
          future.push(replace(edit now, before))
        }
      }
      :redo => {
        attempt.redo()
        if warning is none and future.last() is some(after) and not after.0.flooded().is_empty() {
          expect attempt.warning?.sea == after.0
        } else {
          expect attempt.warning == warning
          if warning is none and future.pop() is some(later) {
            history.push(replace(edit now, later))
          }
        }
      }
      :restart => {
        attempt.restart()
        if now.1 > 0 and is_dry { history.push(now) }
        if now.1 > 0 { future.clear() }
        now = (shore(), 0)
      }
    }

    expect attempt.track.sea == now.0 and attempt.steps() == now.1
    expect attempt.undone.map(next => next.sea) == future.map(after => after.0)
  }

  expect is_same_but_for_redo(attempt, Attempt.new(shore()))
}

test "the best is the fewest steps of any win, whatever is undone, redone or restarted" (
  actions: List<Action>,
) {
  var attempt = Attempt.new(sea_of("x .o . .G 1 2 1 A")), wins = List<Size>()
  for action in actions {
    match action {
      :left | :right => if attempt.warning is none and attempt.outcome() is :underway {
        attempt.step(if action is :left { :left } else { :right }) catch _ {}
      }
      :confirm => attempt.confirm()
      :undo => attempt.undo()
      :redo => attempt.redo()
      :restart => attempt.restart()
    }

    if attempt.outcome() is :won { wins.push(attempt.steps()) }
    expect attempt.best_steps() == wins.min()
  }
}
