import ./helpers { directions, sea_of, walked }

// Her second step to the right floods the village.
fn shore() -> Sea { sea_of(".G 1 2 1 A\nx # # # #") }

fn played(take start: Sea, route: Str) -> Attempt {
  var attempt = Attempt.new(start)
  for direction in directions(route) { attempt.step(direction) }
  attempt
}

test "a step that would flood is shown, and isn't taken until it's confirmed" {
  var attempt = played(shore(), "rr")
  expect attempt.shown() == walked(shore(), "rr") and attempt.sea == walked(shore(), "r")
  expect attempt.outcome() is :underway

  attempt.confirm()
  expect attempt.sea == walked(shore(), "rr") and attempt.outcome() is :flooded
}

test "undo takes back a warning, a flood, and then each step" {
  var attempt = played(shore(), "rr")
  if each(false, true) { attempt.confirm() }
  attempt.undo()
  expect attempt == played(shore(), "r")

  attempt.undo()
  attempt.undo()
  expect attempt == Attempt.new(shore())
}

test "a voyage is won when every mill has its stone, but never with a village flooded" {
  start = sea_of("x .o .G 1 2 1 A")
  expect played(start, "l").outcome() is :won

  var attempt = played(start, "lrrr")
  attempt.confirm()
  expect attempt.sea.mills_waiting() == 0 and attempt.outcome() is :flooded
}
