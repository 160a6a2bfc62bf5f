import ./helpers { sea_of, walked }

// The news of a route's last step.
fn after(start: Sea, route: Str) -> List<Text> {
  between(walked(start, route[..route.size - 1]), walked(start, route))
}

test "plain wading isn't news" { expect after(sea_of(".G 1 1"), "d").is_empty() }

test "a stone's arrival is told" {
  expect after(sea_of(".G .o 1 1"), "d") == ["Splash! The millstone is stuck in the water."]
  expect after(sea_of(".G .o 1B x"), "d") == ["The millstone rumbles aboard."]
  expect after(sea_of(".G .o 1B x"), "dd") == ["The sails begin to turn."]
}

test "a barge lifts and settles" {
  expect after(sea_of(".G 1 1 sB"), "d") == ["The barge lifts!"]
  expect after(sea_of(".G 1 1 sB"), "da") == ["The barge settles on the bottom."]
}

test "a spill is counted, and a long ford is mentioned once" {
  start = sea_of(".G 1 1 r _ _\n# f f # # #", [0, -60])
  expect after(start, "d") == ["Sea 2 gains 60 barrels over the ridge."]
  expect after(start, "da") == ["The ford is uncovered!"]
  expect after(start, "dad") == ["The water closes over the ford."]
}
