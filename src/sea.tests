import ./helpers { sea_of, walked }

fn Sea.levels(self) -> List<Int?> { @basins.map(basin => basin.level()) }

test "each step into deeper water raises the level, and climbing out lowers it again" {
  start = sea_of(".G 1 2 3 3 3 3")

  // The other five squares take her 120, 240 and then 360 barrels.
  expect ["r", "rr", "rrr", "rrrr"].map(route => walked(start, route).levels()[0])
    == [24, 48, 72, 72]
  expect walked(start, "rrrlll") == start
}

test "standing on a dry ridge displaces nothing" {
  expect walked(sea_of(".G r 1 1"), "r").levels() == [0]
}

test "what she spills over a ridge stays there when she climbs out" {
  start = sea_of(".G 1 1 1 1 r _ _", [0, -60])
  expect start.levels() == [0, none]

  // Three squares hold 60 of her 120 barrels below the crest.
  expect walked(start, "r").levels() == [20, -30]
  expect walked(start, "rl").levels() == [-15, -30]
}

test "a village floods only when the water is above its doorstep" {
  expect walked(sea_of(".G 1 1 1 A"), "r").levels() == [60]
  expect walked(sea_of(".G 1 1 1 A"), "r").flooded().is_empty()
  expect walked(sea_of(".G 1 2 1 A"), "rr").flooded() == [0]
}

test "water that's spilled can flood a village on the next basin" {
  expect walked(sea_of(".G 3 3 3 r 1 A", [0, 0]), "r").flooded() == [0]
}

test "she can't leave the map, or climb a crag or a village" {
  start = sea_of("# .G A 1")
  expect walked(start, "u") fails Refusal.edge
  expect walked(start, "l") fails Refusal.crag
  expect walked(start, "r") fails Refusal.village
}
