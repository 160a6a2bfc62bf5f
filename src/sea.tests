import ./helpers { sea_of, walked }

fn Sea.levels(self) -> List<Int?> { @basins.map(basin => basin.level()) }

test "each step into deeper water raises the level, and climbing out lowers it again" {
  start = sea_of(".G 1 2 3 3 3 3")

  // The other five squares take her 120, 240 and then 360 barrels.
  expect ["d", "dd", "ddd", "dddd"].map(route => walked(start, route).levels()[0])
    == [24, 48, 72, 72]
  expect walked(start, "dddaaa") == start
}

test "a basin starts at its first level, whatever stands in it" {
  expect sea_of("2G 1o 1B 1", [5]).levels() == [5]
}

test "standing on a dry ridge displaces nothing" {
  expect walked(sea_of(".G r 1 1"), "d").levels() == [0]
}

test "what she spills over a ridge stays there when she climbs out" {
  start = sea_of(".G 1 1 1 1 r _ _", [0, -60])
  expect start.levels() == [0, none]

  // Three squares hold 60 of her 120 barrels below the crest.
  expect walked(start, "d").levels() == [20, -30]
  expect walked(start, "da").levels() == [-15, -30]
}

test "a village floods only when the water is above its doorstep" {
  expect walked(sea_of(".G 1 1 1 A"), "d").levels() == [60]
  expect walked(sea_of(".G 1 1 1 A"), "d").flooded().is_empty()
  expect walked(sea_of(".G 1 2 1 A"), "dd").flooded() == [0]
}

test "water that's spilled can flood a village on the next basin" {
  expect walked(sea_of(".G 3 3 3 r 1 A", [0, 0]), "d").flooded() == [0]
}

test "a village between two basins is flooded by either" {
  expect walked(sea_of("1 A 1\n3 .G 3", [0, 0]), each("a", "d")).flooded() == [0]
}

test "she can't leave the map, or climb a crag or a village" {
  start = sea_of("# .G A 1")
  expect walked(start, "w") fails Refusal.edge
  expect walked(start, "a") fails Refusal.crag
  expect walked(start, "d") fails Refusal.village
}

test "a stone rolls over grass to a mill, and stays there" {
  start = sea_of("1 .G .o . x .")
  expect walked(start, "d").mills_waiting() == 1
  expect walked(start, "dd").mills_waiting() == 0
  expect walked(start, "ddd") fails Refusal.delivered
}

test "a stone can't be pushed off the map, or into a crag, a village or another stone" {
  map = each("1 .G .o", "1 .G .o #", ".G .o A 1", "1 .G .o .o .")
  expect walked(sea_of(map), "d") fails Refusal.no_room
}

test "a stone that's rolled off a shore displaces only what's under water" {
  expect walked(sea_of(".G .o 1 1 1 1"), "d").levels() == [40]
  expect walked(sea_of(".G .o 2 1 1 1"), "d").levels() == [80]

  // Once it's covered, deeper water makes no difference.
  expect walked(sea_of(".G .o {each(3, 4, 9)} 1 1 1"), "d").levels() == [90]
}

test "a sunken stone won't roll" {
  expect walked(sea_of(".G .o 1 1 1 1"), "dd") fails Refusal.sunken
}

test "a stone on a ford rolls on once she has bailed the sea and climbed out" {
  start = sea_of(
    """
      .G .o f  x  #  #  #
      .  1  1  1  r  _  _
      """,
    [0, -60],
  )
  expect walked(start, "dd") fails Refusal.sunken

  // Of 370 barrels, the two squares beside her hold 280 below the crest.
  expect walked(start, "dsw").levels() == [-26, -15]
  expect walked(start, "dswd").mills_waiting() == 0
}

test "a barge floats in exactly three inches of water" {
  // The sandbank is an inch below the waterline.
  expect sea_of(".G 1 sB", [20]).floats_barge(2)
  expect not sea_of(".G 1 sB", [19]).floats_barge(2)
}

test "she lifts a stranded barge by wading in beside it" {
  map = ".G 1 sB 1\n# 1 1 1"
  expect walked(sea_of(map, [-4]), "d").levels() == [20]
  expect walked(sea_of(map, [-4]), "dd").things[3] is :barge
  expect walked(sea_of(map, [-5]), "d").levels() == [18]
  expect walked(sea_of(map, [-5]), "dd") fails Refusal.aground
}

test "a barge can't be pushed into the shallows, ashore or into anything" {
  expect walked(sea_of(".G 1B {each("s", ".")}"), "d") fails Refusal.shallow
  expect walked(sea_of(".G 1B {each("1B", "1o", "#")}"), "d") fails Refusal.no_room
}

test "a barge carries a stone across, and it rolls off at the far shore" {
  start = sea_of(".G .o 1B 1 1 x")
  expect walked(start, "d").things[2] is :laden_barge

  // Neither the barge nor the stone on its deck is under water.
  expect walked(start, "d").levels() == [0]

  unloaded = walked(start, "dddd")
  expect unloaded.things[4..] == [:barge, :stone] and unloaded.giant == 3
  expect unloaded.mills_waiting() == 0
}

test "a barge carries one stone at a time" {
  start = sea_of("""
    .G .o 1B 1
    .  .  .o .
    .  .  .  .
    """)
  expect walked(start, "dssdw") fails Refusal.no_room
}

test "a laden barge stops at the shallows, and unloads onto a dry ford even while aground" {
  expect walked(sea_of(".G .o 1B f"), "dd") fails Refusal.shallow

  unloaded = walked(sea_of(".G .o sB f\n# # 1 1", [-10]), "dd")
  expect unloaded.things[2..4] == [:barge, :stone] and unloaded.giant == 1
}
