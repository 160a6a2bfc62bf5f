import ./helpers { directions, sea_of, walked }

test "the pilot goes round a deep place that would flood a village" {
  map = """
    .G 3 . .o x
    .  1 . #  #
    A  1 1 #  #
    """
  expect shortest_route(sea_of(map.replace("A", "#"))) == directions("ddd")
  expect shortest_route(sea_of(map)) == directions("sddwd")
}

test "no route is left once the only stone is sunk" {
  start = sea_of("x .G .o . 1\n. . . . 1")
  expect shortest_route(start) == directions("sddwaa")
  expect shortest_route(walked(start, "dd")) is none
}
