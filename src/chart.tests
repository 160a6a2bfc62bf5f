fn two_seas() -> Chart {
  Chart.new(Plan {
    map: """
      .G 1  r  2  2
      A  3  f  2  sB
      x  #  B  #  .
      """,
    marks: [
      ('r', :bed(:ridge, 20)),
      ('f', :bed(:ford, 5)),
      ('s', :bed(:sandbank, -10)),
      ('A', :village("Ash", 30)),
      ('B', :village("Birch", 40)),
    ],
    waters: [("West", 0), ("East", -10)],
  })
}

test "a map's squares are read in order, with their pieces" {
  chart = two_seas()
  expect chart.columns == 5 and chart.rows() == 3
  expect chart.grounds[10..] == [:mill, :crag, :village(1), :crag, :grass]
  expect chart.bed(6) == Bed { kind: :sea, floor: -360, basin: 0 }
  expect chart.pieces == [(0, 'G'), (9, 'B')]
}

test "ridges and fords part basins, and a sandbank joins the one beside it" {
  chart = two_seas()
  expect chart.outlines[0].floors == [(1, -120), (2, 20), (6, -360), (7, 5)]
  expect chart.outlines[1].floors == [(3, -240), (4, -240), (8, -240), (9, -10)]
  expect chart.ridges.map(ridge => (ridge.from, ridge.to, ridge.crest)).sorted()
    == [(0, 1, 5), (0, 1, 20), (1, 0, 5), (1, 0, 20)]
}

test "a village faces the basins beside it" {
  expect two_seas().villages[0] == Village { name: "Ash", doorstep: 30, basins: [0] }
}

test "a village between two basins faces both" {
  chart = Chart.new(Plan {
    map: "1 A 2\n1 # 2",
    marks: [('A', :village("Ash", 30))],
    waters: [("West", 0), ("East", 0)],
  })

  expect chart.villages[0].basins.sorted() == [0, 1]
}

test "the map doesn't wrap round" {
  chart = two_seas()
  expect Direction.all.map(direction => chart.beside(4, direction)) == [none, 9, 3, none]
  expect Direction.all.map(direction => chart.beside(10, direction)) == [5, none, none, 11]
}
