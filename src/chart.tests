fn two_seas() -> Chart {
  Chart.new(Plan {
    map: """
      .G 1  r  2  2
      A  3  f  2  sB
      x  #  B  #  .
      """,
    marks: [
      ('r', :bed(:ridge, 20)),
      ('f', :bed(:ford, 5)),
      ('s', :bed(:sandbank, -10)),
      ('A', :village("Ash", 30)),
      ('B', :village("Birch", 40)),
    ],
    waters: [("West", 0), ("East", -10)],
  })
}

test "a map's squares are read in order, with their pieces" {
  chart = two_seas()
  expect chart.columns == 5 and chart.rows() == 3
  expect chart.grounds[10..] == [:mill, :crag, :village(1), :crag, :grass]
  expect chart.bed(6) == Bed { kind: :sea, floor: -360, basin: 0 }
  expect chart.pieces == [(0, 'G'), (9, 'B')]
}

test "ridges and fords part basins, and a sandbank joins the one beside it" {
  chart = two_seas()
  expect chart.outlines[0].floors == [(1, -120), (2, 20), (6, -360), (7, 5)]
  expect chart.outlines[1].floors == [(3, -240), (4, -240), (8, -240), (9, -10)]
  expect chart.ridges.map(ridge => (ridge.from, ridge.to, ridge.crest)).sorted()
    == [(0, 1, 5), (0, 1, 20), (1, 0, 5), (1, 0, 20)]
}

test "a village faces the basins beside it" {
  expect two_seas().villages[0] == Village { name: "Ash", doorstep: 30, basins: [0] }
}

test "a village between two basins faces both" {
  chart = Chart.new(Plan {
    map: "1 A 2\n1 # 2",
    marks: [('A', :village("Ash", 30))],
    waters: [("West", 0), ("East", 0)],
  })

  expect chart.villages[0].basins.sorted() == [0, 1]
}

test "the map doesn't wrap round" {
  chart = two_seas()
  expect Direction.all.map(direction => chart.beside(4, direction)) == [none, 9, 3, none]
  expect Direction.all.map(direction => chart.beside(10, direction)) == [5, none, none, 11]
}

// Sea is listed three times, so that basins are often large and winding.
table Square | letter: Char | floor: Int? {
  shallow    | '1'          | -120
  middling   | '4'          | -480
  deep       | '9'          | -1080
  hollow     | '_'          | -60
  ridge      | 'r'          | 20
  ford       | 'f'          | -10
  sandbank   | 's'          | -15
  grass      | '.'          | none
  crag       | '#'          | none
}

const width = 5

fn touch(a: Int, b: Int) -> Bool {
  (a % width - b % width).abs() + (a / width - b / width).abs() == 1
}

// For each square of sea or hollow, the first square that can be reached from it over others.
fn first_squares(squares: [Square]) -> List<Int?> {
  var firsts = List<Int?>()
  for at, square in squares {
    firsts.push(if square is :shallow | :middling | :deep | :hollow { at } else { none })
  }

  for _ in 0..squares.size {
    for a in 0..squares.size {
      for b in 0..squares.size {
        if touch(a, b) and firsts[a] is some(x) and firsts[b] is some(y) { firsts[a] = min(x, y) }
      }
    }
  }

  firsts
}

test "any map is divided into basins as a slow model divides it" (squares: [Square; 20]) {
  firsts = first_squares(squares)
  var starts = firsts.filter_map(first => first).sorted()
  starts.dedup()

  var map = "", beds = List<(Int, Int)?>()
  for at, square in squares {
    var nearby = List<Int>()
    for other, first in firsts {
      if (other == at or touch(at, other)) and first is some(start) { nearby.push(start) }
    }

    // A plan may not have a bed that's beside no basin, so grass takes the place of one.
    if square.floor is some(floor) and nearby.min() is some(start) {
      beds.push((starts.count(each => each < start), floor))
      map.push_char(square.letter)
    } else {
      beds.push(none)
      map.push_char(if square.floor is none { square.letter } else { '.' })
    }

    map.add(if at % width == width - 1 { "\n" } else { " " })
  }

  chart = Chart.new(Plan {
    map,
    marks: [
      ('_', :bed(:hollow, -60)),
      ('r', :bed(:ridge, 20)),
      ('f', :bed(:ford, -10)),
      ('s', :bed(:sandbank, -15)),
    ],
    waters: starts.map(start => ("From {start}", Floor(start))),
  })

  var outlines = starts.map(start => {
    Outline { name: "From {start}", first_level: Floor(start), floors: [] }
  })

  for at, expected in beds {
    expect chart.bed(at).map(bed => (Int(bed.basin), Int(bed.floor))) == expected
    if expected is some((basin, floor)) { outlines[basin].floors.push((at, Floor(floor))) }
  }

  expect chart.outlines == outlines
}
