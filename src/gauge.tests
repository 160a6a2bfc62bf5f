import ./chart { Chart }
import ./helpers { sea_of, walked }
import ./voyages

fn drawn(sea: Sea, before: Sea) -> List<Text> {
  var frame = Frame.new((columns + 10, 30))
  draw(edit frame, sea, before)
  frame.text().trim_end().lines().map(line => "{line.trim_end()}")
}

test "each gauge shows the water among the heights that matter" {
  start = sea_of(".G 1 1 1 1 r _ _\nA f sB # # # # #", [0, -60])
  expect drawn(start, start) == [
    "Sea 1        500 barrels",
    "│ │ +6.0 Ash door",
    "│ │ +2.0 ridge",
    "│ │ +2.0 barge floats",
    "≈≈≈ +0.0 in",
    "│ │ -1.0 ford",
    "",
    "Sea 2          0 barrels",
    "│ │ +2.0 ridge",
    "      dry",
  ]
}

test "a gauge says how far the last step moved the water" {
  start = sea_of(".G 1 1 1 A")
  wading = walked(start, "r")
  expect drawn(wading, start)[1..] == ["│ │ +6.0 Ash door", "≈≈≈ +6.0 in  up 6.0"]
  expect drawn(start, wading)[2] == "≈≈≈ +0.0 in  down 6.0"
}

test "every voyage's gauges fit beside its map" {
  start = Sea.new(Chart.new(voyages.all[each(0..voyages.all.size)].plan))
  lines = drawn(start, start)
  expect lines.size <= 15 and lines.all(line => line.char_count() <= columns)
  expect start.chart.outlines.all(outline => lines.any(line => line.starts_with("{outline.name} ")))
  expect start.chart.columns * board.square_columns < 80 - columns
  expect start.chart.rows() * board.square_rows <= 16
}
