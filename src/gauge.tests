import ./chart { Chart, Floor }
import ./helpers { sea_of, walked }
import ./voyages

fn drawn(sea: Sea, before: Sea) -> List<Text> {
  var frame = Frame.new((columns + 10, 30))
  draw(edit frame, sea, before, :true_color)
  frame.text().trim_end().lines().map(line => "{line.trim_end()}")
}

test "each gauge shows the water among the heights that matter" {
  start = sea_of(".G 1 1 1 1 r _ _\nA f sB # # # # #", [0, -60])
  expect drawn(start, start) == [
    "Sea 1        500 barrels",
    "│ │ +6.0 Ash door",
    "│ │ +2.0 ridge",
    "│ │ +2.0 barge floats",
    "≈≈≈ +0.0 in",
    "│ │ -1.0 ford",
    "",
    "Sea 2          0 barrels",
    "│ │ +2.0 ridge",
    "      dry",
  ]
}

test "a gauge says how far the last step moved the water" {
  start = sea_of(".G 1 1 1 A")
  wading = walked(start, "d")
  expect drawn(wading, start)[1..] == ["│ │ +6.0 Ash door", "≈≈≈ +6.0 in  up 6.0"]
  expect drawn(start, wading)[2] == "≈≈≈ +0.0 in  down 6.0"
}

// Whether the gauge lists this label below the surface.
fn is_under(sea: Sea, label: Str) -> Bool {
  lines = drawn(sea, sea)
  notch = lines.find_where(line => line.ends_with(label)) else panic("{label} isn't listed")
  lines[..notch].any(line => line.starts_with("≈≈≈"))
}

test "a height goes below the surface at just the level where it starts to matter" {
  map = ".G 1 1 r _\nA f sB # #"
  (label, level) = each(("Ash door", 61), ("ridge", 21), ("barge floats", 20), ("ford", -9))
  expect is_under(sea_of(map, [Floor(level), -60]), label)
  expect not is_under(sea_of(map, [Floor(level - 1), -60]), label)
}

test "each of two basins lists the village between them, and its own change of level" {
  start = sea_of("1 A 1\n1 .G 1", [0, 10])
  expect drawn(walked(start, "d"), start) == [
    "Sea 1        240 barrels",
    "│ │ +6.0 Ash door",
    "≈≈≈ +0.0 in",
    "",
    "Sea 2        260 barrels",
    "≈≈≈+14.0 in  up 13.0",
    "│ │ +6.0 Ash door",
  ]
}

test "every voyage's gauges fit beside its map" {
  start = Sea.new(Chart.new(voyages.all[each(0..voyages.all.size)].plan))
  lines = drawn(start, start)
  expect lines.size <= 15 and lines.all(line => line.char_count() <= columns)
  expect start.chart.outlines.all(outline => lines.any(line => line.starts_with("{outline.name} ")))
  expect start.chart.columns * board.square_columns < 80 - columns
  expect start.chart.rows() * board.square_rows <= 16
}

test "a dry basin's gauge has none of the water's color, until water spills into it" {
  start = Sea.new(Chart.new(voyages.all[3].plan))
  (sea, is_dry) = each((start, true), (walked(start, "sddddddd"), false))
  var frame = Frame.new((columns, 16))
  draw(edit frame, sea, sea, each(ColorSupport.ansi16, :ansi256, :true_color))
  top = drawn(sea, sea).find_where(line => line.starts_with("Salt Pan")) else panic("it has no pan")
  runs = frame.runs()[top..].flat_map(row => row)
  expect runs.any(run => run.text.trim() == "dry") == is_dry
  expect runs.all(run => run.style.background is :usual and run.style.color is :usual) == is_dry
}
