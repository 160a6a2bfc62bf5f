import ./chart { Floor }
import ./gauge
import ./helpers { sea_of, walked }

fn drawn(sea: Sea) -> List<Text> {
  var frame = Frame.new((sea.chart.columns * square_columns, sea.chart.rows() * square_rows))
  draw(edit frame, sea, 0, :true_color)
  mark_dangers(edit frame, sea)
  frame.text().lines().map(line => "{line.trim_end()}")
}

test "heights are shown in inches" {
  expect [0, 5, -5, 123].map(height => inches(height)) == ["+0.0", "+0.5", "-0.5", "+12.3"]
}

test "the board shows depths and pieces" {
  expect drawn(sea_of(".G .o 2B 3 sB x"))[1] == " ▟█▙  ▀▀▀ ▜███▛  3  stuckmill▌"
}

test "two millstones, one above the other, have a gap between them" {
  expect drawn(sea_of(".o 1\n.o .G"))
      .map(line => line.char_list()[..5].map(each => "{each}").join(""))
    == ["▄█▀█▄", " ▀▀▀ ", "▄█▀█▄", " ▀▀▀ "]
}

test "a covered ford looks different from a dry one, without color" {
  expect drawn(sea_of("f 1 .G", [0]))[0].starts_with("~ ~ ~")
  expect drawn(sea_of("f 1 .G", [-10]))[0].starts_with("·:·:·")
}

test "a step that would flood is marked, and so is a flooded village" {
  start = sea_of(".G 1 2 1 A")
  expect not drawn(start)[0].contains("!")
  expect drawn(walked(start, "d"))[0].char_list().find('!') == 12
  expect drawn(walked(start, "dd"))[0].ends_with("▄!!!▄")
}

test "only the village that's flooded is drawn under water" {
  wading = walked(sea_of("A 1 3 .G 1 A", [0, 0]), "a")
  expect drawn(wading)[0].starts_with("▄!!!▄") and drawn(wading)[0].ends_with("▄███▄")
}

test "a stone looks different when it's sunk, aboard or delivered, without color" {
  expect drawn(sea_of(".G 1o 1"))[1].contains("≈≈≈≈≈")
  expect drawn(walked(sea_of("1 .G .o x"), "d"))[1].ends_with("(O)")
  for (map, hull) in [(".G .o 1B", "▜███▛"), (".G .o sB 1", "stuck")] {
    laden = drawn(walked(sea_of(map), "d"))
    expect laden[0].contains("(O)") and laden[1].contains(hull)
  }
}

fn style_shown(run: Run, palette: ColorSupport) -> Style {
  var pane = tui.Pane.new(80, 1, 0)
  _ = pane.push(tui.format_runs([run], palette).bytes)
  pane.row(0).first()?.style else Style {}
}

// What can be read on a terminal with these colors. Text in its background's color can't be.
fn legible(frame: Frame, palette: ColorSupport) -> Text {
  var text = ""
  for row in frame.runs() {
    for run in row {
      style = style_shown(run, palette)
      is_hidden = style.color is not :usual and style.color == style.background
      text.add(if is_hidden { " ".repeat(run.text.char_count()) } else { run.text })
    }
  }

  text
}

test "a dry ford, a dry sandbank and a crag can be read on a terminal with 16 colors" {
  sea = sea_of("f s # .G\n1 1 1 1", [-10])
  (square, label) = each((0, "ford"), (1, "sand"), (2, "/\\"))
  expect legible(picture(sea, square, 0, :ansi16), :ansi16).contains(label)
}

test "nothing on any square or gauge is lost in its background, whatever colors the terminal has" {
  palette = each(ColorSupport.ansi16, :ansi256, :true_color)

  // The three basins have different tints. These levels leave all but the sea dry, and cover all.
  (basin, level) = (each(0..3), Floor(each(-70, 70)))
  for ground in "123456789_fsr.x#A".chars {
    for piece in ["", "G", "o", "B"] {
      if ground is '#' | 'A' and piece != "" { continue }
      sea = sea_of("1 # ".repeat(basin) + "1 {ground}{piece} # .G", List.filled(basin + 1, level))
      var frames = List.filled_by(8, beat => picture(sea, basin * 2 + 1, beat, palette))
      frames.push(Frame.new((gauge.columns, 16)))
      gauge.draw(edit frames[8], sea, sea, palette)
      for frame in frames { expect legible(frame, palette) == legible(frame, :plain) }
    }
  }
}

// How much light xterm gives each of the 16 colors that a label is drawn in or on, from 0 to 1.
table luminance(color: Color) -> F64 {
  :black                    => 0.0
  :blue                     => 0.06
  :magenta or :numbered(12) => 0.17
  :cyan                     => 0.48
  :yellow                   => 0.57
  :numbered(15)             => 1.0
  else                      => panic("{color} isn't listed")
}

// Whether it has the contrast that WCAG asks of text.
fn is_clear_in_16_colors(run: Run) -> Bool {
  style = style_shown(run, :ansi16)
  (ink, paper) = (luminance(style.color) + 0.05, luminance(style.background) + 0.05)
  max(ink, paper) / min(ink, paper) >= 4.5
}

test "in 16 colors, every depth, label, height and level has a clear contrast" {
  (basin, level) = (each(0..3), Floor(each(-70, 70)))
  for ground in "123456789fsr".chars {
    for piece in ["", "G"] {
      if piece == "G" and not ground.is_digit() { continue }  // She only shows the sea's depth.
      sea = sea_of("1 # ".repeat(basin) + "1 {ground}{piece} # .G", List.filled(basin + 1, level))
      labels = picture(sea, basin * 2 + 1, 0, :ansi16).runs()[1].filter(run => {
        run.text.bytes.any(byte => byte.is_digit() or byte.is_letter())
      })

      var gauges = Frame.new((gauge.columns, 16))
      gauge.draw(edit gauges, sea, sea, :ansi16)
      levels = gauges.runs().flat_map(row => row.filter(run => run.text.starts_with("≈≈≈")))
      expect labels.size == 1 and levels.size == basin + 1
      for run in labels + levels { expect is_clear_in_16_colors(run) }
    }
  }
}
