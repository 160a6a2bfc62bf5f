// The tide gauges beside the map. Each lists the heights that matter in a basin, from the top down,
// with the water in its place among them.
import colors { ColorSupport }
import extra/tui { Color, Frame, Style }
import ./board { inches }
import ./sea { Sea, draft }

pub const columns = 24

// A height that matters. `is_reached` says whether the water has got there.
data Notch { height: Int, label: Text, color: Color, is_reached: Bool }

fn notches(sea: Sea, index: Size) -> List<Notch> {
  basin = sea.basins[index]
  var found = List<Notch>()
  for village in sea.chart.villages.filter(each => each.basins.has(index)) {
    found.push(Notch {
      height: village.doorstep,
      label: "{village.name} door",
      color: :red,
      is_reached: basin.is_above(village.doorstep),
    })
  }

  for ridge in sea.chart.ridges.filter(each => each.from == index) {
    found.push(Notch {
      height: ridge.crest,
      label: "ridge",
      color: :usual,
      is_reached: basin.is_above(ridge.crest),
    })
  }

  for (square, floor) in sea.chart.outlines[index].floors {
    kind = sea.chart.bed(square)?.kind
    if kind is some(:ford) {
      found.push_unique(Notch {
        height: floor,
        label: "ford",
        color: :green,
        is_reached: sea.is_wet(square),
      })
    }

    if sea.things[square] is :barge | :laden_barge and kind is not some(:sea) {
      found.push_unique(Notch {
        height: floor + draft,
        label: "barge floats",
        color: :yellow,
        is_reached: sea.floats_barge(square),
      })
    }
  }

  found.sorted_by(notch => -notch.height)
}

// `before` is the sea one step earlier, to show how far the water has moved.
pub fn draw(edit frame: Frame, sea: Sea, before: Sea, palette: ColorSupport) {
  var row = 0
  for index, basin in sea.basins {
    water = water_style(index, palette)
    name = sea.chart.outlines[index].name
    frame.put(0, row, name, Style { bold: true })
    barrels = "{basin.barrels} barrels"
    frame.put(columns - barrels.size, row, barrels, Style { dim: true })
    row += 1

    all = notches(sea, index)
    for notch in all.filter(each => not each.is_reached) {
      draw_notch(edit frame, row, notch, Style { dim: true })
      row += 1
    }

    line = surface(basin.level(), before.basins[index].level())
    frame.put(
      0,
      row,
      line.pad_end(columns),
      if basin.barrels > 0 { water } else { Style { bold: true } },
    )
    row += 1
    for notch in all.filter(each => each.is_reached) {
      draw_notch(edit frame, row, notch, water)
      row += 1
    }

    row += 1
  }
}

fn water_style(basin: Size, palette: ColorSupport) -> Style {
  background = board.water_color(basin, 1)

  // Some terminals show bold black as gray.
  if board.needs_dark_ink(background, palette) { return Style { color: :black, background } }
  Style { color: :rgb(255, 255, 255), background, bold: true }
}

fn draw_notch(edit frame: Frame, row: Int, notch: Notch, post_style: Style) {
  frame.put(0, row, "│ │", post_style)
  frame.put(3, row, "{inches(notch.height).pad_start(5)} {notch.label}", Style {
    color: notch.color,
  })
}

fn surface(level: Int?, earlier: Int?) -> Text {
  now = level else return "      dry"
  line = "≈≈≈{inches(now).pad_start(5)} in"
  if earlier is some(was) and was != now {
    "{line}  {if now > was { "up" } else { "down" }} {inches((now - was).abs()).trim_prefix("+")}"
  } else {
    line
  }
}
