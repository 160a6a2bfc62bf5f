// The map, its red marks and the gauges, in their places on the screen.
import extra/tui { Frame, Style }
import ../board
import ../chart { Direction }
import ../gauge
import ../helpers { key_for }
import ./player { past_the_guide, play, screen_after }

// The column and row of each ! on the map.
fn marks(screen: Text) -> List<(Int, Int)> {
  var found = List<(Int, Int)>()
  for row in 4..20 {
    for column, letter in screen.lines()[row].char_list() {
      if letter == '!' { found.push((column, row)) }
    }
  }

  found
}

test "a red ! marks the step that would flood, from where she stands now" {
  expect marks(screen_after("d")).is_empty()
  expect marks(screen_after("dd")) == [(22, 8)]
  expect marks(screen_after("dds")) == [(22, 10)]
  expect marks(screen_after("ddsu")) == [(22, 8)]
}

type VoyageIndex = Int where 0 <= it < 10

type Walk = [Direction; 12]

test "the map, its marks and the gauges always show the step that she has just tried" (
  voyage: VoyageIndex,
  walk: Walk,
) {
  var app = past_the_guide()
  _ = play(edit app, ">".repeat(voyage))
  var before = copy app.attempt().track.sea, now = copy before
  for direction in walk {
    next = now.after_step(direction) catch _ { continue }
    before = replace(edit now, next)

    var expected = Frame.new((80, 16)), gauges = Frame.new((gauge.columns, 16))
    board.draw(edit expected, now, 0, :true_color)
    gauge.draw(edit gauges, now, before, :true_color)
    expected.put_frame(80 - gauge.columns, 0, gauges)
    is_dry = now.flooded().is_empty()
    for way in Direction.all {
      floods = (not now.after_step(way).flooded().is_empty()) catch _ { false }
      column = now.giant % now.chart.columns + way.east
      row = now.giant / now.chart.columns + way.south
      if is_dry and floods { expected.put(column * 5 + 2, row * 2, "!", Style {}) }
    }

    screen = play(edit app, key_for(direction))
    expect screen.lines()[4..20].join("\n").trim_end() == expected.text().trim_end()
    expect screen.contains("That step would flood") == not is_dry
    if not is_dry or now.mills_waiting() == 0 { return }
  }
}
