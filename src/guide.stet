// The opening page, which tells the story and the rules beside a picture of each piece.
import colors { ColorSupport }
import extra/term_ui as ui
import extra/tui { Style }
import ./board
import ./chart { Chart, Plan }
import ./sea { Sea }

// The pictures are the top row of this map, in the order of `captions`.
const samples = Plan {
  map: """
    .G 3  A  .o x  1B f  r
    #  1  1  1  1  1  1  1
    """,
  marks: [('A', :village("Eelwick", 10)), ('f', :bed(:ford, -10)), ('r', :bed(:ridge, 10))],
  waters: [("Sea", 0)],
}

const captions: List<(Text, Text)> = [
  ("The giant", "Whatever part of her is under water raises the level."),
  ("The sea", "Its depth is in feet. A red ! marks a step that would flood."),
  ("A village", "It floods if the water rises above its doorstep."),
  ("A millstone", "It won't roll in water, and raises the level as she does."),
  ("A mill", "Push a millstone onto each one."),
  ("A barge", "It carries one stone, and needs 3 inches of water to move."),
  ("A ford", "Stones can cross it while it's uncovered."),
  ("A ridge", "Water that rises above it spills into the next basin."),
]

pub fn show(palette: ColorSupport) {
  ui.label("THE GIANT GOES WADING", style: Style { color: :yellow, bold: true }, align: :center)
  ui.column(height: :fixed(4), () => {
    ui.text(
      "She has promised millstones to the islands of an inland sea. But the sea is small, "
        + "she is not, and the villages stand only an inch or two above the water. The gauges "
        + "beside the map show how much room is left."
    )
  })

  sea = Sea.new(Chart.new(samples))
  ui.canvas((edit frame) => {
    for square, (name, caption) in captions {
      row = square * board.square_rows
      frame.put_frame(2, row, board.picture(sea, square, 0, palette))
      frame.put(board.square_columns + 4, row, name, Style { bold: true })
      frame.put(board.square_columns + 4, row + 1, caption, Style { dim: true })
    }
  })

  ui.label("Enter play   q quit", style: Style { dim: true })
}
