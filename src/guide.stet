// The opening pages, which tell the story and the rules beside a picture of each piece.
import colors { ColorSupport }
import extra/term_ui as ui
import extra/tui { Style }
import ./app { GuidePage }
import ./board
import ./chart { Chart, Plan }
import ./sea { Sea }
import ./styles

// The pictures are the top row of this map, in the order of `captions`.
const samples = Plan {
  map: """
    .G 3  A  .o x  1B f  r  s  #  _
    #  1  1  1  1  1  1  1  1  #  #
    """,
  marks: [
    ('A', :village("Eelwick", 10)),
    ('f', :bed(:ford, -10)),
    ('r', :bed(:ridge, 10)),
    ('s', :bed(:sandbank, -18)),
    ('_', :bed(:hollow, -40)),
  ],
  waters: [("Sea", 0), ("Pan", -40)],
}

const captions: List<(Text, Text)> = [
  ("The giant", "Whatever part of her is under water raises the level."),
  ("The sea", "Its depth is in feet. A red ! marks a step that would flood."),
  ("A village", "It floods if the water rises above its doorstep."),
  ("A millstone", "It won't roll in water, and raises the level as she does."),
  ("A mill", "Push a millstone onto each one."),
  ("A barge", "It carries one stone, and needs 3 inches of water to move."),
  ("A ford", "Stones can cross it while it's uncovered."),
  ("A ridge", "Water that rises above it spills into the next basin."),
  ("A sandbank", "A barge is stuck on it until the water there is deep enough."),
  ("A crag", "Neither she nor anything that she pushes can cross it."),
  ("A dry pan", "It's an empty basin, which keeps the water that spills in."),
]

const story = "She has promised millstones to the islands of an inland sea. But the sea is small, "
  + "she is not, and the villages stand only an inch or two above the water. The gauges "
  + "beside the map show how much room is left."

const about_par = "Par is the fewest steps that can finish a voyage. It stands above the map, "
  + "beside the steps that she has taken since the start or the last restart. A longer way "
  + "still wins."

// A page has the captions from `start` up to `end`.
data Contents { opening: Text, start: Size, end: Size, key_help: Text }

table contents(page: GuidePage) -> Contents {
  :first  => Contents { opening: story, start: 0, end: 6, key_help: "> next page" }
  :second => Contents { opening: about_par, start: 6, end: captions.size, key_help: "< first page" }
}

// `status` draws one row.
pub fn show(which: GuidePage, palette: ColorSupport, status: fn()) {
  page = contents(which)
  ui.label("THE GIANT GOES WADING", style: styles.title, align: :center)
  ui.column(height: :fixed(4), () => {
    ui.text(page.opening)
    status()
  })

  sea = Sea.new(Chart.new(samples))
  ui.canvas((edit frame) => {
    for place, (name, caption) in captions[page.start..page.end] {
      // A blank row sets each picture apart from the next.
      row = place * (board.square_rows + 1)
      frame.put_frame(2, row, board.picture(sea, page.start + place, 0, palette))
      frame.put(board.square_columns + 4, row, name, Style { bold: true })
      frame.put(board.square_columns + 4, row + 1, caption, styles.quiet)
    }
  })

  ui.label("Enter play   {page.key_help}   q quit", style: styles.quiet)
}
