// Draws a sea from above. Every square is told apart by its characters as well as by its colors.
import colors { ColorSupport }
import extra/tui { Color, Frame, Run, Style }
import ./chart { Bed, Direction }
import ./sea { Sea }
import ./water { foot }

pub const square_columns = 5
pub const square_rows = 2

const white: Color = :rgb(245, 245, 235)
const foam: Color = :rgb(190, 225, 250)
const gold: Color = :rgb(255, 215, 80)
const timber: Color = :rgb(150, 85, 35)
const scarlet: Color = :rgb(205, 45, 40)

// The color of a basin's water at a depth in feet. Neighboring basins get different tints.
pub fn water_color(basin: Size, feet: Int) -> Color {
  (red, green, blue) = [(50, 130, 205), (30, 150, 165), (100, 115, 210)][basin % 3]
  light = 12 - feet
  :rgb(u8(red * light / 12), u8(green * light / 12), u8(blue * (light + 4) / 16))
}

// Whether this background is too bright for white text. With only 16 colors, the paler water comes
// out as cyan, and a ridge as yellow.
pub fn needs_dark_ink(background: Color, palette: ColorSupport) -> Bool {
  palette is :ansi16
    and [Color.cyan, :yellow].any(bright => in_16_colors(background) == in_16_colors(bright))
}

// What a terminal with 16 colors is sent for this background.
fn in_16_colors(background: Color) -> Text {
  tui.format_runs([Run { text: " ", style: Style { background } }], :ansi16)
}

// A height as a signed number of inches.
pub fn inches(height: Int) -> Text {
  sign = if height < 0 { "-" } else { "+" }
  "{sign}{height.abs() / 10}.{height.abs() % 10}"
}

// One square while it's being drawn.
type Tile { frame: Frame, background: Color }

fn Tile.new(background: Color) -> Tile {
  var tile = Tile { frame: Frame.new((square_columns, square_rows)), background }
  for row in 0..square_rows { tile.put(0, row, " ".repeat(square_columns), background) }
  tile
}

fn Tile.put(edit self, column: Int, row: Int, text: Str, color: Color) {
  @frame.put(column, row, text, Style { color, background: @background })
}

fn Tile.put_solid(edit self, column: Int, row: Int, text: Str, color: Color, background: Color) {
  @frame.put(column, row, text, Style { color, background, bold: true })
}

// `beat` counts up as time passes, and moves the ripples and the sails.
pub fn draw(edit frame: Frame, sea: Sea, beat: Size, palette: ColorSupport) {
  for square in 0..sea.chart.grounds.size {
    put_square(edit frame, sea, square, picture(sea, square, beat, palette))
  }
}

fn put_square(edit frame: Frame, sea: Sea, square: Size, tile: Frame) {
  (column, row) = corner(sea, square)
  frame.put_frame(column, row, tile)
}

fn corner(sea: Sea, square: Size) -> (Size, Size) {
  (square % sea.chart.columns * square_columns, square / sea.chart.columns * square_rows)
}

// Marks each square beside the giant where a step would flood a village.
pub fn mark_dangers(edit frame: Frame, sea: Sea) {
  for direction in Direction.all {
    next = sea.chart.beside(sea.giant, direction) else continue
    after = sea.after_step(direction) catch _ { continue }
    if after.flooded().is_empty() { continue }
    (column, row) = corner(sea, next)
    frame.put(column + 2, row, "!", Style { color: white, background: scarlet, bold: true })
  }
}

pub fn picture(sea: Sea, square: Size, beat: Size, palette: ColorSupport) -> Frame {
  var tile = Tile(background(sea, square))
  if square == sea.giant {
    tile.draw_giant(sea, square)
  } else {
    match sea.things[square] {
      :nothing => tile.draw_ground(sea, square, beat, palette)
      :stone if sea.chart.grounds[square] is :mill => tile.draw_working_mill(beat)
      :stone => tile.draw_stone(sea.is_wet(square))
      :barge => tile.draw_barge(false, sea.floats_barge(square))
      :laden_barge => tile.draw_barge(true, sea.floats_barge(square))
    }
  }

  tile.frame
}

// How many whole feet a bed lies below the usual waterline.
fn feet_down(bed: Bed) -> Int { max(-bed.floor, 0) / foot }

fn background(sea: Sea, square: Size) -> Color {
  match sea.chart.grounds[square] {
    :crag => :rgb(70, 68, 72)
    :village(village) if sea.flooded().has(village) => water_color(0, 1)
    :grass | :mill | :village(_) => {
      // A faint checker makes squares easy to count. With more blue, 256 colors would make it gray.
      is_even = (square % sea.chart.columns + square / sea.chart.columns) % 2 == 0
      if is_even { :rgb(76, 132, 36) } else { :rgb(69, 123, 32) }
    }
    :bed(bed) if sea.is_wet(square) => water_color(bed.basin, feet_down(bed))
    :bed(bed) if bed.kind is :ridge => :rgb(125, 105, 80)
    :bed(_) => :rgb(190, 165, 110)
  }
}

fn Tile.draw_ground(edit self, sea: Sea, square: Size, beat: Size, palette: ColorSupport) {
  // This scatters the tufts, peaks and ripples.
  scatter = square * square * 7 / 3 + square
  match sea.chart.grounds[square] {
    :crag => {
      @put(scatter % 3 + 1, 0, "/\\", :rgb(205, 203, 205))
      @put(scatter % 3, 1, "/  \\", :rgb(180, 178, 182))
    }
    :grass => @put(scatter % 4, scatter / 4 % 2, ["\"", ",", "'"][scatter % 3], :rgb(120, 210, 70))
    :mill => {
      @put(1, 0, ">X<", gold)
      @put_solid(0, 1, "mill", :black, gold)
      @put(4, 1, "▌", gold)
    }
    :village(village) => @draw_village(sea.chart.villages[village].name, sea.flooded().has(village))
    :bed(bed) => @draw_bed(bed, sea.is_wet(square), scatter + beat, palette)
  }
}

fn Tile.draw_bed(edit self, bed: Bed, is_wet: Bool, ripple: Size, palette: ColorSupport) {
  // In 16 colors, any brown would come out as the same yellow as the sand.
  is_sand = not is_wet and bed.kind is not :ridge
  ink: Color = if is_sand or needs_dark_ink(@background, palette) {
    :rgb(40, 36, 32)
  } else {
    white
  }

  match bed.kind {
    :sea => @put(2, 1, "{feet_down(bed)}", ink)
    :hollow => @put(1, 1, ". .", ink)
    :ford => @put(0, 1, "ford", ink)
    :sandbank => @put(0, 1, "sand", ink)
    :ridge => @put(0, 1, inches(bed.floor), ink)
  }

  if bed.kind is :sea {
    if ripple % 8 < 3 { @put(ripple % 8 + 1, 0, "~", foam) }
  } else if is_wet {
    @put(ripple % 2, 0, "~ ~ ~", foam)
  } else {
    @put(0, 0, if bed.kind is :ridge { "^^^^^" } else { "·:·:·" }, ink)
  }
}

fn Tile.draw_village(edit self, name: Str, is_flooded: Bool) {
  @put(0, 0, "▄███▄", scarlet)
  @put_solid(1, 1, " {name.first_bytes(1)} ", :black, white)
  if is_flooded {
    @put_solid(1, 0, "!!!", white, scarlet)
    @put(0, 1, "≈≈≈≈≈", white)
  }
}

fn Tile.draw_giant(edit self, sea: Sea, square: Size) {
  skin: Color = :rgb(255, 205, 160)
  smock: Color = :rgb(200, 60, 150)
  @put(0, 0, "\\   /", skin)
  @put_solid(1, 0, "(\")", :black, skin)
  @put(1, 1, "▟█▙", smock)
  if sea.chart.bed(square) is some(bed) and sea.is_wet(square) {
    @put(0, 1, "≈   ≈", foam)
    @put_solid(1, 1, if bed.kind is :sea { " {feet_down(bed)} " } else { "≈≈≈" }, white, smock)
  }
}

fn Tile.draw_stone(edit self, is_wet: Bool) {
  granite: Color = :rgb(215, 212, 205)
  @put(0, 0, "▄█▀█▄", granite)

  // It stops half a row short, so that it doesn't join up with a stone below.
  if is_wet { @put(0, 1, "≈≈≈≈≈", foam) } else { @put(1, 1, "▀▀▀", granite) }
}

fn Tile.draw_working_mill(edit self, beat: Size) {
  @put(1, 0, if beat % 2 == 0 { ">X<" } else { "-+-" }, gold)
  @put_solid(0, 1, " (O) ", :black, gold)
}

fn Tile.draw_barge(edit self, is_laden: Bool, is_afloat: Bool) {
  if is_laden { @put_solid(1, 0, "(O)", :black, white) } else { @put(2, 0, "|>", white) }
  @put(0, 1, "▜███▛", timber)
  if not is_afloat { @put_solid(0, 1, "stuck", white, timber) }
}
