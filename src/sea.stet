// One moment of a voyage: where everything is, and what a step does.
import ./chart { Chart, Direction, Floor, Outline }
import ./water { Basin, Height, foot, room_below }

const giant_height = 30 * foot
const stone_height = 3 * foot

// What's on a square, apart from the giant.
pub type Thing = nothing | stone

// Why a step can't be taken.
pub table Refusal | message: Str {
  edge            | "The map ends here."
  crag            | "That crag is too steep, even for her."
  village         | "She's careful never to tread on a village."
  no_room         | "There's no room to push it that way."
}

pub type Sea {
  pub readonly chart: Frozen<Chart>,
  pub readonly giant: Size,
  pub readonly things: List<Thing>,
  pub readonly basins: List<Basin>,
}
  // The water always rests on the bodies where they stand now.
  claim are_beds_current(@basins, @chart.outlines, @giant, @things)

spec fn are_beds_current(
  basins: [Basin],
  outlines: [Outline],
  giant: Size,
  things: [Thing],
) -> Bool {
  basins.size == outlines.size
    and every i in 0..basins.size { basins[i].beds == beds(outlines[i], giant, things) }
}

// How much of the giant or a stone on this square lies below a level.
spec fn submerged(square: Size, floor: Floor, level: Int, giant: Size, things: [Thing]) -> Int {
  depth = max(level - floor, 0)
  if square == giant { return min(depth, 30 * foot) }
  if things.get(square) == some(:stone) { min(depth, 3 * foot) } else { 0 }
}

// A body fills its square, so to the water it's just a higher bed.
fn beds(outline: Outline, giant: Size, things: [Thing]) -> List<Height> {
  // At any level, the basin has lost just as much room as the bodies have under water.
  claim every level: Int {
    room_below(result, level) == outline.floors.sum(((square, floor)) => {
      max(level - floor, 0) - submerged(square, floor, level, giant, things)
    })
  }

  outline.floors.map(((square, floor)) => floor + body_height(square, giant, things))
}

fn body_height(square: Size, giant: Size, things: [Thing]) -> Int {
  if square == giant { giant_height } else if things[square] is :stone { stone_height } else { 0 }
}

pub fn Sea.new(take chart: Chart) -> Sea {
  (giant, _) = chart.pieces.first_where(piece => piece.1 == 'G') else panic("a map has no giant")
  var things = List.filled(chart.grounds.size, Thing.nothing)
  for (square, letter) in chart.pieces {
    things[square] = match letter {
      'G' => :nothing
      'o' => :stone
      else => panic("{letter} isn't a piece")
    }
  }

  basins = chart.outlines.map(outline => {
    first_beds = beds(outline, giant, things)
    Basin { beds: first_beds, barrels: water.capacity(first_beds, outline.first_level) }
  })

  Sea { chart: Frozen.of(chart), giant, things, basins }
}

// The sea after the giant takes one step, and the water has come to rest.
pub fn Sea.after_step(self, direction: Direction) -> Sea {
  claim if succeeds {
    result.basins.sum(basin => basin.barrels) == @basins.sum(basin => basin.barrels)
      and water.is_at_rest(result.basins, @chart.ridges)
  }

  next = @open_square(@giant, direction)
  if @things[next] is not :nothing { fail Refusal.no_room }
  @rearranged(next, @things)
}

// The next square that way, if its ground can be stood on.
fn Sea.open_square(self, square: Size, direction: Direction) -> Size {
  next = @chart.beside(square, direction) else fail Refusal.edge
  match @chart.grounds[next] {
    :crag => fail Refusal.crag
    :village(_) => fail Refusal.village
    :grass | :mill | :bed(_) => next
  }
}

// The same water, at rest around bodies that have moved.
fn Sea.rearranged(self, giant: Size, take things: List<Thing>) -> Sea {
  var basins = copy @basins
  for i, edit basin in basins { basin.beds = beds(@chart.outlines[i], giant, things) }
  water.settle(edit basins, @chart.ridges)
  Sea { chart: @chart, giant, things, basins }
}

// The villages that have water above their doorsteps.
pub fn Sea.flooded(self) -> List<Size> {
  var flooded = List<Size>()
  for index, village in @chart.villages {
    if village.basins.any(basin => @basins[basin].is_above(village.doorstep)) {
      flooded.push(index)
    }
  }

  flooded
}
