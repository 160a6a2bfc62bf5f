// One moment of a voyage: where everything is, and what a step does.
import ./chart { Chart, Direction, Floor, Outline, Village }
import ./water { Basin, Height, foot, inch, room_below }

const giant_height = 30 * foot
const stone_height = 3 * foot

// The depth of water that a barge needs, laden or not.
pub const draft = 3 * inch

// What's on a square, apart from the giant.
pub type Thing = nothing | stone | barge | laden_barge

// Why a step can't be taken.
pub table Refusal | message: Str {
  edge            | "The map ends here."
  crag            | "That crag is too steep, even for her."
  village         | "She's careful never to tread on a village."
  no_room         | "There's no room to push it that way."
  sunken          | "A millstone won't roll while it stands in water."
  delivered       | "That millstone is delivered, and stays."
  aground         | "The barge is aground. It needs 3 inches of water."
  shallow         | "It's too shallow there. A barge needs 3 inches of water."
}

pub type Sea {
  pub readonly chart: Frozen<Chart>,
  pub readonly giant: Size,
  pub readonly things: List<Thing>,
  pub readonly basins: List<Basin>,
}
  // The water always rests on the bodies where they stand now.
  claim are_beds_current(@basins, @chart.outlines, @giant, @things)

spec fn are_beds_current(
  basins: [Basin],
  outlines: [Outline],
  giant: Size,
  things: [Thing],
) -> Bool {
  basins.size == outlines.size
    and every i in 0..basins.size { basins[i].beds == beds(outlines[i], giant, things) }
}

// How much of the giant or a stone on this square lies below a level.
spec fn submerged(square: Size, floor: Floor, level: Int, giant: Size, things: [Thing]) -> Int {
  depth = max(level - floor, 0)
  if square == giant { return min(depth, 30 * foot) }
  if things.get(square) == some(:stone) { min(depth, 3 * foot) } else { 0 }
}

// A body fills its square, so to the water it's just a higher bed.
fn beds(outline: Outline, giant: Size, things: [Thing]) -> List<Height> {
  // At any level, the basin has lost just as much room as the bodies have under water.
  claim every level: Int {
    room_below(result, level) == outline.floors.sum(((square, floor)) => {
      max(level - floor, 0) - submerged(square, floor, level, giant, things)
    })
  }

  outline.floors.map(((square, floor)) => floor + body_height(square, giant, things))
}

fn body_height(square: Size, giant: Size, things: [Thing]) -> Int {
  if square == giant { giant_height } else if things[square] is :stone { stone_height } else { 0 }
}

pub fn Sea.new(take chart: Chart) -> Sea {
  (giant, _) = chart.pieces.first_where(piece => piece.1 == 'G') else panic("a map has no giant")
  var things = List.filled(chart.grounds.size, Thing.nothing)
  for (square, letter) in chart.pieces {
    things[square] = match letter {
      'G' => :nothing
      'o' => :stone
      'B' => :barge
      else => panic("{letter} isn't a piece")
    }
  }

  basins = chart.outlines.map(outline => {
    first_beds = beds(outline, giant, things)
    Basin { beds: first_beds, barrels: water.capacity(first_beds, outline.first_level) }
  })

  Sea { chart: Frozen.of(chart), giant, things, basins }
}

spec fn stone_count(things: [Thing]) -> Int {
  things.count(thing => thing is :stone | :laden_barge)
}

spec fn barge_count(things: [Thing]) -> Int {
  things.count(thing => thing is :barge | :laden_barge)
}

// Whether two seas have as much water as each other, and as many stones and barges.
pub spec fn Sea.has_same_stock(self, other: Sea) -> Bool {
  @basins.sum(basin => basin.barrels) == other.basins.sum(basin => basin.barrels)
    and stone_count(@things) == stone_count(other.things)
    and barge_count(@things) == barge_count(other.things)
}

// The water as it was before a step, on the beds as they are after it.
spec fn before_spilling(before: [Basin], after: [Basin]) -> [Basin] {
  range_list(0, min(before.size, after.size))
    .map(i => { Basin { beds: after[i].beds, barrels: before[i].barrels } })
}

// Whether there's more than `depth` of water over the floor of this square.
spec fn Sea.is_deeper_than(self, square: Size, depth: Int) -> Bool {
  @chart.grounds.get(square) is some(:bed(bed))
    and @basins.get(bed.basin) is some(basin)
    and basin.barrels > room_below(basin.beds, bed.floor + depth)
}

spec fn Sea.is_open(self, square: Size) -> Bool {
  @chart.grounds.get(square) is some(:grass | :mill | :bed(_))
}

// Whether the giant has a square to herself, and nothing stands on a crag or a village.
spec fn Sea.is_in_order(self) -> Bool {
  @things.get(@giant) == some(:nothing)
    and @is_open(@giant)
    and every square in 0..@things.size { @things[square] is :nothing or @is_open(square) }
}

// The rules for pushing: what's left on `from` and on `to`, or none if the push isn't allowed.
spec fn Sea.pushed(self, from: Size, to: Size) -> (Thing, Thing)? {
  if not @is_open(to) { return none }
  rolls = @chart.grounds.get(from) is not some(:mill) and not @is_deeper_than(from, 0)
  sails = @is_deeper_than(from, 3 * inch - 1) and @is_deeper_than(to, 3 * inch - 1)
  match (@things.get(from), @things.get(to)) {
    (some(:stone), some(:nothing)) if rolls => (:nothing, :stone)
    (some(:stone), some(:barge)) if rolls => (:nothing, :laden_barge)
    (some(:barge), some(:nothing)) if sails => (:nothing, :barge)
    (some(:laden_barge), some(:nothing)) if sails => (:nothing, :laden_barge)
    (some(:laden_barge), some(:nothing)) if not @is_deeper_than(to, 0) => (:barge, :stone)
    else => none
  }
}

// Where the giant and everything else stand after a step, or none if the step isn't allowed.
pub spec fn Sea.places_after(self, direction: Direction) -> (Size, [Thing])? {
  next = try @chart.square_beside(@giant, direction)
  if not @is_open(next) { return none }
  if @things.get(next) == some(:nothing) { return (next, @things) }

  beyond = try @chart.square_beside(next, direction)
  (left, arrived) = try @pushed(next, beyond)
  things = @things.with_item_at(next, left).with_item_at(beyond, arrived)
  (if left is :nothing { next } else { @giant }, things)
}

// The sea after the giant takes one step, and the water has come to rest.
pub fn Sea.after_step(self, direction: Direction) -> Sea {
  claim if succeeds {
    result.basins.sum(basin => basin.barrels) == @basins.sum(basin => basin.barrels)
      and water.is_at_rest(result.basins, @chart.ridges)
  }

  claim if succeeds {
    identical(result.chart, @chart) and result.basins.size == @basins.size
  }

  claim if succeeds {
    every i in 0..@basins.size {
      water.kept_water_below_ridges(i, @basins[i], result.basins[i], @chart.ridges)
        and water.gained_only_by_ridge(i, @basins[i], result.basins[i], @chart.ridges)
    }
  }

  claim if succeeds {
    water.has_only_spilled(before_spilling(@basins, result.basins), result.basins, @chart.ridges)
  }

  claim if succeeds { stone_count(result.things) == stone_count(@things) }
  claim if succeeds { barge_count(result.things) == barge_count(@things) }

  // Just the steps that the rules allow are taken, and each puts everything where they say.
  claim if @places_after(direction) is some((giant, things)) {
    succeeds and result.giant == giant and result.things == things
  } else {
    fails
  }

  // Whatever those rules say, nothing jumps: only the two squares in front of her can change.
  claim if succeeds {
    @chart.square_beside(@giant, direction) is some(next)
      and (result.giant == next or result.giant == @giant)
      and result.things.size == @things.size
      and every square in 0..@things.size {
        result.things[square] == @things[square]
          or square == next
          or @chart.square_beside(next, direction) == some(square)
      }
  }

  // A stone that's on a mill or in the water stays there.
  claim if succeeds {
    every square in 0..@things.size {
      if @things[square] is :stone
          and (@chart.grounds.get(square) is some(:mill) or @is_deeper_than(square, 0)) {
        result.things.get(square) == some(:stone)
      }
    }
  }

  claim if succeeds and @is_in_order() { result.is_in_order() }

  next = @open_square(@giant, direction)
  if @things[next] is :nothing { return @rearranged(next, @things) }

  beyond = @open_square(next, direction) catch _ { fail Refusal.no_room }
  var things = copy @things
  (things[next], things[beyond]) = @push(next, beyond)

  // A barge that she has unloaded is still in her way.
  @rearranged(if things[next] is :nothing { next } else { @giant }, things)
}

// What's on two squares after she pushes from the first toward the second. It's the water before
// the push that counts, so she can float a barge by standing in a deep place beside it.
fn Sea.push(self, from: Size, to: Size) -> (Thing, Thing) {
  match (@things[from], @things[to]) {
    (:stone, _) if @chart.grounds[from] is :mill => fail Refusal.delivered
    (:stone, _) if @is_wet(from) => fail Refusal.sunken
    (:stone, :nothing) => (:nothing, :stone)
    (:stone, :barge) => (:nothing, :laden_barge)
    (:laden_barge, :nothing) if not @is_wet(to) => (:barge, :stone)
    (:barge | :laden_barge, :nothing) => {
      if not @floats_barge(from) { fail Refusal.aground }
      if not @floats_barge(to) { fail Refusal.shallow }
      (:nothing, @things[from])
    }
    else => fail Refusal.no_room
  }
}

// The next square that way, if its ground can be stood on.
fn Sea.open_square(self, square: Size, direction: Direction) -> Size {
  next = @chart.beside(square, direction) else fail Refusal.edge
  match @chart.grounds[next] {
    :crag => fail Refusal.crag
    :village(_) => fail Refusal.village
    :grass | :mill | :bed(_) => next
  }
}

// The same water, at rest around bodies that have moved.
fn Sea.rearranged(self, giant: Size, take things: List<Thing>) -> Sea {
  var basins = copy @basins
  for i, edit basin in basins { basin.beds = beds(@chart.outlines[i], giant, things) }
  spec displaced = basins
  water.settle(edit basins, @chart.ridges)
  prove displaced == before_spilling(@basins, basins)
  Sea { chart: @chart, giant, things, basins }
}

pub fn Sea.is_wet(self, square: Size) -> Bool {
  claim result == @is_deeper_than(square, 0)

  @chart.bed(square) is some(bed) and @basins[bed.basin].is_above(bed.floor)
}

pub fn Sea.floats_barge(self, square: Size) -> Bool {
  claim result == @is_deeper_than(square, 3 * inch - 1)

  @chart.bed(square) is some(bed) and @basins[bed.basin].is_above(bed.floor + draft - 1)
}

pub spec fn Sea.is_every_mill_supplied(self) -> Bool {
  every square in 0..@chart.grounds.size {
    if @chart.grounds[square] is :mill { @things.get(square) == some(:stone) }
  }
}

// How many mills are still waiting for a stone.
pub fn Sea.mills_waiting(self) -> Size {
  claim (result == 0) == @is_every_mill_supplied()

  var waiting: Size = 0
  for square, ground in @chart.grounds {
    if ground is :mill and @things[square] is not :stone { waiting += 1 }
  }

  waiting
}

// Whether all the water beside each village fits below its doorstep.
pub spec fn Sea.are_doorsteps_dry(self) -> Bool {
  every village in @chart.villages { @is_dry(village) }
}

spec fn Sea.is_dry(self, village: Village) -> Bool {
  every index in village.basins {
    @basins.get(index) is some(basin) and basin.barrels <= room_below(basin.beds, village.doorstep)
  }
}

// The villages that have water above their doorsteps.
pub fn Sea.flooded(self) -> List<Size> {
  claim result.is_empty() == @are_doorsteps_dry()
  claim every index: Size {
    result.has(index) == (@chart.villages.get(index) is some(village) and not @is_dry(village))
  }

  var flooded = List<Size>()
  for index, village in @chart.villages {
    if village.basins.any(basin => @basins[basin].is_above(village.doorstep)) {
      flooded.push(index)
    }
  }

  flooded
}
