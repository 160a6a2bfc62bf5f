// How high water stands in a basin, and how it spills over ridges. This module knows nothing of
// giants or maps.
//
// Heights are in tenths of an inch above the usual waterline. A barrel is the unit of water, and
// covers one square to a depth of one tenth of an inch.
part proofs/water

pub const inch = 10
pub const foot = 12 * inch

pub type Height = Int where -100 * foot <= it <= 100 * foot

// The height of whatever the water rests on, in each square of a basin.
pub type Beds = List<Height> where it.size > 0

pub data Basin { beds: Beds, barrels: Size }

// Water may run over this from one basin to another. A real ridge is two of these, one each way.
pub data Ridge { from: Size, to: Size, crest: Height }

pub spec fn room_below(beds: [Height], height: Int) -> Int { beds.sum(bed => max(height - bed, 0)) }

// The barrels that it takes to fill a basin to this height.
pub fn capacity(beds: [Height], height: Int) -> Size {
  claim result == room_below(beds, height)

  var barrels: Size = 0
  for bed in beds { barrels += max(height - bed, 0) }
  barrels
}

pub fn Basin.is_above(self, height: Int) -> Bool { @barrels > capacity(@beds, height) }

// The height of the topmost barrel, or none if the basin is dry. The top layer may be partly full.
pub fn Basin.level(self) -> Int? {
  claim (result is none) == (@barrels == 0)
  claim if result is some(level) {
    room_below(@beds, level - 1) < @barrels <= room_below(@beds, level)
  }

  if @barrels == 0 { return none }
  var low = -100 * foot, high = @beds[0] + @barrels
  while high - low > 1 {
    // The water stands above `low`, and fits below `high`.
    invariant low < high and room_below(@beds, low) < @barrels <= room_below(@beds, high)

    middle = low + (high - low) / 2
    if @is_above(middle) { low = middle } else { high = middle }
  }

  high
}

// Whether `source` stands above the crest, and some of its water would lie lower in `target`.
pub spec fn would_run(source: Basin, crest: Int, target: Basin) -> Bool {
  source.level() is some(level)
    and level > crest
    and target.barrels < room_below(target.beds, level - 1)
}

// Whether some height parts these top barrels of `source` from where they'd lie in `target`.
spec fn runs_downhill(source: Basin, barrels: Int, target: Basin) -> Bool {
  any height: Int {
    source.barrels - barrels >= room_below(source.beds, height)
      and target.barrels + barrels <= room_below(target.beds, height)
  }
}

// How much of the top layer of `source` runs over a crest into `target`.
fn overflow(source: Basin, crest: Height, target: Basin) -> Size {
  claim (result > 0) == would_run(source, crest, target)
  claim result == 0 or source.barrels - result >= room_below(source.beds, crest)
  claim result == 0 or runs_downhill(source, result, target)

  if not source.is_above(crest) { return 0 }
  below = (source.level() else panic("water above a crest has a level")) - 1
  layer = source.barrels - capacity(source.beds, below)
  room = capacity(target.beds, below) - target.barrels
  max(min(layer, room), 0)
}

// The lowest ridge that water would run over. That one spills first, as it would if the water had
// risen slowly.
fn next_spill(basins: [Basin], ridges: [Ridge]) -> Ridge? {
  require ridges.all(ridge => ridge.from < basins.size and ridge.to < basins.size)

  claim if result is some(ridge) { ridges.has(ridge) } else { is_at_rest(basins, ridges) }
  claim if result is some(ridge) { is_first_to_spill(ridge, basins, ridges) }

  var lowest: Ridge? = none
  for ridge in ridges {
    if lowest is some(found) and found.crest <= ridge.crest { continue }
    if overflow(basins[ridge.from], ridge.crest, basins[ridge.to]) > 0 { lowest = ridge }
  }

  lowest
}

spec fn is_first_to_spill(ridge: Ridge, basins: [Basin], ridges: [Ridge]) -> Bool {
  would_run(basins[ridge.from], ridge.crest, basins[ridge.to]) and every other in ridges {
    other.crest >= ridge.crest or not would_run(basins[other.from], other.crest, basins[other.to])
  }
}

pub spec fn is_at_rest(basins: [Basin], ridges: [Ridge]) -> Bool {
  every ridge in ridges {
    not would_run(basins[ridge.from], ridge.crest, basins[ridge.to])
  }
}

// Whether a basin has lost no water, or is still full to the crest of a ridge that leads out of it.
pub spec fn kept_water_below_ridges(
  index: Int,
  before: Basin,
  after: Basin,
  ridges: [Ridge],
) -> Bool {
  after.barrels >= before.barrels or any ridge in ridges {
    ridge.from == index and after.barrels >= room_below(after.beds, ridge.crest)
  }
}

// Whether all that has changed is that some water from above this ridge has run down over it.
spec fn has_spilled_over(ridge: Ridge, before: [Basin], after: [Basin]) -> Bool {
  if after.size != before.size { return false }
  barrels = before[ridge.from].barrels - after[ridge.from].barrels
  barrels > 0
    and after[ridge.from].barrels >= room_below(before[ridge.from].beds, ridge.crest)
    and after[ridge.to].barrels == before[ridge.to].barrels + barrels
    and runs_downhill(before[ridge.from], barrels, before[ridge.to])
    and every i in 0..before.size {
      after[i].beds == before[i].beds
        and (i == ridge.from or i == ridge.to or after[i].barrels == before[i].barrels)
    }
}

spec fn is_one_spill(before: [Basin], after: [Basin], ridges: [Ridge]) -> Bool {
  ridges.all(ridge => ridge.from < before.size and ridge.to < before.size) and any ridge in ridges {
    is_first_to_spill(ridge, before, ridges) and has_spilled_over(ridge, before, after)
  }
}

// How the basins stood at first, and after each spill.
spec data Course { stages: List<List<Basin>> }

spec fn is_course(course: Course, before: [Basin], after: [Basin], ridges: [Ridge]) -> Bool {
  course.stages.size > 0
    and course.stages[0] == before
    and course.stages[course.stages.size - 1] == after
    and every i in 1..course.stages.size {
      is_one_spill(course.stages[i - 1], course.stages[i], ridges)
    }
}

// Whether nothing but spills, one after another, lead from `before` to `after`.
pub spec fn has_only_spilled(before: [Basin], after: [Basin], ridges: [Ridge]) -> Bool {
  any course: Course { is_course(course, before, after, ridges) }
}

// Whether a basin has gained no water, or has a ridge that leads into it.
pub spec fn gained_only_by_ridge(index: Int, before: Basin, after: Basin, ridges: [Ridge]) -> Bool {
  after.barrels <= before.barrels or any ridge in ridges { ridge.to == index }
}

// Lets the water run until it's at rest.
pub fn settle(edit basins: List<Basin>, ridges: [Ridge]) {
  require ridges.all(ridge => ridge.from < basins.size and ridge.to < basins.size)

  claim basins.size == old basins.size
  claim every i in 0..basins.size { basins[i].beds == (old basins)[i].beds }

  // No water is made or lost.
  claim basins.sum(basin => basin.barrels) == (old basins).sum(basin => basin.barrels)

  // Water that's below every ridge stays where it is, and water that can run does.
  claim every i in 0..basins.size {
    kept_water_below_ridges(i, (old basins)[i], basins[i], ridges)
  }

  claim is_at_rest(basins, ridges)
  claim terminates

  // Water arrives only over a ridge, from a basin where it stood above the crest.
  claim has_only_spilled(old basins, basins, ridges)
  claim if is_at_rest(old basins, ridges) { basins == old basins }
  claim every i in 0..basins.size { gained_only_by_ridge(i, (old basins)[i], basins[i], ridges) }

  spec var course = Course { stages: [basins] }
  spec total = basins.sum(basin => basin.barrels)
  while next_spill(basins, ridges) is some(ridge) {
    decreases energy(basins, 100 * foot + total)
    invariant is_course(course, old basins, basins, ridges)

    spec before = basins
    barrels = overflow(basins[ridge.from], ridge.crest, basins[ridge.to])
    basins[ridge.from].barrels -= barrels
    basins[ridge.to].barrels += barrels
    proof spill_loses_energy(before, basins, ridge.from, ridge.to, barrels, total)
    spec course = Course { stages: course.stages + [basins] }
  }
}
