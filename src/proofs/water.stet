// Why settling ends: every spill carries water downhill, so it uses up some of the water's energy.
part of water

// Each barrel counts once for every height below `top` that it lies above.
spec fn basin_energy(beds: [Height], barrels: Int, top: Int) -> Int {
  decreases max(top + 100 * foot, 0)
  claim result >= 0

  if top <= -100 * foot { return 0 }
  basin_energy(beds, barrels, top - 1) + max(barrels - room_below(beds, top - 1), 0)
}

spec fn energy(basins: [Basin], top: Int) -> Int {
  claim result >= 0

  basins.sum(basin => basin_energy(basin.beds, basin.barrels, top))
}

proof fn downhill_loses_energy(source: Basin, moved: Int, target: Basin, height: Int, top: Int) {
  require moved > 0 and height >= -100 * foot
  require source.barrels - moved >= room_below(source.beds, height)
  require target.barrels + moved <= room_below(target.beds, height)
  decreases max(top + 100 * foot, 0)
  claim basin_energy(source.beds, source.barrels - moved, top)
      + basin_energy(target.beds, target.barrels + moved, top)
      + (if top > height { 1 } else { 0 })
    <= basin_energy(source.beds, source.barrels, top)
      + basin_energy(target.beds, target.barrels, top)

  if top > -100 * foot {
    downhill_loses_energy(source, moved, target, height, top - 1)
  }
}

proof fn spill_loses_energy(
  before: [Basin],
  after: [Basin],
  from: Size,
  to: Size,
  moved: Int,
  total: Int,
) {
  require from < before.size and to < before.size and from != to and moved > 0
  require total == before.sum(basin => basin.barrels)
  require runs_downhill(before[from], moved, before[to])
  require after.size == before.size
  require after == before.with_item_at(from, after[from]).with_item_at(to, after[to])
  require after[from].beds == before[from].beds and after[to].beds == before[to].beds
  require after[from].barrels == before[from].barrels - moved
  require after[to].barrels == before[to].barrels + moved
  claim energy(after, 100 * foot + total) < energy(before, 100 * foot + total)

  spec top = 100 * foot + total
  prove every height: Int {
    if before[from].barrels - moved >= room_below(before[from].beds, height)
        and before[to].barrels + moved <= room_below(before[to].beds, height) {
      energy(after, top) < energy(before, top)
    }
  } by {
    prove room_below(before[from].beds, height) >= height - 100 * foot
    downhill_loses_energy(before[from], moved, before[to], height, top)
  }
}
