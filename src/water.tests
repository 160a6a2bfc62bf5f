fn flat(squares: Size, barrels: Size) -> Basin { Basin { beds: List.filled(squares, 0), barrels } }

fn both_ways(a: Size, b: Size, crest: Height) -> List<Ridge> {
  [Ridge { from: a, to: b, crest }, Ridge { from: b, to: a, crest }]
}

fn settled(take basins: List<Basin>, ridges: [Ridge]) -> List<Size> {
  settle(edit basins, ridges)
  basins.map(basin => basin.barrels)
}

test "water fills the deepest squares first" {
  beds: Beds = [-3, -1, 2]
  expect Basin { beds, barrels: 0 }.level() is none
  expect Basin { beds, barrels: 2 }.level() == -1
  expect Basin { beds, barrels: 3 }.level() == 0
  expect Basin { beds, barrels: 8 }.level() == 2
  expect Basin { beds, barrels: 9 }.level() == 3
}

test "water that's level with a crest stays, and one more barrel crosses" {
  expect settled([flat(4, 40), flat(2, 0)], both_ways(0, 1, 10)) == [40, 0]
  expect settled([flat(4, 41), flat(2, 0)], both_ways(0, 1, 10)) == [40, 1]
  expect settled([flat(2, 0), flat(4, 41)], both_ways(0, 1, 10)) == [1, 40]
}

test "basins that both stand above their ridge come level" {
  expect settled([flat(4, 120), flat(2, 0)], both_ways(0, 1, 10)) == [80, 40]
}

test "the lower of two ridges takes all that it can" {
  ridges = both_ways(0, 1, 12) + both_ways(0, 2, 10)
  expect settled([flat(4, 60), flat(9, 0), flat(9, 0)], ridges) == [40, 0, 20]

  // The thirteenth barrel in the small basin would lie no lower in the first, so it stays.
  expect settled([flat(4, 70), flat(9, 0), flat(1, 0)], ridges) == [48, 9, 13]
}

test "water runs on through a full basin" {
  ridges = both_ways(0, 1, 10) + both_ways(1, 2, 5)
  expect settled([flat(4, 100), flat(2, 10), flat(20, 0)], ridges) == [40, 10, 60]
}

test "a basin gets nothing while no water reaches its ridge, however low it lies" {
  ridges = both_ways(0, 2, 10) + both_ways(2, 1, 30)
  pit = Basin { beds: [-50], barrels: 0 }
  expect settled([flat(4, 60), pit, flat(9, 0)], ridges) == [40, 0, 20]
}

type Low = Int where -6 <= it <= 6
type Pool { bed: Low, other_beds: [Low; 2], barrels: u8 }

fn Pool.basin(self) -> Basin {
  Basin { beds: [@bed, @other_beds[0], @other_beds[1]], barrels: Size(@barrels) }
}

// The height of each barrel in a basin, found by dropping them one by one on the lowest square.
fn heights_of_barrels(basin: Basin, count: Size) -> List<Int> {
  var tops = basin.beds.map(bed => Int(bed)), heights = List<Int>()
  for _ in 0..count {
    lowest = tops.find_min_by(top => top) else panic("a basin has squares")
    tops[lowest] += 1
    heights.push(tops[lowest])
  }

  heights
}

test "two basins settle as if the barrels were carried over one by one" (
  a: Pool,
  b: Pool,
  crest: Low,
) {
  total = Int(a.barrels) + b.barrels
  heights = [a, b].map(pool => heights_of_barrels(pool.basin(), total + 1))
  var held: List<Size> = [Size(a.barrels), Size(b.barrels)]
  for (from, to) in [(0, 1), (1, 0)] {
    while held[from] > 0 and heights[from][held[from] - 1] > max(crest, heights[to][held[to]]) {
      held[from] -= 1
      held[to] += 1
    }
  }

  expect settled([a.basin(), b.basin()], both_ways(0, 1, crest)) == held
}

test "a ring of basins comes to rest, and stays at rest" (pools: [Pool; 3], crests: [Low; 3]) {
  ridges = both_ways(0, 1, crests[0]) + both_ways(1, 2, crests[1]) + both_ways(2, 0, crests[2])
  var basins = pools.map(pool => pool.basin())
  settle(edit basins, ridges)
  expect settled(basins, ridges) == basins.map(basin => basin.barrels)
}
