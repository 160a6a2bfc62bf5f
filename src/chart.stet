// The part of a voyage that never changes: its ground, basins, ridges and villages. A chart is
// worked out from a plan, which is how a voyage is written down.
import ./water { Ridge, foot }

pub type Floor = Int where -9 * foot <= it <= 9 * foot

pub table Direction | east: Int | south: Int {
  up                | 0         | -1
  down              | 0         | 1
  left              | -1        | 0
  right             | 1         | 0
}

// Ground that water can cover. The kinds that hold a basin make it up, and the rest lie around it.
pub table BedKind | holds_basin: Bool {
  sea             | true
  hollow          | true
  ford            | false
  sandbank        | false
  ridge           | false
}

pub data Bed { kind: BedKind, floor: Floor, basin: Size }

// Grass and mills are too high for any water. A village is known by its place in `Chart.villages`.
pub type Ground = crag | grass | mill | village(Size) | bed(Bed)

// What a letter on a plan's map stands for.
pub type Mark = bed(BedKind, floor: Floor) | village(name: Text, doorstep: Floor)

// Each word of the map is a square. Its first character is `#` for a crag, `.` for grass, `x` for
// a mill, a digit for that many feet of sea, or a letter from `marks`. A second character is a
// piece that starts there. `waters` names the basins in reading order, with their first levels.
pub data Plan { map: Text, marks: List<(Char, Mark)>, waters: List<(Text, Floor)> }

// A basin's name, and each of its squares with the height of the floor there.
pub data Outline { name: Text, first_level: Floor, floors: List<(Size, Floor)> }

// `basins` are those that lap at the village.
pub data Village { name: Text, doorstep: Floor, basins: List<Size> }

// A square is known by its place in reading order.
pub data Chart {
  columns: Size where it > 0,
  grounds: List<Ground>,
  pieces: List<(Size, Char)> = [],
  outlines: List<Outline> = [],
  ridges: List<Ridge> = [],
  villages: List<Village> = [],
}

// Plans are part of the program, so a mistake in one is a panic.
pub fn Chart.new(plan: Plan) -> Chart {
  claim result.has_every_ridge_and_shore() and result.has_only_real_ridges_and_shores()

  rows = plan.map.lines().map(line => line.words().map(word => word.char_list()))
  columns = rows[0].size
  if rows.any(row => row.size != columns) { panic("a map's rows differ in length") }

  var chart = Chart { columns, grounds: [] }
  for row in rows {
    for word in row {
      if word.get(1) is some(piece) { chart.pieces.push((chart.grounds.size, piece)) }
      chart.add_ground(word[0], plan.marks)
    }
  }

  chart.divide_into_basins(plan.waters)
  chart.find_ridges_and_shores()
  chart
}

pub fn Chart.rows(self) -> Size { @grounds.size / @columns }

// What `beside` means, without the table of directions.
pub spec fn Chart.square_beside(self, square: Size, direction: Direction) -> Int? {
  column = square % @columns
  next = match direction {
    :up => square - @columns
    :down => square + @columns
    :left => if column > 0 { square - 1 } else { -1 }
    :right => if column < @columns - 1 { square + 1 } else { -1 }
  }

  if 0 <= next < @grounds.size / @columns * @columns { next } else { none }
}

// The next square that way, or none at the edge of the map.
pub fn Chart.beside(self, square: Size, direction: Direction) -> Size? {
  claim result == @square_beside(square, direction)

  column = square % @columns + direction.east
  row = square / @columns + direction.south
  if 0 <= column < @columns and 0 <= row < @rows() { row * @columns + column } else { none }
}

pub fn Chart.bed(self, square: Size) -> Bed? {
  if @grounds[square] is :bed(bed) { bed } else { none }
}

spec fn Chart.are_neighbors(self, square: Size, next: Size) -> Bool {
  @square_beside(square, :up) == some(next)
    or @square_beside(square, :down) == some(next)
    or @square_beside(square, :left) == some(next)
    or @square_beside(square, :right) == some(next)
}

fn Chart.neighbors(self, square: Size) -> List<Size> {
  claim every next: Size { result.has(next) == @are_neighbors(square, next) }

  Direction.all.filter_map(direction => @beside(square, direction))
}

// A bed's basin is filled in later, by `divide_into_basins`.
fn Chart.add_ground(edit self, letter: Char, marks: [(Char, Mark)]) {
  ground: Ground = match letter {
    '#' => :crag
    '.' => :grass
    'x' => :mill
    '1'..='9' => :bed(Bed { kind: :sea, floor: (Int('0') - Int(letter)) * foot, basin: 0 })
    else => {
      (_, mark) = marks.first_where(each => each.0 == letter) else panic("{letter} isn't marked")
      match mark {
        :bed(kind, floor) => :bed(Bed { kind, floor, basin: 0 })
        :village(name, doorstep) => {
          @villages.push(Village { name, doorstep, basins: [] })
          :village(@villages.size - 1)
        }
      }
    }
  }

  @grounds.push(ground)
}

fn Chart.holds_basin(self, square: Size) -> Bool {
  @bed(square) is some(bed) and bed.kind.holds_basin
}

// A basin is a connected stretch of sea or hollow. Any other bed joins the first basin beside it.
fn Chart.divide_into_basins(edit self, waters: [(Text, Floor)]) {
  var found: List<Size?> = List.filled(@grounds.size, none)
  for first in 0..@grounds.size {
    if found[first] is not none or not @holds_basin(first) { continue }
    (name, first_level) = waters.get(@outlines.size) else panic("a basin has no name")
    var to_visit: List<Size> = [first]
    while to_visit.pop() is some(square) {
      found[square] = @outlines.size
      to_visit.extend(@neighbors(square).filter(next => found[next] is none and @holds_basin(next)))
    }

    @outlines.push(Outline { name, first_level, floors: [] })
  }

  if @outlines.size != waters.size { panic("a named basin isn't on the map") }
  for square in 0..@grounds.size {
    bed = @bed(square) else continue
    basin = found[square]
      else @neighbors(square).filter_map(next => found[next]).min()
      else panic("square {square} is beside no basin")
    @grounds[square] = :bed(Bed { ..bed, basin })
    @outlines[basin].floors.push((square, bed.floor))
  }
}

// The ridge that water would cross from one square to another, if they lie in different basins.
spec fn ridge_between(grounds: [Ground], square: Size, next: Size) -> Ridge? {
  (some(:bed(here)), some(:bed(there))) = (grounds.get(square), grounds.get(next)) else return none
  if here.basin == there.basin { return none }
  Ridge { from: here.basin, to: there.basin, crest: max(here.floor, there.floor) }
}

// A village and a basin, if one square is that village and the other lies in that basin.
spec fn shore_between(grounds: [Ground], square: Size, next: Size) -> (Size, Size)? {
  match (grounds.get(square), grounds.get(next)) {
    (some(:village(village)), some(:bed(bed))) => (village, bed.basin)
    else => none
  }
}

spec fn Chart.has_border(self, square: Size, next: Size) -> Bool {
  (if ridge_between(@grounds, square, next) is some(ridge) { @ridges.has(ridge) })
    and if shore_between(@grounds, square, next) is some((village, basin)) {
      village < @villages.size and @villages[village].basins.has(basin)
    }
}

pub spec fn Chart.has_every_ridge_and_shore(self) -> Bool {
  every square: Size, next: Size {
    if @are_neighbors(square, next) { @has_border(square, next) }
  }
}

pub spec fn Chart.has_only_real_ridges_and_shores(self) -> Bool {
  every ridge in @ridges {
    any square: Size, next: Size {
      @are_neighbors(square, next) and ridge_between(@grounds, square, next) == some(ridge)
    }
  }
    and every index, village in @villages {
      every basin in village.basins {
        any square: Size, next: Size {
          @are_neighbors(square, next)
            and shore_between(@grounds, square, next) == some((index, basin))
        }
      }
    }
}

// Wherever two basins touch there's a ridge, as high as the higher square. So a ford that parts
// two seas holds water back too.
fn Chart.find_ridges_and_shores(edit self) {
  proved require @ridges.is_empty() and every village in @villages { village.basins.is_empty() }
  claim @has_every_ridge_and_shore() and @has_only_real_ridges_and_shores()

  for square in 0..@grounds.size {
    invariant every done in 0..square {
      every next: Size {
        if @are_neighbors(done, next) { @has_border(done, next) }
      }
    }

    neighbors = @neighbors(square)
    for at, next in neighbors {
      invariant @has_only_real_ridges_and_shores()
      invariant every done in 0..square {
        every other: Size {
          if @are_neighbors(done, other) { @has_border(done, other) }
        }
      }

      invariant every i in 0..at { @has_border(square, neighbors[i]) }

      there = @bed(next) else continue
      match @grounds[square] {
        :bed(here) if here.basin != there.basin => {
          crest = max(here.floor, there.floor)
          @ridges.push_unique(Ridge { from: here.basin, to: there.basin, crest })
        }
        :village(village) => @villages[village].basins.push_unique(there.basin)
        else => {}
      }
    }
  }
}
