// Searches for the shortest way to finish a voyage with every doorstep dry.
import ./chart { Direction }
import ./sea { Sea, Thing }

// All that tells two seas on one chart apart.
pub data Position { giant: Size, things: List<Thing>, barrels: List<Size> }

pub fn position(sea: Sea) -> Position {
  Position { giant: sea.giant, things: sea.things, barrels: sea.basins.map(basin => basin.barrels) }
}

// A position, with the shortest route that's left from it, if there is one.
pub type Hint { pub readonly from: Sea, pub readonly route: List<Direction>? }

pub fn hint(sea: Sea) -> Hint { Hint { from: sea, route: shortest_route(sea) } }

// Returns none if no route is left. The search is breadth first, and may visit every position.
pub fn shortest_route(start: Sea) -> List<Direction>? {
  var seen = Set.of([position(start)]), queue = Deque<(Sea, List<Direction>)>()
  queue.push_back((start, []))
  while queue.pop_front() is some((sea, route)) {
    if not sea.flooded().is_empty() { continue }
    if sea.mills_waiting() == 0 { return route }
    for direction in Direction.all {
      next = sea.after_step(direction) catch _ { continue }
      if seen.add(position(next)) { queue.push_back((next, route + [direction])) }
    }
  }

  none
}
