// Small seas for tests to play on, the routes that they walk, and ways to compare what comes out.
import ./attempt { Attempt }
import ./chart { Chart, Direction, Floor, Plan }
import ./sea { Sea }

// Heights are in tenths of an inch. The basins start at these levels.
pub fn plan_of(map: Str, levels: [Floor] = [0]) -> Plan {
  var waters = List<(Text, Floor)>()
  for index, level in levels { waters.push(("Sea {index + 1}", level)) }
  Plan {
    map,
    marks: [
      ('A', :village("Ash", 60)),
      ('r', :bed(:ridge, 20)),
      ('f', :bed(:ford, -10)),
      ('s', :bed(:sandbank, -10)),
      ('_', :bed(:hollow, -60)),
    ],
    waters,
  }
}

pub fn sea_of(map: Str, levels: [Floor] = [0]) -> Sea { Sea.new(Chart.new(plan_of(map, levels))) }

// Every route in the tests is written as a player would type it.
pub table key_for(direction: Direction) -> Str {
  :up    => "w"
  :down  => "s"
  :left  => "a"
  :right => "d"
}

// These are on the first voyage. The last step into the deep would flood Eelwick.
pub const shortest_win = "wdddwddsdsddss"
pub const into_the_deep = "ddd"

pub fn directions(route: Str) -> List<Direction> {
  route.char_list().map(letter => {
    Direction.all.first_where(direction => key_for(direction) == "{letter}")
      else panic("{letter} isn't a direction")
  })
}

// Whether two attempts differ in nothing but what there is to redo.
pub fn is_same_but_for_redo(a: Attempt, b: Attempt) -> Bool {
  (a.track, a.set_aside, a.warning, a.best) == (b.track, b.set_aside, b.warning, b.best)
}

pub fn walked(take start: Sea, route: Str) -> Sea {
  var now = start
  for direction in directions(route) { now = now.after_step(direction) }
  now
}

// A screen, or a part of one, with just one space between its words.
pub fn words_of(screen: Str) -> Text { screen.words().list().join(" ") }
