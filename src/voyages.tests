import ./attempt { Attempt }
import ./chart { Chart, Direction }
import ./pilot
import ./sea { Sea }
import ./water

fn start(plan: Plan) -> Sea { Sea.new(Chart.new(plan)) }

fn plan_called(title: Str) -> Plan {
  all.first_where(voyage => voyage.title == title)?.plan else panic("no voyage is called {title}")
}

test "every voyage can be won without a warning in its par, and no sooner" {
  set_time_limit(120s)
  voyage = all[each(0..all.size)]
  route = pilot.shortest_route(start(voyage.plan)) else panic("{voyage.title} can't be won")
  expect route.size == voyage.par

  var attempt = Attempt.new(start(voyage.plan))
  for direction in route { attempt.step(direction) }
  expect attempt.outcome() is :won
}

test "every voyage starts dry and at rest, with each village beside some water" {
  sea = start(all[each(0..all.size)].plan)
  var basins = copy sea.basins
  water.settle(edit basins, sea.chart.ridges)
  expect basins == sea.basins and Attempt.new(sea).outcome() is :underway
  expect sea.chart.villages.all(village => not village.basins.is_empty())
}

// A step is proved to keep pieces off crags and villages, if that's how they start.
test "every voyage starts with one giant, and each piece on ground that it can stand on" {
  sea = start(all[each(0..all.size)].plan)
  expect sea.chart.pieces.count(piece => piece.1 == 'G') == 1 and sea.things[sea.giant] is :nothing
  for (square, piece) in sea.chart.pieces {
    ground = sea.chart.grounds[square]
    expect ground is :bed(_) or (ground is :grass and piece != 'B')
  }
}

test "a voyage with a ridge can't be won without spilling over it" {
  set_time_limit(120s)
  var plan = all[each(0..all.size)].plan
  if plan.waters.size == 1 { return }
  for edit mark in plan.marks {
    if mark.1 is :bed(:ridge, _) { mark.1 = :bed(:ridge, 1000) }
  }

  expect pilot.shortest_route(start(plan)) is none
}

test "a voyage with a spare stone can't be won without it" {
  set_time_limit(120s)
  plan = plan_called(each("A Stone to Spare", "Heavy Water"))
  (before, after) = each(plan.map.cut('o'), plan.map.cut_last('o'))
  map = before + (after else panic("there's no stone"))
  expect pilot.shortest_route(start(Plan { ..plan, map })) is none
}

// A chart takes each basin to be one sheet of water, which it wouldn't be if a shoal in it dried.
test "no play uncovers the sea bed, and every voyage has a village that can be flooded" {
  set_time_limit(120s)
  first = start(all[each(0..all.size)].plan)
  var seen = Set.of([pilot.position(first)]), to_visit: List<Sea> = [first], can_flood = false
  while to_visit.pop() is some(sea) {
    // The shallowest sea is a foot deep, and a hollow is higher than that.
    for index, basin in sea.basins {
      is_sea = sea.chart.outlines[index].floors.any(((_, floor)) => floor <= -water.foot)
      expect not is_sea or basin.is_above(-water.foot)
    }

    if not sea.flooded().is_empty() {
      can_flood = true
      continue
    }

    for direction in Direction.all {
      next = sea.after_step(direction) catch _ { continue }
      if seen.add(pilot.position(next)) { to_visit.push(next) }
    }
  }

  expect can_flood
}
