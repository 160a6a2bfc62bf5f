import ./app { App, Command }
import ./helpers { directions, into_the_deep, is_same_but_for_redo, shortest_win }

fn first_voyage(route: Str = "", set_aside: Str = "", best: Str? = none) -> Logbook {
  entry = Entry {
    route: directions(route),
    set_aside: [directions(set_aside)],
    best: best.map(steps => directions(steps)),
  }

  Logbook { current: 0, entries: [entry] }
}

fn open(contents: [u8]) -> App { App.from_logbook(decode(contents)) }

test "a logbook gives back its route, its restart and its best" {
  app = open(encode(first_voyage("dd", "w", shortest_win)))
  attempt = app.attempt()
  expect attempt.steps() == 2 and attempt.set_aside[0].past.size == 1
  expect attempt.best_steps() == 14 and app.guide_page is none
}

test "any play comes back exactly, less a warning, a flood or a redo" (commands: List<Command>) {
  var app = App.new()
  for direction in directions(shortest_win) { app.obey(:go(direction)) }
  for command in commands {
    if command is :hint { continue }  // It changes no voyage, and is slow.
    app.mark_warning_seen()
    app.obey(command)
  }

  back = open(encode(app.logbook()))
  expect back.current == app.current and back.attempts.size == app.attempts.size
  for index, attempt in app.attempts {
    var dry = copy attempt
    if dry.warning is not none or dry.outcome() is :flooded { dry.undo() }
    expect is_same_but_for_redo(back.attempts[index], dry)
      and back.attempts[index].undone.is_empty()
  }
}

test "a voyage that was flooded opens just before that step" {
  var app = App.new()
  for direction in directions(into_the_deep) { app.obey(:go(direction)) }
  app.mark_warning_seen()
  if each(false, true) { app.obey(:confirm) }
  expect app.logbook().entries[0].route == directions("dd")
}

test "a position is refused if a step on the way is blocked, floods or follows a win" {
  route = each("aa", into_the_deep, into_the_deep + "a", shortest_win + "w")
  logbook = each(first_voyage(route), first_voyage(set_aside: route))
  expect App.from_logbook(logbook) fails :unreachable
}

test "a best is refused unless its last step wins, with every doorstep dry on the way" {
  best = each("", "dd", "aa", shortest_win + "w", "dddaaa" + shortest_win)
  expect App.from_logbook(first_voyage(best: best)) fails :false_best
}

test "a voyage that the game doesn't have is refused" {
  var logbook = App.new().logbook()
  if each(false, true) { logbook.current = 10 } else { logbook.entries.push(logbook.entries[0]) }
  expect App.from_logbook(logbook) fails :no_voyage
}

test "a file is refused if it's empty, cut short anywhere, too long or something else" {
  whole = encode(first_voyage("dd", "w", shortest_win))
  expect decode("") fails :empty
  expect decode("hello") fails :other_file
  expect decode(concat([whole, "\n"])) fails :damaged
  for size in 1..whole.size { expect decode(whole[..size]) fails :damaged }
}

test "with any bit flipped, a logbook is refused or opens dry, with its best" {
  whole = encode(first_voyage("dd", "w", shortest_win))
  for bit in 0..whole.size * 8 {
    var damaged = copy whole
    damaged[bit / 8] ^= u8(1 << (bit % 8))
    app = open(damaged) catch _ { continue }
    expect app.attempts.all(attempt => attempt.outcome() is not :flooded)
    expect app.attempts[0].best_steps() == 14
  }
}
