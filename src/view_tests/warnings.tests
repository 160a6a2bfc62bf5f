// What a warning and a flood show, and how she answers them.
import ../helpers { shortest_win }
import ./player {
  back_at_the_brink, offering_redo, past_the_guide, play, screen_after, seen_warning,
}

test "a flood is shown before it's confirmed, just as it will be" {
  warned = screen_after(seen_warning)
  expect warned.contains("That step would flood Eelwick") and warned.contains("Steps 2 ")
  expect warned.contains("▄!!!▄")

  flooded = screen_after(seen_warning + "y")
  expect flooded.contains("Eelwick is flooded.") and flooded.contains("Steps 3 ")
  expect warned.lines()[4..20] == flooded.lines()[4..20]
}

test "a warning and a flood name just the villages that are under water" {
  // Lastholm is the first village on the last voyage's map, and Brine is the second.
  (route, names, verb) =
    each(("<wdsdwawdsddddsd", "Brine", "is"), ("<dwdddddsdsd", "Lastholm and Brine", "are"))

  expect screen_after(route).contains("That step would flood {names}, as you can see.")
  expect screen_after(route + "|y").lines()[20] == "{names} {verb} flooded."
}

test "holding the key down or pressing Enter leaves the warning up" {
  expect screen_after(seen_warning + "h") == screen_after(seen_warning)
  expect screen_after(seen_warning + "ddd\r ") == screen_after(seen_warning)
}

test "a warning can be turned down, and a flood undone" {
  expect screen_after(seen_warning + each("n", "u", "a", "w", "\x1b")) == back_at_the_brink()
  expect screen_after(seen_warning + each("yu", "yddu")) == offering_redo(back_at_the_brink())
}

test "Enter doesn't lead on from a flood" {
  expect screen_after(seen_warning + "y\r").contains("Eelwick is flooded.")
}

test "she takes no more steps once a voyage is won or flooded" {
  ending = each(seen_warning + "y", shortest_win)
  expect screen_after(ending + each("w", "a", "s", "d", "h")) == screen_after(ending)
}

test "no keys but y flood a village, on a screen of any size" (
  choices: List<u8>,
  columns: u8,
  rows: u8,
) {
  set_time_limit(120s)  // A long input asks for many hints, and each is a search.
  letters = "wasdwasdddduxrn><h?lq\r|"
  var app = past_the_guide()
  _ = play(edit app, choices.map(choice => "{Char(letters[choice % letters.size])}").join(""))
  expect app.attempts.all(attempt => attempt.outcome() is not :flooded)
  _ = play(edit app, "", (Int(columns), Int(rows)))
}
