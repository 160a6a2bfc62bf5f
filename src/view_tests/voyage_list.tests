// Turning to another voyage, by a key or from the list.
import ../helpers { shortest_win, words_of }
import ./player { back_at_the_brink, right, screen_after, seen_warning }

test "each voyage keeps its place while another is on the screen" {
  expect screen_after("<").contains("10. The Promise")
  expect screen_after("dd>w<") == back_at_the_brink()
}

test "the keys for the next and the previous voyage always work, and the bottom line gives them" {
  before = each("", "ddd", seen_warning, seen_warning + "y", shortest_win)
  expect screen_after(before).lines()[23].contains("< > voyage")

  (key, title) = each((">", "2. The Ferry"), (".", "2. The Ferry"), ("<", "10. "), (",", "10. "))
  expect screen_after(before + key).starts_with(title)
}

// The words in each of the list's rows, with one space between them.
fn list_rows(screen: Text) -> List<Text> {
  screen.lines().filter(line => line.contains(" par ")).map(line => words_of(line))
}

test "the list has each voyage's par, best, star and steps under way" {
  screen = screen_after("{shortest_win}>dd" + each("l", "L"))
  rows = list_rows(screen)
  expect rows.size == 10 and rows[9] == "10. The Promise par 42" and not screen.contains("…")
  expect rows[0] == "1. Wet Ankles par 14 best 14 ★"
  expect rows[1] == "> 2. The Ferry par 16 2 steps under way"

  (typed, ending) = each(
    ("ad{shortest_win}rd", " best 16 1 step under way"),
    (seen_warning, " 2 steps under way"),
    (seen_warning + "y", ""),
    ("ddr", ""),
  )

  expect list_rows(screen_after(typed + "l"))[0] == "> 1. Wet Ankles par 14{ending}"
}

test "the list goes round at its ends, and only Enter turns to the voyage that's chosen" {
  (up, down) = each(("w", "s"), ("W", "S"), ("\x1b[A", "\x1b[B"))
  listed = "{shortest_win}>ddl"
  expect screen_after("{listed}r{up}{up}\r") == screen_after("{shortest_win}<")
  expect screen_after("{listed}{up}{up}\rl{down}\r") == screen_after(shortest_win)
  expect screen_after("{listed}{up}{up}\rl{down}" + each("\x1b", "l"))
    == screen_after("{shortest_win}<")
}

test "other keys do nothing in the list, and a hint doesn't follow her to another voyage" {
  key = each("r", "u", "x", "\x7f", "a", "d", "h", "y", "n", ">", "<", "?", " ", right)
  expect screen_after("ddl{key}") == screen_after("ddl")
  expect screen_after("ddhl{key}l") == screen_after("ddh")
  expect screen_after("hls\r") == screen_after(">")
}
