// The guide's pages, and its keys.
import ../app { App }
import ./player { play, right, screen_after }

test "the game opens with the guide, and ? brings it back" {
  var app = App.new()
  opening = play(edit app, "")
  expect opening.contains("THE GIANT GOES WADING")
  expect play(edit app, ">").contains("spills into the next basin")
  expect screen_after(each("d?", "?>\r?")) == opening
}

test "the guide's pages turn both ways, and Enter starts play from either" {
  first = screen_after("?")
  second = screen_after("?" + each(">", ".", right, ">>"))
  expect first.lines()[23].contains("> next page") and second.lines()[23].contains("< first page")
  expect screen_after("?>" + each("<", ",", "\x1b[D", "<<")) == first
  expect screen_after(each("?", "?>") + "\r") == screen_after("")
}

test "Space, Escape and ? each close the guide's second page" {
  var app = App.new()
  expect play(edit app, ">").contains("< first page")

  screen = play(edit app, each(" ", "\x1b", "?"))
  expect screen.starts_with("1. Wet Ankles") and screen.contains("Steps 0 ")
}

// Each name in the guide, and something in the bottom row of its picture.
const pictures: List<(Text, Text)> = [
  ("The giant", "▟█▙"),
  ("The sea", "3"),
  ("A village", "E"),
  ("A millstone", "▀▀▀"),
  ("A mill", "mill"),
  ("A barge", "▜███▛"),
  ("A ford", "ford"),
  ("A ridge", "+1.0"),
  ("A sandbank", "sand"),
  ("A crag", "/  \\"),
  ("A dry pan", ". ."),
]

test "the guide fits, explains par, and has each picture by its name and apart from the others" {
  pages = screen_after("?") + "\n" + screen_after("?>")
  expect pages.contains("Par is the fewest steps") and not pages.contains("…")

  lines = pages.lines()
  for (name, picture) in pictures {
    row = lines.find_where(line => line.ends_with(name)) else panic("{name} isn't explained")
    expect lines[row + 1].trim().starts_with(picture) and lines[row + 1].ends_with(".")
    expect lines[row - 1].is_blank() and lines[row + 2].is_blank()
  }
}
