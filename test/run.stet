// Types into the built program, PROGRAM, on a terminal of its own, and checks what it draws.
import exec
import io
import settings
import tasks
import extra/tui

// `screen` is a terminal emulator.
type Game { child: exec.Child, screen: tui.Pane }

// The logbook goes in the folder `state`.
fn Game.new() -> Game {
  program = settings.program("PROGRAM") else panic("PROGRAM isn't set")
  options = exec.Start {
    input: :terminal,
    output: :terminal,
    error: :terminal,
    settings: [exec.EnvVar { name: "XDG_STATE_HOME", value: "state" }],
    rows: 24,
    columns: 80,
    input_permit: exec.any_input(),
  }

  :started(child) = exec.start(program, options) else panic("it didn't start")
  Game { child, screen: tui.Pane.new(80, 24, 0) }
}

fn Game.press(self, keys: Str) {
  terminal = Exec.stream(@child, :input) else panic("it has no terminal")
  terminal.add(keys.bytes)
}

// Returns none once the program has closed its terminal.
fn Game.next_output(self, timeout: Duration) -> List<u8>? {
  terminal = Exec.stream(@child, :input) else panic("it has no terminal")
  tasks.limit_waits(timeout, () => terminal.next())
}

// Plays the program's output on the screen until that shows `text`.
fn Game.wait_for(edit self, text: Str) {
  // The ripples never stop, so the limit has to cover the whole wait.
  deadline = Clock.monotonic() + 30s
  while not @screen.frame(0).text().contains(text) {
    output = @next_output(deadline - Clock.monotonic()) catch _ { none }
    _ = @screen.push(output else panic("it didn't show {text}, but {@screen.frame(0).text()}"))
  }
}

fn Game.expect_no_hint_for(edit self, time: Duration) {
  deadline = Clock.monotonic() + time
  loop {
    if @screen.frame(0).text().contains("A gull") { panic("it showed {@screen.frame(0).text()}") }
    output = @next_output(deadline - Clock.monotonic()) catch _ { return }
    _ = @screen.push(output else panic("it ended"))
  }
}

fn Game.expect_exit(self, status: Int) {
  // Read to the end, since it can't end while the terminal's buffer is full.
  while @next_output(10s) is not none {}
  if not (exec.wait_for_end(@child) is :exited(code) and code == status) {
    panic("it didn't exit with {status}")
  }
}

fn Game.type_at_five_a_second(self, keys: Str) {
  for at, key in keys.char_list() {
    if at > 0 { _ = tasks.sleep(200ms) }
    @press("{key}")
  }
}

fn expect_in_half_a_second<E>(what: Str, work: fn() fails E) {
  started = Clock.monotonic()
  work()
  taken = Clock.monotonic() - started
  if taken > 500ms { panic("{what} took {taken}") }
}

// The last voyage has the most positions, so its hints are the slowest.
fn new_game_on_the_last_voyage() -> Game {
  io.remove_tree("state")
  var game = Game.new()
  game.wait_for("THE GIANT GOES WADING")
  game.press("\r<")
  game.wait_for("10. The Promise")
  game
}

fn play_without_saving() {
  // With a file where the logbook's folder should be, saves fail, even for root. So q asks.
  io.save("state", "")
  var game = Game.new()
  game.wait_for("THE GIANT GOES WADING")
  game.press("\r")
  game.wait_for("Wet Ankles")

  // This y arrives before the warning is drawn, so it doesn't count.
  game.press("dddy")
  game.wait_for("That step would flood Eelwick")
  game.wait_for("y flood it")
  game.press("y")
  game.wait_for("Eelwick is flooded")
  game.press("rwdddwddsdsddss")
  game.wait_for("Delivered")

  // This y comes too soon as well, whatever becomes of the hint that's asked for on the way.
  game.press("rdd<h>d")
  _ = tasks.sleep(50ms)
  game.press("y")
  game.wait_for("y flood it")
  game.press("n")
  game.wait_for("Steps 2 (par 14, best 14)")

  // The n answers the question about quitting, and the y comes too soon for the warning.
  game.press("d")
  game.wait_for("y flood it")
  game.press("q")
  game.wait_for("Your progress will be lost")
  game.press("ny")
  game.wait_for("y flood it")
  game.press("ru")
  game.wait_for("The restart is undone")

  // The last voyage has the most positions, so its hint is the slowest.
  game.press("<h")
  game.wait_for("She could finish in 42 steps")
  game.press("qy")
  game.expect_exit(0)
  io.remove("state")
}

// A second game is refused while the first runs, and isn't once that has been killed.
fn kill_and_come_back() {
  var first = Game.new()
  first.wait_for("THE GIANT GOES WADING")
  first.press("\rwdddrdd")
  first.wait_for("Steps 2 ")

  var second = Game.new()
  second.wait_for("another game is using it")
  second.expect_exit(1)

  _ = tasks.sleep(1s)
  _ = exec.stop(first.child, :kill, 10s)
  var next = Game.new()
  next.wait_for("Steps 2 ")
  next.press("uuu")
  next.wait_for("Steps 4 ")
  next.press("rq")
  next.expect_exit(0)
}

fn come_back_to_ten_thousand_steps() {
  var first = Game.new()
  first.wait_for("Steps 0 ")
  for hundreds in 1..=100 {
    first.press("ad".repeat(50))
    first.wait_for("Steps {hundreds * 100} ")
  }

  first.press("q")
  first.expect_exit(0)

  started = Clock.monotonic()
  var game = Game.new()
  game.wait_for("Steps 10000 ")
  opened = Clock.monotonic()
  if opened - started > 1s { panic("it took {opened - started} to start") }

  // A key that's held down repeats about 30 times a second.
  for steps in reverse 9970..10_000 {
    game.press("u")
    game.wait_for("Steps {steps} ")
  }

  if Clock.monotonic() - opened > 1s { panic("30 keys took {Clock.monotonic() - opened}") }
  game.press("\x03")
  game.expect_exit(130)
}

// This goes on from the logbook that come_back_to_ten_thousand_steps leaves.
fn redo_a_thousand_steps() {
  var game = Game.new()
  game.wait_for("Steps 9970 ")
  for steps in reverse 8970..9970 by 10 {
    game.press("u".repeat(10))
    game.wait_for("Steps {steps} ")
  }

  for steps in 8980..=9940 by 10 {
    game.press("x".repeat(10))
    game.wait_for("Steps {steps} ")
  }

  started = Clock.monotonic()
  for steps in 9941..=9970 {
    game.press("x")
    game.wait_for("Steps {steps} ")
  }

  if Clock.monotonic() - started > 1s { panic("30 keys took {Clock.monotonic() - started}") }
  game.press("x")
  game.wait_for("Nothing to redo.")
  game.press("q")
  game.expect_exit(0)
}

fn quit_among_hints(key: Str, status: Int) {
  var first = new_game_on_the_last_voyage()
  first.type_at_five_a_second("whuhxhuhxh")
  expect_in_half_a_second("quitting", () => {
    first.press(key)
    first.expect_exit(status)
  })

  var game = Game.new()
  game.wait_for("10. The Promise")
  game.wait_for("Steps 1 ")
  asked = Clock.monotonic()
  game.press("h")
  game.wait_for("\"Go down!\" She could finish in 43 steps.")

  // This hint is dropped, though there's time for it to be found.
  for (keys, shown) in [("u", "Steps 0 "), ("x", "Steps 1 "), ("hs", "Steps 2 ")] {
    game.press(keys)
    game.wait_for(shown)
  }

  game.expect_no_hint_for(2 * (Clock.monotonic() - asked))
  game.press("q")
  game.expect_exit(0)
}

fn kill_among_hints() {
  var first = new_game_on_the_last_voyage()
  first.type_at_five_a_second("whshwhshwh")
  _ = tasks.sleep(1500ms)
  _ = exec.stop(first.child, :kill, 10s)

  var game = Game.new()
  game.wait_for("10. The Promise")
  game.wait_for("Steps 5 ")
  game.press("q")
  game.expect_exit(0)
}

// Each of these is typed while the hint that was asked for just before it is being searched for.
fn play_among_hints() {
  var game = new_game_on_the_last_voyage()
  for (key, shown) in [
    ("w", "Steps 1 "),
    ("u", "Steps 0 "),
    ("x", "Steps 1 "),
    ("r", "Steps 0 "),
    ("l", "THE LOGBOOK"),
    ("l", "Steps 0 "),
    ("?", "THE GIANT GOES WADING"),
    ("\r", "Steps 0 "),
    (">", "1. Wet Ankles"),
  ] {
    game.press("h")
    _ = tasks.sleep(100ms)
    expect_in_half_a_second("showing {shown}", () => {
      game.press(key)
      game.wait_for(shown)
    })
  }

  game.press("q")
  game.expect_exit(0)
}

fn main() {
  play_without_saving()
  kill_and_come_back()
  come_back_to_ten_thousand_steps()
  redo_a_thousand_steps()
  quit_among_hints("\x03", 130)
  quit_among_hints("q", 0)
  kill_among_hints()
  play_among_hints()
}
