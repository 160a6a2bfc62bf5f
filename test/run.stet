// Types into the built program, PROGRAM, on a terminal of its own, and checks what it draws. Each
// scene sets up its own logbook, so they can run alone or in any order.
import exec
import io
import settings
import tasks
import extra/tui

// The game keeps its logbook under this folder.
const state: Path = "state"
const logbook_path: Path = "state/wading/logbook"

// `screen` is a terminal emulator.
type Game { child: exec.Child, screen: tui.Pane }

// Starts the program with whatever logbook is there.
fn Game.new() -> Game {
  program = settings.program("PROGRAM") else panic("PROGRAM isn't set")
  options = exec.Start {
    input: :terminal,
    output: :terminal,
    error: :terminal,
    settings: [exec.EnvVar { name: "XDG_STATE_HOME", value: "state" }],
    rows: 24,
    columns: 80,
    input_permit: exec.any_input(),
  }

  :started(child) = exec.start(program, options) else panic("it didn't start")
  Game { child, screen: tui.Pane.new(80, 24, 0) }
}

fn Game.press(self, keys: Str) {
  terminal = Exec.stream(@child, :input) else panic("it has no terminal")
  terminal.add(keys.bytes)
}

// Returns none once the program has closed its terminal.
fn Game.next_output(self, timeout: Duration) -> List<u8>? {
  terminal = Exec.stream(@child, :input) else panic("it has no terminal")
  tasks.limit_waits(timeout, () => terminal.next())
}

// Plays the program's output on the screen until that shows `text`.
fn Game.wait_for(edit self, text: Str) {
  // The ripples never stop, so the limit has to cover the whole wait.
  deadline = Clock.monotonic() + 30s
  while not @screen.frame(0).text().contains(text) {
    output = @next_output(deadline - Clock.monotonic()) catch _ { none }
    _ = @screen.push(output else panic("it didn't show {text}, but {@screen.frame(0).text()}"))
  }
}

fn Game.expect_no_hint_for(edit self, time: Duration) {
  deadline = Clock.monotonic() + time
  loop {
    if @screen.frame(0).text().contains("A gull") { panic("it showed {@screen.frame(0).text()}") }
    output = @next_output(deadline - Clock.monotonic()) catch _ { return }
    _ = @screen.push(output else panic("it ended"))
  }
}

fn Game.expect_exit(self, status: Int) {
  // Read to the end, since it can't end while the terminal's buffer is full.
  while @next_output(10s) is not none {}
  if not (exec.wait_for_end(@child) is :exited(code) and code == status) {
    panic("it didn't exit with {status}")
  }
}

fn Game.quit(self) {
  @press("q")
  @expect_exit(0)
}

fn Game.type_at_five_a_second(self, keys: Str) {
  for at, key in keys.char_list() {
    if at > 0 { _ = tasks.sleep(200ms) }
    @press("{key}")
  }
}

fn expect_in_half_a_second<E>(what: Str, work: fn() fails E) {
  started = Clock.monotonic()
  work()
  taken = Clock.monotonic() - started
  if taken > 500ms { panic("{what} took {taken}") }
}

fn past_the_guide() -> Game {
  var game = Game.new()
  game.wait_for("THE GIANT GOES WADING")
  game.press("\r")
  game.wait_for("Wet Ankles")
  game
}

fn new_game() -> Game {
  io.remove_tree(state)
  past_the_guide()
}

// With a file where the logbook's folder should be, saves fail, even for root. So q asks.
fn new_game_that_cannot_save() -> Game {
  io.remove_tree(state)
  io.save(state, "")
  past_the_guide()
}

// The last voyage has the most positions, so its hints are the slowest.
fn new_game_on_the_last_voyage() -> Game {
  var game = new_game()
  game.press("<")
  game.wait_for("10. The Promise")
  game
}

fn put_logbook(logbook: [u8]) {
  io.remove_tree(state)
  io.make_folders("{state}/wading")
  io.save(logbook_path, logbook)
}

fn expect_to_open_at(shown: Str) {
  var game = Game.new()
  game.wait_for(shown)
  game.quit()
}

fn flood_only_after_the_wait() {
  var game = new_game()

  // This y arrives before the warning is drawn, so it doesn't count.
  game.press("dddy")
  game.wait_for("That step would flood Eelwick")
  game.wait_for("y flood it")
  game.press("y")
  game.wait_for("Eelwick is flooded")

  // This y comes too soon as well, whatever becomes of the hint that's asked for on the way.
  game.press("rdd<h>d")
  _ = tasks.sleep(50ms)
  game.press("y")
  game.wait_for("y flood it")
  game.press("n")
  game.wait_for("Steps 2 (par 14)")
  game.quit()
}

// The n answers the question about quitting, and the y comes too soon for the warning.
fn wait_again_after_the_question() {
  var game = new_game_that_cannot_save()
  game.press("ddd")
  game.wait_for("y flood it")
  game.press("q")
  game.wait_for("Your progress will be lost")
  game.press("ny")
  game.wait_for("y flood it")
  game.press("qy")
  game.expect_exit(0)
}

fn flood_and_win_while_saves_fail() {
  var game = new_game_that_cannot_save()
  game.press("ddd")
  game.wait_for("y flood it")
  game.press("y")
  game.wait_for("Eelwick is flooded")
  game.press("rwdddwddsdsddss")
  game.wait_for("Delivered")
  game.press("rdd")
  game.wait_for("Steps 2 (par 14, best 14)")
  game.press("qy")
  game.expect_exit(0)
}

fn undo_a_restart_from_a_warning() {
  var game = new_game()
  game.press("ddd")
  game.wait_for("y flood it")
  game.press("ru")
  game.wait_for("The restart is undone")
  game.quit()
}

fn get_the_slowest_hint() {
  var game = new_game_on_the_last_voyage()
  game.press("h")
  game.wait_for("She could finish in 42 steps")
  game.quit()
}

// A second game is refused while the first runs, and isn't once that has been killed.
fn kill_and_come_back() {
  var first = new_game()
  first.press("wdddrdd")
  first.wait_for("Steps 2 ")

  var second = Game.new()
  second.wait_for("another game is using it")
  second.expect_exit(1)

  _ = tasks.sleep(1s)
  _ = exec.stop(first.child, :kill, 10s)
  var next = Game.new()
  next.wait_for("Steps 2 ")
  next.press("uuu")
  next.wait_for("Steps 4 ")
  next.press("rq")
  next.expect_exit(0)
  expect_to_open_at("Steps 0 ")
}

// Plays that many steps after a restart, and returns the logbook that it leaves.
fn logbook_of_ten_thousand_steps() -> List<u8> {
  var game = new_game()
  game.press("wdddr")
  for hundreds in 1..=100 {
    game.press("ad".repeat(50))
    game.wait_for("Steps {hundreds * 100} ")
  }

  game.quit()
  io.read(logbook_path)
}

fn come_back_to_ten_thousand_steps(logbook: [u8]) {
  put_logbook(logbook)
  started = Clock.monotonic()
  var game = Game.new()
  game.wait_for("Steps 10000 ")
  opened = Clock.monotonic()
  if opened - started > 1s { panic("it took {opened - started} to start") }

  // A key that's held down repeats about 30 times a second.
  for steps in reverse 9970..10_000 {
    game.press("u")
    game.wait_for("Steps {steps} ")
  }

  if Clock.monotonic() - opened > 1s { panic("30 keys took {Clock.monotonic() - opened}") }
  game.press("\x03")
  game.expect_exit(130)
  expect_to_open_at("Steps 9970 ")
}

fn redo_a_thousand_of_ten_thousand_steps(logbook: [u8]) {
  put_logbook(logbook)
  var game = Game.new()
  game.wait_for("Steps 10000 ")
  for steps in reverse 9000..10_000 by 10 {
    game.press("u".repeat(10))
    game.wait_for("Steps {steps} ")
  }

  for steps in 9010..=9970 by 10 {
    game.press("x".repeat(10))
    game.wait_for("Steps {steps} ")
  }

  started = Clock.monotonic()
  for steps in 9971..=10_000 {
    game.press("x")
    game.wait_for("Steps {steps} ")
  }

  if Clock.monotonic() - started > 1s { panic("30 keys took {Clock.monotonic() - started}") }
  game.press("x")
  game.wait_for("Nothing to redo.")
  game.quit()
}

fn quit_among_hints(key: Str, status: Int) {
  var first = new_game_on_the_last_voyage()
  first.type_at_five_a_second("whuhxhuhxh")
  expect_in_half_a_second("quitting", () => {
    first.press(key)
    first.expect_exit(status)
  })

  var game = Game.new()
  game.wait_for("10. The Promise")
  game.wait_for("Steps 1 ")
  asked = Clock.monotonic()
  game.press("h")
  game.wait_for("\"Go down!\" She could finish in 43 steps.")

  // This hint is dropped, though there's time for it to be found.
  for (keys, shown) in [("u", "Steps 0 "), ("x", "Steps 1 "), ("hs", "Steps 2 ")] {
    game.press(keys)
    game.wait_for(shown)
  }

  game.expect_no_hint_for(2 * (Clock.monotonic() - asked))
  game.quit()
}

fn kill_among_hints() {
  var first = new_game_on_the_last_voyage()
  first.type_at_five_a_second("whshwhshwh")
  _ = tasks.sleep(1500ms)
  _ = exec.stop(first.child, :kill, 10s)

  var game = Game.new()
  game.wait_for("10. The Promise")
  game.wait_for("Steps 5 ")
  game.quit()
}

// Each of these is typed while the hint that was asked for just before it is being searched for.
fn play_among_hints() {
  var game = new_game_on_the_last_voyage()
  for (key, shown) in [
    ("w", "Steps 1 "),
    ("u", "Steps 0 "),
    ("x", "Steps 1 "),
    ("r", "Steps 0 "),
    ("l", "THE LOGBOOK"),
    ("l", "Steps 0 "),
    ("?", "THE GIANT GOES WADING"),
    ("\r", "Steps 0 "),
    (">", "1. Wet Ankles"),
  ] {
    game.press("h")
    _ = tasks.sleep(100ms)
    expect_in_half_a_second("showing {shown}", () => {
      game.press(key)
      game.wait_for(shown)
    })
  }

  game.quit()
}

fn main() {
  flood_only_after_the_wait()
  wait_again_after_the_question()
  flood_and_win_while_saves_fail()
  undo_a_restart_from_a_warning()
  get_the_slowest_hint()
  kill_and_come_back()

  long_logbook = logbook_of_ten_thousand_steps()
  come_back_to_ten_thousand_steps(long_logbook)
  redo_a_thousand_of_ten_thousand_steps(long_logbook)

  quit_among_hints("\x03", 130)
  quit_among_hints("q", 0)
  kill_among_hints()
  play_among_hints()
}
