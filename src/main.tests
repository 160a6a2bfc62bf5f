// These tests run the real main on a fake terminal. Time is simulated, so waiting takes no time.
import sockets { FakeSignals }
import system { FakeDisk, FakeEnv, FakeLog, FakeStdin, FakeStdout }
import unix { FakeTerminal }
import extra/tui

with Env = FakeEnv.new(),
  Fs, Disk, FileInfo, FileControl = FakeDisk.new(),
  Log = FakeLog.new(),
  Signals = FakeSignals.new(),
  Stdin = FakeStdin { input: [], stays_open: true },
  Stdout, Console = FakeStdout.new(),
  Terminal = FakeTerminal.new()

test "q quits, and the terminal is put back" {
  // If the q were lost, the program would rightly keep running.
  run_as_written()
  Stdin.after(1s, "\r")
  Stdin.after(2s, "q")
  expect main() == 0 and Terminal.mode is :normal

  // Only the cells that change are sent, so a later screen's words may arrive one by one.
  expect Stdout.out.contains("THE GIANT GOES WADING") and Stdout.out.contains("Ankles")
}

// Plays back all that the program wrote, and returns whether the terminal ever passed this test.
fn has_ever_shown(is_wanted: fn(tui.Pane) -> Bool) -> Bool {
  var pane = tui.Pane.new(80, 24, 0)
  for piece in Stdout.out.chunks(16) {
    _ = pane.push(piece)
    if is_wanted(pane) { return true }
  }

  false
}

fn has_drawn(text: Str) -> Bool { has_ever_shown(pane => pane.frame(0).text().contains(text)) }

test "a y in the same write as the step floods nothing, but one that answers the warning does" {
  run_as_written()
  for (time, typed) in [(1s, "\r"), (2s, "d"), (3s, "d"), (4s, "dy")] { Stdin.after(time, typed) }
  answers = each(false, true)
  if answers { Stdin.after(5s, "y") }
  Stdin.after(6s, "qy")
  expect main() == 0 and has_drawn("That step would flood Eelwick")
  expect has_drawn("Eelwick is flooded") == answers
}

test "q asks first when there's no home folder to save in, and y then quits" {
  run_as_written()
  for (time, typed) in [(1s, "\rdr>"), (2s, "q"), (3s, "q"), (4s, "d"), (5s, "q"), (6s, "y")] {
    Stdin.after(time, typed)
  }

  started = Clock.monotonic()
  expect main() == 0 and Terminal.mode is :normal and Clock.monotonic() - started >= 6s
  expect has_drawn("Your progress will be lost") and has_drawn("there's no home folder")
}

test "Ctrl-C quits at once, even at the question, and isn't a success" {
  run_as_written()
  Stdin.after(1s, each("", "\rd", "\rdq") + "\x03")
  expect main() == 130
}

test "the terminal is put back after SIGTERM" {
  run_as_written()  // If the signal were lost, the program would rightly keep running.
  Signals.after(1s, :term)
  _ = main()
  expect Terminal.mode is :normal and Signals.exit_signal == :term
}

test "it says so if there's no terminal" {
  Terminal.attached = false
  expect main() == 1 and Log.lines.any(line => line.contains("can't use the terminal"))
}

test "a depth on pale water is black if the terminal has just 16 colors" {
  run_as_written()
  term = each("xterm", "linux", "xterm-256color")
  Env.vars["TERM"] = term
  Stdin.after(1s, "\r")
  Stdin.after(2s, "q")
  expect main() == 0

  has_black_depth = has_ever_shown(pane => {
    pane.row(5).any(run => run.text.trim() == "1" and run.style.color is :black)
  })

  expect has_black_depth == (term != "xterm-256color")
}
