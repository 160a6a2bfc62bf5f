// Types into the built program, PROGRAM, on a terminal of its own, and checks what it draws.
import exec
import io
import net
import settings
import tasks
import extra/tui

// Plays the program's output on `screen`, which is a terminal emulator, until that shows `text`.
fn wait_for(terminal: net.Conn, edit screen: tui.Pane, text: Str) {
  // The ripples never stop, so the limit has to cover the whole wait.
  deadline = Clock.monotonic() + 30s
  while not screen.frame(0).text().contains(text) {
    output = tasks.limit_waits(deadline - Clock.monotonic(), () => terminal.next()) catch _ { none }
    _ = screen.push(output else panic("it didn't show {text}, but {screen.frame(0).text()}"))
  }
}

fn main() {
  // With a file where the logbook's folder should be, saves fail, even for root. So q asks.
  io.save("state", "")
  program = settings.program("PROGRAM") else panic("PROGRAM isn't set")
  options = exec.Start {
    input: :terminal,
    output: :terminal,
    settings: [exec.EnvVar { name: "XDG_STATE_HOME", value: "state" }],
    rows: 24,
    columns: 80,
    input_permit: exec.any_input(),
  }

  :started(child) = exec.start(program, options) else panic("it didn't start")
  terminal = Exec.stream(child, :input) else panic("it has no terminal")
  var screen = tui.Pane.new(80, 24, 0)
  wait_for(terminal, edit screen, "THE GIANT GOES WADING")
  terminal.add("\r".bytes)
  wait_for(terminal, edit screen, "Wet Ankles")

  // This y arrives before the warning is drawn, so it doesn't count.
  terminal.add("dddy".bytes)
  wait_for(terminal, edit screen, "That step would flood Eelwick")
  wait_for(terminal, edit screen, "y flood it")
  terminal.add("y".bytes)
  wait_for(terminal, edit screen, "Eelwick is flooded")
  terminal.add("rwdddwddsdsddss".bytes)
  wait_for(terminal, edit screen, "Delivered")

  // The search for a hint holds up the warning, and this y is typed in the meantime.
  terminal.add("rdd<h>d".bytes)
  _ = tasks.sleep(50ms)
  terminal.add("y".bytes)
  wait_for(terminal, edit screen, "y flood it")
  terminal.add("n".bytes)
  wait_for(terminal, edit screen, "Steps 2 (par 14, best 14)")

  // The n answers the question about quitting, and the y comes too soon for the warning.
  terminal.add("d".bytes)
  wait_for(terminal, edit screen, "y flood it")
  terminal.add("q".bytes)
  wait_for(terminal, edit screen, "Your progress will be lost")
  terminal.add("ny".bytes)
  wait_for(terminal, edit screen, "y flood it")
  terminal.add("ru".bytes)
  wait_for(terminal, edit screen, "The restart is undone")

  // The last voyage has the most positions, so its hint is the slowest.
  terminal.add("<h".bytes)
  wait_for(terminal, edit screen, "She could finish in 42 steps")
  terminal.add("qy".bytes)

  // Read to the end, since it can't end while the terminal's buffer is full.
  while tasks.limit_waits(10s, () => terminal.next()) is not none {}
  if not exec.wait_for_end(child) is :exited(0) { panic("it didn't end cleanly") }
}
