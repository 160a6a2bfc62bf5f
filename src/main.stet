// The Giant Goes Wading. This takes over the terminal until the player quits.
import cli
import io
import screen_io { ScreenIo }
import settings
import system
import tasks
import terminal
import extra/term_ui as ui
import ./app { App }
import ./gull { Hints, Search }
import ./logbook { Flaw }
import ./logbook_file { Clash, LogbookFile, Place }
import ./saver { Progress, Saves }
import ./view

// Push millstones across a small sea, as a giant whose own body raises the water.
data Options {
  logbook: cli.File?,  // keep the game in this file, and not in the usual one
}

Options is cli.Cli { logbook as "--logbook PATH" }

// How long the program has to finish after a signal such as SIGTERM.
const time_to_stop = 5s

// The tasks that run beside the view wake this when they have something for it to show.
const redraw = tasks.Notify.new()

// Takes over the terminal, runs the view until it ends, and then puts the terminal back.
fn run_on_screen(edit app: App) -> ui.Ending {
  palette = terminal.palette(:output)
  (ending, received) = terminal.full_screen(time_to_stop, screen => with ScreenIo = screen.io() {
    ending = ui.run(
      edit app,
      ui.Options { uses_mouse: false, uses_alt: false, redraw_on: redraw },
      (edit draft, edit provider) => with ui.View = edit provider {
        if Hints.found() is some(hint) { draft.offer_hint(hint) }
        view.show(edit draft, palette, Saves.is_failing(), saver.finish)
        Hints.want(draft.wanted_hint())

        // Nothing changes under the guide, and a new player gets no logbook until it's closed.
        if draft.guide_page is none { Saves.offer(draft.logbook()) }
      },
    )

    // While the terminal is still taken over, a second Ctrl-C can't cut this short.
    _ = as_cleanup(saver.finish)
    ending
  })

  // If a signal stopped the program, it exits by that signal once main has returned.
  if received is some(signal) { Signals.exit_with_signal(signal) }
  ending
}

fn run_with_hints(edit app: App) -> ui.Ending {
  with Hints = Search.new() {
    tasks.cancel_when(() => run_on_screen(edit app), () => gull.keep_searching(redraw))
  }
}

// The file, and the game that it holds, if it holds one yet.
fn open_game(place: Place) -> (LogbookFile?, App?) {
  (file, found) = logbook_file.open(place)
  (file, App.from_logbook(found else return (file, none)))
}

fn main() -> u8 {
  options = cli.read<Options>("wading") catch e { return cli.report(e) }
  place = logbook_file.place(options.logbook) catch e { return settings.report(e) }
  var (file, resumed) = if place is some(known) {
    open_game(known) catch e {
      problem = match e {
        Flaw(flaw) => "{known.path}: {flaw.message}"
        Clash(clash) => "{known.path}: {clash.message}"
        io.Error(error) => error.unquoted()
      }

      return io.report(1, "wading: can't open the logbook {system.unquoted_line(problem)}")
    }
  } else {
    (none, none)
  }

  is_on_file = resumed is not none
  var app = resumed else App.new()
  ending = with Saves = Progress.new(app.logbook(), is_on_file) {
    tasks.cancel_when_with(
      edit file,
      () => run_with_hints(edit app),
      (edit lent) => { saver.keep_saving(edit lent, redraw) },
    ) catch e {
      return io.report(1, "wading: can't use the terminal: {e}")
    }
  }

  match ending {
    :quit => 0
    :interrupted => 130  // as a shell reports Ctrl-C
  }
}
