// Chooses which screen is up, lays it out, and gives it its keys.
import colors { ColorSupport }
import extra/term_ui as ui
import ./app { App }
import ./attempt { Attempt }
import ./board
import ./gauge
import ./guide
import ./key_help
import ./keys
import ./message
import ./pilot
import ./split_arrow
import ./styles
import ./voyage_list
import ./warning_wait

const min_columns = 80
const min_rows = 24
const beat_time = 700ms

// This runs again after every key or timer, so it changes the state only inside a handler.
// `finish_saving` is called before quitting, and returns the reason if some play is still unsaved.
pub fn show(
  edit app: App,
  palette: ColorSupport,
  is_save_failing: Bool,
  finish_saving: fn() -> Text?,
) {
  // A search can take seconds, and every key, frame and save would wait for it.
  claim never uses pilot.shortest_route

  split_arrow.drop_last_byte()
  keys.read_for_quitting(edit app, finish_saving)
  ui.with_size((columns, rows) => {
    if app.quit_question is some(reason) { return quit_question(reason) }

    // The game waits, since a warning that's cut off could be confirmed unseen.
    if columns < min_columns or rows < min_rows {
      ui.text("The giant needs more room: {min_columns} columns and {min_rows} rows.")
      return save_status(is_save_failing)
    }

    if app.guide_page is not none {
      keys.read_for_guide(edit app)
    } else if app.chosen is not none {
      keys.read_for_list(edit app)
    } else {
      // Only this screen shows a warning, so only here does the wait before y run.
      warning_wait.keep_time(edit app)
      keys.read_for_play(edit app)
    }

    ui.row(() => {
      ui.spacer()
      ui.column(width: :fixed(min_columns), height: :fixed(min_rows), () => {
        if app.guide_page is some(page) {
          guide.show(page, palette, () => save_status(is_save_failing))
        } else if app.chosen is some(chosen) {
          voyage_list.show(app.attempts, chosen, () => save_status(is_save_failing))
        } else {
          play_screen(app, palette, is_save_failing)
        }
      })

      ui.spacer()
    })
  })
}

fn save_status(is_failing: Bool) {
  ui.label(if is_failing { "Not saved" } else { "" }, style: styles.alarm, align: :right)
}

// This wraps, since it's also asked on a screen that's too small for the game.
fn quit_question(reason: Str) {
  ui.spacer()
  ui.text("Your progress will be lost. Quit?", style: styles.alarm, align: :center)
  ui.text("y quits. Another key returns to the game.", align: :center)
  ui.text("Not saved: {reason}", style: styles.advice, align: :center)
  ui.spacer()
}

fn play_screen(app: App, palette: ColorSupport, is_save_failing: Bool) {
  attempt = app.attempt()
  heading(app)
  ui.column(height: :fixed(3), () => {
    ui.text(app.voyage().story)
    save_status(is_save_failing)
  })

  ui.row(height: :fill, gap: 1, () => {
    map(attempt, palette)
    ui.canvas(width: :fixed(gauge.columns), (edit frame) => {
      gauge.draw(edit frame, attempt.shown(), app.before_shown(), palette)
    })
  })

  ui.column(height: :fixed(3), () => message.show(app))
  ui.label(key_help.line(app), style: styles.quiet)
}

fn map(attempt: Attempt, palette: ColorSupport) {
  _ = ui.every("beat", beat_time)
  beat = Size(ui.elapsed().ms() / beat_time.ms())
  ui.canvas((edit frame) => {
    board.draw(edit frame, attempt.shown(), beat, palette)
    if attempt.warning is none and attempt.outcome() is :underway {
      board.mark_dangers(edit frame, attempt.track.sea)
    }
  })
}

fn heading(app: App) {
  voyage = app.voyage()
  ui.row(gap: 3, () => {
    title = "{app.current + 1}. {voyage.title}"
    ui.label(title, style: styles.title)
    ui.spacer()
    best = if app.attempt().best_steps() is some(steps) { ", best {steps}" } else { "" }
    ui.label("Steps {app.attempt().steps()} (par {voyage.par}{best})")
    ui.label("Voyages {app.voyages_won()}/{app.attempts.size}")
  })
}
