// The wait before y, which keeps a village from flooding unseen. The game refuses to confirm a
// warning until this has marked it as seen.
import bytes { encode_to, try_decode }
import extra/term_ui as ui
import ./app { App }

// Nobody reacts to a warning faster than this, so an earlier y was typed without seeing it.
const time_to_see = 200ms

// Keys that arrive together are all handled before anything is drawn, and a timer that they start
// counts from when they were read. But a timer with any delay only fires after a frame. So one
// finds out that the warning is drawn, and another counts from then.
//
// Only a pass that draws the warning may call this. Any other pass starts the wait again.
pub fn keep_time(edit app: App) {
  if not app.has_unseen_warning() { return }

  voyage = "{app.current}"
  ui.with_state("warning", voyage, false, try_decode<Bool>, encode_to<Bool>, (edit is_drawn) => {
    if not is_drawn and ui.after("drawn", 1ms) { is_drawn = true }
    if is_drawn and ui.after("seen", time_to_see) { app.mark_warning_seen() }
  })
}
