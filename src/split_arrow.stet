// A terminal sends an arrow as Escape, then [ or O, then a capital from A to D. If those arrive
// apart, as on a poor connection, they reach the view as separate keys.
import bytes { encode_to, try_decode }
import extra/term_ui as ui
import extra/tui { Event }

// An arrow's pieces count as one key if they all arrive within this time.
const time_to_arrive = 1s

// If the last keys could be the front of an arrow: when they began, and whether the [ or O has
// come. A record would count as a saved type, though this only lasts from one pass to the next.
type Front = (Duration, Bool)?

// Moves `front` on by one key, and returns whether that's an arrow's last byte.
fn is_last_byte(edit front: Front, event: Event, now: Duration) -> Bool {
  earlier = front.take()
  match (earlier, event) {
    (_, :key(:escape, :plain)) => front = (now, false)
    // This is how the first two bytes are read if they arrive together.
    (_, :key(:char('[' | 'O'), :alt)) => front = (now, true)
    (some((began, false)), :key(:char('[' | 'O'), :plain)) => front = (began, true)
    // These say that Shift or Ctrl is held.
    (some((_, true)), :key(:char('0'..='9' | ';'), :plain)) => front = earlier
    (some((began, true)), :key(:char('A'..='D'), :plain)) => return now - began <= time_to_arrive
    else => {}
  }

  false
}

// Keeps such an arrow's last byte from counting as a letter. Call it first, in every pass.
//
// The arrow is dropped and not put together again, since its Escape may have closed the list or the
// guide, and it would then take a step.
pub fn drop_last_byte() {
  ui.with_state("arrow", "", none, try_decode<Front>, encode_to<Front>, (edit front) => {
    ui.intercept_keys(event => is_last_byte(edit front, event, ui.elapsed()))
  })
}
