// A terminal sends an arrow as Escape, then [ or O, then a capital from A to D. If those arrive
// apart, as on a poor connection, they reach the view as separate keys.
import bytes { Bytes, encode_to, try_decode }
import extra/term_ui as ui
import extra/tui { Event }

// An arrow's pieces count as one key if they all arrive within this time.
const time_to_arrive = 1s

// How much of an arrow the last keys could be.
type Front = nothing | escape | opening

type Pieces { front: Front = :nothing, began: Duration = 0s }

Pieces is Bytes { is_saved = false }

// Takes the next key, and returns whether it's an arrow's last byte.
fn Pieces.is_ended_by(edit self, event: Event, now: Duration) -> Bool {
  front: Front = if now - @began <= time_to_arrive { @front } else { :nothing }
  (@front, @began) = match (front, event) {
    (_, :key(:escape, :plain)) => (:escape, now)
    // This is how the first two bytes are read if they arrive together.
    (_, :key(:char('[' | 'O'), :alt)) => (:opening, now)
    (:escape, :key(:char('[' | 'O'), :plain)) => (:opening, @began)
    // These say that Shift or Ctrl is held.
    (:opening, :key(:char('0'..='9' | ';'), :plain)) => (:opening, @began)
    else => (:nothing, now)
  }

  front is :opening and event is :key(:char('A'..='D'), :plain)
}

// Keeps such an arrow's last byte from counting as a letter. Call it first, in every pass.
//
// The arrow is dropped and not put together again, since its Escape may have closed the list or the
// guide, and it would then take a step.
pub fn drop_last_byte() {
  ui.with_state(
    "arrow",
    "pieces",
    Pieces {},
    try_decode<Pieces>,
    encode_to<Pieces>,
    (edit pieces) => {
      ui.intercept_keys(event => pieces.is_ended_by(event, ui.elapsed()))
    },
  )
}
