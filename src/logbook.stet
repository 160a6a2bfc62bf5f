// What's kept from one sitting to the next, and how it's written as bytes. A logbook holds routes
// and no seas, so it can only give back what the rules allow.
import bytes { Bytes }
import ./chart { Direction }

// Steps from the start of a voyage.
pub type Route = List<Direction>

// One voyage: the route that she's on, the one that each restart ended, and her best.
pub data Entry { route: Route, set_aside: List<Route>, best: Route? }

// The entries are in the order of the voyages.
pub data Logbook { current: Size, entries: List<Entry> }

Logbook is Bytes { is_saved = true }

// What can be wrong with a logbook.
pub table Flaw | message: Str {
  empty        | "it's empty"
  other_file   | "it isn't a logbook"
  damaged      | "it's cut short or damaged"
  no_voyage    | "it names a voyage that the game doesn't have"
  unreachable  | "it holds a position that dry steps can't reach"
  false_best   | "it holds a best that no dry route gives"
}

// Every logbook begins with this.
pub const header = "The Giant Goes Wading: logbook\n"

pub fn encode(logbook: Logbook) -> List<u8> { concat([header, bytes.encode(logbook)]) }

// This needs only as many of a file's first bytes as the header has.
pub fn check_header(contents: [u8]) {
  if contents.is_empty() { fail Flaw.empty }
  if contents.starts_with(header) { return }
  fail if header.bytes.starts_with(contents) { Flaw.damaged } else { Flaw.other_file }
}

pub fn decode(contents: [u8]) -> Logbook {
  check_header(contents)
  bytes.try_decode<Logbook>(contents[header.size..]) else fail Flaw.damaged
}
