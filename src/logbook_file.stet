// The file that holds the logbook: where it is, and how a game reads it, keeps it to itself and
// replaces it.
import cli
import file_details
import io
import settings
import ./logbook { Logbook }

pub data Place { folder: Path, path: Path }

// The file that the player named, or else the usual one. It's none if there's no home folder.
pub fn place(named: cli.File?) -> Place? {
  if named is some(file) {
    return Place { folder: "{file.setting().parent_folder()}", path: file.path() }
  }

  folder = try (settings.path("XDG_STATE_HOME/wading")
    else settings.path("LOCALAPPDATA/wading")
    else settings.path("HOME/.local/state/wading"))
  Place { folder, path: "{folder}/logbook" }
}

pub table Clash | message: Str {
  in_use        | "another game is using it"
  replaced      | "something else has written to it since this game began"
}

// Something else may replace the file at any time. So the game saves only over the bytes that it
// expects, or over one of its own recent writes, and takes any others for a replacement.
pub type LogbookFile {
  place: Place,
  // This is none until the game can write in the folder.
  lock: io.Lock? = none,
  // What the file should hold: what this game opened or last saved, or none if there was no file.
  expected: List<u8>? = none,
  own_writes: OwnWrites = OwnWrites {},
}

// This is what lets a game save over its own previous save. The logbook that it opened is never one
// of these, so once the game has saved, a copy of that counts as a replacement.
type OwnWrites {
  // What this game last tried to write. A save that fails may still have replaced the file.
  last_try: List<u8>? = none,
  // What that try found in the file, if this game had written it. The file may still have it if the
  // try failed, and has it again if someone puts a copy back.
  previous: List<u8>? = none,
}

fn OwnWrites.has(self, contents: [u8]) -> Bool { @last_try == contents or @previous == contents }

fn OwnWrites.record_try(edit self, contents: [u8], found: [u8]?) {
  @previous = if found is some(bytes) and @has(bytes) { bytes } else { none }
  @last_try = contents
}

// Takes the file for this game, and returns it with its logbook, if it has one yet.
pub fn open(place: Place) -> (LogbookFile, Logbook?) {
  // This comes first, so that no lock is left beside some other file.
  _ = read(place.path)

  var file = LogbookFile { place }
  file.take_lock() catch io.Error(_) {}  // Each save tries again, and reports a failure.

  contents = read(place.path) else return (file, none)
  file.expected = contents
  (file, logbook.decode(contents))
}

// Returns none if nothing is there. Some other file may be huge, so the header is read first.
fn read(path: Path) -> List<u8>? {
  file = file_details.open_regular_file(path) catch io.Error(e) {
    if e.reason is :missing | :not_folder { return none }
    fail e
  }

  logbook.check_header(file.read_exact(0, logbook.header.size) else file.read_all())
  file.read_all()
}

// Each save puts a new file in the logbook's place, so the lock is on a file beside it. The system
// lets go of a lock when its game ends, even by a kill.
fn LogbookFile.take_lock(edit self) {
  if @lock is none or not io.exists(@place.folder) { io.make_folders(@place.folder) }

  // Games that reach one logbook by different links have to meet at one lock.
  path: Path = "{file_details.resolve_link(@place.path)}.lock"
  if @lock is not none and io.exists(path) { return }
  @lock = io.lock(path, 0s) catch io.Error { reason: :busy, .. } { fail Clash.in_use }
}

// After a kill or a power cut, the file has the old logbook or the new one.
pub fn LogbookFile.save(edit self, latest: Logbook) {
  @take_lock()

  // The lock isn't enough, since another game may have come and gone before this one could take it.
  contents = logbook.encode(latest)
  io.update(@place.path, wait: 0s, found => {
    if found is some(bytes) and @expected != bytes and not @own_writes.has(bytes) {
      fail Clash.replaced
    }

    @own_writes.record_try(contents, found)
    copy contents
  })

  @expected = contents
}

// Whether the file is now as it was when this game opened it or last saved it.
pub fn LogbookFile.is_intact(self) -> Bool {
  found = read(@place.path) catch _ { return false }
  found == @expected
}

// Whether this is the logbook that the game opened or last saved, and the file still has it.
pub fn LogbookFile.holds(self, latest: Logbook) -> Bool {
  @expected == logbook.encode(latest) and @is_intact()
}
