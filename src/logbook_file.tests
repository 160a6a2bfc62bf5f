import system { FakeDisk }
import ./logbook { Flaw }

with Fs, Disk, FileInfo, FileControl = FakeDisk.new()

fn in_books() -> Place { Place { folder: "state/books", path: "state/books/ann" } }
fn at_voyage(current: Size) -> Logbook { Logbook { current, entries: [] } }

// What the next game would find.
fn saved() -> Logbook? { open(in_books()).1 }

fn save_once(latest: Logbook) {
  var (file, _) = open(in_books())
  file.save(latest)
}

test "the folders are made, and the next game finds the last save" {
  expect saved() is none
  save_once(at_voyage(1))
  save_once(at_voyage(2))
  expect saved() == at_voyage(2)
}

test "a logbook that's in use is refused, even through a link, but one beside it isn't" {
  here = Place { folder: "books", path: "books/ann" }
  var (file, _) = open(here)
  if each(false, true) { file.save(at_voyage(1)) }
  file_details.make_symlink("books/ann", "link")
  expect open(each(here, Place { folder: ".", path: "link" })) fails Clash.in_use
  expect open(Place { folder: "books", path: "books/bo" }).1 is none
  file.save(at_voyage(2))
}

test "some other file is refused, and nothing is written in its folder" {
  Fs.files["state/books/ann"] = copy "hello, and much more than a logbook's header".bytes
  expect saved() fails Flaw.other_file
  expect io.list_names("state/books") == ["ann"]
}

test "a folder, or a file that may not be read, is refused" {
  save_once(at_voyage(1))
  file_details.chmod("state/books/ann", 0)
  expect saved() fails io.Error { reason: :denied, .. }
  expect open(Place { folder: "state", path: "state/books" }) fails io.Error {
    reason: :is_folder,
    ..,
  }
}

test "a file where a folder should be only stops the saves" {
  Fs.files["state"] = []
  var (file, found) = open(in_books())
  expect found is none and file.save(at_voyage(1)) fails io.Error { .. }
}

test "a missing folder behind a link isn't made" {
  file_details.make_symlink("sync/ann", "link")
  var (file, found) = open(Place { folder: ".", path: "link" })
  expect found is none and file.save(at_voyage(1)) fails io.Error { .. }
  expect not io.exists("sync")
}

test "a game that started with no lock never saves over another's logbook" {
  io.make_folders("state/books")
  file_details.chmod("state/books", 0o555)
  var (first, _) = open(in_books())
  expect first.save(at_voyage(1)) fails io.Error { reason: :denied, .. }

  file_details.chmod("state/books", 0o755)
  var (second, _) = open(in_books())
  second.save(at_voyage(2))
  expect first.save(at_voyage(1)) fails Clash.in_use

  _ = take second
  expect first.save(at_voyage(1)) fails Clash.replaced
  _ = take first
  expect saved() == at_voyage(2)
}

test "a game may save over a copy of its own previous save, but not of an earlier game's" {
  save_once(at_voyage(1))
  var (file, _) = open(in_books())
  is_own = each(false, true)
  if is_own { file.save(at_voyage(2)) }
  previous = io.read(in_books().path)
  file.save(at_voyage(3))
  io.save(in_books().path, previous)
  expect not file.is_intact() and not file.holds(at_voyage(3))

  if is_own {
    file.save(at_voyage(3))
    expect file.holds(at_voyage(3))
  } else {
    expect file.save(at_voyage(3)) fails Clash.replaced
  }
}

test "a folder that's removed during play is made again, and locked" {
  var (file, _) = open(in_books())
  file.save(at_voyage(1))
  io.remove_tree("state")
  file.save(at_voyage(2))
  expect saved() fails Clash.in_use
  _ = take file
  expect saved() == at_voyage(2)
}

test "wherever a save fails, the next one works" {
  var (file, _) = open(in_books())
  file.save(at_voyage(1))
  Fs.failing_changes = [each(0..10)]
  file.save(at_voyage(2)) catch _ {}
  Fs.failing_changes = []
  file.save(at_voyage(3))
  _ = take file
  expect saved() == at_voyage(3)
}

test "a power cut during a save leaves the old logbook or the new one" {
  save_once(at_voyage(1))
  Disk.power_loss_after = each(0..12)
  save_once(at_voyage(2)) catch _ {}
  Disk.restart(each(0..10))
  found = saved()
  expect found == at_voyage(1) or found == at_voyage(2)
}
