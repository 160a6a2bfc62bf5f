// Searches for hints on another thread, so that the keys and the saves never wait for one.
import cores
import tasks
import ./pilot { Hint }
import ./sea { Sea }

const wish_changed = tasks.Notify.new()

pub shared port Hints = Search { want, due, record, found }

pub type Search {
  // The position whose hint she's waiting for.
  wanted: Sea? = none,
  // The hint for that position, once it's ready.
  found: Hint? = none,
}

pub fn Search.new() -> Search { Search {} }

// Drops the search for any other position.
pub fn Search.want(edit self, take sea: Sea?) {
  if @wanted == sea { return }
  @wanted = sea
  @found = none
  wish_changed.wake_all()
}

fn Search.due(self) -> Sea? {
  if @found is none { @wanted } else { none }
}

fn Search.record(edit self, take hint: Hint) {
  if @wanted == hint.from { @found = hint }
}

pub fn Search.found(self) -> Hint? { @found }

// Runs until it's canceled, and wakes `redraw` when a hint is ready.
pub fn keep_searching(redraw: tasks.Notify) {
  while wish_changed.wait_for_item(() => Hints.due()) is :ok(sea) {
    found = tasks.cancel_when(
      () => cores.compute(() => pilot.hint(sea)),
      () => { _ = wish_changed.wait_until(() => Hints.due() != sea) },
    )

    Hints.record(found else continue)
    redraw.wake_all()
  }
}
