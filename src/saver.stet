// Saves the logbook in a task of its own, so that the keys never wait for the disk.
import io
import tasks
import ./logbook { Logbook }
import ./logbook_file { Clash, LogbookFile }

const save_due = tasks.Notify.new()
const save_ended = tasks.Notify.new()

pub shared port Saves = Progress { offer, retry, due, record, is_failing, why_unsaved }

// `is_file_intact` says whether the next start would still give the last save that worked.
data Failure { reason: Text, is_file_intact: Bool }

pub type Progress {
  // What the next start would give, if the file is intact.
  saved: Logbook,
  // This is none until there's a logbook.
  latest: Logbook?,
  // Whether `latest` is still to be tried.
  is_due: Bool = false,
  // Why the last save failed, if it did.
  failure: Failure? = none,
}

pub fn Progress.new(start: Logbook, is_on_file: Bool) -> Progress {
  Progress { saved: start, latest: if is_on_file { start } else { none } }
}

// Has this saved, unless it's the same as the last one.
pub fn Progress.offer(edit self, take logbook: Logbook) {
  if @latest == logbook { return }
  @latest = logbook
  @is_due = true
  save_due.wake_all()
}

fn Progress.retry(edit self) {
  @is_due = @latest is not none
  save_due.wake_all()
}

fn Progress.due(self) -> Logbook? {
  if @is_due { @latest } else { none }
}

fn Progress.record(edit self, tried: Logbook, take failure: Failure?) {
  @is_due = @latest != tried
  if failure is none { @saved = tried }
  @failure = failure
  save_ended.wake_all()
}

pub fn Progress.is_failing(self) -> Bool { @failure is not none }

fn Progress.why_unsaved(self) -> Text? {
  failure = try @failure
  if @latest == @saved and failure.is_file_intact { none } else { failure.reason }
}

// Runs until it's canceled, and wakes `redraw` after each save. Changes that come during a save are
// all kept by the next one.
pub fn keep_saving(edit file: LogbookFile?, redraw: tasks.Notify) {
  while save_due.wait_for_item(() => Saves.due()) is :ok(logbook) {
    Saves.record(logbook, try_to_save(edit file, logbook))
    redraw.wake_all()
  }
}

// Returns why it failed, if it did.
fn try_to_save(edit place: LogbookFile?, logbook: Logbook) -> Failure? {
  edit file = place else {
    reason = "there's no home folder, so name a file with --logbook"
    return Failure { reason, is_file_intact: true }
  }

  // Quitting needn't wait for a write that would change nothing.
  if not Saves.is_failing() and file.holds(logbook) { return none }
  file.save(logbook) catch e {
    reason = match e {
      Clash(clash) => clash.message
      io.Error(error) => error.unquoted()
    }

    return Failure { reason, is_file_intact: file.is_intact() }
  }

  none
}

// Has the latest logbook tried once more, since the file may have been removed or replaced, and
// waits for that. If some play is still unsaved, it returns the reason.
pub fn finish() -> Text? {
  Saves.retry()
  _ = save_ended.wait_until(() => Saves.due() is none)
  Saves.why_unsaved()
}
