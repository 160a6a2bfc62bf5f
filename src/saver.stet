// Saves the logbook in a task of its own, so that the keys never wait for the disk.
//
// After a save has failed, quitting still loses nothing if the file already has her play. Knowing
// that takes two facts. Progress knows whether the latest game is the one that was last saved, and
// only the LogbookFile can tell whether something has since removed or replaced that save. The
// saving task owns the file, so it passes that on in the Failure.
import io
import tasks
import ./logbook { Logbook }
import ./logbook_file { Clash, LogbookFile }

const save_due = tasks.Notify.new()
const save_ended = tasks.Notify.new()

pub shared port Saves = Progress { offer, check_again, due, record, is_failing, why_unsaved }

data Failure { reason: Text, has_file_changed: Bool }

// With no home folder there's no file, and every start gives a new game.
const no_home = Failure {
  reason: "there's no home folder, so name a file with --logbook",
  has_file_changed: false,
}

pub type Progress {
  // The last game that was saved, or else the one that this sitting began with, which may be a new
  // one. The next start would give this, unless the file has changed.
  last_saved: Logbook,
  // This is none until there's a logbook.
  latest: Logbook?,
  // Whether `latest` is still to be tried.
  is_due: Bool = false,
  // Why the last save failed, if it did.
  failure: Failure? = none,
}

pub fn Progress.new(start: Logbook, is_on_file: Bool) -> Progress {
  Progress { last_saved: start, latest: if is_on_file { start } else { none } }
}

// Has this saved, unless it's the same as the last one.
pub fn Progress.offer(edit self, take logbook: Logbook) {
  if @latest == logbook { return }
  @latest = logbook
  @is_due = true
  save_due.wake_all()
}

// Has the latest logbook tried again even if it was saved, since the file may have changed.
fn Progress.check_again(edit self) {
  @is_due = @latest is not none
  save_due.wake_all()
}

fn Progress.due(self) -> Logbook? {
  if @is_due { @latest } else { none }
}

fn Progress.record(edit self, tried: Logbook, take failure: Failure?) {
  @is_due = @latest != tried
  if failure is none { @last_saved = tried }
  @failure = failure
  save_ended.wake_all()
}

pub fn Progress.is_failing(self) -> Bool { @failure is not none }

fn Progress.why_unsaved(self) -> Text? {
  failure = try @failure
  if @latest != @last_saved or failure.has_file_changed { failure.reason } else { none }
}

// Runs until it's canceled, and wakes `redraw` after each save. Changes that come during a save are
// all kept by the next one.
pub fn keep_saving(edit file: LogbookFile?, redraw: tasks.Notify) {
  while save_due.wait_for_item(() => Saves.due()) is :ok(logbook) {
    failure = if edit file is some(opened) { try_to_save(edit opened, logbook) } else { no_home }
    Saves.record(logbook, failure)
    redraw.wake_all()
  }
}

// Returns why it failed, if it did.
fn try_to_save(edit file: LogbookFile, logbook: Logbook) -> Failure? {
  // Quitting needn't wait for a write that would change nothing.
  if not Saves.is_failing() and file.holds(logbook) { return none }
  file.save(logbook) catch e {
    reason = match e {
      Clash(clash) => clash.message
      io.Error(error) => error.unquoted()
    }

    return Failure { reason, has_file_changed: not file.is_intact() }
  }

  none
}

// Call this before quitting. It waits until the file has been checked, and saved if it needs to be.
// If some play is still unsaved, it returns the reason.
pub fn finish() -> Text? {
  Saves.check_again()
  _ = save_ended.wait_until(() => Saves.due() is none)
  Saves.why_unsaved()
}
