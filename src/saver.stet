// Keeps the data folder up to date, from a core of its own. It shares only a Ledger with the loop
// that runs cues, and never holds that while it encodes or writes.
import io
import tasks
import ./backlog { Backlog }
import ./folder { DataFolder }
import ./grid { Grid }
import ./journal { Event }
import ./saved { Saved }

// The time between saves, or tries, unless someone is waiting. It spares the disk while a painter
// drags a fader, and leaves most of the second that a crash may lose for the saves themselves.
const pause = 200ms

const fell_behind = tasks.Notify.new()
const hurried = tasks.Notify.new()

// Each change to the grids or the cues makes a new revision. The start's is 0, and is saved.
pub data Progress { saved: Int = 0, is_failing: Bool = false }

pub type Ledger {
  backlog: Backlog = Backlog(),
  latest: Int = 0,
  awaited: Int = 0,  // the latest revision that a read-back or a /canceled has waited for
  progress: Progress = Progress {},
  is_closed: Bool = false,
}

pub locked port Saving = Ledger { note, await_latest, close, take_backlog, record, status }

pub fn Ledger.new() -> Ledger { Ledger {} }

pub fn Ledger.note(edit self, take events: List<Event>, take grids: List<Grid>) {
  @backlog.note(events, grids)
  @latest += 1
  fell_behind.wake_all()
}

// Returns the latest revision, and has it saved as soon as can be.
pub fn Ledger.await_latest(edit self) -> Int {
  if @awaited < @latest { hurried.wake_all() }
  @awaited = @latest
  @latest
}

// Says that nothing more will be noted.
pub fn Ledger.close(edit self) {
  @is_closed = true
  fell_behind.wake_all()
  hurried.wake_all()
}

// Also returns the revision that the backlog leads to.
pub fn Ledger.take_backlog(edit self) -> (Backlog, Int) {
  (replace(edit @backlog, Backlog()), @latest)
}

pub fn Ledger.record(edit self, progress: Progress) { @progress = progress }

pub data Status { progress: Progress, is_behind: Bool, is_awaited: Bool, is_closed: Bool }

pub fn Ledger.status(self) -> Status {
  Status {
    progress: @progress,
    is_behind: @progress.saved < @latest,
    is_awaited: @progress.saved < @awaited and not @progress.is_failing,
    is_closed: @is_closed,
  }
}

// Returns once the ledger is closed, and it has tried to save all that was noted. `start` is what
// the folder holds now, and `tried` is woken after each try.
pub fn keep_saving(data: DataFolder, start: Saved, tried: tasks.Notify) {
  var state = copy start, progress = Progress {}
  while fell_behind.wait_until(
    forever,
    () => Saving.status().is_behind or Saving.status().is_closed,
  ) {
    status = Saving.status()
    if status.is_behind {
      progress = try_to_save(data, edit state, progress)
      Saving.record(progress)
      tried.wake_all()
    }

    if status.is_closed { return }
    _ = hurried.wait_until(pause, () => Saving.status().is_awaited or Saving.status().is_closed)
  }
}

fn try_to_save(data: DataFolder, edit state: Saved, before: Progress) -> Progress {
  // A revision only counts as saved once a save that began after it was taken has succeeded.
  claim before DataFolder.save { Backlog.apply_to called }
  claim before Saving.take_backlog { DataFolder.save never called }
  claim result.is_failing == not (DataFolder.save returned _)
  claim result.is_failing or io.Folder.save returned _
  claim if result.is_failing {
    result.saved == before.saved
  } else {
    any Saving.take_backlog returned taken { taken.1 == result.saved }
  }

  (backlog, revision) = Saving.take_backlog()
  backlog.apply_to(edit state)
  data.save(state) catch e {
    if not before.is_failing { Log.line("mural: can't save, and will keep trying: {e}") }
    return Progress { ..before, is_failing: true }
  }

  if before.is_failing { Log.line("mural: saving works again") }
  Progress { saved: revision }
}
