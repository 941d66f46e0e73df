// The data folder. It has one file, which each save replaces whole, so a crash leaves the old one
// or the new one, and anything else is damage.
import file_details
import io
import ./saved { Saved, nothing_saved }
import ./wall { Wall }

pub type Refusal = in_use | damaged(file: Text)

pub Refusal is Shown {
  fn text(self) -> LogLine {
    match self {
      :in_use => "another server is using the data folder"
      :damaged(file) => "{file} is damaged"
    }
  }
}

fn file_in(folder: Path) -> Path { "{folder}/wall" }

// Creates the folder if need be, and keeps other servers out until the result is dropped.
pub fn lock(folder: Path) -> io.Lock {
  io.make_folders(folder)
  io.lock("{folder}/", 0s) catch io.Error { reason: :busy, .. } { fail Refusal.in_use }
}

// Returns what the server goes on from. That's saved first, which shows that the folder can be
// written, and makes sure that the cues that were dropped never come back.
pub fn start(folder: Path, wall: Wall, drops_cues: Bool) -> Saved {
  // A save can fail after it has replaced the file, and a failed start mustn't change anything. If
  // `wall` is a link, it's the file behind it that has to be put back.
  file = file_details.resolve_link(file_in(folder))
  before = io.read(file) catch io.Error { reason: :missing, .. } {
    fresh = nothing_saved.fitted_to(wall)
    save(folder, fresh) catch e {
      io.remove(file) catch _ {}  // `e` is the failure to report.
      fail e
    }

    return fresh
  }

  var found = saved.decode(before) else fail Refusal.damaged("{file_in(folder)}")
  if drops_cues { found.cues.clear() }
  fitted = found.fitted_to(wall)

  spare: Path = "{folder}/wall.spare"
  io.remove(spare, durable: false)
  io.stage(file, before, at: spare)
  save(folder, fitted) catch e {
    put_back(spare, file) catch _ {}  // `e` is the failure to report.
    fail e
  }

  io.remove(spare, durable: false) catch _ {}  // The next start removes it otherwise.
  fitted
}

// A durable rename would sync first, and so do nothing on a disk whose syncs fail.
fn put_back(spare: Path, file: Path) {
  io.rename(spare, file, durable: false)
  io.sync_parent(file)
}

pub fn save(folder: Path, state: Saved) { io.save(file_in(folder), state.encode()) }
