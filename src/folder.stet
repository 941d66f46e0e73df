// The data folder. It has one file, which each save replaces whole, so a crash leaves the old one
// or the new one, and anything else is damage.
import file_details
import io
import system
import ./saved { Loss, Saved, nothing_saved }
import ./wall { Wall }

pub type Refusal = in_use | displaced | damaged(file: Text)

pub Refusal is Shown {
  fn text(self) -> LogLine {
    match self {
      :in_use => "another server is using the data folder"
      :displaced => "the data folder has been moved, removed or replaced"
      :damaged(file) => "{file} is damaged"
    }
  }
}

const wall_name = "wall"
const spare_name = "wall.spare"

// The folder that a server started with. Every change goes through the handle, so none can reach
// another folder. The paths only tell whether it's still where the next start would find it.
pub type DataFolder { handle: io.Folder, lock: io.Lock, real_path: Path, given_path: Path }

// Creates the folder if need be, and keeps other servers out until the result is dropped.
pub fn open(given_path: Path) -> DataFolder {
  io.make_folders(given_path)
  handle = io.Folder.open_to_edit(given_path)
  lock = handle.lock(0s) catch io.Error { reason: :busy, .. } { fail Refusal.in_use }
  DataFolder { handle, lock, real_path: system.any_path(io.real_path(given_path)), given_path }
}

pub data Start { state: Saved, losses: List<Loss> = [] }

// Returns what the server goes on from. That's saved first, which shows that the folder can be
// written, and makes sure that the cues that were dropped never come back.
pub fn DataFolder.start(self, wall: Wall, drops_cues: Bool) -> Start {
  // A save can fail after it has replaced the file, and a failed start mustn't change anything.
  file = @find_file()
  before = @handle.read(file) catch io.Error { reason: :missing, .. } {
    fresh = nothing_saved.fitted_to(wall)
    @save(fresh) catch e {
      @handle.remove(file) catch _ {}  // `e` is the failure to report.
      fail e
    }

    return Start { state: fresh }
  }

  var found = saved.decode(before) else fail Refusal.damaged(@handle.name_of(wall_name))
  if drops_cues { found.cues.clear() }
  fitted = found.fitted_to(wall)

  @handle.remove(spare_name, durable: false)
  @handle.stage(file, before, at: spare_name)
  @save(fitted) catch e {
    @put_back(file) catch _ {}  // `e` is the failure to report.
    fail e
  }

  @handle.remove(spare_name, durable: false) catch _ {}  // The next start removes it otherwise.
  Start { state: fitted, losses: found.losses_on(wall) }
}

// A durable rename would sync first, and so do nothing on a disk whose syncs fail.
fn DataFolder.put_back(self, file: Str) {
  @handle.rename(spare_name, file, durable: false)
  @handle.with_parent(file, (parent, _) => parent.sync())
}

// Fails if the folder is out of its place before the save, or after it.
pub fn DataFolder.save(self, state: Saved) {
  claim never uses files except [files.read, io.Folder.save]

  @handle.save(@find_file(), state.encode())
  _ = @find_path()
}

// Returns a path that still leads to this folder. The real one outlasts a link that's turned, and
// a relative one outlasts a move of the server's working folder.
fn DataFolder.find_path(self) -> Path {
  own = @handle.stat() else fail Refusal.displaced
  for path in [@real_path, @given_path] {
    if io.stat(path) is some(found) and found.is_same_file(own) { return path }
  }

  fail Refusal.displaced
}

// Returns the file's name within the folder. `wall` may be a link, which a handle doesn't follow.
fn DataFolder.find_file(self) -> Text {
  path = @find_path()
  if @handle.stat(wall_name)?.kind != :link { return wall_name }

  link: Path = "{path}/wall"
  (parent, name) = file_details.resolve_link(link).display().cut_last('/')
  target = "{io.real_path(system.any_path(parent))}/{name else panic("a path has no folder")}"
  file = path.relative_path_of(target) catch _ { fail @handle.error(wall_name, :denied) }
  if file == spare_name { fail @handle.error(wall_name, :invalid) }  // A start would remove it.
  file
}
