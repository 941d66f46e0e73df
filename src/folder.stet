// The data folder. It has one file, which each save replaces whole, so a crash leaves the old one
// or the new one, and anything else is damage.
import file_details
import io
import system
import ./saved { Loss, Saved, nothing_saved }
import ./wall { Wall }

pub type Refusal = in_use | displaced | damaged(file: Text)

pub Refusal is Shown {
  fn text(self) -> LogLine {
    match self {
      :in_use => "another server is using the data folder"
      :displaced => "the data folder has been moved, removed or replaced"
      :damaged(file) => "{file} is damaged"
    }
  }
}

const wall_name = "wall"

// This can't use `wall_name`. A Path takes an interpolated name for outside data, and
// `resolve_link` refuses a path that has any.
fn wall_in(folder: Path) -> Path { "{folder}/wall" }

// During a start, this holds a copy of the file as it was found.
const spare_name = "wall.spare"

// The folder that a server started with. Every change goes through the handle, so none can reach
// another folder. The paths only tell whether it's still where the next start would find it.
pub type DataFolder { handle: io.Folder, lock: io.Lock, real_path: Path, given_path: Path }

// Creates the folder if need be, and keeps other servers out until the result is dropped.
pub fn open(given_path: Path) -> DataFolder {
  io.make_folders(given_path)
  handle = io.Folder.open_to_edit(given_path)
  lock = handle.lock(0s) catch io.Error { reason: :busy, .. } { fail Refusal.in_use }

  // `any_path` is safe here, since this is the operator's own path, with its links followed.
  DataFolder { handle, lock, real_path: system.any_path(io.real_path(given_path)), given_path }
}

pub data Start { state: Saved, losses: List<Loss> }

// Returns what the server goes on from. That's saved first, which shows that the folder can be
// written, and makes sure that the cues that were dropped never come back.
pub fn DataFolder.start(self, wall: Wall, drops_cues: Bool) -> Start {
  file = @find_file(@find_path() else fail Refusal.displaced)
  before = @read_if_there(file)
  var found = if before is some(contents) { @decode(contents) } else { copy nothing_saved }
  if drops_cues { found.cues.clear() }

  state = found.fitted_to(wall)
  @save_or_undo(state, file, before)
  Start { state, losses: found.losses_on(wall) }
}

// Returns none at a folder's first start.
fn DataFolder.read_if_there(self, file: Str) -> List<u8>? {
  some(@handle.read(file)) catch io.Error { reason: :missing, .. } { none }
}

fn DataFolder.decode(self, contents: [u8]) -> Saved {
  saved.decode(contents) else fail Refusal.damaged(@handle.name_of(wall_name))
}

// A save can fail after it has replaced the file, and a failed start mustn't change anything. So
// what the file held `before` is copied to the spare first, while the disk still works.
fn DataFolder.save_or_undo(self, state: Saved, file: Str, before: List<u8>?) {
  if before is some(contents) {
    @handle.remove(spare_name, durable: false)  // A crash may have left one.
    @handle.stage(file, contents, at: spare_name)
  }

  has_spare = before is not none
  @save(state) catch e {
    @undo_save(file, has_spare) catch _ {}  // `e` is the failure to report.
    fail e
  }

  // If this fails, the next start removes it.
  if has_spare {
    @handle.remove(spare_name, durable: false) catch _ {}
  }
}

// Leaves the file as the start found it. With no spare, it wasn't there.
fn DataFolder.undo_save(self, file: Str, has_spare: Bool) {
  if not has_spare { return @handle.remove(file) }

  // A durable rename would sync first, and so do nothing on a disk whose syncs fail.
  @handle.rename(spare_name, file, durable: false)
  @handle.with_parent(file, (parent, _) => parent.sync())
}

// Fails if the folder is out of its place, where the next start wouldn't find what's saved.
pub fn DataFolder.save(self, state: Saved) {
  claim never uses files except [files.read, io.Folder.save]

  path = @find_path() else fail Refusal.displaced
  @handle.save(@find_file(path), state.encode())

  // A save takes time, and the folder may have been moved meanwhile.
  if @find_path() is none { fail Refusal.displaced }
}

// Returns a path that still leads to this folder, or none if it's out of its place. The real path
// outlasts a link that's turned, and a relative one outlasts a move of the server's working folder.
fn DataFolder.find_path(self) -> Path? {
  own = try @handle.stat()
  for path in [@real_path, @given_path] {
    if io.stat(path) is some(found) and found.is_same_file(own) { return path }
  }

  none
}

// Returns the file's name within the folder, which is at `path`. `wall` may be a link, which a
// handle doesn't follow.
fn DataFolder.find_file(self, path: Path) -> Text {
  if @handle.stat(wall_name)?.kind != :link { return wall_name }

  // `resolve_link` and `any_path` let whoever made the link choose a path. That's safe here, since
  // the path is only looked up. It's refused unless it's inside the folder, and the file is then
  // reached through the handle, which can't leave the folder even if the link changes.
  (parent, name) = file_details.resolve_link(wall_in(path)).display().cut_last('/')
  target = "{io.real_path(system.any_path(parent))}/{name else panic("a path has no folder")}"
  file = path.relative_path_of(target) catch _ { fail @handle.error(wall_name, :denied) }
  if file == spare_name { fail @handle.error(wall_name, :invalid) }  // A start would remove it.
  file
}
