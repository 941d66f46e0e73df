import file_details { make_symlink }
import system { FakeDisk }
import ./grid { Grid }
import ./samples { at, saved_cue, shift }
import ./wall { Projector }

with Fs, Disk, FileInfo, FileControl = FakeDisk.new()

fn left_only() -> Wall { Wall(["left"]) }

// Saves a moved grid and a waiting cue.
fn save_a_show() -> Saved {
  show = Saved {
    projectors: [Projector { name: "left", grid: Grid { x: 5.0 } }],
    left_out: [],
    cues: [saved_cue(at(0), [shift(0b1)])],
  }

  open("data").save(show)
  show
}

test "a new folder starts with the usual values, and only one server can have it" {
  data = open("shows/data")
  expect data.start(left_only(), false).state.projectors == left_only().projectors
  expect open("shows/data") fails Refusal.in_use
}

test "cues that a start drops are gone for good" {
  show = save_a_show()
  expect open("data").start(left_only(), false).state == show
  _ = if each(true, false) {
    open("data").start(left_only(), true)
  } else {
    open("data").start(Wall(["right"]), false)
  }

  Disk.restart(each(0..10))
  found = open("data").start(left_only(), false).state
  expect found.projectors == show.projectors and found.cues.is_empty()
  expect io.list_names("data") == ["wall"]
}

test "a damaged or unreadable file stops a start, and is left alone" {
  _ = save_a_show()
  damaged = List.filled(each(0, 100), u8('x'))
  Fs.files["data/wall"] = damaged
  expect open("data").start(left_only(), each(true, false)) fails Refusal.damaged("data/wall")

  Fs.denied = ["data/wall"]
  expect open("data").start(left_only(), false) fails io.Error { reason: :denied, .. }
  expect Fs.files["data/wall"] == damaged and io.list_names("data") == ["wall"]
}

test "a start that fails at any step leaves what's saved as it was" {
  show = save_a_show()
  data = open("data")
  Fs.failing_changes = [each(0..20)]
  _ = data.start(left_only(), true) catch _ {
    expect Fs.files["data/wall"] == show.encode() and io.list_names("data") == ["wall"]
    return
  }

  expect saved.decode(Fs.files["data/wall"]) == Saved { ..show, cues: [] }
}

test "a power cut during a start isn't damage" {
  show = save_a_show()
  Disk.power_loss_after = each(0..20)
  _ = open("data").start(left_only(), true) catch _ {}
  Disk.restart(each(0..10))
  found = open("data").start(left_only(), false).state
  expect found == show or found == Saved { ..show, cues: [] }
  expect io.list_names("data") == ["wall"]
}

// The ways that `wall` can stand for the file in the folder /here/data. /here/way is a link to
// that.
table Layout | file: Str   | links: List<(Text, Text)> {
  plain      | "wall"      | []
  beside     | "north"     | [("wall", "north")]
  chained    | "north"     | [("wall", "./latest"), ("latest", "north")]
  below      | "old/north" | [("wall", "shows/north"), ("shows", "old")]
  roundabout | "north"     | [("wall", "../data/north")]
  absolute   | "north"     | [("wall", "/here/way/north")]
}

fn Layout.make(self, has_show: Bool) {
  io.make_folders("data/old")
  make_symlink("data", "way")
  if has_show {
    _ = save_a_show()
    io.rename("data/wall", system.any_path("data/{@file}"))
  }

  for (name, target) in @links { make_symlink(system.any_path(target), "data/{name}") }
}

// Every name in a folder, with its kind and what it holds or leads to.
fn all_in(folder: Path) -> List<(Text, system.FileKind, List<u8>)> {
  top = io.Folder.open_to_read(folder)
  top
    .walk(enter: _ => true)
    .map(
      entry => (
        entry.name,
        entry.stat.kind,
        match entry.stat.kind {
          :file => top.read(entry.name)
          :link => file_details.link_target_in(top, entry.name)
          else => List<u8>()
        },
      )
    )
}

test "whatever is in the folder, a failed start changes nothing, and a good one just the file" {
  layout = each(Layout.all)
  layout.make(has_show: each(true, false))
  before = all_in("data")
  if each(true, false) {
    Fs.failing_changes = [each(0..20)]
  } else {
    Fs.syncs_before_failure = each(0..6)
  }

  start = open("data").start(left_only(), true) catch _ {
    expect all_in("data") == before
    return
  }

  expect Fs.files["data/{layout.file}"] == start.state.encode()

  // If the spare couldn't be removed, that's left to the next start.
  expect all_in("data").filter(it => it.0 != layout.file and it.0 != "wall.spare")
    == before.filter(it => it.0 != layout.file)
}

test "saves follow a link at `wall`, even once the link to the folder has been turned" {
  layout = each(Layout.all)
  layout.make(has_show: true)
  make_symlink("data", "current")
  data = open("current")
  io.make_folders("other")
  io.remove("current")
  make_symlink("other", "current")
  data.save(nothing_saved)
  expect Fs.files["data/{layout.file}"] == nothing_saved.encode() and all_in("other").is_empty()
}

test "a link that loops, leaves the folder or leads to the spare stops a start" {
  contents = save_a_show().encode()
  Fs.files["north"] = contents
  io.rename("data/wall", "data/wall.spare")
  make_symlink(system.any_path(each("wall", "../north", "wall.spare")), "data/wall")
  before = all_in("data")
  expect open("data").start(left_only(), true) fails io.Error { .. }
  expect all_in("data") == before and Fs.files["north"] == contents
}

test "a folder that has moved is in its place again once the path that was given leads to it" {
  Layout.beside.make(has_show: true)
  data = open("way")
  io.rename("data", "moved")
  expect data.save(nothing_saved) fails Refusal.displaced
  io.remove("way")
  make_symlink("moved", "way")
  data.save(nothing_saved)
  expect Fs.files["moved/north"] == nothing_saved.encode()
}
