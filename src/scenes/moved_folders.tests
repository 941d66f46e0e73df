// A data folder that is moved, replaced or reached through links.
import file_details { link_target, make_symlink }
import io
import system
import server/scenarios {
  becomes_true, kill, read_file_bytes, run_command, send_sigterm, set_disk_fault, start,
  start_command, udp_connect_to, wait,
}
import ../main { keeping, with_data }
import ../packets { bundle, bundle_at, cancel, canceled, error, get, set }
import ./steps { by_hand, listen, read, send, stop, tell }

with scenarios

fn turn_link(target: Path) {
  io.remove("current")
  make_symlink(target, "current")
}

fn copy_folder(from: Path, to: Path) {
  io.make_folders(to)
  io.copy_file("{from}/wall", "{to}/wall")
}

fn start_in(folder: Str) {
  start(["--listen", "127.0.0.1:8090", "--data", folder, "left"])
  _ = read("left/scale")
}

// Left's scale is 2 in north and 3 in south. The server's folder is `current`, a link to north.
fn with_linked_data(scenario: fn()) {
  with_data(() => {
    for (name, scale) in [("north", 2), ("south", 3)] {
      start_in(name)
      tell(set("left/scale", F32(scale)))
    }

    by_hand(() => turn_link("north"))
    start_in("current")
    scenario()
  })
}

test "a link to the data folder is followed once" {
  with_linked_data(() => {
    by_hand(() => turn_link("south"))
    tell(set("left/scale", 9.0))
    expect read("left/scale") == "9" and stop() == [0]
    start_in("north")
    expect read("left/scale") == "9"
    start_in("south")
    expect read("left/scale") == "3"
  })
}

test "a server whose folder was replaced leaves the new one to its new owner" {
  with_data(() => {
    start_in("D")
    by_hand(() => if each(true, false) {
      io.remove_tree("D")
    } else {
      io.rename("D", "aside")
      copy_folder("aside", "D")
    })

    second = start_command("--listen 127.0.0.1:8091 --data D right")
    expect becomes_true(1s, () => second.stdout().contains("listening"))
    udp_connect_to("cat", 8091)
    expect send("cat", set("right/scale", 50.0)) is none
    expect send("cat", get("right/scale")) == set("right/scale", 50.0)
    tell(set("left/scale", 6.0))
    expect read("left/scale") == "not saved 6"

    second.signal(:term)
    expect second.wait_for_exit(5s) == 0 and stop() == [1]
    start(["--listen", "127.0.0.1:8090", "--data", "D", "left", "right"])
    expect read("*/scale") == "1 50"
  })
}

test "saving fails while a copy has the folder's place, and works once it's back" {
  with_data(() => {
    start_in("D")
    before = read_file_bytes("D/wall")
    by_hand(() => {
      io.rename("D", "aside")
      copy_folder("aside", "D")
    })

    tell(set("left/scale", 6.0))
    expect read("left/scale") == "not saved 6"
    expect before is not none and read_file_bytes("D/wall") == before
    by_hand(() => {
      io.remove_tree("D")
      io.rename("aside", "D")
    })

    expect becomes_true(2s, () => read("left/scale") == "6")
    kill()
    start([])
    expect read("left/scale") == "6"
  })
}

// What has the name `north`. The server's own folder is `aside` while something else does.
type Occupant = own_folder | nothing | empty_folder | copied_folder | link_to_south

fn Occupant.move_in(self) {
  if self is not :own_folder { io.rename("north", "aside") }
  match self {
    :own_folder | :nothing => {}
    :empty_folder => io.make_folders("north")
    :copied_folder => copy_folder("aside", "north")
    :link_to_south => make_symlink("south", "north")
  }
}

fn Occupant.move_out(self) {
  if self is :own_folder { return }
  io.remove_tree("north")
  io.rename("aside", "north")
}

test "however folders and links are moved, a server saves to its own or says that it can't" (
  turns: [(Occupant, Bool); 4],
) {
  with_linked_data(() => {
    for turn, (occupant, is_link_turned) in turns {
      by_hand(() => {
        occupant.move_in()
        if is_link_turned { turn_link("south") } else { turn_link("north") }
      })

      is_home = occupant is :own_folder
      others = ["south/wall", "aside/wall", "north/wall"].first_items(if is_home { 2 } else { 3 })
      before = others.map(file => read_file_bytes(file))
      tell(set("left/scale", F32(10 + turn)))
      wait(300ms)
      expect read("left/scale") == if is_home { "{10 + turn}" } else { "not saved {10 + turn}" }
      expect others.map(file => read_file_bytes(file)) == before
      by_hand(() => occupant.move_out())
    }

    expect stop() == [0]
    start_in("north")
    expect read("left/scale") == "13"
  })
}

test "a swap in the middle of a save leaves the other folder alone, and isn't called saved" {
  with_linked_data(() => {
    before = read_file_bytes("south/wall")
    set_disk_fault(:slow(1s))
    tell(bundle([set("left/scale", 9.0), get("left/scale")]))
    wait(each(500ms, 1500ms))
    by_hand(() => { expect io.swap("north", "south", durable: false) })
    expect listen("ann", 10s) == bundle([error("not saved"), set("left/scale", 9.0)])
    expect read_file_bytes("north/wall") == before and stop() == [1]
  })
}

test "a failed start leaves a link at `wall`, and the file that it leads to" {
  with_data(() => {
    tell(bundle_at(Clock.now() + 1h, [set("left/scale", 5.0)]))
    _ = read("left/scale")
    send_sigterm()
    by_hand(() => {
      io.rename("wall-data/wall", "wall-data/north")
      make_symlink("north", "wall-data/wall")
    })

    before = read_file_bytes("wall-data/north")
    set_disk_fault(:error_after(each(0..5)))
    expect run_command("--listen 127.0.0.1:8090 --data wall-data --drop-cues left").exit_code == 1
    set_disk_fault(:ok)
    expect before is not none and read_file_bytes("wall-data/north") == before
    by_hand(() => { expect link_target("wall-data/wall") == "north".bytes })

    start(keeping("left right"))
    expect send("ann", cancel("left")) == canceled(1)
    expect read_file_bytes("wall-data/north") != before
  })
}

test "saving fails while `wall` is a link out of the folder, and works once the link is gone" {
  with_data(() => {
    start_in("D")
    tell(set("left/scale", 2.0))
    expect read("left/scale") == "2"
    by_hand(() => {
      io.rename("D/wall", "out")
      make_symlink(system.any_path("../out"), "D/wall")
    })

    before = read_file_bytes("out")
    tell(set("left/scale", 6.0))
    expect read("left/scale") == "not saved 6"
    by_hand(() => io.remove("D/wall"))
    expect becomes_true(2s, () => read("left/scale") == "6") and stop() == [0]
    start([])
    expect read("left/scale") == "6"
    expect before is not none and read_file_bytes("out") == before
  })
}
