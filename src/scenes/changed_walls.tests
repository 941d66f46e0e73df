// Starting again with other projectors.
import shlex
import server/scenarios {
  becomes_true, kill, move_clock, run_command, send_sigterm, set_disk_fault, start, start_command,
  wait, write_file,
}
import ../main { keeping, with_data }
import ../packets { bundle, bundle_at, cancel, canceled, get, set }
import ./steps { read, send, tell, wait_until }

with scenarios

test "grids and cues go by name when the wall changes" {
  with_data(() => {
    t = Clock.now()
    tell(set("*/scale", 2.0))
    tell(bundle_at(t + 3s, [set("*/rotation", 45.0)]))
    _ = read("left/scale")
    start(keeping("middle left"))
    expect read("*/scale") == "1 2"
    expect read("right/scale") == "nothing matches /projector/right/scale"
    start(keeping("left middle right"))
    expect read("*/rotation") == "0 0 0"
    wait_until(t + 3s)
    expect read("*/scale") == "2 1 2" and read("*/rotation") == "45 0 0"
  })
}

// Starts the server, and returns what it has written on standard error by the time that it listens.
fn warnings_of(words: Str) -> Text {
  server = start_command(shlex.join(keeping(words)))
  expect becomes_true(1s, () => server.stdout().contains("listening"))
  warnings = server.stderr()
  server.signal(:term)
  expect server.wait_for_exit(5s) == 0 and server.stderr() == warnings
  warnings
}

test "a start that succeeds says once which projectors lose cues" {
  with_data(() => {
    start(keeping("right middle left"))
    tell(bundle_at(Clock.now() + 1h, [set("left/scale", 5.0), set(`{left,right}/rotation`, 10.0)]))
    _ = read("left/scale")
    send_sigterm()

    set_disk_fault(:error_after(4))
    failed = run_command(keeping("lfet").join(" "))
    expect failed.exit_code == 1 and not failed.stderr.contains("left out")
    set_disk_fault(:ok)

    if each(true, false) {
      expect warnings_of("lfet").lines() == [
        "mural: left is left out; waiting messages lost: 2",
        "mural: right is left out; waiting messages lost: 1",
      ]
    } else {
      expect warnings_of("--drop-cues lfet") == ""
    }

    expect warnings_of("lfet") == ""
  })
}

test "messages that were called off aren't counted among a projector's losses" {
  with_data(() => {
    later = Clock.now() + 1h
    for _ in 0..2 { tell(bundle_at(later, [set("*/scale", 5.0)])) }
    replacement = bundle_at(later, [set(`left/{scale,rotation}`, 3.0)])
    expect send("ann", bundle([cancel("left"), replacement])) == canceled(2)
    kill()
    expect warnings_of("middle").lines() == [
      "mural: left is left out; waiting messages lost: 1",
      "mural: right is left out; waiting messages lost: 2",
    ]
  })
}

// In ASCII order, with characters that a log would escape.
const odd_names: List<Text> = [`24"`, "Z", `a\b`, "p10", "p9"]

fn chosen(picks: [Bool; 5]) -> List<Text> {
  odd_names.filter(name => odd_names.find(name) is some(at) and picks[at])
}

test "whatever the wall becomes, each waiting message that a projector loses is told of" (
  cues: [([Bool; 5], Bool); 4],
  staying: [Bool; 5],
) {
  with_data(() => {
    start(keeping("left {odd_names.reversed().join(" ")}"))
    for (targets, is_overdue) in cues {
      change = set("\{left,{chosen(targets).join(",")}}/[sr]*", 2.0)
      due = Clock.now() + if is_overdue { 1s } else { 1h }
      tell(bundle_at(due, [change, get("*/scale"), change]))
    }

    send_sigterm()
    wait(2s)
    expected = odd_names.filter(name => not chosen(staying).has(name)).filter_map(name => {
      lost = 2 * cues.count(((targets, _)) => chosen(targets).has(name))
      if lost == 0 { none } else { "mural: {name} is left out; waiting messages lost: {lost}\n" }
    })

    expect warnings_of("left {chosen(staying).join(" ")}") == expected.join("")
  })
}

// The server of January 2027 wrote this, for left and middle. Left's scale is 2, and right, which
// was left out, has 3. A cue for January 2028 turns left and middle by 45 degrees.
const wall_of_2027: [u8] = embed "wall_of_2027.bin"

test "a data folder that an earlier version wrote still opens" {
  with_data(() => {
    send_sigterm()
    write_file("wall-data/wall", wall_of_2027)
    start(keeping("right middle left"))
    expect read("*/scale") == "3 1 2"
    if each(true, false) {
      for (name, count) in [("right", 0), ("left", 1), ("middle", 1)] {
        expect send("ann", cancel(name)) == canceled(i32(count))
      }
    } else {
      move_clock(365 * 24h)
      expect read("*/rotation") == "0 45 45"
    }
  })
}
