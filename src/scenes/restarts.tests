// What outlasts a stop, a kill or a power cut.
import io
import tasks
import server/scenarios {
  becomes_true, checkpoint, move_clock, power_loss, send_sigterm, start, wait,
}
import ../main { keeping, with_data, with_server }
import ../packets { ask, bundle, bundle_at, get, message, move, set }
import ./steps {
  by_hand, crash, is_answered, listen, read, restart_after_power_loss, send, stop, tell, wait_until,
}

with scenarios

test "without --data, nothing outlasts a stop" {
  with_server(() => {
    tell(set("left/scale", 2.0))
    start([])
    expect read("left/scale") == "1"
  })
}

test "a stop saves what has just come in" {
  with_data(() => {
    for scale in 2..=4 { tell(set("left/scale", F32(scale))) }
    expect stop() == [0]
    power_loss()
    start([])
    expect read("left/scale") == "4"
  })
}

test "numbers come back as the floats that were kept, from a folder named with a final dot" {
  with_data(() => {
    by_hand(() => io.make_folders("D"))
    start(["--listen", "127.0.0.1:8090", "--data", "D/.", "left"])
    tell(message("/projector/left/position", [:int(16_777_217), :float(-0.0)]))
    tell(set("left/rotation", -450.0))
    expect stop() == [0]
    start(["--listen", "127.0.0.1:8090", "--data", "D", "left"])

    // This compares bytes, since -0.0 == 0.0.
    expect is_answered("ann", ask("left"), move("left", 16_777_216.0, -0.0))
    expect read("left/rotation") == "-450"
  })
}

test "a change is saved within a second, though nothing is read back" {
  with_data(() => {
    tell(set("left/scale", 2.0))
    tell(message("/projector/right/visible", [:string("off")]))
    wait(each(900ms, 1.5s))
    crash()
    start([])
    expect read("right/visible") == "0"
  })
}

test "what has been read back survives a crash" {
  with_data(() => {
    tell(move("left", 120.5, -40.0))
    tell(set("*/scale", 2.5))
    expect send("ann", ask("left")) == move("left", 120.5, -40.0)
    crash()
    start([])
    expect read("*/*") == "120.5 -40 2.5 0 1 0 0 2.5 0 1"
  })
}

test "waiting cues keep their times and their order, and run once" {
  with_data(() => {
    t = Clock.now()
    tell(bundle_at(t + 2s, [set("left/rotation", 10.0)]))
    tell(bundle_at(t + 1s, [set("left/rotation", 20.0), set("left/scale", 3.0)]))
    tell(bundle_at(t + 2s, [set("left/rotation", 30.0)]))
    tell(bundle_at(t + 5s, [set("left/visible", 0.0)]))
    _ = read("right/scale")
    crash()
    wait_until(t + 3s)
    start([])
    expect read("left/*") == "0 0 3 30 1"
    wait_until(t + 4.8s)
    expect read("left/visible") == "1"
    wait_until(t + 5s)
    expect read("left/visible") == "0"

    tell(set("left/rotation", 7.0))
    expect read("left/rotation") == "7"
    crash()
    start([])
    expect read("left/rotation") == "7"
  })
}

test "a waiting read-back isn't kept, but the rest of its bundle is" {
  with_data(() => {
    tell(bundle_at(Clock.now() + 2s, [set("left/scale", 4.0), get("left/scale")]))
    expect read("left/scale") == "1"
    start([])
    expect listen("ann", 3s) is none and read("left/scale") == "4"
  })
}

test "--drop-cues discards even overdue cues for good, and keeps the grids" {
  with_data(() => {
    t = Clock.now()
    tell(set("left/scale", 2.0))
    tell(bundle_at(t + 1s, [set("left/scale", 5.0)]))
    tell(bundle_at(t + 4s, [set("left/scale", 6.0)]))
    _ = read("left/scale")
    send_sigterm()
    wait_until(t + 2s)
    since = checkpoint()
    start(keeping("--drop-cues left right"))
    expect becomes_true(1s, () => since.output().contains("listening"))
    crash()
    start(keeping("left right"))
    expect read("left/scale") == "2"
    wait_until(t + 4s)
    expect read("left/scale") == "2"
  })
}

// Each painter sends a packet that sets both grids now, and turns both later. Returns whether it
// was answered without an error.
fn paint(painter: Str, setting: Str, later: Moment) -> Bool {
  cue = bundle_at(later, [set("left/{setting}", 3.0), set("right/{setting}", 3.0)])
  packet =
    bundle([set("left/{setting}", 2.0), cue, set("right/{setting}", 2.0), get("left/{setting}")])
  is_answered(painter, packet, set("left/{setting}", 2.0))
}

test "whatever fails, no packet comes back in part, and none that was answered is lost" {
  with_data(() => {
    expect read("left/scale") == "1"
    later = Clock.now() + 1h
    painters = [("ann", "scale", "1 1"), ("bob", "rotation", "0 0")]
    were_answered =
      simulate(() => tasks.map(painters, ((painter, setting, _)) => paint(painter, setting, later)))

    restart_after_power_loss()
    found = painters.map(((_, setting, _)) => read("*/{setting}"))
    move_clock(2h)
    for i, (_, setting, usual) in painters {
      expect found[i] == "2 2" or (found[i] == usual and not were_answered[i])
      expect read("*/{setting}") == if found[i] == usual { usual } else { "3 3" }
    }
  })
}
