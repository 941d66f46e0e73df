// Calling cues off, with and without a data folder.
import tasks
import server/scenarios { move_clock, set_disk_fault, start, wait }
import ../main { keeping, with_data, with_server }
import ../packets { bundle, bundle_at, cancel, canceled, error, get, message, set }
import ./steps {
  crash, is_answered, listen, read, restart_after_power_loss, send, stop, tell, wait_until,
}

with scenarios

test "a cancel calls off one projector's cues, and moves no grid" {
  with_server(() => {
    t = Clock.now()
    tell(set("left/scale", 2.0))
    tell(bundle_at(t + 1s, [set("left/scale", 5.0)]))
    tell(bundle_at(t + 1s, [set("right/scale", 6.0)]))
    expect send("ann", cancel("left")) == canceled(1)
    expect send("ann", cancel("left")) == canceled(0)
    wait_until(t + 1s)
    expect read("*/scale") == "2 6"
  })
}

test "the rest of a bundle runs, and its read-back is answered" {
  with_server(() => {
    t = Clock.now()
    tell(bundle_at(t + 1s, [
      set("left/rotation", 10.0),
      set("right/rotation", 20.0),
      set("left/visible", 0.0),
      get("*/rotation"),
    ]))
    expect send("ann", cancel("left")) == canceled(2)
    expect listen("ann", t + 1s - Clock.now() - 5ms) is none
    expect listen("ann", 10ms) == bundle([set("left/rotation", 0.0), set("right/rotation", 20.0)])
    expect read("left/visible") == "1"
  })
}

test "one packet cancels a plan and brings its replacement" {
  with_server(() => {
    t = Clock.now()
    tell(bundle_at(t + 2s, [set("left/scale", 5.0)]))
    replacement = bundle_at(t + 1s, [set("left/scale", 3.0)])
    expect send("ann", bundle([cancel("left"), replacement])) == canceled(1)
    expect read("left/scale") == "1"
    wait_until(t + 1s)
    expect read("left/scale") == "3"
    wait_until(t + 2s)
    expect read("left/scale") == "3"
  })
}

test "a packet's cancels get one reply, ahead of its read-backs" {
  with_server(() => {
    if each(false, true) { start(keeping("left right")) }
    t = Clock.now()
    tell(bundle_at(t + 1s, [set("left/scale", 5.0), set("right/scale", 6.0)]))
    expect send("bob", bundle([get("left/scale"), cancel("*"), cancel("left")])) == canceled(2)
    expect listen("bob", 10ms) == set("left/scale", 1.0)
    expect listen("ann", 2s) is none and listen("bob", 10ms) is none
    expect read("*/scale") == "1 1"
  })
}

test "a cancel has to be spelled out, bare and due" {
  with_server(() => {
    t = Clock.now()
    tell(bundle_at(t + 2s, [set("left/scale", 5.0)]))
    expect read("*/*") == "0 0 1 0 1 0 0 1 0 1"
    for path in ["left/c*", "lfet/cancel"] {
      expect send("ann", get(path)) == error("nothing matches /projector/{path}")
    }

    expect send("ann", message("/projector/left/cancel", [:int(1)]))
      == error("packet refused: cancel takes no arguments")
    expect send("ann", bundle_at(t + 1s, [cancel("left"), set("right/scale", 2.0)]))
      == error("packet refused: a cancel can't be in a bundle for later")
    expect listen("ann", 3s) is none and read("*/scale") == "5 1"
  })
}

test "a half-mistyped cancel looks like a success, and some mistyped ones get no reply" {
  with_server(() => {
    t = Clock.now()
    tell(bundle_at(t + 1s, [set("left/scale", 5.0), set("right/scale", 6.0)]))
    expect send("ann", cancel(`{left,rihgt}`)) == canceled(1)
    tell(message("/*/rihgt/cancel"))
    tell(message("/Projector/right/cancel"))
    expect listen("ann", 1s) is none and read("*/scale") == "1 6"
  })
}

test "a packet's error comes first, then its /canceled, and then its read-backs" {
  with_server(() => {
    tell(bundle_at(Clock.now() + 1h, [set("*/scale", 5.0)]))
    packet =
      bundle([get("left/scale"), set("lfet/scale", 2.0), cancel("right"), set("left/scale", 4.0)])
    expect send("ann", packet) == error("nothing matches /projector/lfet/scale")
    expect listen("ann", 10ms) == canceled(1)
    expect listen("ann", 10ms) == set("left/scale", 1.0)
    expect read("left/scale") == "4" and send("ann", cancel("*")) == canceled(1)
  })
}

test "a cancel makes room for its own packet's cues" {
  with_server(() => {
    thousand = bundle_at(Clock.now() + 1h, List.filled(1000, set("left/rotation", 5.0)))
    for _ in 0..100 { tell(thousand) }
    soon = bundle_at(Clock.now() + 1s, [set("right/scale", 4.0)])
    expect send("ann", soon)
      == error("too many cues are waiting, so this packet's bundles for later were dropped")
    expect send("ann", bundle([soon, cancel("left")])) == canceled(100_000)
    expect listen("ann", 2s) is none and read("right/scale") == "4"
  })
}

test "no cancel frees a room that's full of read-backs, but a restart does" {
  with_data(() => {
    later = Clock.now() + 1h
    for _ in 0..200 { tell(bundle_at(later, List.filled(500, get("left/scale")))) }
    expect send("ann", cancel("*")) == canceled(0)
    cue = bundle_at(later, [set("left/scale", 2.0)])
    expect send("ann", cue)
      == error("too many cues are waiting, so this packet's bundles for later were dropped")
    expect stop() == [0]
    start([])
    tell(cue)
    expect send("ann", cancel("left")) == canceled(1)
  })
}

test "what a /canceled has vouched for stays off after a crash, even on a changed wall" {
  with_data(() => {
    t = Clock.now()
    tell(bundle_at(t + 5s, [set("*/scale", 5.0)]))
    if each(false, true) { start([]) }
    replacement = bundle_at(t + 5s, [set("left/rotation", 3.0)])
    expect send("ann", bundle([cancel("left"), replacement])) == canceled(1)
    crash()
    start(keeping("right left"))
    wait_until(t + 5s)
    expect read("*/scale") == "5 1" and read("*/rotation") == "0 3"
  })
}

test "a cancel takes effect on a bad disk, and its reply waits or says that it isn't saved" {
  with_data(() => {
    tell(bundle_at(Clock.now() + 1s, [set("*/scale", 5.0)]))
    expect read("*/scale") == "1 1"
    if each(true, false) {
      set_disk_fault(:stalled("wall-data"))
      tell(cancel("left"))
      expect listen("ann", 2s) is none
      set_disk_fault(:ok)
      expect listen("ann", 1s) == canceled(1)
    } else {
      set_disk_fault(:full)
      expect send("ann", cancel("left")) == bundle([error("not saved"), canceled(1)])
      wait(2s)
      set_disk_fault(:ok)
      wait(1s)
    }

    expect read("*/scale") == "1 5"
  })
}

test "whatever fails as painters cancel at once, each keeps the old plan or has just the new one" {
  with_data(() => {
    later = Clock.now() + 1h
    tell(bundle_at(later, [set("*/scale", 5.0)]))
    expect read("*/scale") == "1 1"
    painters = [("ann", "left"), ("bob", "right")]
    were_answered = simulate(() => tasks.map(painters, ((painter, name)) => {
      packet = bundle([cancel(name), bundle_at(later, [set("{name}/rotation", 3.0)])])
      is_answered(painter, packet, canceled(1))
    }))

    restart_after_power_loss()
    move_clock(2h)
    for i, (_, name) in painters {
      found = read("{name}/[sr]*")
      expect found == "1 3" or (found == "5 0" and not were_answered[i])
    }
  })
}
