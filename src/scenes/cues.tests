// Moving grids and reading them back, at once or in timed bundles.
import tasks
import server/scenarios { move_clock, udp_connect_to }
import ../main { with_server }
import ../osc
import ../packets { ask, bundle, bundle_at, error, move, set }
import ./steps { exchange, listen, read, send, tell }

with scenarios

test "one painter moves a grid, and another reads it back" {
  with_server(() => {
    expect send("ann", move("left", 1.5, -2.0)) is none
    expect send("bob", ask("left")) == move("left", 1.5, -2.0)
    expect send("bob", ask("*")) == bundle([move("left", 1.5, -2.0), move("right", 0.0, 0.0)])
  })
}

test "a malformed datagram gets an error, and leaves nothing behind for the next one" {
  with_server(() => {
    bytes = osc.encode(move("left", 1.0))
    expect exchange("ann", bytes[..bytes.size - 4], 10ms)
      == error("packet refused: the packet ends too soon")
    expect exchange("ann", bytes[bytes.size - 4..], 10ms) is none
    expect send("bob", ask("left")) == move("left", 0.0)
  })
}

test "painters who send bundles at once each read back only their own moves" {
  with_server(() => {
    painters = ["ann", "bob"]
    due = Clock.now() + each(-1s, 5ms)
    replies = simulate(only: [], () => tasks.map_index(2, i => {
      x = F32(i + 1)
      packet = bundle_at(due, [move("left", x), move("right", x), ask("*")])
      send(painters[i], packet, 5s)
    }))

    for i, reply in replies {
      expect reply == bundle([move("left", F32(i + 1)), move("right", F32(i + 1))])
    }
  })
}

test "a timed bundle runs by itself, and the server answers others while it waits" {
  with_server(() => {
    due = Clock.now() + 5s
    expect send("ann", bundle_at(due, [move("left", 1.0), ask("left")])) is none
    expect send("bob", ask("left")) == move("left", 0.0)
    expect listen("ann", due - Clock.now() - 5ms) is none
    expect listen("ann", 10ms) == move("left", 1.0)
  })
}

test "cues that are due together each answer their own sender" {
  with_server(() => {
    due = Clock.now() + 1s
    expect send("bob", bundle_at(due, [move("left", 1.0), ask("left")])) is none
    expect send("ann", bundle_at(due, [move("left", 2.0), ask("left")])) is none
    expect listen("bob", 2s) == move("left", 1.0)
    expect listen("ann", 10ms) == move("left", 2.0)
  })
}

test "a cue that's sent after a later one still runs on time" {
  with_server(() => {
    due = Clock.now() + 170ms  // This falls between two of the server's looks at the clock.
    expect send("bob", bundle_at(due + 1h, [move("left", 9.0)])) is none
    expect send("ann", bundle_at(due, [ask("left")])) is none
    expect listen("ann", due - Clock.now() - 15ms) is none
    expect listen("ann", 20ms) == move("left", 0.0)
  })
}

test "a stale cue overwrites a newer one, unless they come in one packet" {
  with_server(() => {
    newer = bundle_at(Clock.now() - 1s, [set("left/scale", 2.0)])
    stale = bundle_at(Clock.now() - 1h, [set("left/scale", 3.0)])
    tell(newer)
    tell(stale)
    expect read("left/scale") == "3"
    tell(bundle([newer, stale]))
    expect read("left/scale") == "2"
  })
}

test "cues follow the wall clock when it's set" {
  with_server(() => {
    expect send("ann", bundle_at(Clock.now() + 5s, [ask("left")])) is none
    move_clock(-1h)
    expect listen("ann", 10s) is none
    move_clock(1h)
    expect listen("ann", 150ms) == move("left", 0.0)
  })
}

test "a cue isn't early if the clock was set back while the server was idle" {
  with_server(() => {
    expect send("ann", ask("left")) == move("left", 0.0)
    move_clock(-1h)
    expect send("ann", bundle_at(Clock.now() + 5s, [ask("left")])) is none
    expect listen("ann", 4s) is none
    expect listen("ann", 2s) == move("left", 0.0)
  })
}

// One painter's packet of cues that each read back a position.
data ReadBacks { is_later: Bool, cue_count: CueCount }
type CueCount = Int where 1 <= it <= 256  // A painter's simulated socket holds no more replies.

test "on a healthy network, every cue that reads back is answered" (packets: [ReadBacks; 16]) {
  with_server(() => {
    soon = Clock.now() + 1s
    for i, packet in packets {
      udp_connect_to("painter {i}", 8090)
      cues = List.filled(packet.cue_count, bundle([ask("left")]))
      due = if packet.is_later { soon + 1s } else { soon }
      expect send("painter {i}", bundle_at(due, cues)) is none
    }

    for i, packet in packets {
      for _ in 0..packet.cue_count { expect listen("painter {i}", 3s) == move("left", 0.0) }
      expect listen("painter {i}", 3s) is none
    }
  })
}
