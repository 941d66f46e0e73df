// These tests run the real main on a simulated network and clock.
import tasks
import server/scenarios {
  checkpoint, move_clock, run_command, send_sigterm, udp_connect_to, wait, write_bytes,
}
import ./osc { Packet }
import ./packets { ask, bundle, bundle_at, message, move }

with scenarios

fn with_server(scenario: fn()) {
  scenarios.run(main, settings: ["--listen", "127.0.0.1:8090", "left", "right"], () => {
    for painter in ["ann", "bob"] { udp_connect_to(painter, 8090) }
    scenario()
  })
}

// Sends a packet, and returns the reply if one comes.
fn send(painter: Str, packet: Packet) -> Packet? {
  reply = write_bytes(painter, osc.encode(packet), 10ms).bytes()
  if reply.is_empty() { none } else { osc.decode(reply) }
}

test "one painter moves a grid, and another reads it back" {
  with_server(() => {
    expect send("ann", move("left", 1.5, -2.0)) is none
    expect send("bob", ask("left")) == move("left", 1.5, -2.0)
    expect send("bob", ask("*")) == bundle([move("left", 1.5, -2.0), move("right", 0.0, 0.0)])
  })
}

fn listen(painter: Str, limit: Duration) -> Packet? {
  reply = write_bytes(painter, [], limit).bytes()
  if reply.is_empty() { none } else { osc.decode(reply) }
}

test "a malformed datagram gets an error, and leaves nothing behind for the next one" {
  with_server(() => {
    bytes = osc.encode(move("left", 1.0))
    expect osc.decode(write_bytes("ann", bytes[..bytes.size - 4], 10ms).bytes())
      == message("/error", [:string("packet refused: the packet ends too soon")])
    expect write_bytes("ann", bytes[bytes.size - 4..], 10ms).bytes().is_empty()
    expect send("bob", ask("left")) == move("left", 0.0)
  })
}

test "cues that are due together each answer their own sender" {
  with_server(() => {
    due = Clock.now() + 1s
    expect send("bob", bundle_at(due, [move("left", 1.0), ask("left")])) is none
    expect send("ann", bundle_at(due, [move("left", 2.0), ask("left")])) is none
    expect listen("bob", 2s) == move("left", 1.0)
    expect listen("ann", 10ms) == move("left", 2.0)
  })
}

test "a timed bundle runs by itself, and the server answers others while it waits" {
  with_server(() => {
    due = Clock.now() + 5s
    expect send("ann", bundle_at(due, [move("left", 1.0), ask("left")])) is none
    expect send("bob", ask("left")) == move("left", 0.0)
    expect listen("ann", due - Clock.now() - 5ms) is none
    expect listen("ann", 10ms) == move("left", 1.0)
  })
}

test "a cue that's sent after a later one still runs on time" {
  with_server(() => {
    due = Clock.now() + 170ms  // This falls between two of the server's looks at the clock.
    expect send("bob", bundle_at(due + 1h, [move("left", 9.0)])) is none
    expect send("ann", bundle_at(due, [ask("left")])) is none
    expect listen("ann", due - Clock.now() - 15ms) is none
    expect listen("ann", 20ms) == move("left", 0.0)
  })
}

test "cues follow the wall clock when it's set" {
  with_server(() => {
    expect send("ann", bundle_at(Clock.now() + 5s, [ask("left")])) is none
    move_clock(-1h)
    expect listen("ann", 10s) is none
    move_clock(1h)
    expect listen("ann", 150ms) == move("left", 0.0)
  })
}

test "a cue isn't early if the clock was set back while the server was idle" {
  with_server(() => {
    expect send("ann", ask("left")) == move("left", 0.0)
    move_clock(-1h)
    expect send("ann", bundle_at(Clock.now() + 5s, [ask("left")])) is none
    expect listen("ann", 4s) is none
    expect listen("ann", 2s) == move("left", 0.0)
  })
}

test "painters who send bundles at once each read back only their own moves" {
  with_server(() => {
    painters = ["ann", "bob"]
    due = Clock.now() + each(-1s, 5ms)
    replies = simulate(only: [], () => tasks.map_index(2, i => {
      x = F32(i + 1)
      packet = bundle_at(due, [move("left", x), move("right", x), ask("*")])
      write_bytes(painters[i], osc.encode(packet), 5s).bytes()
    }))

    for i, reply in replies {
      expect osc.decode(reply) == bundle([move("left", F32(i + 1)), move("right", F32(i + 1))])
    }
  })
}

// One painter's packet of cues that each read back a position.
data ReadBacks { is_later: Bool, cue_count: CueCount }
type CueCount = Int where 1 <= it <= 256  // A painter's simulated socket holds no more replies.

test "on a healthy network, every cue that reads back is answered" (packets: [ReadBacks; 16]) {
  with_server(() => {
    soon = Clock.now() + 1s
    for i, packet in packets {
      udp_connect_to("painter {i}", 8090)
      cues = List.filled(packet.cue_count, bundle([ask("left")]))
      due = if packet.is_later { soon + 1s } else { soon }
      expect send("painter {i}", bundle_at(due, cues)) is none
    }

    for i, packet in packets {
      for _ in 0..packet.cue_count { expect listen("painter {i}", 3s) == move("left", 0.0) }
      expect listen("painter {i}", 3s) is none
    }
  })
}

// A network on which each reply takes five seconds to send.
data SlowReplies {}

SlowReplies is Udp {
  forward listen, connect, connect_public, write, write_all, send, send_public
  forward receive, receive_now, reply_all, close

  fn reply(self, socket: net.Socket, to: net.Peer, bytes: [u8]) -> Udp.reply {
    _ = tasks.sleep(5s)
    Udp.reply(socket, to, bytes)
  }
}

fn main_with_slow_replies() -> u8 {
  with Udp = SlowReplies {} { main() }
}

test "a reply that's slow to send holds up no cue" {
  scenarios.run(main_with_slow_replies, settings: ["--listen", "127.0.0.1:8090", "left"], () => {
    udp_connect_to("ann", 8090)
    expect send("ann", bundle([ask("left"), bundle_at(Clock.now() + 2s, [ask("left")])])) is none
    expect send("ann", move("left", 1.0)) is none
    expect listen("ann", 6s) == move("left", 0.0)
    expect listen("ann", 6s) == move("left", 1.0)
  })
}

fn serve_with_small_outbox() -> u8 {
  with Udp = SlowReplies {} {
    (socket, wall) = (net.listen_udp("127.0.0.1", 8090), Wall(["left"])) catch _ { return 1 }
    tasks.cancel_when(
      () => serve(socket, wall, outbox_room: 1024),
      () => { _ = Signal.wait_for_term() },
    )
  }

  0
}

test "replies that don't fit in the outbox are dropped, and hold up no cue" {
  scenarios.run(serve_with_small_outbox, () => {
    for painter in ["ann", "bob"] { udp_connect_to(painter, 8090) }

    // One reply is being sent, and 1,024 wait. Ann's last and Bob's first are dropped.
    for count in [512, 512, 2] {
      expect send("ann", bundle(List.filled(count, bundle([ask("left")])))) is none
    }

    expect send("bob", bundle([ask("left"), bundle_at(Clock.now() + 7s, [ask("left")])])) is none
    wait(8s)
    expect send("bob", move("left", 1.0)) is none
    for _ in 0..1025 { expect listen("ann", 6s) == move("left", 0.0) }
    expect listen("bob", 6s) == move("left", 0.0)
    expect listen("bob", 10s) is none and listen("ann", 10ms) is none
  })
}

test "a shutdown is prompt and clean, even with a cue waiting" {
  with_server(() => {
    if each(false, true) {
      _ = send("ann", bundle_at(Clock.now() + 1h, [move("left", 1.0)]))
    }

    since = checkpoint()
    send_sigterm()
    expect since.exit_codes() == [0] and checkpoint().at - since.at < 1000
  })
}

test "the server doesn't start with bad names" {
  scenarios.run(main, autostart: false, () => {
    ended = run_command("--listen 127.0.0.1:8090 left left")
    expect ended.exit_code == 2 and ended.stderr == "mural: two projectors share a name\n"
  })
}

// A network on which the server's socket breaks as soon as it's read.
data BrokenSocket {}

BrokenSocket is Udp {
  forward listen, connect, connect_public, write, write_all, send, send_public
  forward reply, receive_now, reply_all, close

  fn receive(self, _socket: net.Socket, edit _into: List<u8>, _max_bytes: Int) -> Udp.receive {
    :closed
  }
}

fn main_with_broken_socket() -> u8 {
  with Udp = BrokenSocket {} { main() }
}

test "the server says so if its socket fails" {
  scenarios.run(main_with_broken_socket, autostart: false, () => {
    ended = run_command("--listen 127.0.0.1:8090 left")
    expect ended.exit_code == 1 and ended.stderr == "mural: the socket failed\n"
  })
}
