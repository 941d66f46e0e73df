// These tests run the real main on a simulated network and clock.
import tasks
import server/scenarios {
  checkpoint, move_clock, run_command, send_sigterm, udp_connect_to, wait, write_bytes,
}
import ./osc { Packet }
import ./packets { ask, bundle, bundle_at, move }

with scenarios

fn with_server(scenario: fn()) {
  scenarios.run(main, settings: ["--listen", "127.0.0.1:8090", "left", "right"], () => {
    for painter in ["ann", "bob"] { udp_connect_to(painter, 8090) }
    scenario()
  })
}

// Sends a packet, and returns the reply if one comes.
fn send(painter: Str, packet: Packet) -> Packet? {
  reply = write_bytes(painter, osc.encode(packet), 10ms).bytes()
  if reply.is_empty() { none } else { osc.decode(reply) }
}

test "one painter moves a grid, and another reads it back" {
  with_server(() => {
    expect send("ann", move("left", 1.5, -2.0)) is none
    expect send("bob", ask("left")) == move("left", 1.5, -2.0)
    expect send("bob", ask("*")) == bundle([move("left", 1.5, -2.0), move("right", 0.0, 0.0)])
  })
}

fn listen(painter: Str, limit: Duration) -> Packet? {
  reply = write_bytes(painter, [], limit).bytes()
  if reply.is_empty() { none } else { osc.decode(reply) }
}

test "a timed bundle runs by itself, and the server answers others while it waits" {
  with_server(() => {
    due = Clock.now() + 5s
    expect send("ann", bundle_at(due, [move("left", 1.0), ask("left")])) is none
    expect send("bob", ask("left")) == move("left", 0.0)
    expect listen("ann", due - Clock.now() - 5ms) is none
    expect listen("ann", 10ms) == move("left", 1.0)
  })
}

test "a cue that's sent after a later one still runs on time" {
  with_server(() => {
    due = Clock.now() + 170ms  // This falls between two of the server's looks at the clock.
    expect send("bob", bundle_at(due + 1h, [move("left", 9.0)])) is none
    expect send("ann", bundle_at(due, [ask("left")])) is none
    expect listen("ann", due - Clock.now() - 15ms) is none
    expect listen("ann", 20ms) == move("left", 0.0)
  })
}

test "cues follow the wall clock when it's set" {
  with_server(() => {
    expect send("ann", bundle_at(Clock.now() + 5s, [ask("left")])) is none
    move_clock(-1h)
    expect listen("ann", 10s) is none
    move_clock(1h)
    expect listen("ann", 150ms) == move("left", 0.0)
  })
}

test "painters who send bundles at once each read back only their own moves" {
  with_server(() => {
    painters = ["ann", "bob"]
    due = Clock.now() + each(-1s, 5ms)
    replies = simulate(only: [], () => tasks.map_index(2, i => {
      x = F32(i + 1)
      packet = bundle_at(due, [move("left", x), move("right", x), ask("*")])
      write_bytes(painters[i], osc.encode(packet), 5s).bytes()
    }))

    for i, reply in replies {
      expect osc.decode(reply) == bundle([move("left", F32(i + 1)), move("right", F32(i + 1))])
    }
  })
}

// A network on which each reply takes five seconds to send.
data SlowReplies {}

SlowReplies is Udp {
  forward listen, connect, connect_public, write, write_all, send, send_public
  forward receive, receive_now, reply_all, close

  fn reply(self, socket: net.Socket, to: net.Peer, bytes: [u8]) -> Udp.reply {
    _ = tasks.sleep(5s)
    Udp.reply(socket, to, bytes)
  }
}

fn main_with_slow_replies() -> u8 {
  with Udp = SlowReplies {} { main() }
}

test "a reply that's slow to send holds up no cue" {
  scenarios.run(main_with_slow_replies, settings: ["--listen", "127.0.0.1:8090", "left"], () => {
    udp_connect_to("ann", 8090)
    expect send("ann", bundle([ask("left"), bundle_at(Clock.now() + 2s, [ask("left")])])) is none
    expect send("ann", move("left", 1.0)) is none
    expect listen("ann", 6s) == move("left", 0.0)
    expect listen("ann", 6s) == move("left", 1.0)
  })
}

test "a shutdown is prompt and clean, even with a cue waiting" {
  with_server(() => {
    if each(false, true) {
      _ = send("ann", bundle_at(Clock.now() + 1h, [move("left", 1.0)]))
    }

    since = checkpoint()
    send_sigterm()
    expect since.exit_codes() == [0] and checkpoint().at - since.at < 1000
  })
}

test "the server doesn't start with bad names" {
  scenarios.run(main, autostart: false, () => {
    ended = run_command("--listen 127.0.0.1:8090 left left")
    expect ended.exit_code == 2 and ended.stderr == "mural: two projectors share a name\n"
  })
}
