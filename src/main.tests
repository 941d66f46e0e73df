// A scene runs the real main on a simulated network, disk and clock. This file starts the server
// for those in scenes/, and has the ones about options, stopping and the socket.
import tasks
import server/scenarios { checkpoint, run_command, start, udp_connect_to, wait }
import ./packets { ask, bundle, bundle_at, move }
import ./scenes/steps { listen, send, stop }

with scenarios

// The projectors are left and right, and the painters are Ann and Bob.
pub fn with_server(scenario: fn()) {
  scenarios.run(main, settings: ["--listen", "127.0.0.1:8090", "left", "right"], () => {
    for painter in ["ann", "bob"] { udp_connect_to(painter, 8090) }
    scenario()
  })
}

// A command line with the data folder wall-data.
pub fn keeping(words: Str) -> List<Text> {
  "--listen 127.0.0.1:8090 --data wall-data {words}".words().map(word => copy word)
}

// Like `with_server`, but the server keeps its wall in wall-data.
pub fn with_data(scenario: fn()) {
  scenarios.run(main, autostart: false, () => {
    start(keeping("left right"))
    for painter in ["ann", "bob"] { udp_connect_to(painter, 8090) }
    scenario()
  })
}

test "the server doesn't start with bad names" {
  scenarios.run(main, autostart: false, () => {
    ended = run_command("--listen 127.0.0.1:8090 left left")
    expect ended.exit_code == 2 and ended.stderr == "mural: two projectors share a name\n"
  })
}

test "--drop-cues is a bad option without --data" {
  scenarios.run(main, autostart: false, () => {
    ended = run_command("--listen 127.0.0.1:8090 --drop-cues left")
    expect ended.exit_code == 2 and ended.stderr.contains("--drop-cues needs --data")
  })
}

test "a shutdown is prompt and clean, even with a cue waiting" {
  with_server(() => {
    if each(false, true) {
      _ = send("ann", bundle_at(Clock.now() + 1h, [move("left", 1.0)]))
    }

    since = checkpoint()
    expect stop() == [0] and checkpoint().at - since.at < 1000
  })
}

// A network on which each reply takes five seconds to send.
data SlowReplies {}

SlowReplies is Udp {
  forward listen, connect, connect_public, write, write_all, send, send_public
  forward receive, receive_now, reply_all, close

  fn reply(self, socket: net.Socket, to: net.Peer, bytes: [u8]) -> Udp.reply {
    _ = tasks.sleep(5s)
    Udp.reply(socket, to, bytes)
  }
}

fn main_with_slow_replies() -> u8 {
  with Udp = SlowReplies {} { main() }
}

test "a reply that's slow to send holds up no cue" {
  scenarios.run(main_with_slow_replies, settings: ["--listen", "127.0.0.1:8090", "left"], () => {
    udp_connect_to("ann", 8090)
    expect send("ann", bundle([ask("left"), bundle_at(Clock.now() + 2s, [ask("left")])])) is none
    expect send("ann", move("left", 1.0)) is none
    expect listen("ann", 6s) == move("left", 0.0)
    expect listen("ann", 6s) == move("left", 1.0)
  })
}

fn serve_with_small_outbox() -> u8 {
  with Udp = SlowReplies {}, Saving = Ledger() {
    (socket, wall) = (net.listen_udp("127.0.0.1", 8090), Wall(["left"])) catch _ { return 1 }
    var receiver = Receiver<Sender>(wall)
    tasks.cancel_when(
      () => serve(socket, edit receiver, outbox_room: 1024),
      () => { _ = Signal.wait_for_term() },
    )
  }

  0
}

test "replies that don't fit in the outbox are dropped, and hold up no cue" {
  scenarios.run(serve_with_small_outbox, () => {
    for painter in ["ann", "bob"] { udp_connect_to(painter, 8090) }

    // One reply is being sent, and 1,024 wait. Ann's last and Bob's first are dropped.
    for count in [512, 512, 2] {
      expect send("ann", bundle(List.filled(count, bundle([ask("left")])))) is none
    }

    expect send("bob", bundle([ask("left"), bundle_at(Clock.now() + 7s, [ask("left")])])) is none
    wait(8s)
    expect send("bob", move("left", 1.0)) is none
    for _ in 0..1025 { expect listen("ann", 6s) == move("left", 0.0) }
    expect listen("bob", 6s) == move("left", 0.0)
    expect listen("bob", 10s) is none and listen("ann", 10ms) is none
  })
}

// A network on which the server's socket breaks as soon as it's read.
data BrokenSocket {}

BrokenSocket is Udp {
  forward listen, connect, connect_public, write, write_all, send, send_public
  forward reply, receive_now, reply_all, close

  fn receive(self, _socket: net.Socket, edit _into: List<u8>, _max_bytes: Int) -> Udp.receive {
    :closed
  }
}

fn main_with_broken_socket() -> u8 {
  with Udp = BrokenSocket {} { main() }
}

test "the server says so if its socket fails" {
  scenarios.run(main_with_broken_socket, autostart: false, () => {
    ended = run_command("--listen 127.0.0.1:8090 left")
    expect ended.exit_code == 1 and ended.stderr == "mural: the socket failed\n"
  })
}
