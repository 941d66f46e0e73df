// These tests run the real main on a simulated network and clock.
import file_details { link_target, make_symlink }
import shlex
import tasks
import server/scenarios {
  DiskFault, becomes_true, checkpoint, close, kill, main_host, move_clock, power_loss, read_file,
  read_file_bytes, run_command, send_sigterm, set_disk_fault, start, start_command, udp_connect_to,
  wait, write_bytes, write_file,
}
import ./osc { Packet }
import ./packets {
  ask, bundle, bundle_at, cancel, canceled, error, get, message, move, set, values_in,
}

with scenarios

fn with_server(scenario: fn()) {
  scenarios.run(main, settings: ["--listen", "127.0.0.1:8090", "left", "right"], () => {
    for painter in ["ann", "bob"] { udp_connect_to(painter, 8090) }
    scenario()
  })
}

// Returns the next reply, if one comes within the limit.
fn exchange(painter: Str, bytes: [u8], limit: Duration) -> Packet? {
  reply = write_bytes(painter, bytes, limit).bytes()
  if reply.is_empty() { none } else { osc.decode(reply) }
}

fn send(painter: Str, packet: Packet, limit: Duration = 10ms) -> Packet? {
  exchange(painter, osc.encode(packet), limit)
}

fn listen(painter: Str, limit: Duration) -> Packet? { exchange(painter, [], limit) }

// Ann sends a packet that gets no reply.
fn tell(packet: Packet) { expect send("ann", packet) is none }

// Ann reads back NAME/SETTING. Returns the values in the reply.
fn read(path: Str) -> Text { values_in(send("ann", get(path), 1s) else panic("no reply")) }

// Under simulated faults, anything else may come back in place of this reply.
fn is_answered(painter: Str, packet: Packet, reply: Packet) -> Bool {
  write_bytes(painter, osc.encode(packet), 1s).bytes() == osc.encode(reply)
}

// Sends SIGTERM, and returns the exit codes.
fn stop() -> List<Int> {
  since = checkpoint()
  send_sigterm()
  since.exit_codes()
}

// Ann gets a new socket, so that a late reply isn't taken for a new one.
fn restart_after_power_loss() {
  power_loss()
  start([])
  close("ann")
  udp_connect_to("ann", 8090)
}

test "one painter moves a grid, and another reads it back" {
  with_server(() => {
    expect send("ann", move("left", 1.5, -2.0)) is none
    expect send("bob", ask("left")) == move("left", 1.5, -2.0)
    expect send("bob", ask("*")) == bundle([move("left", 1.5, -2.0), move("right", 0.0, 0.0)])
  })
}

test "a malformed datagram gets an error, and leaves nothing behind for the next one" {
  with_server(() => {
    bytes = osc.encode(move("left", 1.0))
    expect exchange("ann", bytes[..bytes.size - 4], 10ms)
      == error("packet refused: the packet ends too soon")
    expect exchange("ann", bytes[bytes.size - 4..], 10ms) is none
    expect send("bob", ask("left")) == move("left", 0.0)
  })
}

test "cues that are due together each answer their own sender" {
  with_server(() => {
    due = Clock.now() + 1s
    expect send("bob", bundle_at(due, [move("left", 1.0), ask("left")])) is none
    expect send("ann", bundle_at(due, [move("left", 2.0), ask("left")])) is none
    expect listen("bob", 2s) == move("left", 1.0)
    expect listen("ann", 10ms) == move("left", 2.0)
  })
}

test "a timed bundle runs by itself, and the server answers others while it waits" {
  with_server(() => {
    due = Clock.now() + 5s
    expect send("ann", bundle_at(due, [move("left", 1.0), ask("left")])) is none
    expect send("bob", ask("left")) == move("left", 0.0)
    expect listen("ann", due - Clock.now() - 5ms) is none
    expect listen("ann", 10ms) == move("left", 1.0)
  })
}

test "a cue that's sent after a later one still runs on time" {
  with_server(() => {
    due = Clock.now() + 170ms  // This falls between two of the server's looks at the clock.
    expect send("bob", bundle_at(due + 1h, [move("left", 9.0)])) is none
    expect send("ann", bundle_at(due, [ask("left")])) is none
    expect listen("ann", due - Clock.now() - 15ms) is none
    expect listen("ann", 20ms) == move("left", 0.0)
  })
}

test "cues follow the wall clock when it's set" {
  with_server(() => {
    expect send("ann", bundle_at(Clock.now() + 5s, [ask("left")])) is none
    move_clock(-1h)
    expect listen("ann", 10s) is none
    move_clock(1h)
    expect listen("ann", 150ms) == move("left", 0.0)
  })
}

test "a cue isn't early if the clock was set back while the server was idle" {
  with_server(() => {
    expect send("ann", ask("left")) == move("left", 0.0)
    move_clock(-1h)
    expect send("ann", bundle_at(Clock.now() + 5s, [ask("left")])) is none
    expect listen("ann", 4s) is none
    expect listen("ann", 2s) == move("left", 0.0)
  })
}

test "painters who send bundles at once each read back only their own moves" {
  with_server(() => {
    painters = ["ann", "bob"]
    due = Clock.now() + each(-1s, 5ms)
    replies = simulate(only: [], () => tasks.map_index(2, i => {
      x = F32(i + 1)
      packet = bundle_at(due, [move("left", x), move("right", x), ask("*")])
      send(painters[i], packet, 5s)
    }))

    for i, reply in replies {
      expect reply == bundle([move("left", F32(i + 1)), move("right", F32(i + 1))])
    }
  })
}

// One painter's packet of cues that each read back a position.
data ReadBacks { is_later: Bool, cue_count: CueCount }
type CueCount = Int where 1 <= it <= 256  // A painter's simulated socket holds no more replies.

test "on a healthy network, every cue that reads back is answered" (packets: [ReadBacks; 16]) {
  with_server(() => {
    soon = Clock.now() + 1s
    for i, packet in packets {
      udp_connect_to("painter {i}", 8090)
      cues = List.filled(packet.cue_count, bundle([ask("left")]))
      due = if packet.is_later { soon + 1s } else { soon }
      expect send("painter {i}", bundle_at(due, cues)) is none
    }

    for i, packet in packets {
      for _ in 0..packet.cue_count { expect listen("painter {i}", 3s) == move("left", 0.0) }
      expect listen("painter {i}", 3s) is none
    }
  })
}

// A network on which each reply takes five seconds to send.
data SlowReplies {}

SlowReplies is Udp {
  forward listen, connect, connect_public, write, write_all, send, send_public
  forward receive, receive_now, reply_all, close

  fn reply(self, socket: net.Socket, to: net.Peer, bytes: [u8]) -> Udp.reply {
    _ = tasks.sleep(5s)
    Udp.reply(socket, to, bytes)
  }
}

fn main_with_slow_replies() -> u8 {
  with Udp = SlowReplies {} { main() }
}

test "a reply that's slow to send holds up no cue" {
  scenarios.run(main_with_slow_replies, settings: ["--listen", "127.0.0.1:8090", "left"], () => {
    udp_connect_to("ann", 8090)
    expect send("ann", bundle([ask("left"), bundle_at(Clock.now() + 2s, [ask("left")])])) is none
    expect send("ann", move("left", 1.0)) is none
    expect listen("ann", 6s) == move("left", 0.0)
    expect listen("ann", 6s) == move("left", 1.0)
  })
}

fn serve_with_small_outbox() -> u8 {
  with Udp = SlowReplies {}, Saving = Ledger() {
    (socket, wall) = (net.listen_udp("127.0.0.1", 8090), Wall(["left"])) catch _ { return 1 }
    var receiver = Receiver<Sender>(wall)
    tasks.cancel_when(
      () => serve(socket, edit receiver, outbox_room: 1024),
      () => { _ = Signal.wait_for_term() },
    )
  }

  0
}

test "replies that don't fit in the outbox are dropped, and hold up no cue" {
  scenarios.run(serve_with_small_outbox, () => {
    for painter in ["ann", "bob"] { udp_connect_to(painter, 8090) }

    // One reply is being sent, and 1,024 wait. Ann's last and Bob's first are dropped.
    for count in [512, 512, 2] {
      expect send("ann", bundle(List.filled(count, bundle([ask("left")])))) is none
    }

    expect send("bob", bundle([ask("left"), bundle_at(Clock.now() + 7s, [ask("left")])])) is none
    wait(8s)
    expect send("bob", move("left", 1.0)) is none
    for _ in 0..1025 { expect listen("ann", 6s) == move("left", 0.0) }
    expect listen("bob", 6s) == move("left", 0.0)
    expect listen("bob", 10s) is none and listen("ann", 10ms) is none
  })
}

test "a shutdown is prompt and clean, even with a cue waiting" {
  with_server(() => {
    if each(false, true) {
      _ = send("ann", bundle_at(Clock.now() + 1h, [move("left", 1.0)]))
    }

    since = checkpoint()
    expect stop() == [0] and checkpoint().at - since.at < 1000
  })
}

test "the server doesn't start with bad names" {
  scenarios.run(main, autostart: false, () => {
    ended = run_command("--listen 127.0.0.1:8090 left left")
    expect ended.exit_code == 2 and ended.stderr == "mural: two projectors share a name\n"
  })
}

// A network on which the server's socket breaks as soon as it's read.
data BrokenSocket {}

BrokenSocket is Udp {
  forward listen, connect, connect_public, write, write_all, send, send_public
  forward reply, receive_now, reply_all, close

  fn receive(self, _socket: net.Socket, edit _into: List<u8>, _max_bytes: Int) -> Udp.receive {
    :closed
  }
}

fn main_with_broken_socket() -> u8 {
  with Udp = BrokenSocket {} { main() }
}

test "the server says so if its socket fails" {
  scenarios.run(main_with_broken_socket, autostart: false, () => {
    ended = run_command("--listen 127.0.0.1:8090 left")
    expect ended.exit_code == 1 and ended.stderr == "mural: the socket failed\n"
  })
}

fn keeping(words: Str) -> List<Text> {
  "--listen 127.0.0.1:8090 --data wall-data {words}".words().map(word => copy word)
}

fn with_data(scenario: fn()) {
  scenarios.run(main, autostart: false, () => {
    start(keeping("left right"))
    for painter in ["ann", "bob"] { udp_connect_to(painter, 8090) }
    scenario()
  })
}

// A scene's wait can end a millisecond short.
fn wait_until(time: Moment) {
  while Clock.now() < time { wait(max(time - Clock.now(), 1ms)) }
}

fn crash() {
  if each(true, false) { kill() } else { power_loss() }
}

test "without --data, nothing outlasts a stop" {
  with_server(() => {
    tell(set("left/scale", 2.0))
    start([])
    expect read("left/scale") == "1"
  })
}

test "a stop saves what has just come in" {
  with_data(() => {
    for scale in 2..=4 { tell(set("left/scale", F32(scale))) }
    expect stop() == [0]
    power_loss()
    start([])
    expect read("left/scale") == "4"
  })
}

test "a change is saved within a second, though nothing is read back" {
  with_data(() => {
    tell(set("left/scale", 2.0))
    tell(message("/projector/right/visible", [:string("off")]))
    wait(each(900ms, 1.5s))
    crash()
    start([])
    expect read("right/visible") == "0"
  })
}

test "grids and cues go by name when the wall changes" {
  with_data(() => {
    t = Clock.now()
    tell(set("*/scale", 2.0))
    tell(bundle_at(t + 3s, [set("*/rotation", 45.0)]))
    _ = read("left/scale")
    start(keeping("middle left"))
    expect read("*/scale") == "1 2"
    expect read("right/scale") == "nothing matches /projector/right/scale"
    start(keeping("left middle right"))
    expect read("*/rotation") == "0 0 0"
    wait_until(t + 3s)
    expect read("*/scale") == "2 1 2" and read("*/rotation") == "45 0 0"
  })
}

test "a waiting read-back isn't kept, but the rest of its bundle is" {
  with_data(() => {
    tell(bundle_at(Clock.now() + 2s, [set("left/scale", 4.0), get("left/scale")]))
    expect read("left/scale") == "1"
    start([])
    expect listen("ann", 3s) is none and read("left/scale") == "4"
  })
}

test "--drop-cues discards even overdue cues for good, and keeps the grids" {
  with_data(() => {
    t = Clock.now()
    tell(set("left/scale", 2.0))
    tell(bundle_at(t + 1s, [set("left/scale", 5.0)]))
    tell(bundle_at(t + 4s, [set("left/scale", 6.0)]))
    _ = read("left/scale")
    send_sigterm()
    wait_until(t + 2s)
    since = checkpoint()
    start(keeping("--drop-cues left right"))
    expect becomes_true(1s, () => since.output().contains("listening"))
    crash()
    start(keeping("left right"))
    expect read("left/scale") == "2"
    wait_until(t + 4s)
    expect read("left/scale") == "2"
  })
}

test "--drop-cues is a bad option without --data" {
  scenarios.run(main, autostart: false, () => {
    ended = run_command("--listen 127.0.0.1:8090 --drop-cues left")
    expect ended.exit_code == 2 and ended.stderr.contains("--drop-cues needs --data")
  })
}

test "a folder that's in use or damaged stops a start" {
  with_data(() => {
    tell(set("left/scale", 2.0))
    expect read("left/scale") == "2"
    second = "--listen 127.0.0.1:8091 --data wall-data left right"
    in_use = run_command(second)
    expect in_use.exit_code == 1
      and in_use.stderr == "mural: another server is using the data folder\n"
    expect read("left/scale") == "2"

    send_sigterm()
    write_file("wall-data/wall", "x".repeat(100))
    damaged = run_command(second)
    expect damaged.exit_code == 1 and damaged.stderr == "mural: \"wall-data/wall\" is damaged\n"
    expect read_file("wall-data/wall") == "x".repeat(100)
  })
}

test "a start whose port is taken, or whose disk fails, leaves what's saved as it was" {
  with_data(() => {
    tell(bundle_at(Clock.now() + 1h, [set("right/scale", 2.0)]))
    start(["--listen", "127.0.0.1:8090", "left"])
    before = read_file_bytes("wall-data/wall")
    fault = each(DiskFault.ok, :full, :error, :error_after(1), :error_after(2), :error_after(3))
    set_disk_fault(fault, optional: true)
    number = if fault is :ok { 8090 } else { 8091 }
    ended = run_command("--listen 127.0.0.1:{number} --data wall-data --drop-cues left")
    expect ended.exit_code == 1 and ended.stderr.starts_with("mural: ")
    expect before is not none and read_file_bytes("wall-data/wall") == before
  })
}

test "a stop that can't save exits with 1" {
  with_data(() => {
    set_disk_fault(each(DiskFault.full, :error))
    tell(set("left/scale", 2.0))
    since = checkpoint()
    expect stop() == [1] and since.was_logged("the last changes weren't saved")
  })
}

test "what has been read back survives a crash" {
  with_data(() => {
    tell(move("left", 120.5, -40.0))
    tell(set("*/scale", 2.5))
    expect send("ann", ask("left")) == move("left", 120.5, -40.0)
    crash()
    start([])
    expect read("*/*") == "120.5 -40 2.5 0 1 0 0 2.5 0 1"
  })
}

test "waiting cues keep their times and their order, and run once" {
  with_data(() => {
    t = Clock.now()
    tell(bundle_at(t + 2s, [set("left/rotation", 10.0)]))
    tell(bundle_at(t + 1s, [set("left/rotation", 20.0), set("left/scale", 3.0)]))
    tell(bundle_at(t + 2s, [set("left/rotation", 30.0)]))
    tell(bundle_at(t + 5s, [set("left/visible", 0.0)]))
    _ = read("right/scale")
    crash()
    wait_until(t + 3s)
    start([])
    expect read("left/*") == "0 0 3 30 1"
    wait_until(t + 4.8s)
    expect read("left/visible") == "1"
    wait_until(t + 5s)
    expect read("left/visible") == "0"

    tell(set("left/rotation", 7.0))
    expect read("left/rotation") == "7"
    crash()
    start([])
    expect read("left/rotation") == "7"
  })
}

test "while saving fails, cues run and read-backs say so" {
  with_data(() => {
    expect read("left/scale") == "1"
    since = checkpoint()
    set_disk_fault(each(DiskFault.full, :error))
    tell(set("left/scale", 3.0))
    not_saved = error("not saved")
    expect send("ann", get("left/scale")) == bundle([not_saved, set("left/scale", 3.0)])
    tell(bundle_at(Clock.now() + 1s, [set("right/scale", 4.0), get("*/scale")]))
    expect listen("ann", 2s) == bundle([not_saved, set("left/scale", 3.0), set("right/scale", 4.0)])
    expect read("lfet/scale") == "nothing matches /projector/lfet/scale"
    expect since.log_lines().size == 1 and since.was_logged("can't save")

    set_disk_fault(:ok)
    wait(1s)
    expect send("ann", get("left/scale")) == set("left/scale", 3.0)
    expect since.was_logged("saving works again")
    crash()
    start([])
    expect read("*/scale") == "3 4"
  })
}

test "a slow or stuck disk holds up read-backs and a stop, but no cue and no error" {
  with_data(() => {
    expect read("left/scale") == "1"
    set_disk_fault(each(DiskFault.slow(5s), :stalled("wall-data")))
    t = Clock.now()
    tell(set("left/scale", 2.0))
    tell(bundle_at(t + 2s, [get("left/scale")]))
    tell(bundle_at(t + 1s, [get("left/scale")]))

    // If the loop were held up, both cues would be due by the time that it read this move.
    wait_until(t + 1.5s)
    tell(set("left/scale", 3.0))
    expect send("bob", get("x/y")) == error("nothing matches /projector/x/y")
    expect listen("ann", 2s) is none

    set_disk_fault(:ok)
    expect listen("ann", 20s) == set("left/scale", 2.0)
    expect listen("ann", 20s) == set("left/scale", 3.0)

    set_disk_fault(:slow(2s))
    for scale in [4.0, 5.0] { tell(set("left/scale", F32(scale))) }
    send_sigterm()
    set_disk_fault(:ok)
    power_loss()
    start([])
    expect read("left/scale") == "5"
  })
}

// Each painter sends a packet that sets both grids now, and turns both later. Returns whether it
// was answered without an error.
fn paint(painter: Str, setting: Str, later: Moment) -> Bool {
  cue = bundle_at(later, [set("left/{setting}", 3.0), set("right/{setting}", 3.0)])
  packet =
    bundle([set("left/{setting}", 2.0), cue, set("right/{setting}", 2.0), get("left/{setting}")])
  is_answered(painter, packet, set("left/{setting}", 2.0))
}

test "whatever fails, no packet comes back in part, and none that was answered is lost" {
  with_data(() => {
    expect read("left/scale") == "1"
    later = Clock.now() + 1h
    painters = [("ann", "scale", "1 1"), ("bob", "rotation", "0 0")]
    were_answered =
      simulate(() => tasks.map(painters, ((painter, setting, _)) => paint(painter, setting, later)))

    restart_after_power_loss()
    found = painters.map(((_, setting, _)) => read("*/{setting}"))
    move_clock(2h)
    for i, (_, setting, usual) in painters {
      expect found[i] == "2 2" or (found[i] == usual and not were_answered[i])
      expect read("*/{setting}") == if found[i] == usual { usual } else { "3 3" }
    }
  })
}

test "a cancel calls off one projector's cues, and moves no grid" {
  with_server(() => {
    t = Clock.now()
    tell(set("left/scale", 2.0))
    tell(bundle_at(t + 1s, [set("left/scale", 5.0)]))
    tell(bundle_at(t + 1s, [set("right/scale", 6.0)]))
    expect send("ann", cancel("left")) == canceled(1)
    expect send("ann", cancel("left")) == canceled(0)
    wait_until(t + 1s)
    expect read("*/scale") == "2 6"
  })
}

test "the rest of a bundle runs, and its read-back is answered" {
  with_server(() => {
    t = Clock.now()
    tell(bundle_at(t + 1s, [
      set("left/rotation", 10.0),
      set("right/rotation", 20.0),
      set("left/visible", 0.0),
      get("*/rotation"),
    ]))
    expect send("ann", cancel("left")) == canceled(2)
    expect listen("ann", t + 1s - Clock.now() - 5ms) is none
    expect listen("ann", 10ms) == bundle([set("left/rotation", 0.0), set("right/rotation", 20.0)])
    expect read("left/visible") == "1"
  })
}

test "one packet cancels a plan and brings its replacement" {
  with_server(() => {
    t = Clock.now()
    tell(bundle_at(t + 2s, [set("left/scale", 5.0)]))
    replacement = bundle_at(t + 1s, [set("left/scale", 3.0)])
    expect send("ann", bundle([cancel("left"), replacement])) == canceled(1)
    expect read("left/scale") == "1"
    wait_until(t + 1s)
    expect read("left/scale") == "3"
    wait_until(t + 2s)
    expect read("left/scale") == "3"
  })
}

test "a packet's cancels get one reply, ahead of its read-backs" {
  with_server(() => {
    if each(false, true) { start(keeping("left right")) }
    t = Clock.now()
    tell(bundle_at(t + 1s, [set("left/scale", 5.0), set("right/scale", 6.0)]))
    expect send("bob", bundle([get("left/scale"), cancel("*"), cancel("left")])) == canceled(2)
    expect listen("bob", 10ms) == set("left/scale", 1.0)
    expect listen("ann", 2s) is none and listen("bob", 10ms) is none
    expect read("*/scale") == "1 1"
  })
}

test "a cancel has to be spelled out, bare and due" {
  with_server(() => {
    t = Clock.now()
    tell(bundle_at(t + 2s, [set("left/scale", 5.0)]))
    expect read("*/*") == "0 0 1 0 1 0 0 1 0 1"
    for path in ["left/c*", "lfet/cancel"] {
      expect send("ann", get(path)) == error("nothing matches /projector/{path}")
    }

    expect send("ann", message("/projector/left/cancel", [:int(1)]))
      == error("packet refused: cancel takes no arguments")
    expect send("ann", bundle_at(t + 1s, [cancel("left"), set("right/scale", 2.0)]))
      == error("packet refused: a cancel can't be in a bundle for later")
    expect listen("ann", 3s) is none and read("*/scale") == "5 1"
  })
}

test "a cancel makes room for its own packet's cues" {
  with_server(() => {
    thousand = bundle_at(Clock.now() + 1h, List.filled(1000, set("left/rotation", 5.0)))
    for _ in 0..100 { tell(thousand) }
    soon = bundle_at(Clock.now() + 1s, [set("right/scale", 4.0)])
    expect send("ann", soon)
      == error("too many cues are waiting, so this packet's bundles for later were dropped")
    expect send("ann", bundle([soon, cancel("left")])) == canceled(100_000)
    expect listen("ann", 2s) is none and read("right/scale") == "4"
  })
}

test "what a /canceled has vouched for stays off after a crash, even on a changed wall" {
  with_data(() => {
    t = Clock.now()
    tell(bundle_at(t + 5s, [set("*/scale", 5.0)]))
    if each(false, true) { start([]) }
    replacement = bundle_at(t + 5s, [set("left/rotation", 3.0)])
    expect send("ann", bundle([cancel("left"), replacement])) == canceled(1)
    crash()
    start(keeping("right left"))
    wait_until(t + 5s)
    expect read("*/scale") == "5 1" and read("*/rotation") == "0 3"
  })
}

test "a cancel takes effect on a bad disk, and its reply waits or says that it isn't saved" {
  with_data(() => {
    tell(bundle_at(Clock.now() + 1s, [set("*/scale", 5.0)]))
    expect read("*/scale") == "1 1"
    if each(true, false) {
      set_disk_fault(:stalled("wall-data"))
      tell(cancel("left"))
      expect listen("ann", 2s) is none
      set_disk_fault(:ok)
      expect listen("ann", 1s) == canceled(1)
    } else {
      set_disk_fault(:full)
      expect send("ann", cancel("left")) == bundle([error("not saved"), canceled(1)])
      wait(2s)
      set_disk_fault(:ok)
      wait(1s)
    }

    expect read("*/scale") == "1 5"
  })
}

test "whatever fails as painters cancel at once, each keeps the old plan or has just the new one" {
  with_data(() => {
    later = Clock.now() + 1h
    tell(bundle_at(later, [set("*/scale", 5.0)]))
    expect read("*/scale") == "1 1"
    painters = [("ann", "left"), ("bob", "right")]
    were_answered = simulate(() => tasks.map(painters, ((painter, name)) => {
      packet = bundle([cancel(name), bundle_at(later, [set("{name}/rotation", 3.0)])])
      is_answered(painter, packet, canceled(1))
    }))

    restart_after_power_loss()
    move_clock(2h)
    for i, (_, name) in painters {
      found = read("{name}/[sr]*")
      expect found == "1 3" or (found == "5 0" and not were_answered[i])
    }
  })
}

// Works on the server's disk, as someone at its machine might.
fn by_hand(work: fn() fails io.Error) {
  main_host().run_function(() => work() catch e { panic("{e}") })
}

test "a failed start leaves a link at `wall`, and the file that it leads to" {
  with_data(() => {
    tell(bundle_at(Clock.now() + 1h, [set("left/scale", 5.0)]))
    _ = read("left/scale")
    send_sigterm()
    by_hand(() => {
      io.rename("wall-data/wall", "wall-data/north")
      make_symlink("north", "wall-data/wall")
    })

    before = read_file_bytes("wall-data/north")
    set_disk_fault(:error_after(each(0..5)))
    expect run_command("--listen 127.0.0.1:8090 --data wall-data --drop-cues left").exit_code == 1
    set_disk_fault(:ok)
    expect before is not none and read_file_bytes("wall-data/north") == before
    by_hand(() => { expect link_target("wall-data/wall") == "north".bytes })

    start(keeping("left right"))
    expect send("ann", cancel("left")) == canceled(1)
    expect read_file_bytes("wall-data/north") != before
  })
}

fn turn_link(target: Path) {
  io.remove("current")
  make_symlink(target, "current")
}

fn copy_folder(from: Path, to: Path) {
  io.make_folders(to)
  io.copy_file("{from}/wall", "{to}/wall")
}

fn start_in(folder: Str) {
  start(["--listen", "127.0.0.1:8090", "--data", folder, "left"])
  _ = read("left/scale")
}

// Left's scale is 2 in north and 3 in south. The server's folder is `current`, a link to north.
fn with_linked_data(scenario: fn()) {
  with_data(() => {
    for (name, scale) in [("north", 2), ("south", 3)] {
      start_in(name)
      tell(set("left/scale", F32(scale)))
    }

    by_hand(() => turn_link("north"))
    start_in("current")
    scenario()
  })
}

test "a link to the data folder is followed once" {
  with_linked_data(() => {
    by_hand(() => turn_link("south"))
    tell(set("left/scale", 9.0))
    expect read("left/scale") == "9" and stop() == [0]
    start_in("north")
    expect read("left/scale") == "9"
    start_in("south")
    expect read("left/scale") == "3"
  })
}

test "a server whose folder was replaced leaves the new one to its new owner" {
  with_data(() => {
    start_in("D")
    by_hand(() => if each(true, false) {
      io.remove_tree("D")
    } else {
      io.rename("D", "aside")
      copy_folder("aside", "D")
    })

    second = start_command("--listen 127.0.0.1:8091 --data D right")
    expect becomes_true(1s, () => second.stdout().contains("listening"))
    udp_connect_to("cat", 8091)
    expect send("cat", set("right/scale", 50.0)) is none
    expect send("cat", get("right/scale")) == set("right/scale", 50.0)
    tell(set("left/scale", 6.0))
    expect read("left/scale") == "not saved 6"

    second.signal(:term)
    expect second.wait_for_exit(5s) == 0 and stop() == [1]
    start(["--listen", "127.0.0.1:8090", "--data", "D", "left", "right"])
    expect read("*/scale") == "1 50"
  })
}

test "saving fails while a copy has the folder's place, and works once it's back" {
  with_data(() => {
    start_in("D")
    before = read_file_bytes("D/wall")
    by_hand(() => {
      io.rename("D", "aside")
      copy_folder("aside", "D")
    })

    tell(set("left/scale", 6.0))
    expect read("left/scale") == "not saved 6"
    expect before is not none and read_file_bytes("D/wall") == before
    by_hand(() => {
      io.remove_tree("D")
      io.rename("aside", "D")
    })

    expect becomes_true(2s, () => read("left/scale") == "6")
    kill()
    start([])
    expect read("left/scale") == "6"
  })
}

// What has the name `north`. The server's own folder is `aside` while something else does.
type Occupant = own_folder | nothing | empty_folder | copied_folder | link_to_south

fn Occupant.move_in(self) {
  if self is not :own_folder { io.rename("north", "aside") }
  match self {
    :own_folder | :nothing => {}
    :empty_folder => io.make_folders("north")
    :copied_folder => copy_folder("aside", "north")
    :link_to_south => make_symlink("south", "north")
  }
}

fn Occupant.move_out(self) {
  if self is :own_folder { return }
  io.remove_tree("north")
  io.rename("aside", "north")
}

test "however folders and links are moved, a server saves to its own or says that it can't" (
  turns: [(Occupant, Bool); 4],
) {
  with_linked_data(() => {
    for turn, (occupant, is_link_turned) in turns {
      by_hand(() => {
        occupant.move_in()
        if is_link_turned { turn_link("south") } else { turn_link("north") }
      })

      is_home = occupant is :own_folder
      others = ["south/wall", "aside/wall", "north/wall"].first_items(if is_home { 2 } else { 3 })
      before = others.map(file => read_file_bytes(file))
      tell(set("left/scale", F32(10 + turn)))
      wait(300ms)
      expect read("left/scale") == if is_home { "{10 + turn}" } else { "not saved {10 + turn}" }
      expect others.map(file => read_file_bytes(file)) == before
      by_hand(() => occupant.move_out())
    }

    expect stop() == [0]
    start_in("north")
    expect read("left/scale") == "13"
  })
}

test "a swap in the middle of a save leaves the other folder alone, and isn't called saved" {
  with_linked_data(() => {
    before = read_file_bytes("south/wall")
    set_disk_fault(:slow(1s))
    tell(bundle([set("left/scale", 9.0), get("left/scale")]))
    wait(each(500ms, 1500ms))
    by_hand(() => { expect io.swap("north", "south", durable: false) })
    expect listen("ann", 10s) == bundle([error("not saved"), set("left/scale", 9.0)])
    expect read_file_bytes("north/wall") == before and stop() == [1]
  })
}

// Starts the server, and returns what it has written on standard error by the time that it listens.
fn warnings_of(words: Str) -> Text {
  server = start_command(shlex.join(keeping(words)))
  expect becomes_true(1s, () => server.stdout().contains("listening"))
  warnings = server.stderr()
  server.signal(:term)
  expect server.wait_for_exit(5s) == 0 and server.stderr() == warnings
  warnings
}

test "a start that succeeds says once which projectors lose cues" {
  with_data(() => {
    start(keeping("right middle left"))
    tell(bundle_at(Clock.now() + 1h, [set("left/scale", 5.0), set(`{left,right}/rotation`, 10.0)]))
    _ = read("left/scale")
    send_sigterm()

    set_disk_fault(:error_after(4))
    failed = run_command(keeping("lfet").join(" "))
    expect failed.exit_code == 1 and not failed.stderr.contains("left out")
    set_disk_fault(:ok)

    if each(true, false) {
      expect warnings_of("lfet").lines() == [
        "mural: left is left out; waiting messages lost: 2",
        "mural: right is left out; waiting messages lost: 1",
      ]
    } else {
      expect warnings_of("--drop-cues lfet") == ""
    }

    expect warnings_of("lfet") == ""
  })
}

// In ASCII order, with characters that a log would escape.
const odd_names: List<Text> = [`24"`, "Z", `a\b`, "p10", "p9"]

fn chosen(picks: [Bool; 5]) -> List<Text> {
  odd_names.filter(name => odd_names.find(name) is some(at) and picks[at])
}

test "whatever the wall becomes, each waiting message that a projector loses is told of" (
  cues: [([Bool; 5], Bool); 4],
  staying: [Bool; 5],
) {
  with_data(() => {
    start(keeping("left {odd_names.reversed().join(" ")}"))
    for (targets, is_overdue) in cues {
      change = set("\{left,{chosen(targets).join(",")}}/[sr]*", 2.0)
      due = Clock.now() + if is_overdue { 1s } else { 1h }
      tell(bundle_at(due, [change, get("*/scale"), change]))
    }

    send_sigterm()
    wait(2s)
    expected = odd_names.filter(name => not chosen(staying).has(name)).filter_map(name => {
      lost = 2 * cues.count(((targets, _)) => chosen(targets).has(name))
      if lost == 0 { none } else { "mural: {name} is left out; waiting messages lost: {lost}\n" }
    })

    expect warnings_of("left {chosen(staying).join(" ")}") == expected.join("")
  })
}
