// mural --listen HOST:PORT [--data DIR [--drop-cues]] NAME...
//
// Keeps a tracing grid for each named projector, and takes cues in Open Sound Control 1.0 over UDP.
import cli
import cores
import io
import net
import serving
import sockets { Datagrams }
import tasks
import ./folder { DataFolder }
import ./osc
import ./outbox { Outbox }
import ./receiver { Receiver }
import ./reply { Reply, is_lone_error }
import ./saved { Saved }
import ./saver { Ledger, Saving }
import ./wall { Wall }

const max_datagram_size = 65_536  // UDP carries nothing larger.
const clock_check_interval = 100ms
const receive_buffer_size = 4 << 20

// This is 1,024 of the largest replies, or five times the read-backs that can come due together.
const max_unsent_messages = 1024 * 512

// A cue from before the start has no sender, and reads nothing back.
type Sender = net.Peer?

shared port Unsent = Outbox<Sender> { post, take_oldest }
const reply_may_be_ready = tasks.Notify.new()

// Positions mural tracing grids, by cues in Open Sound Control 1.0.
data Options {
  listen: net.Address,     // where cues arrive, over UDP
  data: cli.File?,         // the folder that keeps the grids and the waiting cues
  drop_cues: Bool,         // discard the saved cues, and keep the grids
  projectors: List<Text>,  // the projectors' names
} where data is not none or not drop_cues, "--drop-cues needs --data"

Options is cli.Cli { data as "--data DIR", projectors as "NAME" }

// Returns when it's canceled, or if the socket fails. Replies go out from a task of their own,
// since a send waits when the network is slow, and no cue may wait for that.
fn serve(
  socket: net.Socket,
  edit receiver: Receiver<Sender>,
  outbox_room: Size = max_unsent_messages,
) {
  with Unsent = Outbox<Sender>(outbox_room) {
    tasks.cancel_when(
      () => take_cues(socket, edit receiver),
      () => while reply_may_be_ready.wait_for_item(next_reply) is :ok(reply) {
        send_reply(socket, reply)
      },
    )
  }
}

fn take_cues(socket: net.Socket, edit receiver: Receiver<Sender>) {
  // Each wait is as long as `time_to_wait` has just said.
  claim before next_datagram(_, _, wait) { last time_to_wait returned wait }

  // The receiver is only ever told the time that the clock has just given.
  claim before time_to_wait(_, now) { last Clock.now returned now }
  claim before Receiver.receive(_, _, _, now) { last Clock.now returned now }
  claim before Receiver.run_due(_, now) { last Clock.now returned now }

  // That's never a time from before the wait, during which the clock may have been set back.
  claim before Receiver.receive { has_read_clock_since_waiting() }
  claim before Receiver.run_due { has_read_clock_since_waiting() }

  // No cue waits for the disk, and no reply is posted until the saver has heard what led to it.
  claim never uses files
  claim before post {
    after Receiver.receive returned _ { note_changes called }
  }

  claim before post {
    after Receiver.run_due returned _ { note_changes called }
  }

  var bytes = List<u8>()
  while tasks.yield_now() {
    bytes.clear()
    wait = time_to_wait(receiver, Clock.now())
    replies = match next_datagram(socket, edit bytes, wait) {
      :ok(_, sender) => receiver.receive(bytes, sender, Clock.now())
      :timed_out | :canceled | :refused => receiver.run_due(Clock.now())
      :closed | :malformed => return
    }

    note_changes(edit receiver)
    for reply in take replies { post(reply) }
  }
}

fn note_changes(edit receiver: Receiver<Sender>) {
  events = receiver.take_journal()
  if not events.is_empty() {
    Saving.note(events, receiver.wall.projectors.map(it => it.grid))
  }
}

fn post(take reply: Reply<Sender>) {
  // Only an error leaves without waiting for the disk.
  claim before Unsent.post(posted, awaited) {
    is_lone_error(posted.messages)
      or (awaited is some(revision) and last Saving.await_latest returned revision)
  }

  revision: Int? = if reply.waits_for_disk { Saving.await_latest() } else { none }
  Unsent.post(reply, revision)
  reply_may_be_ready.wake_all()
}

fn next_reply() -> Reply<Sender>? { Unsent.take_oldest(Saving.status().progress) }

spec fn has_read_clock_since_waiting() -> Bool {
  after next_datagram returned _ { Clock.now called }
}

fn next_datagram(socket: net.Socket, edit bytes: List<u8>, wait: Duration) -> Udp.receive {
  tasks.limit_waits(wait, () => Udp.receive(socket, edit bytes, max_datagram_size))
}

// As with any datagram, a reply may be lost, and then the painter asks again.
fn send_reply(socket: net.Socket, reply: Reply<Sender>) {
  to = reply.to else panic("a saved cue read something back")
  _ = Udp.reply(socket, to, osc.encode(osc.pack(reply.messages)))
  _ = tasks.yield_now()
}

// Time tags follow the wall clock, which may be set forward during a wait.
fn time_to_wait(receiver: Receiver<Sender>, now: Moment) -> Duration {
  // The loop sleeps through no cue's time, nor for over 100 ms while a cue waits.
  claim every cue in receiver.waiting() { result <= 100ms and result <= max(cue.due - now, 0s) }

  // It doesn't spin while nothing is due.
  claim result > 0s or any cue in receiver.waiting() { cue.due <= now }

  due = receiver.next_time() else return forever
  (due - now).clamp(0s, clock_check_interval)
}

// The exit code is 2 for a bad option, and 1 for any other failure.
fn main() -> u8 {
  options = cli.read<Options>("mural") catch e { return cli.report(e) }
  wall = Wall(options.projectors) catch e { return io.report(2, "mural: {e.reason}") }

  // The port comes before the folder, so that a start whose port is taken changes nothing.
  _serving = serving.begin()
  listen = options.listen
  socket = open_socket(listen) catch e { return io.report(1, "mural: {e}") }

  with Saving = Ledger() {
    path = options.data?.path() else return serve_until_stopped(socket, listen, Receiver(wall))
    (data, state) = start_folder(path, wall, options.drop_cues) catch e {
      return io.report(1, "mural: {e}")
    }

    serve_and_save(socket, listen, wall, data, state)
  }
}

fn open_socket(listen: net.Address) -> net.Socket {
  socket = net.listen_udp(listen.host, listen.port)

  // The system's usual buffer would drop part of a burst of a few hundred cues.
  if Datagrams.set_option(socket, :receive_buffer, :number(receive_buffer_size)) is :failed(_) {
    Log.line("mural: couldn't enlarge the receive buffer")
  }

  socket
}

// Also returns what the server goes on from. Losses are only reported once the start has succeeded.
fn start_folder(path: Path, wall: Wall, drops_cues: Bool) -> (DataFolder, Saved) {
  data = folder.open(path)
  start = data.start(wall, drops_cues)
  for loss in start.losses {
    io.print_error("mural: {loss.name} is left out; waiting messages lost: {loss.messages}")
  }

  (data, start.state)
}

// Returns the exit code, once the saver has had its last try.
fn serve_and_save(
  socket: net.Socket,
  listen: net.Address,
  wall: Wall,
  data: DataFolder,
  state: Saved,
) -> u8 {
  proved require state.names() == wall.names()

  // Core 0 is this one, which runs the cues.
  (_, code) = tasks.all(
    () => cores.each(2, core => if core == 1 {
      saver.keep_saving(data, state, reply_may_be_ready)
    }),
    () => {
      receiver = Receiver<Sender>.resume(wall, state, no_sender: none)
      code = serve_until_stopped(socket, listen, receiver)
      Saving.close()
      code
    },
  )
  if Saving.status().is_behind {
    io.report(1, "mural: the last changes weren't saved")
  } else {
    code
  }
}

// Returns the exit code.
fn serve_until_stopped(
  socket: net.Socket,
  listen: net.Address,
  take receiver: Receiver<Sender>,
) -> u8 {
  Console.line("listening on {listen}")
  was_told_to_stop = tasks.cancel_when(
    () => {
      serve(socket, edit receiver)
      tasks.is_canceled()
    },
    () => { _ = Signal.wait_for_term() },
  )
  if was_told_to_stop { 0 } else { io.report(1, "mural: the socket failed") }
}
