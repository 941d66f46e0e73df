// mural --listen HOST:PORT NAME...
//
// Keeps a tracing grid for each named projector, and takes cues in Open Sound Control 1.0 over UDP.
import cli
import io
import net
import serving
import tasks
import ./osc
import ./receiver { Receiver }
import ./wall { Wall }

const max_datagram_size = 65_536  // UDP carries nothing larger.
const clock_check_interval = 100ms

// Positions mural tracing grids, by cues in Open Sound Control 1.0.
data Options {
  listen: net.Address,     // where cues arrive, over UDP
  projectors: List<Text>,  // the projectors' names
}

Options is cli.Cli { projectors as "NAME" }

// Returns when it's canceled, or if the socket fails.
fn serve(socket: net.Socket, wall: Wall) {
  var receiver = Receiver<net.Peer>(wall), bytes = List<u8>()
  while not tasks.is_canceled() {
    bytes.clear()
    wait = time_to_wait(receiver.next_time(), Clock.now())
    replies = match tasks.limit_waits(
      wait,
      () => Udp.receive(socket, edit bytes, max_datagram_size),
    ) {
      :ok(_, sender) => receiver.receive(bytes, sender, Clock.now())
      :timed_out | :canceled | :refused => receiver.run_due(Clock.now())
      :closed | :malformed => return
    }

    for reply in replies {
      _ = Udp.reply(socket, reply.to, osc.encode(osc.pack(reply.messages)))
    }
  }
}

// Time tags follow the wall clock, which may be set forward during a wait.
fn time_to_wait(next_cue: Moment?, now: Moment) -> Duration {
  due = next_cue else return forever
  (due - now).clamp(0s, clock_check_interval)
}

// The exit code is 2 for a bad option, and 1 for any other failure.
fn main() -> u8 {
  Options { listen, projectors } = cli.read<Options>("mural") catch e { return cli.report(e) }
  wall = Wall(projectors) catch e { return io.report(2, "mural: {e.reason}") }

  _serving = serving.begin()
  socket = net.listen_udp(listen.host, listen.port) catch e { return io.report(1, "mural: {e}") }
  Console.line("listening on {listen}")
  was_told_to_stop = tasks.cancel_when(
    () => {
      serve(socket, wall)
      tasks.is_canceled()
    },
    () => { _ = Signal.wait_for_term() },
  )
  if was_told_to_stop { 0 } else { io.report(1, "mural: the socket failed") }
}
