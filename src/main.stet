// mural --listen HOST:PORT NAME...
//
// Keeps a tracing grid for each named projector, and takes cues in Open Sound Control 1.0 over UDP.
import cli
import io
import net
import serving
import tasks
import ./osc
import ./wall { Wall }

const max_datagram_size = 65_536  // UDP carries nothing larger.

// Positions mural tracing grids, by cues in Open Sound Control 1.0.
data Options {
  listen: net.Address,     // where cues arrive, over UDP
  projectors: List<Text>,  // the projectors' names
}

Options is cli.Cli { projectors as "NAME" }

// Returns when it's canceled, or if the socket fails.
fn serve(socket: net.Socket, edit wall: Wall) {
  var bytes = List<u8>()
  loop {
    bytes.clear()
    match Udp.receive(socket, edit bytes, max_datagram_size) {
      :ok(_, sender) => {
        packet = osc.decode(bytes) catch _ { continue }
        :message(message) = packet else continue
        command = (wall.command(message) catch _ { continue }) else continue
        var report = List<osc.Message>()
        wall.run(command, edit report)
        if not report.is_empty() { _ = Udp.reply(socket, sender, osc.encode(osc.pack(report))) }
      }
      :refused | :timed_out => {}
      :closed | :canceled | :malformed => return
    }
  }
}

// The exit code is 2 for a bad option, and 1 for any other failure.
fn main() -> u8 {
  Options { listen, projectors } = cli.read<Options>("mural") catch e { return cli.report(e) }
  var wall = Wall(projectors) catch e { return io.report(2, "mural: {e.reason}") }

  _serving = serving.begin()
  socket = net.listen_udp(listen.host, listen.port) catch e { return io.report(1, "mural: {e}") }
  Console.line("listening on {listen}")
  was_told_to_stop = tasks.cancel_when(
    () => {
      serve(socket, edit wall)
      tasks.is_canceled()
    },
    () => { _ = Signal.wait_for_term() },
  )
  if was_told_to_stop { 0 } else { io.report(1, "mural: the socket failed") }
}
