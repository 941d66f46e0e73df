// What painters, and whoever runs the server, do in a scene.
import io
import server/scenarios {
  checkpoint, close, kill, main_host, power_loss, send_sigterm, start, udp_connect_to, wait,
  write_bytes,
}
import ../osc { Packet }
import ../packets { get, values_in }

// Returns the next reply, if one comes within the limit.
pub fn exchange(painter: Str, bytes: [u8], limit: Duration) -> Packet? {
  reply = write_bytes(painter, bytes, limit).bytes()
  if reply.is_empty() { none } else { osc.decode(reply) }
}

pub fn send(painter: Str, packet: Packet, limit: Duration = 10ms) -> Packet? {
  exchange(painter, osc.encode(packet), limit)
}

pub fn listen(painter: Str, limit: Duration) -> Packet? { exchange(painter, [], limit) }

// Ann sends a packet that gets no reply.
pub fn tell(packet: Packet) { expect send("ann", packet) is none }

// Ann reads back NAME/SETTING. Returns the values in the reply.
pub fn read(path: Str) -> Text { values_in(send("ann", get(path), 1s) else panic("no reply")) }

// Compares the bytes, since under simulated faults, what comes back may not be one packet.
pub fn is_answered(painter: Str, packet: Packet, reply: Packet) -> Bool {
  write_bytes(painter, osc.encode(packet), 1s).bytes() == osc.encode(reply)
}

// A scene's wait can end a millisecond short.
pub fn wait_until(time: Moment) {
  while Clock.now() < time { wait(max(time - Clock.now(), 1ms)) }
}

// Sends SIGTERM, and returns the exit codes.
pub fn stop() -> List<Int> {
  since = checkpoint()
  send_sigterm()
  since.exit_codes()
}

pub fn crash() {
  if each(true, false) { kill() } else { power_loss() }
}

// Ann gets a new socket, so that a late reply isn't taken for a new one.
pub fn restart_after_power_loss() {
  power_loss()
  start([])
  close("ann")
  udp_connect_to("ann", 8090)
}

// Works on the server's disk, as someone at its machine might.
pub fn by_hand(work: fn() fails io.Error) {
  main_host().run_function(() => work() catch e { panic("{e}") })
}
