// These tests run the real main on a simulated network and clock.
import server/scenarios { checkpoint, run_command, send_sigterm, udp_connect_to, write_bytes }
import ./osc { Packet }
import ./packets { ask, bundle, move }

with scenarios

fn with_server(scenario: fn()) {
  scenarios.run(main, settings: ["--listen", "127.0.0.1:8090", "left", "right"], () => {
    for painter in ["ann", "bob"] { udp_connect_to(painter, 8090) }
    scenario()
  })
}

// Sends a packet, and returns the reply if one comes.
fn send(painter: Str, packet: Packet) -> Packet? {
  reply = write_bytes(painter, osc.encode(packet), 10ms).bytes()
  if reply.is_empty() { none } else { osc.decode(reply) }
}

test "one painter moves a grid, and another reads it back" {
  with_server(() => {
    expect send("ann", move("left", 1.5, -2.0)) is none
    expect send("bob", ask("left")) == move("left", 1.5, -2.0)
    expect send("bob", ask("*")) == bundle([move("left", 1.5, -2.0), move("right", 0.0, 0.0)])
  })
}

test "a shutdown is prompt and clean" {
  with_server(() => {
    since = checkpoint()
    send_sigterm()
    expect since.exit_codes() == [0] and checkpoint().at - since.at < 1000
  })
}

test "the server doesn't start with bad names" {
  scenarios.run(main, autostart: false, () => {
    ended = run_command("--listen 127.0.0.1:8090 left left")
    expect ended.exit_code == 2 and ended.stderr.contains("two projectors share a name")
  })
}
