// Short ways to write packets in tests.
import ./osc { Argument, Bundle, Message, Packet }

pub fn message(address: Str, arguments: [Argument] = []) -> Packet {
  :message(Message { address, arguments })
}

pub fn move(name: Str, x: F32, y: F32 = 0.0) -> Packet {
  message("/projector/{name}/position", [:float(x), :float(y)])
}

pub fn ask(name: Str) -> Packet { message("/projector/{name}/position") }

pub fn bundle(elements: [Packet]) -> Packet { :bundle(Bundle { elements }) }
