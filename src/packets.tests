// Short ways to write packets in tests.
import ./osc { Argument, Bundle, Message, Packet }

pub fn message(address: Str, arguments: [Argument] = []) -> Packet {
  :message(Message { address, arguments })
}

pub fn move(name: Str, x: F32, y: F32 = 0.0) -> Packet {
  message("/projector/{name}/position", [:float(x), :float(y)])
}

pub fn ask(name: Str) -> Packet { message("/projector/{name}/position") }

pub fn cancel(name: Str) -> Packet { message("/projector/{name}/cancel") }

pub fn bundle(elements: [Packet]) -> Packet { :bundle(Bundle { elements }) }

// A bundle for the given time, to the microsecond.
pub fn bundle_at(due: Moment, elements: [Packet]) -> Packet {
  seconds = u32.wrap(due.seconds() + 2_208_988_800)
  fraction = u64(due.micros().floor_mod(1_000_000) * (1 << 32) / 1_000_000)
  :bundle(Bundle { time_tag: (u64(seconds) << 32) | fraction, elements })
}
