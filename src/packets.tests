// Short ways to write and read packets in tests.
import ./osc { Argument, Bundle, Message, Packet }

pub fn message(address: Str, arguments: [Argument] = []) -> Packet {
  :message(Message { address, arguments })
}

pub fn move(name: Str, x: F32, y: F32 = 0.0) -> Packet {
  message("/projector/{name}/position", [:float(x), :float(y)])
}

pub fn ask(name: Str) -> Packet { message("/projector/{name}/position") }

// `path` is NAME/SETTING.
pub fn set(path: Str, value: F32) -> Packet { message("/projector/{path}", [:float(value)]) }
pub fn get(path: Str) -> Packet { message("/projector/{path}") }

pub fn cancel(name: Str) -> Packet { message("/projector/{name}/cancel") }
pub fn canceled(count: i32) -> Packet { message("/canceled", [:int(count)]) }
pub fn error(text: Str) -> Packet { message("/error", [:string(text)]) }

pub fn bundle(elements: [Packet]) -> Packet { :bundle(Bundle { elements }) }

// A bundle for the given time, to the microsecond.
pub fn bundle_at(due: Moment, elements: [Packet]) -> Packet {
  seconds = u32.wrap(due.seconds() + 2_208_988_800)
  fraction = u64(due.micros().floor_mod(1_000_000) * (1 << 32) / 1_000_000)
  :bundle(Bundle { time_tag: (u64(seconds) << 32) | fraction, elements })
}

// Returns the values in a reply, as in "2 0 1".
pub fn values_in(reply: Packet) -> Text {
  match reply {
    :bundle(inner) => inner.elements.map(element => values_in(element)).join(" ")
    :message(only) => only.arguments
      .map(argument => match argument {
        :int(number) => "{number}"
        :float(number) => "{number}"
        :string(text) => text
      })
      .join(" ")
  }
}
