// How OSC 1.0 lays a packet out, for claims to compare the decoder with. None of this is built.
import ./osc { Argument, Message, Packet }

pub spec fn is_packet(bytes: [u8], packet: Packet) -> Bool {
  decreases (bytes.size, 0)

  match packet {
    :message(message) => is_message(bytes, message)
    :bundle(bundle) => bytes.size >= 16
      and bytes[..8] == "#bundle\0".bytes
      and big_endian(bytes[8..16]) == bundle.time_tag
      and are_elements(bytes[16..], bundle.elements)
  }
}

// Each element is its size in four bytes, and then a packet of just that size.
pub spec fn are_elements(bytes: [u8], elements: [Packet]) -> Bool {
  decreases (bytes.size, 1)

  last = elements.last() else return bytes.is_empty()
  any start in 0..bytes.size - 3 {
    are_elements(bytes[..start], elements[..elements.size - 1])
      and big_endian(bytes[start..start + 4]) == bytes.size - start - 4
      and is_packet(bytes[start + 4..], last)
  }
}

// An older sender may leave out the type tags of a message that has no arguments.
pub spec fn is_message(bytes: [u8], message: Message) -> Bool {
  address = message.address.bytes
  tags = [','] + message.arguments.map(argument => tag_of(argument))
  head = padded(address) + padded(tags)
  is_string(address)
    and address.first() == '/'
    and ((head.is_prefix_of(bytes) and are_values(bytes[head.size..], message.arguments))
      or (message.arguments.is_empty() and bytes == padded(address)))
}

pub spec fn are_values(bytes: [u8], arguments: [Argument]) -> Bool {
  last = arguments.last() else return bytes.is_empty()
  any start in 0..bytes.size {
    are_values(bytes[..start], arguments[..arguments.size - 1]) and is_value(bytes[start..], last)
  }
}

pub spec fn tag_of(argument: Argument) -> u8 {
  match argument {
    :int(_) => 'i'
    :float(_) => 'f'
    :string(_) => 's'
  }
}

pub spec fn is_value(bytes: [u8], argument: Argument) -> Bool {
  match argument {
    :int(number) => bytes.size == 4 and u32.wrap(number) == big_endian(bytes)
    :float(number) =>
      bytes.size == 4 and identical(number, F32.from_bits(u32.wrap(big_endian(bytes))))
    :string(text) => is_string(text.bytes) and bytes == padded(text.bytes)
  }
}

pub spec fn is_string(text: [u8]) -> Bool {
  every byte in text { 0 < byte < 128 }
}

pub spec fn padded(text: [u8]) -> [u8] { text + repeated_byte(0, 4 - text.size % 4) }
