// The wire format of Open Sound Control 1.0, without blobs or extension types.
import cursor { Cursor }
import ./wire { are_elements, is_message, is_packet, is_string }

const max_nesting = 64
pub const immediately: u64 = 1  // the time tag that means "now"

const bundle_mark = "#bundle\0"

pub type Argument = int(i32) | float(F32) | string(Text)

pub data Message { address: Text, arguments: List<Argument> = [] }
pub data Bundle { time_tag: u64 = immediately, elements: List<Packet> }
pub type Packet = message(Message) | bundle(Bundle)

pub table Malformed | reason: Str {
  truncated         | "the packet ends too soon"
  extra_bytes       | "a message has bytes after its last argument"
  bad_padding       | "a string isn't padded with zeros"
  not_ascii         | "a string isn't ASCII"
  bad_address       | "an address doesn't begin with a slash"
  bad_type_tags     | "the type tags don't begin with a comma"
  unsupported_type  | "only the types i, f and s are supported"
  bad_element_size  | "the size of a bundle's element is wrong"
  too_deep          | "bundles are nested more than 64 deep"
}

pub fn begins_like_packet(bytes: [u8]) -> Bool {
  bytes.starts_with("/") or bytes.starts_with(bundle_mark)
}

pub fn decode(bytes: [u8]) -> Packet fails Malformed {
  // Whatever is accepted is well formed to its last byte, and is read as it was written.
  claim if succeeds { is_packet(bytes, result) }

  claim never panics except ["deep recursion"]  // which `max_nesting` keeps shallow

  read_packet(bytes) catch TooDeep(_) { fail :too_deep }
}

fn read_packet(bytes: [u8]) -> Packet fails Malformed | TooDeep {
  claim if succeeds { is_packet(bytes, result) }

  body = bytes.strip_prefix(bundle_mark) else return :message(read_message(bytes))
  :bundle(read_bundle(body))
}

fn read_bundle(body: [u8]) -> Bundle fails Malformed | TooDeep {
  max_depth max_nesting
  claim if succeeds {
    body.size >= 8
      and big_endian(body[..8]) == result.time_tag
      and are_elements(body[8..], result.elements)
  }

  var input = cursor.new(body), elements = List<Packet>()
  time_tag = input.be64() catch _ { fail :truncated }
  while not input.is_at_end() {
    decreases input.rest.size
    invariant input.rest.size <= body.size - 8 and input.rest == body[body.size - input.rest.size..]
    invariant are_elements(body[8..body.size - input.rest.size], elements)

    size = read_word(edit input)
    if size == 0 or size % 4 != 0 { fail :bad_element_size }
    element = input.bytes(size) catch _ { fail :bad_element_size }
    elements.push(read_packet(element))
  }

  Bundle { time_tag, elements }
}

fn read_message(bytes: [u8]) -> Message fails Malformed {
  claim if succeeds { is_message(bytes, result) }

  var input = cursor.new(bytes)
  address = read_string(edit input)
  if not address.starts_with("/") { fail :bad_address }

  // OSC 1.0 asks servers to bear with older senders, which leave out the type tags.
  if input.is_at_end() { return Message { address } }

  tags = read_string(edit input).strip_prefix(",") else fail :bad_type_tags
  var arguments = List<Argument>()
  spec values = input.rest
  for _done, tag in tags.bytes {
    invariant arguments.map(argument => wire.tag_of(argument)) == tags.bytes[.._done]
    invariant input.rest.size <= values.size
      and input.rest == values[values.size - input.rest.size..]
    invariant wire.are_values(values[..values.size - input.rest.size], arguments)

    arguments.push(read_argument(edit input, tag))
  }

  if not input.is_at_end() { fail :extra_bytes }

  Message { address, arguments }
}

fn read_argument(edit input: Cursor, tag: u8) -> Argument fails Malformed {
  spec before = old input.rest
  claim if succeeds {
    size = before.size - input.rest.size
    size > 0
      and input.rest == before[size..]
      and wire.is_value(before[..size], result)
      and wire.tag_of(result) == tag
  }

  match tag {
    'i' => :int(i32.wrap(read_word(edit input)))
    'f' => :float(F32.from_bits(read_word(edit input)))
    's' => :string(read_string(edit input))
    else => fail :unsupported_type
  }
}

fn read_word(edit input: Cursor) -> u32 fails Malformed {
  input.be32() catch _ { fail :truncated }
}

// A string ends with one to four zeros, which bring its size to a multiple of four.
fn read_string(edit input: Cursor) -> Text fails Malformed {
  claim if succeeds {
    is_string(result.bytes) and old input.rest == wire.padded(result.bytes) + input.rest
  }

  size = input.rest.find(0) else fail :truncated
  padded = input.bytes((size + 1).round_up(4)) catch _ { fail :truncated }
  if padded[size..].any(byte => byte != 0) { fail :bad_padding }
  if not padded.is_ascii() { fail :not_ascii }
  padded[..size].utf8_lossy()
}

// Returns a lone message as it is, since simple clients don't read bundles.
pub fn pack(messages: [Message]) -> Packet {
  if messages is [only] { return :message(only) }
  :bundle(Bundle { elements: messages.map(message => Packet.message(message)) })
}

pub fn encode(packet: Packet) -> List<u8> {
  match packet {
    :message(message) => encode_message(message)
    :bundle(bundle) => {
      var bytes = copy bundle_mark.bytes
      bytes.put_be64(bundle.time_tag)
      for element in bundle.elements { put_element(edit bytes, encode(element)) }
      bytes
    }
  }
}

fn put_element(edit bytes: List<u8>, element: [u8]) {
  bytes.put_be32(u32(element.size))
  bytes.extend(element)
}

fn encode_message(message: Message) -> List<u8> {
  var bytes = List<u8>(), tags = ",", values = List<u8>()
  for argument in message.arguments {
    match argument {
      :int(number) => {
        tags.push('i')
        values.put_be32(u32.wrap(number))
      }
      :float(number) => {
        tags.push('f')
        values.put_be32(number.bits())
      }
      :string(text) => {
        tags.push('s')
        put_string(edit values, text)
      }
    }
  }

  put_string(edit bytes, message.address)
  put_string(edit bytes, tags)
  bytes + values
}

fn put_string(edit bytes: List<u8>, text: Str) {
  bytes.extend(text)
  bytes.grow_by(4 - text.size % 4, 0)
}
