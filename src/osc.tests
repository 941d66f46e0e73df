import codec

fn hex(digits: Str) -> List<u8> {
  codec.from_hex(digits.replace(" ", "")) else panic("not hex")
}

test "the two example messages of OSC 1.0 are read and written" {
  frequency = Message { address: "/oscillator/4/frequency", arguments: [:float(440.0)] }
  frequency_bytes = hex("2f6f7363 696c6c61 746f722f 342f6672 65717565 6e637900 2c660000 43dc0000")
  expect decode(frequency_bytes) == :message(frequency)
    and encode_message(frequency) == frequency_bytes

  foo = Message {
    address: "/foo",
    arguments: [:int(1000), :int(-1), :string("hello"), :float(1.234), :float(5.678)],
  }

  foo_bytes =
    hex("2f666f6f 00000000 2c696973 66660000 000003e8 ffffffff 68656c6c 6f000000 3f9df3b6 40b5b22d")
  expect decode(foo_bytes) == :message(foo) and encode_message(foo) == foo_bytes
}

test "a message with no type tags has no arguments" {
  expect decode("/a\0\0") == :message(Message { address: "/a" })
}

test "a malformed message is refused with its reason" {
  expect decode("") fails :truncated
  expect decode("/a\0") fails :truncated
  expect decode("/abc") fails :truncated
  expect decode("/a\0\0,i\0\0\0\0\0") fails :truncated
  expect decode("/a\0\0,s\0\0text") fails :truncated
  expect decode("/a\0\0,\0\0\0\0\0\0\0") fails :extra_bytes
  expect decode("/a\0x,\0\0\0") fails :bad_padding
  expect decode("/é\0,\0\0\0") fails :not_ascii
  expect decode("a\0\0\0,\0\0\0") fails :bad_address
  expect decode("/a\0\0i\0\0\0\0\0\0\0") fails :bad_type_tags
  expect decode("/a\0\0,{each("b", "T", "d", "h", "[")}\0\0\0\0\0\0") fails :unsupported_type
}

test "a message reads back as it was written" (size: u8, number: i32, float: F32) {
  text = "x".repeat(size)
  bytes = encode_message(Message {
    address: "/{text}",
    arguments: [:string(text), :int(number), :float(float)],
  })

  Message { address, arguments } = read_message(bytes)
  [:string(read_text), :int(read_number), :float(read_float)] = arguments else panic("wrong types")
  expect address == "/{text}" and read_text == text and read_number == number
  expect read_float.bits() == float.bits()
}

const bundle_start = "2362756e 646c6500 00000001 80000000"

test "a bundle holds messages and other bundles" {
  bytes =
    hex("{bundle_start} 00000008 2f610000 2c000000 00000010 2362756e 646c6500 00000000 00000001")
  packet: Packet = :bundle(Bundle {
    time_tag: 0x1_8000_0000,
    elements: [:message(Message { address: "/a" }), :bundle(Bundle { elements: [] })],
  })

  expect decode(bytes) == packet and encode(packet) == bytes
}

test "a bundle is malformed if any part of it is" {
  expect decode("#bundle\0\0\0\0\0") fails :truncated
  expect decode("#bundlex\0\0\0\0\0\0\0\0") fails :bad_address
  expect decode(hex("{bundle_start} 0000")) fails :truncated
  size = each("00000000", "00000003", "00000008", "fffffffc")
  expect decode(hex("{bundle_start} {size} 2f610000")) fails :bad_element_size
  expect decode(hex("{bundle_start} 00000004 2f610000 00000004 2f610001")) fails :bad_padding
}

test "an element can't borrow its arguments from the next one" {
  expect decode(hex("{bundle_start} 00000008 2f610000 2c690000 00000004 2f610000")) fails :truncated
}

test "bundles nest 64 deep, and no deeper" {
  var packet = Packet.message(Message { address: "/a" })
  for _ in 0..64 { packet = :bundle(Bundle { elements: [packet] }) }
  expect decode(encode(packet)) == packet
  expect decode(encode(:bundle(Bundle { elements: [packet] }))) fails :too_deep
}

// The decoder is proved to accept only well-formed packets. This tries that it accepts them all.
type Value = int(i32) | float(i16) | string(List<u8>)
type Shape = message(List<u8>, List<Value>) | bundle(u64, List<Shape>)

fn ascii(bytes: [u8]) -> Text { bytes.map(byte => 1 + byte % 127).utf8_lossy() }

fn packet_of(shape: Shape) -> Packet {
  match shape {
    :message(path, values) => :message(Message {
      address: "/{ascii(path)}",
      arguments: values.map(value => match value {
        :int(number) => Argument.int(number)
        :float(eighths) => Argument.float(F32(eighths) / 8.0)
        :string(bytes) => Argument.string(ascii(bytes))
      }),
    })
    :bundle(time_tag, shapes) =>
      :bundle(Bundle { time_tag, elements: shapes.map(inner => packet_of(inner)) })
  }
}

test "any packet reads back as it was written" (shape: Shape) {
  packet = packet_of(shape)
  expect decode(encode(packet)) == packet
}

test "a reply of one message is sent bare, and a longer one as an immediate bundle" {
  a = Message { address: "/a" }
  b = Message { address: "/b" }
  expect pack([a]) == :message(a)
  expect pack([a, b]) == :bundle(Bundle { time_tag: 1, elements: [:message(a), :message(b)] })
}
