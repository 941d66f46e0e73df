import ./osc { Message }

fn reply(to: Str, size: Size) -> Reply<Text> {
  Reply { to, messages: List.filled(size, Message { address: "/a" }) }
}

test "a reply takes the room of its messages, and is dropped whole if they don't fit" {
  var outbox = Outbox<Text>(5)
  outbox.post(reply("ann", 3))
  outbox.post(reply("too large", 3))
  outbox.post(reply("bob", 2))
  outbox.post(reply("no room", 1))
  expect outbox.take_oldest() == reply("ann", 3)

  outbox.post(reply("cy", 3))
  expect outbox.take_oldest() == reply("bob", 2)
  expect outbox.take_oldest() == reply("cy", 3)
  expect outbox.take_oldest() is none
}
