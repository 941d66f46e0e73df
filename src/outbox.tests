import ./osc { Message }

fn reply(to: Str, size: Size) -> Reply<Text> {
  Reply<Text>.read_back(to, List.filled(size, Message { address: "/a" }))
}

test "a reply takes the room of its messages, and is dropped whole if they don't fit" {
  var outbox = Outbox<Text>(5)
  outbox.post(reply("ann", 3), none)
  outbox.post(reply("too large", 3), none)
  outbox.post(reply("bob", 2), none)
  outbox.post(reply("no room", 1), none)
  expect outbox.take_oldest(Progress {}) == reply("ann", 3)

  outbox.post(reply("cy", 3), none)
  expect outbox.take_oldest(Progress {}) == reply("bob", 2)
  expect outbox.take_oldest(Progress {}) == reply("cy", 3)
  expect outbox.take_oldest(Progress {}) is none
}

test "a reply waits for its revision, keeps its room meanwhile, and lets an error pass" {
  var outbox = Outbox<Text>(4)
  outbox.post(reply("ann", 1), 1)
  outbox.post(reply("bob", 2), 2)
  outbox.post(reply("error", 1), none)
  expect outbox.take_oldest(Progress {}) == reply("error", 1)
  expect outbox.take_oldest(Progress {}) is none

  outbox.post(reply("no room", 2), none)
  outbox.post(reply("cy", 1), 2)
  expect outbox.take_oldest(Progress { saved: 1 }) == reply("ann", 1)
  expect outbox.take_oldest(Progress { saved: 1 }) is none
  expect outbox.take_oldest(Progress { saved: 2 }) == reply("bob", 2)
  expect outbox.take_oldest(Progress { saved: 2 }) == reply("cy", 1)
  expect outbox.take_oldest(Progress { saved: 2 }) is none
}

test "while saving fails, a reply that isn't saved goes at once, and says so" {
  var outbox = Outbox<Text>(2)
  outbox.post(reply("ann", 1), 1)
  outbox.post(reply("bob", 1), 2)
  failing = Progress { saved: 1, is_failing: true }
  expect outbox.take_oldest(failing) == reply("ann", 1)
  expect outbox.take_oldest(failing)?.messages
    == [Message { address: "/error", arguments: [:string("not saved")] }, Message { address: "/a" }]
  expect outbox.room_left == 2
}
