import ./grid { Grid }
import ./osc { Packet }
import ./packets { ask, bundle, bundle_at, cancel, message, move, values_in }
import ./reply { Problem }
import ./samples { saved_cue, shift }
import ./saved { SavedCue }
import ./wall { Projector }

const noon = Moment.from_seconds(1_799_236_800)

fn new_receiver() -> Receiver<Text> { Receiver(Wall(["left", "right"])) }

// Writes each reply as a line, such as "ann: 3 0" for a position.
fn lines(replies: [Reply<Text>]) -> List<Text> {
  replies.map(reply => "{reply.to}: {values_in(osc.pack(reply.messages))}")
}

fn send(
  edit receiver: Receiver<Text>,
  packet: Packet,
  now: Moment = noon,
  sender: Str = "ann",
) -> List<Text> {
  lines(receiver.receive(osc.encode(packet), sender, now))
}

fn xs(receiver: Receiver<Text>) -> List<F32> { receiver.wall.projectors.map(it => it.grid.x) }

test "a bundle's messages run in order, and its read-backs make one reply" {
  var receiver = new_receiver()
  packet = bundle([move("*", 1.0), ask("left"), move("left", 2.0), ask("*")])
  expect send(edit receiver, packet) == ["ann: 1 0 2 0 1 0"]
}

test "a bundle runs at its time, and only once" {
  var receiver = new_receiver()
  expect send(edit receiver, bundle_at(noon + 1s, [move("left", 1.0), ask("left")])).is_empty()
  expect receiver.run_due(noon + 1s - 1us).is_empty() and xs(receiver) == [0.0, 0.0]
  expect lines(receiver.run_due(noon + 1s)) == ["ann: 1 0"]
  expect receiver.next_time() is none
}

test "bundles with the same time run whole, in the order that they arrived" {
  var receiver = new_receiver()
  _ = send(edit receiver, bundle_at(noon + 1s, [
    move("left", 1.0),
    bundle([move("*", 2.0)]),
    ask("left"),
  ]))
  _ = send(edit receiver, bundle_at(noon + 1s, [move("left", 3.0), ask("*")]), sender: "bob")
  expect lines(receiver.run_due(noon + 1s)) == ["ann: 1 0", "bob: 3 0 2 0"]
}

test "late bundles run at once, in the order of their times" {
  var receiver = new_receiver()
  _ = send(edit receiver, bundle([
    bundle_at(noon - 1s, [move("left", 2.0)]),
    bundle_at(noon - 24h, [move("*", 1.0)]),
  ]))
  expect xs(receiver) == [2.0, 1.0]
}

test "a cue that came due before a packet arrived runs first" {
  var receiver = new_receiver()
  _ = send(edit receiver, bundle_at(noon + 1s, [move("*", 1.0)]))
  _ = send(edit receiver, move("left", 2.0), noon + 2s)
  expect xs(receiver) == [2.0, 1.0]
}

test "a waiting cue holds up neither a later packet nor its own parent" {
  var receiver = new_receiver()
  _ = send(edit receiver, bundle([bundle_at(noon + 1h, [move("*", 9.0)]), move("left", 1.0)]))
  _ = send(edit receiver, move("right", 2.0))
  expect xs(receiver) == [1.0, 2.0]
}

test "one bad message, even in a bundle for later, stops the whole packet" {
  var receiver = new_receiver()
  bad = each(
    message("/projector/[/scale"),
    message("/projector/left/scale", [:int(0)]),
    message("x"),
  )
  _ = send(edit receiver, bundle([move("*", 1.0), bundle_at(noon + 1s, [move("*", 2.0), bad])]))
  expect xs(receiver) == [0.0, 0.0] and receiver.next_time() is none
}

test "a message that matches nothing doesn't stop the rest of its bundle" {
  var receiver = new_receiver()
  replies = send(edit receiver, bundle([move("lfet", 1.0), move("right", 2.0)]))
  expect replies == ["ann: nothing matches /projector/lfet/position"]
  expect xs(receiver) == [0.0, 2.0]
}

test "a packet gets one error, which quotes the start of its first address that matches nothing" {
  var receiver = new_receiver()
  packet = bundle([message("/lamp"), move("x".repeat(200), 1.0), bundle([move("lfet", 1.0)])])
  expect send(edit receiver, packet) == ["ann: nothing matches /projector/{"x".repeat(89)}"]
}

test "another device's message stops a packet if it's malformed, but not for its arguments" {
  var receiver = new_receiver()
  _ = send(edit receiver, bundle([move("left", 1.0), message("/lamp/1/scale", [:int(0)])]))
  expect send(edit receiver, bundle([move("right", 1.0), message("/lamp/[z-a]")]))
    == ["ann: packet refused: a range runs backward"]
  expect xs(receiver) == [1.0, 0.0]
}

test "a refused packet leaves the waiting cues as they were, and lets those that are due run" {
  var receiver = new_receiver()
  _ = send(edit receiver, bundle_at(noon + 1s, [move("left", 1.0), ask("left")]), sender: "bob")
  _ = send(edit receiver, bundle_at(noon + 2s, [move("right", 2.0)]))
  bad = each(
    message("x"),
    message("/["),
    message("/*/*/scale", [:int(0)]),
    bundle(List.filled(257, ask("*"))),
  )
  [answer, error] =
    send(edit receiver, bundle([move("*", 9.0), bad]), noon + 1s) else panic("not two replies")
  expect answer == "bob: 1 0" and error.starts_with("ann: packet refused: ")
  expect receiver.run_due(noon + 1h).is_empty() and xs(receiver) == [1.0, 2.0]
}

test "a saved reply restores the whole wall" {
  var receiver = new_receiver()
  start = copy receiver.wall
  expect send(edit receiver, message("/projector/*/*")) == ["ann: 0 0 1 0 1 0 0 1 0 1"]
  _ = send(edit receiver, bundle([
    move("left", 0.1, -2.0),
    message(`/projector/right/{scale,rotation}`, [:int(450)]),
    message("/projector/left/visible", [:string("off")]),
  ]))
  [saved] =
    receiver.receive(osc.encode(message("/projector/*/*")), "ann", noon) else panic("no reply")

  var restored = Receiver<Text>(start)
  expect send(edit restored, osc.pack(saved.messages)).is_empty()
  expect restored.wall.projectors == receiver.wall.projectors
}

test "the sender is told why a packet was refused" {
  var receiver = new_receiver()
  expect lines(receiver.receive("/a", "bob", noon))
    == ["bob: packet refused: the packet ends too soon"]
  expect send(edit receiver, message("/[a")) == ["ann: packet refused: a [ isn't closed"]
  expect send(edit receiver, message("/*/*/scale", [:int(0)]))
    == ["ann: packet refused: scale takes one finite number above 0"]
}

test "errors, other devices' messages and other protocols get no reply" {
  var receiver = new_receiver()
  expect send(edit receiver, message(each("/error", "/lamp/1"), [:string("no")])).is_empty()
  expect receiver.receive(each("", "GET / HTTP/1.1\r\n"), "ann", noon).is_empty()
}

test "a packet that's cut short inside its last message changes nothing" {
  bytes = osc.encode(bundle([move("left", 1.0), move("right", 2.0)]))
  last_size = osc.encode(move("right", 2.0)).size
  var receiver = new_receiver()
  [reply] = receiver.receive(bytes[..bytes.size - each(1..last_size + 4)], "ann", noon)
    else panic("no reply")
  expect reply.messages[0].address == "/error" and xs(receiver) == [0.0, 0.0]
}

test "a packet may read back 512 settings, which fit in one datagram" {
  var receiver = Receiver<Text>(Wall(List.filled_by(64, i => i.zero_pad(32))))
  most = List.filled(8, ask("*"))
  [reply] = receiver.receive(osc.encode(bundle(most)), "ann", noon) else panic("no reply")
  expect reply.messages.size == 512 and osc.encode(osc.pack(reply.messages)).size < 65_000

  too_many = bundle(most + [move("*", 1.0), bundle([ask("*00")])])
  expect send(edit receiver, too_many)
    == ["ann: packet refused: it reads back more than 512 settings"]
  expect xs(receiver).all(x => x == 0.0)
}

test "when the room for waiting cues is full, cues that are due still run" {
  var receiver = new_receiver()
  thousand = bundle_at(noon + 1h, List.filled(1000, move("right", 9.0)))
  for _ in 0..99 { expect send(edit receiver, thousand).is_empty() }
  expect send(edit receiver, bundle_at(noon + 1h, List.filled(997, move("right", 9.0)))).is_empty()

  // There's room for three. Each read-back counts, and a packet's later bundles go in together.
  full = "ann: {Problem.no_room.explain()}"
  both = bundle_at(noon + 1s, [ask("*")])
  expect send(edit receiver, bundle([both, both])) == [full]
  expect send(edit receiver, bundle([move("lfet", 1.0), both, both])) == [full]
  expect send(edit receiver, bundle_at(noon + 1s, [move("right", 2.0), ask("*")])).is_empty()

  packet = bundle([move("left", 1.0), bundle_at(noon + 1s, [move("left", 5.0)]), ask("left")])
  expect send(edit receiver, packet) == [full, "ann: 1 0"]
  expect send(edit receiver, ask("left")) == ["ann: 1 0"]

  // Cues give their room back when they run.
  expect send(edit receiver, bundle_at(noon + 2s, [ask("*")]), noon + 1s) == ["ann: 1 0 2 0"]
  expect lines(receiver.run_due(noon + 1h)) == ["ann: 1 0 2 0"]
  expect xs(receiver) == [1.0, 9.0] and receiver.room.load == 0
}

// Left's grid was saved at 7.
fn resumed_with(cues: [SavedCue]) -> Receiver<Text> {
  projectors = [Projector { name: "left", grid: Grid { x: 7.0 } }, Projector { name: "right" }]
  Receiver.resume(Wall(["left", "right"]), Saved { projectors, left_out: [], cues }, "nobody")
}

test "saved cues keep their times and order, and overdue ones run before the first packet" {
  var receiver = resumed_with([
    saved_cue(noon + 1s, [shift(0b11, 3.0)]),
    saved_cue(noon - 1s, [shift(0b10, 2.0)]),
    saved_cue(noon + 1s, [shift(0b01, 4.0)]),
    saved_cue(noon - 2s, [shift(0b10, 1.0)]),
  ])
  expect send(edit receiver, ask("*")) == ["ann: 7 0 2 0"]
  expect send(edit receiver, bundle_at(noon + 1s, [ask("*")])).is_empty()
  expect receiver.run_due(noon + 1s - 1us).is_empty() and xs(receiver) == [7.0, 2.0]
  expect lines(receiver.run_due(noon + 1s)) == ["ann: 4 0 3 0"]
}

test "saved cues count against the room" {
  var receiver = resumed_with(List.filled(99_999, saved_cue(noon + 1h, [shift(0b11, 1.0)])))
  later = bundle_at(noon + 1s, [move("left", 2.0)])
  expect send(edit receiver, later).is_empty()
  expect send(edit receiver, later) == ["ann: {Problem.no_room.explain()}"]
}

test "only what sets something, and isn't dropped, has to be saved" {
  var receiver = resumed_with(List.filled(99_998, saved_cue(noon + 1h, [shift(0b11, 1.0)])))
  _ = send(edit receiver, bundle([
    ask("*"),
    move("lfet", 1.0),
    bundle_at(noon + 1s, [ask("left")]),
  ]))
  _ = send(edit receiver, bundle_at(noon + 1s, [move("left", 1.0), ask("left")]))
  _ = send(edit receiver, bundle([move("left", 1.0), message("x")]))
  expect lines(receiver.run_due(noon + 1s)) == ["ann: 7 0"] and receiver.take_journal().is_empty()

  _ = send(edit receiver, bundle_at(noon + 2s, [ask("left"), move("right", 2.0)]))
  _ = receiver.run_due(noon + 3s)
  expect receiver.take_journal()
    == [:joined(saved_cue(noon + 2s, [shift(0b10, 2.0)])), :ran(noon + 2s)]
}

test "a cancel takes only its projectors' share of a message, whose room goes with the last" {
  var receiver = resumed_with([saved_cue(noon + 1s, [shift(0b11, 1.0)])])
  _ = send(edit receiver, bundle_at(noon + 2s, [move("*", 2.0)]))
  expect send(edit receiver, cancel("left")) == ["ann: 2"] and receiver.room.load == 2
  expect send(edit receiver, cancel("left")) == ["ann: 0"]
  expect send(edit receiver, cancel("*"), noon + 1s) == ["ann: 1"] and receiver.room.load == 0
  expect xs(receiver) == [7.0, 1.0] and receiver.next_time() is none
}

test "a cancel is too late for a cue that's due" {
  var receiver = new_receiver()
  _ = send(edit receiver, bundle_at(noon + 1s, [move("left", 1.0), ask("left")]), sender: "bob")
  _ = send(edit receiver, bundle_at(noon + 1s + 1us, [move("left", 2.0)]))
  expect send(edit receiver, bundle_at(noon + each(0s, 1s), [cancel("left")]), noon + 1s)
    == ["bob: 1 0", "ann: 1"]
  expect xs(receiver) == [1.0, 0.0] and receiver.next_time() is none
}

test "a cancel's first two parts may be patterns, and its last may not" {
  var receiver = new_receiver()
  _ = send(edit receiver, bundle_at(noon + 1s, [message("/*/*/[sr]*", [:int(2)])]))
  path = each(`left/{cancel}`, "left/cance?", "left/cancel/", "left/Cancel", "cancel", "*/*/cancel")
  expect send(edit receiver, message("/projector/{path}"))
    == ["ann: nothing matches /projector/{path}"]
  expect send(edit receiver, message(`/projector/left/{cancel,rotation}`)) == ["ann: 0"]
  expect send(edit receiver, message("/pro*/[lr]*/cancel")) == ["ann: 1"]
}

test "a cancel that names no projector is skipped, even with arguments or in a bundle for later" {
  var receiver = new_receiver()
  arguments = List.filled(each(0, 1), osc.Argument.int(1))
  packet = bundle_at(noon + each(0s, 1s), [
    message("/lamp/left/cancel", arguments),
    message("/projector/lfet/cancel", arguments),
    move("left", 1.0),
  ])
  expect send(edit receiver, packet) == ["ann: nothing matches /projector/lfet/cancel"]
  expect receiver.run_due(noon + 1s).is_empty() and xs(receiver) == [1.0, 0.0]
}

test "a cancel in a refused packet calls off nothing" {
  var receiver = resumed_with([saved_cue(noon + 1s, [shift(0b01, 1.0)])])
  bad = each(
    message("/*/*/scale", [:int(0)]),
    cancel("[left"),
    bundle_at(noon + 1us, [bundle([cancel("right")])]),
    bundle(List.filled(257, ask("*"))),
  )
  [reply] = send(edit receiver, bundle([cancel("left"), bad])) else panic("not one reply")
  expect reply.starts_with("ann: packet refused: ") and receiver.take_journal().is_empty()
  expect receiver.run_due(noon + 1s).is_empty() and xs(receiver) == [1.0, 0.0]
}

test "a cancel stands even if it makes too little room for its packet's cues" {
  var receiver = resumed_with(List.filled(99_999, saved_cue(noon + 1h, [shift(0b11, 1.0)])))
  later = bundle_at(noon + 1s, [move("left", 2.0)])
  expect send(edit receiver, later).is_empty()
  expect send(edit receiver, bundle([ask("left"), cancel("left"), later, later]))
    == ["ann: {Problem.no_room.explain()}", "ann: 100000", "ann: 7 0"]
  expect receiver.run_due(noon + 1h).is_empty() and xs(receiver) == [7.0, 1.0]
}

test "messages that were called off don't pile up, whether or not the rest of their bundle waits" {
  staying = each(1000, 90_000)
  var receiver = resumed_with(List.filled(staying, saved_cue(noon + 1h, [shift(0b10, 1.0)])))
  rest = List.filled(each(0, 1), ask("left"))
  plan = bundle_at(noon + 2h, List.filled(1000, move("left", 2.0)) + rest)
  for _ in 0..120 {
    _ = send(edit receiver, bundle([cancel("left"), plan]))
    kept = room.messages_kept(receiver.room)
    expect kept - receiver.room.load <= min(100_000, 20 * receiver.room.load)
  }
}

test "a cue that's called off but not yet swept away neither runs nor wakes the server" {
  var receiver = resumed_with(List.filled(10, saved_cue(noon + 1h, [shift(0b10, 1.0)])))
  for (second, name) in [(1, "left"), (2, "*"), (3, "left")] {
    _ = send(edit receiver, bundle_at(noon + second * 1s, [move(name, F32(second))]))
  }

  expect send(edit receiver, cancel("left")) == ["ann: 3"] and receiver.next_time() == noon + 2s
  expect receiver.run_due(noon + 2s).is_empty() and xs(receiver) == [7.0, 2.0]
  expect receiver.next_time() == noon + 1h and receiver.room.load == 10
}
