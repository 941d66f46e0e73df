# Notes

## Open questions
- **Does a nested bundle run in the middle of its parent?** SPEC.md lets no other message slip
  between a bundle's messages, so it doesn't. In `[a, [b], c]` the order is a, c, b, even if both
  bundles are due at once, so b has the last word. Some OSC servers run a, b, c.
- **Should the grids outlast a restart?** SPEC.md doesn't ask for it, so nothing is saved.
- **Should a painter be able to cancel a waiting cue?** SPEC.md doesn't ask for it, so one that's
  sent with the wrong time stays until it runs or the server restarts. Such cues also fill the room
  that all painters share: on a wall of 64 projectors, 196 packets of 48 bytes do it, and then all
  cues for later are refused. An address that cancels, a limit on how far ahead a cue may be, or a
  share for each sender would each help.
- **May a cue for after the wrap of 2036 run early?** Two kinds do, since their tags also mean
  something else: one that's sent before February 2035, whose tag reads as the early 1900s, and one
  for the very instant of the wrap, whose tag is 0. Both run at once. Reading a tag as the nearer of
  its two times would mend the first, but a sender that writes Unix seconds by mistake would then
  have its cues wait for decades.
- **Should an unknown type stop a whole bundle?** It does, so that half a cue never runs, even if
  the message is another device's. OSC 1.0 advises discarding just that message, which would suit
  a show whose bundles also go to lights or sound.
- **Should one sender be able to crowd out the others?** Packets are checked in the order that they
  arrive, and the largest takes about 7 ms, whenever it's due. So a burst of 40 delays the packets
  behind it by a quarter of a second, and a flood of read-backs fills the outbox. A limit on each
  sender's pace would help, but would also slow a painter who loads a whole show.

## Rules that must always hold
1. A pattern moves exactly the grids that it matches, and no others.
2. A bundle's messages take effect in order, and no other message slips between them.
3. No bundle runs before its own time, or before the time of a bundle around it.
4. A malformed packet changes nothing, now or later.
5. Cues that wait for later never hold up those that are due now.
6. No packet brings the server down, since the grids would be lost with it.

## Other rules
- A message that matches nothing is skipped, and the rest of its packet runs. The sender gets one
  `/error` for the packet, but only if the address begins with `/projector`. If the packet's cues
  were also dropped for lack of room, the error says that instead.
- A datagram that begins with neither `/` nor `#bundle` gets no reply.
- A blob, an extension type or a string that isn't ASCII makes the whole packet malformed, even in a
  message for another device. A message with no type tags counts as having no arguments.
- So does a pattern with an unclosed `[` or `{`, an empty `[]` or `[!]`, or a range such as `[z-a]`.
- Inside `{}` and `[]`, wildcards are plain characters. The `//` of OSC 1.1 matches nothing.
- A projector's name is printable ASCII, without a space or any of `# * , / ? [ ] { }`. Case matters.
- Numbers are kept as 32-bit floats, so an integer beyond 16,777,216 may be rounded. A rotation is
  kept as it was sent, and isn't reduced to one turn.
- Cues that came due before a packet arrived run before it. Within a packet, "immediately" comes
  first, and then the late bundles in the order of their times.
- The time tag 0 means "immediately", as 1 does. From February 2035, a tag in the lower half of the
  range means a time after the wrap of 2036.
- If the server's clock is set, waiting cues follow it within 100 ms.
- A read-back in a timed bundle is answered when it runs. Each bundle gets a reply of its own, with
  projectors in the order of the command line, and settings in the order of README.md's table.
- A waiting read-back takes the room of one message for each setting that it reads.
- Unsent replies may hold 524,288 messages in all. One that doesn't fit is dropped whole, without an
  error, so that no cue waits for it.
- SIGTERM and SIGINT stop the server with exit code 0. A bad option gives 2, and any other failure 1.
