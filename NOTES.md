# Notes

## Open questions
None.

## Rules that must always hold
1. A pattern moves exactly the grids that it matches, and no others.
2. A bundle's messages take effect in order, and no other message slips between them.
3. No bundle runs before its own time, or before the time of a bundle around it.
4. A malformed packet changes nothing, now or later.
5. A cue that's due is never held up by cues that wait for later, even while painters cancel, or by
   saving, however slow it is and however many cues wait.
6. No packet brings the server down.
7. A crash never leaves half a bundle, or takes the wall back to before a read-back that was
   answered without an error.
8. Across restarts, a saved cue moves only grids that it matched, never early, and never again once
   its run has been saved.
9. A cancel calls off all the waiting changes of the projectors that it names, and nothing else. It
   never moves a grid.
10. A server saves only to the folder that it started with, and says "not saved" when it can't.
11. A start that fails leaves what's saved as it was.

## Other rules
These are the ones that neither SPEC.md nor README.md gives.

Packets:
- A blob, an extension type, a string that isn't ASCII or a bad pattern makes the whole packet
  malformed, even in a message for another device. A pattern is bad if it has an unclosed `[` or
  `{`, an empty `[]` or `[!]`, or a range such as `[z-a]`.
- A message with no type tags counts as having no arguments.
- Inside `{}` and `[]`, wildcards are plain characters. The `//` of OSC 1.1 matches nothing.
- A message that matches nothing is skipped, and the rest of its packet runs. That includes a cancel
  that names no projector, even if it has arguments or is in a bundle for later.
- A projector's name is printable ASCII, without a space or any of `# * , / ? [ ] { }`. Case matters.
- Numbers are kept as 32-bit floats, so an integer beyond 16,777,216 may be rounded. A rotation is
  kept as it was sent, and isn't reduced to one turn.

Time and room:
- Packets are checked in the order that they arrive, and no sender's pace is limited.
- Within a packet, "immediately" comes first, and then the late bundles in the order of their times.
- The time tag 0 means "immediately", as 1 does, so a cue for the very instant of the wrap of 2036
  runs at once. From February 2035, any other tag in the lower half of the range means a time after
  that wrap.
- If the server's clock is set, waiting cues follow it within 100 ms.
- A waiting read-back takes the room of one message for each setting that it reads.
- A waiting message for several projectors keeps its room until it has lost them all. Each packet
  whose cancels take a projector from it counts it once.

Replies:
- A read-back in a timed bundle is answered when it runs. Each bundle gets a reply of its own, with
  projectors in the order of the command line, and settings in the order of README.md's table.
- A packet that isn't refused gets at most one `/error`, which comes before its `/canceled`. If its
  cues were dropped for lack of room, the error says that. Otherwise it names the first address that
  begins with `/projector` and matches nothing.
- A datagram that begins with neither `/` nor `#bundle` gets no reply.
- Unsent replies, including those that wait for the disk, may hold 524,288 messages in all. One that
  doesn't fit is dropped whole, without an error, so that no cue waits for it.

Stopping:
- SIGTERM and SIGINT stop the server with exit code 0. A bad option gives 2, and any other failure 1.
- A stop loses the replies that haven't been sent, and any packet that's still in the system's
  buffer. If something is unsaved, it tries once more to save it.

With `--data`:
- An `/error` about a packet may overtake a reply that's waiting for the disk.
- While saving fails, no reply waits for the disk. Standard error gets one line when that begins and
  one when it ends.
- At a restart, waiting read-backs give back their room, as does a message whose projectors are all
  left out.
- `--drop-cues` and a changed wall are saved before the server says that it's listening.
- A first start that fails may leave the folder that it made, but no `wall`.
- The folder is in its place if the real path that it had at the start leads to it, or the path as
  it was given does. That's only checked at a save, so with nothing to save, replies have no error.
- A link at `wall` is followed afresh at each save, and may lead to a file that isn't there yet. One
  that leads out of the folder, or to `wall.spare`, fails the start or the save.
