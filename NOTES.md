# Notes

## Open questions
None.

## Rules that must always hold
1. A pattern moves exactly the grids that it matches, and no others.
2. A bundle's messages take effect in order, and no other message slips between them.
3. No bundle runs before its own time, or before the time of a bundle around it.
4. A malformed packet changes nothing, now or later.
5. Cues that wait for later never hold up those that are due now, even while painters cancel.
6. No packet brings the server down.
7. A crash never leaves half a bundle, or takes the wall back to before a read-back that was
   answered without an error.
8. Saving, however slow, and however many cues wait, never holds up a cue that's due.
9. Across restarts, a saved cue moves only grids that it matched, never early, and never again once
   its run has been saved.
10. A cancel calls off all the waiting changes of the projectors that it names, and nothing else.
11. A cancel never moves a grid.
12. A server saves only to the folder that it started with, and says "not saved" when it can't.
13. A start that fails leaves what's saved as it was.

## Other rules
- A message that matches nothing is skipped, and the rest of its packet runs. The sender gets one
  `/error` for the packet, but only if the address begins with `/projector`. If the packet's cues
  were also dropped for lack of room, the error says that instead.
- A datagram that begins with neither `/` nor `#bundle` gets no reply.
- In `[a, [b], c]` the order is a, c, b, even if both bundles are due at once.
- A blob, an extension type or a string that isn't ASCII makes the whole packet malformed, even in a
  message for another device. A message with no type tags counts as having no arguments.
- So does a pattern with an unclosed `[` or `{`, an empty `[]` or `[!]`, or a range such as `[z-a]`.
- Inside `{}` and `[]`, wildcards are plain characters. The `//` of OSC 1.1 matches nothing.
- A projector's name is printable ASCII, without a space or any of `# * , / ? [ ] { }`. Case matters.
- Numbers are kept as 32-bit floats, so an integer beyond 16,777,216 may be rounded. A rotation is
  kept as it was sent, and isn't reduced to one turn.
- Cues that came due before a packet arrived run before it. Within a packet, "immediately" comes
  first, and then the late bundles in the order of their times.
- The time tag 0 means "immediately", as 1 does. From February 2035, a tag in the lower half of the
  range means a time after the wrap of 2036. So a cue for after the wrap that's sent before then
  runs at once, and so does one for the very instant of the wrap.
- Packets are checked in the order that they arrive, and no sender's pace is limited.
- If the server's clock is set, waiting cues follow it within 100 ms.
- A read-back in a timed bundle is answered when it runs. Each bundle gets a reply of its own, with
  projectors in the order of the command line, and settings in the order of README.md's table.
- A waiting read-back takes the room of one message for each setting that it reads.
- A cancel that names no projector is just a message that matches nothing, even if it has arguments
  or is in a bundle for later.
- A waiting message for several projectors goes on for those that a cancel doesn't name, and keeps
  its room. Each packet that takes a projector from it counts it once.
- A cancel stands even if its packet's own cues for later are then dropped for lack of room. A
  packet's `/error` comes before its `/canceled`.
- Unsent replies, including those that wait for the disk, may hold 524,288 messages in all. One that
  doesn't fit is dropped whole, without an error, so that no cue waits for it.
- SIGTERM and SIGINT stop the server with exit code 0. A bad option gives 2, and any other failure 1.

With `--data`:
- A stop saves every packet that the server has read. One that's still in the system's buffer is
  lost, as any datagram may be, and so are the replies that haven't been sent.
- A crash brings back the grids and waiting cues of one moment between packets. It's no earlier than
  the last read-back that was answered without an error, and on a healthy disk at most 1 s old.
- A read-back's reply waits until all that came before it is saved. An `/error` about a packet
  doesn't wait, so it may overtake one.
- While saving fails, read-backs are answered at once, after `/error "not saved"`. Standard error
  gets one line when that begins and one when it ends.
- Those three rules treat `/canceled` as a read-back.
- A stop exits with 1 only if something is unsaved and one more try fails.
- Saved cues keep their times and order, and overdue ones run before any packet. Their read-backs
  aren't kept. Those give back their room, as does a message whose projectors are all left out.
- Grids go by name. A projector that's left out keeps its grid, and loses its share of the cues for
  good, even of overdue ones. A saved cue never reaches a newcomer.
- `--drop-cues` and a changed wall are saved before the server says that it's listening.
- A first start that fails may leave the folder that it made, but no `wall`.
- The folder is in its place if the real path that it had at the start leads to it, or the path as
  it was given does. That's only checked at a save, so with nothing to save, replies have no error.
- A link at `wall` is followed afresh at each save, and may lead to a file that isn't there yet. One
  that leads out of the folder, or to `wall.spare`, fails the start or the save.
