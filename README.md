# Mural projection cue receiver

A UDP server that keeps a tracing grid for each projector, and takes cues in Open Sound Control 1.0.
It doesn't draw the grids. Build it, and start it with the names of your projectors:

    stet build
    tmp/main --listen 127.0.0.1:9000 left middle right

Point any OSC sender at that port. From bash, this doubles every grid and reads one back:

    exec 3<>/dev/udp/127.0.0.1/9000
    printf '/projector/*/scale\0\0,i\0\0\0\0\0\2' >&3
    printf '/projector/left/scale\0\0\0,\0\0\0' >&3
    dd bs=65536 count=1 status=none <&3 | od -c

OSC has no sign-in, so anyone who can reach the port can move the grids, or aim large replies at a
forged address. Listen only on a network that you trust. Nothing is saved: a restart resets the
grids and forgets the cues that were waiting.

## Addresses

| Address | Arguments | At the start |
|-|-|-|
| `/projector/NAME/position` | x and y, in your own units | 0 0 |
| `/projector/NAME/scale` | a factor above 0 | 1 |
| `/projector/NAME/rotation` | degrees | 0 |
| `/projector/NAME/visible` | 0, 1, `"off"` or `"on"` | 1 |

A number may be an integer or a finite float. Any part of an address may use `?`, `*`, `[a-z]`,
`[!a-z]` and `{left,right}`.

**To read back,** send an address with no arguments. The reply goes to the port that asked, and is
the message that would set that value. Several values come as one bundle, so you can keep the reply
to `/projector/*/*` and send it later to restore the whole wall.

**Bundles** run at their time tag, by the server's clock, and a late one runs at once. Bundles with
the same time run in the order that they arrived. A bundle's own messages run first, and then the
bundles inside it, each at the later of its own time and its parent's.

**Errors** come back as `/error` with a string. If any part of a packet is malformed, or has
arguments that don't suit a setting that it matches, none of the packet runs.

**Limits:** 64 projectors, names of 32 characters, bundles 64 deep, 512 settings read back by one
packet, and 100,000 waiting messages. When that room is full, a packet's bundles for later are
dropped with an error, and whatever is due still runs.

## What's proved, and what's tested

The rules are written out in src/wire.stet (a packet's bytes), src/meaning.stet (one message) and
src/show.stet (cues and time), and the code is proved to follow them. src/harm.stet proves that
those rules can't move a grid unasked, or let a cue be early, lost or held up.

Proved for every datagram, at any time, whatever is waiting:
- **Decoding.** A packet is accepted only if it's well formed to its last byte, and its messages,
  arguments and time tags are read as they were written. That every well-formed packet is decoded
  is only tested.
- **Patterns.** A message sets exactly the settings whose addresses its text matches, to the values
  of its arguments, and every other setting keeps its value.
- **Refusals.** A decoded packet is refused if it has a bad pattern or unsuitable arguments, or
  reads back over 512 settings, and for no other reason. No part of a refused or malformed packet
  runs or waits. Earlier cues that have come due still run, and nothing else changes.
- **Order.** Cues run once each, whole, with their messages in order and nothing between them.
  Waiting cues that have come due run first, and then the new ones that are due. Each of those two
  groups runs by time, and ties run in the order that they arrived.
- **Time.** A bundle is due at the later of its own time and its parent's, and doesn't run before
  that. A tag gives the very microsecond that its sender meant, for any time from 1970 to 2100
  that's at most a year ahead, except the instant of the wrap of 2036 (see NOTES.md).
- **No holding up.** Whatever is due has run by the time a datagram or a timer has been handled,
  however many cues wait for later. A packet's cues for later all wait if there's room, and are all
  dropped if there isn't. One that's waiting is never dropped.
- **Read-backs.** Each cue's reply is for its own sender, and has just the settings that it asked
  for, with the values that they had at that point in the cue.
- **Sleeping.** The wait that the loop asks for ends by the earliest cue's time, and within 100 ms
  while any cue waits. A datagram or a timer is handled by a time that was read after that wait.
- **Staying up.** Handling a datagram always ends, and can't panic, given enough memory and the
  stack for 64 nested bundles. The 64-bit counts of cues and their load are checked at run time.

The proofs stop at the socket. They believe the system's clock and timer, and say nothing of how
long the work takes. These are only tested:
- that the loop waits as long as it asked to, runs the cues that are then due, and passes each
  datagram to the receiver
- that checking one packet, whatever its patterns, delays other cues by under 30 ms
- that every read-back is answered on a healthy network, even 100,000 that come due together, and
  that a slow or full outbox holds up no cue
- encoding and sending replies, which has a check at run time on their size, and that the largest
  fits in a datagram
- when an `/error` is sent and what it says, the limit on nesting, the rules for names, and the exit
  codes

src/model.tests plays random shows against a slow model that shares no code with the rules or the
receiver. test/run.py tries the built server with real timing, the largest and deepest packets, 5,000
damaged ones, and 50 painters at once.
