# Mural projection cue receiver

A UDP server that keeps a tracing grid for each projector, and takes cues in Open Sound Control 1.0.
It doesn't draw the grids. Build it, and start it with the names of your projectors:

    stet build
    tmp/main --listen 127.0.0.1:9000 left middle right

Point any OSC sender at that port. From bash, this doubles every grid and reads one back:

    exec 3<>/dev/udp/127.0.0.1/9000
    printf '/projector/*/scale\0\0,i\0\0\0\0\0\2' >&3
    printf '/projector/left/scale\0\0\0,\0\0\0' >&3
    dd bs=65536 count=1 status=none <&3 | od -c

OSC has no sign-in, so anyone who can reach the port can move the grids, or aim large replies at a
forged address. Listen only on a network that you trust. Nothing is saved: a restart resets the
grids and forgets the cues that were waiting.

## Addresses

| Address | Arguments | At the start |
|-|-|-|
| `/projector/NAME/position` | x and y, in your own units | 0 0 |
| `/projector/NAME/scale` | a factor above 0 | 1 |
| `/projector/NAME/rotation` | degrees | 0 |
| `/projector/NAME/visible` | 0, 1, `"off"` or `"on"` | 1 |

A number may be an integer or a finite float. Any part of an address may use `?`, `*`, `[a-z]`,
`[!a-z]` and `{left,right}`.

**To read back,** send an address with no arguments. The reply goes to the port that asked, and is
the message that would set that value. Several values come as one bundle, so you can keep the reply
to `/projector/*/*` and send it later to restore the whole wall.

**Bundles** run at their time tag, by the server's clock, and a late one runs at once. Bundles with
the same time run in the order that they arrived. A bundle's own messages run first, and then the
bundles inside it, each at the later of its own time and its parent's.

**Errors** come back as `/error` with a string. If any part of a packet is malformed, or has
arguments that don't suit a setting that it matches, none of the packet runs.

**Limits:** 64 projectors, names of 32 characters, bundles 64 deep, 512 settings read back by one
packet, and 100,000 waiting messages. When that room is full, a packet's bundles for later are
dropped with an error, and whatever is due still runs.

## What's proved, and what's tested

Proved for every input:
- A parsed pattern selects exactly the projectors whose names it matches, and a message changes the
  selected grids and no others. Parsing a pattern's text, and choosing and filling in the settings,
  are only tested.
- A bundle's cue holds its own messages in order, and no others. It's due at the later of its own
  time and its parent's, and a time tag is never rounded to an earlier time.
- The schedule gives out only cues that are due, earliest first, and ties in the order added.
- A cue that's due always gets into the schedule, and none is left there after a packet or a timer
  has been handled, however many wait for later.
- A packet that's refused changes neither the grids nor the schedule. Which packets count as
  malformed is only tested.
- Decoding a packet, matching its patterns and changing the grids can't panic, given enough stack
  for 64 nested bundles. The sums that count waiting cues are checked at run time.

Only tested: that each cue reaches the schedule as it was made and then runs whole (against a slow
model, on random shows), that good packets are accepted, the replies, the limits, and the loop that
waits on the socket and the clock.

test/run.py tries the built server with real timing, the largest packets and 50 painters at once.
