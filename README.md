# Mural projection cue receiver

A UDP server that keeps a tracing grid for each projector, and takes cues in Open Sound Control 1.0.
It doesn't draw the grids. Build it, and start it with the names of your projectors:

    stet build
    tmp/main --listen 127.0.0.1:9000 left middle right

Point any OSC sender at that port. From bash, this doubles every grid and reads one back:

    exec 3<>/dev/udp/127.0.0.1/9000
    printf '/projector/*/scale\0\0,i\0\0\0\0\0\2' >&3
    printf '/projector/left/scale\0\0\0,\0\0\0' >&3
    dd bs=65536 count=1 status=none <&3 | od -c

OSC has no sign-in, so anyone who can reach the port can move the grids, or aim large replies at a
forged address. Listen only on a network that you trust.

## Addresses

| Address | Arguments | At the start |
|-|-|-|
| `/projector/NAME/position` | x and y, in your own units | 0 0 |
| `/projector/NAME/scale` | a factor above 0 | 1 |
| `/projector/NAME/rotation` | degrees | 0 |
| `/projector/NAME/visible` | 0, 1, `"off"` or `"on"` | 1 |

A number may be an integer or a finite float. Any part of an address may use `?`, `*`, `[a-z]`,
`[!a-z]` and `{left,right}`.

**To read back,** send an address with no arguments. The reply goes to the port that asked, and is
the message that would set that value. Several values come as one bundle, so you can keep the reply
to `/projector/*/*` and send it later to restore the whole wall.

**Bundles** run at their time tag, by the server's clock, and a late one runs at once. Bundles with
the same time run in the order that they arrived. A bundle's own messages run first, and then the
bundles inside it, each at the later of its own time and its parent's.

**To call cues off,** send `/projector/NAME/cancel` with no arguments. It moves no grid, and calls
off every change that's waiting for the projectors that it names, whoever sent it.
- The first two parts may be patterns, but the last must be spelled `cancel`.
- It reaches only cues from earlier packets that aren't due yet, so one packet can cancel a plan and
  bring its replacement. A message with nothing left to do gives back its room in time for that.
- The rest of a waiting bundle runs at its time, and waiting read-backs are still answered.
- It may come alone, or in a bundle that's due when it arrives. If it has arguments, or is in a
  bundle for later, the packet is refused. One that names no projector just matches nothing.
- A packet whose cancels name any projector gets one reply `/canceled`, ahead of its read-backs. Its
  integer is how many waiting messages were affected, each counted once, and may be 0.

A cancel doesn't search the waiting cues. In a full room, a burst of 64 or of 500 delays the next
packet by about 5 to 15 ms. These limits are left:
- Messages that were called off stay in memory until 100,000 have gathered, few others are left, or
  they're first in line. Clearing them away then holds up the next packet or cue once, for up to about
  40 ms. On a disk that's slow or hangs, the unsaved cues are cleared of them too, which adds to that.
- A burst takes 20 to 40 ms if a full room's messages are nearly all for different sets of
  projectors, or if it calls off a full room piece by piece, earliest first.

**Errors** come back as `/error` with a string. If any part of a packet is malformed, or has
arguments that don't suit a setting that it matches, none of the packet runs.

**Limits:** 64 projectors, names of 32 characters, bundles 64 deep, 512 settings read back by one
packet, and 100,000 waiting messages. When that room is full, a packet's bundles for later are
dropped with an error, and whatever is due still runs.

## Keeping the wall

    tmp/main --listen 127.0.0.1:9000 --data wall-data left middle right

With `--data`, the server keeps the grids and the waiting cues in that folder, which it creates if
need be, and goes on from them at its next start. Without it, nothing is saved.

**What survives.** After SIGTERM or SIGINT, every packet that the server had read. After a kill or a
power cut, the grids and cues as they stood at one moment between packets, which on a healthy disk
is at most a second old. **Read anything back to be sure:** the reply waits until all that came
before it is saved. So does a `/canceled`. Cues, errors and the cancel itself never wait for the disk.

**A disk that hangs** is waited for without limit. Cues and cancels go on, but read-backs, `/canceled`
and a stop wait until the save returns.

**Waiting cues** keep their times, their order and their room, but not their read-backs. Those that
came due while the server was down run at the start, before any packet. `--drop-cues` discards them
all for good, and keeps the grids.

**If the wall changes,** grids go by name, and a new name starts with the usual values. A projector
that's left out keeps its grid for when it's named again, but loses its share of the cues for good.
A saved cue moves only projectors that it matched when it arrived. Before it listens, the server
writes a line on standard error for each projector that loses any messages, even overdue ones, in
ASCII order of names. There's none with `--drop-cues`, or from a start that fails.

    mural: left is left out; waiting messages lost: 2

**A start fails** with exit code 1 if the saved data is damaged, the folder can't be read or written,
another server is using it, or the port is taken. What's saved is then left as it was, unless the
disk also refuses the rename that puts the old file back.

**If saving fails later,** the server says so on standard error, runs cues as usual, and tries again
five times a second. Until that works, a read-back's reply is a bundle of `/error "not saved"` and
then the values, and promises nothing. The same goes for a `/canceled`. A stop that leaves something
unsaved exits with 1.

**A server keeps to the folder that it started with.** Links on the way to it are followed at the
start, so turning one later changes nothing. If the folder is moved, deleted or replaced, even by a
copy, saving fails until it's back. A swap in the middle of a save changes nothing in the new folder,
and that save counts as failed, though the server's own folder may have got it. A swap just after a
save isn't noticed until the next one, so a reply that was waiting for that save has no error.

**The folder** has one file, `wall`, which each save replaces whole. It may be a link to another file
in the folder, and then that one is replaced and the link stays. A full room of cues takes about
5 MB. A crash may leave a hidden file or `wall.spare` beside it, which the next start removes. A
64-bit checksum finds damage to the file's contents, but there are limits:
- If `wall` has been deleted, the folder is taken for a new one.
- If it has been replaced by an older copy, or another wall's, that's taken as it is.
- A disk has to honor syncs and keep renames whole. On one with no journal, such as FAT or exFAT, a
  power cut during a save can lose the file.

## What's proved, and what's tested

The rules are written out in src/wire.stet (a packet's bytes), src/meaning.stet (one message) and
src/show.stet (cues and time), and the code is proved to follow them. src/harm.stet proves that
those rules can't move a grid unasked, let a cue be early, lost or held up, or have a cancel call off
too much or too little.

The proofs cover what the server decides: which cues run, and which replies it makes. That a reply
is then sent, and how long anything takes, are only tested.

Proved for every datagram, at any time, whatever is waiting:
- **Decoding.** A packet is accepted only if it's well formed to its last byte, and its messages,
  arguments and time tags are read as they were written. That every well-formed packet is decoded
  is only tested.
- **Patterns.** A message sets exactly the settings whose addresses its text matches, to the values
  of its arguments, and every other setting keeps its value.
- **Refusals.** A decoded packet is refused if it has a bad pattern or unsuitable arguments,
  reads back over 512 settings, or names a projector in a cancel that has arguments or is for later,
  and for no other reason. No part of a refused or malformed packet runs, waits or cancels. Earlier
  cues that have come due still run, and nothing else changes.
- **Order.** Cues run once each, whole, with their messages in order and nothing between them.
  Waiting cues that have come due run first, and then the new ones that are due. Each of those two
  groups runs by time, and ties run in the order that they arrived.
- **Time.** A bundle is due at the later of its own time and its parent's, and doesn't run before
  that. A time tag is read to the microsecond, for any time from 1970 to 2100 that's at most a year
  ahead, except the instant in February 2036 when tags wrap around. Beware that a cue for after that
  instant runs at once if it's sent before February 2035.
- **Cues for later.** However many wait, the server runs all that's due each time that it handles a
  datagram or a timer. A packet's cues for later all wait if there's room, and are all dropped if
  there isn't. One that's waiting loses only what a cancel calls off.
- **Cancels.** A cancel calls off every change for its projectors that came in an earlier packet and
  isn't due yet. The other projectors' changes run as they would have, and every read-back stays. A
  cancel moves no grid. A message with nothing left to do gives back its room in time for the
  packet's own cues. A packet whose cancels name any projector makes one `/canceled` for its sender,
  with the exact count, and no other packet makes one.
- **Read-backs.** Each cue's reply is for its own sender, and has just the settings that it asked
  for, with the values that they had at that point in the cue.
- **Waking up.** The server never asks to sleep past a cue's time, or for over 100 ms while a cue
  waits. It reads the clock again each time that it wakes.
- **Staying up.** Reading a packet and running its cues always ends, and can't crash the server, given
  enough memory and the stack for 64 nested bundles. Its counts of cues and messages are checked for
  overflow at run time. This doesn't cover saving, or sending replies.

Saving is mostly only tested, including that the right grids and cues reach the file. These parts are
proved:
- **A changed wall.** A projector gets a grid that was saved under its name, if there is one, and the
  other grids stay saved. A saved message moves only the projectors that it was saved for, as far as
  they're still there.
- **After a restart.** The server goes on from exactly the grids and cues that the start gives it,
  with their times and order. The rules above hold for those cues too, and they take the same room.
- **Waiting for the disk.** A read-back or a `/canceled` waits until all that came before it is
  saved, or else says "not saved". Two steps of that are proved: a failed save never counts as saved,
  and a reply whose save isn't known to be done leaves only with that warning. Keeping track of
  which save each reply needs, and of which are done, is only tested.
- **No files in the way.** The loop that runs cues never reads or writes a file.

The proofs stop at the socket and the disk, and trust the system's clock and timer. These are only
tested too:
- that the loop waits as long as it asked to, runs the cues that are then due, and passes each
  datagram to the receiver
- that checking one packet, whatever its patterns, delays other cues by under 30 ms, and so does a
  packet's worth of cancels in a full room
- that a burst of cancels delays the next packet by under 50 ms, or 100 ms in the two hardest kinds
  of room, and that messages that were called off don't pile up
- that a `/canceled` comes ahead of its packet's read-backs
- that every read-back is answered on a healthy network, even 100,000 that come due together, and
  that a slow or full outbox holds up no cue
- that the saver is told of every change and cancel, that its copy matches the grids and the waiting
  cues, and that the file reads back as it was written, or else is found to be damaged
- what survives a kill, a power cut or a stop, the one second, `--drop-cues`, and how a start
  reads the folder or fails
- that saves keep to the server's own folder and follow a link at `wall`, and the lines about
  projectors that are left out
- that a slow or stuck disk holds up no cue, and nor does saving 100,000 of them
- encoding and sending replies, which has a check at run time on their size, and that the largest
  fits in a datagram
- when an `/error` is sent and what it says, the limit on nesting, the rules for names, and the exit
  codes

src/model.tests plays random shows against a slow model that shares no code with the rules or the
receiver, also through saves, crashes and changed walls. The tests in src/scenes/ kill the server, cut its
power, fail its disk and move its folder as it saves. test/run.py tries the built server with real
timing, the largest and deepest packets, 5,000 damaged ones, 50 painters at once, bursts of cancels,
40 kills, and the largest show that can be saved.
