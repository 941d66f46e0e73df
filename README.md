# Mural projection cue receiver

Muralists project grids onto a wall to trace a design at full size. This server keeps the position,
scale, rotation and visibility of each projector's grid. Painters change those by sending it cues in
Open Sound Control 1.0 (OSC) over UDP, either for now or for a set time. It doesn't draw the grids.

## Running it

Build the server, and start it with the names of your projectors:

    stet build
    tmp/main --listen 127.0.0.1:9000 left middle right

You can point any OSC sender at that port. To try it, paste this into a second terminal. It sends a
bundle that doubles every grid in two seconds, and reads left's scale before and after that time.

```sh
python3 - <<'END'
import socket, struct, time

def string(text):
    return text.encode() + bytes(4 - len(text) % 4)

def message(address, *numbers):
    values = b"".join(struct.pack(">f", number) for number in numbers)
    return string(address) + string("," + "f" * len(numbers)) + values

def bundle(due, *messages):
    time_tag = int((due + 2208988800) * 2**32)  # OSC counts from 1900.
    elements = b"".join(struct.pack(">i", len(each)) + each for each in messages)
    return string("#bundle") + struct.pack(">Q", time_tag) + elements

def print_scale():
    server.send(message("/projector/left/scale"))
    print("left's scale is", struct.unpack(">f", server.recv(65536)[-4:])[0])

server = socket.socket(socket.AF_INET, socket.SOCK_DGRAM)
server.connect(("127.0.0.1", 9000))
server.send(bundle(time.time() + 2, message("/projector/*/scale", 2)))
print_scale()
time.sleep(3)
print_scale()
END
```

It prints these lines:

    left's scale is 1.0
    left's scale is 2.0

Stop the server with Ctrl-C. OSC has no sign-in, so anyone who can reach the port can move the
grids, or aim large replies at a forged address. Listen only on a network that you trust.

## Everyday use

### Moving grids

| Address | Arguments | At the start |
|-|-|-|
| `/projector/NAME/position` | x and y, in your own units | 0 0 |
| `/projector/NAME/scale` | a factor above 0 | 1 |
| `/projector/NAME/rotation` | degrees | 0 |
| `/projector/NAME/visible` | 0, 1, `"off"` or `"on"` | 1 |

A number may be an integer or a finite float. Any part of an address may use `?`, `*`, `[a-z]`,
`[!a-z]` and `{left,right}`, so one message can move several grids.

### Reading them back

Send an address with no arguments. The reply goes to the port that asked, and is the message that
would set that value. Several values come as one bundle, so you can keep the reply to
`/projector/*/*` and send it later to restore the whole wall.

### Timed bundles

A bundle runs at its time tag, by the server's clock, and a late one runs at once. Bundles with the
same time run in the order that they arrived. A bundle's own messages run first, even if it's due
together with the bundles inside it. Each of those runs at the later of its own time and its
parent's. The messages that run together are called a cue, and cues for later wait in the *room*.

### Calling cues off

Send `/projector/NAME/cancel` with no arguments. It moves no grid, and calls off every change that's
waiting for the projectors that it names, whoever sent it.
- The first two parts may be patterns, but the last must be spelled `cancel`.
- It reaches only cues from earlier packets that aren't due yet, so one packet can cancel a plan and
  bring its replacement. A message with nothing left to do gives back its room in time for that.
- The rest of a waiting bundle runs at its time, and waiting read-backs are still answered.
- It may come alone, or in a bundle that's due when it arrives. If it has arguments, or is in a
  bundle for later, the packet is refused. One that names no projector just matches nothing.
- A packet whose cancels name any projector gets one reply `/canceled`, ahead of its read-backs. Its
  integer is how many waiting messages were affected, each counted once, and may be 0.

### Errors and limits

An error comes back as `/error` with a string. If any part of a packet is malformed, or has
arguments that don't suit a setting that it matches, none of the packet runs.

A wall may have 64 projectors, with names of up to 32 characters. A packet may nest bundles 64 deep,
and read back 512 settings. The room holds 100,000 waiting messages. When it's full, a packet's
bundles for later are dropped with an error, and whatever is due still runs.

### Keeping the wall

    tmp/main --listen 127.0.0.1:9000 --data wall-data left middle right

With `--data`, the server keeps the grids and the waiting cues in that folder, which it creates if
need be, and goes on from them at its next start. Without it, nothing is saved.

After SIGTERM or SIGINT, every packet that the server had read survives. After a kill or a power
cut, the grids and cues come back as they stood at one moment between packets, which on a healthy
disk is at most a second old. **To be sure that a change is saved, read anything back.** The reply
waits until all that came before it is saved, and so does a `/canceled`. Cues, errors and the cancel
itself never wait for the disk.

Waiting cues keep their times, their order and their room, but not their read-backs. Those that came
due while the server was down run at the start, before any packet. `--drop-cues` discards them all
for good, and keeps the grids.

If you start with other projectors, grids go by name, and a new name starts with the usual values. A
projector that's left out keeps its grid for when it's named again, but loses its share of the cues
for good. A saved cue moves only projectors that it matched when it arrived. Before it listens, the
server writes a line like this on standard error for each projector that loses any messages:

    mural: left is left out; waiting messages lost: 2

Those lines count overdue messages too, and come in ASCII order of names. There are none with
`--drop-cues`, or from a start that fails.

## What to watch out for

- Another program of the same user can share the port, and take some senders' packets. Neither
  program sees an error.
- A cancel in a bundle that's stamped with the sender's "now" is refused if that clock is fast. The
  time tag "immediately" is safe.
- A half-mistyped cancel, such as `/projector/{left,rihgt}/cancel`, looks like a success. Some
  mistyped ones, such as `/*/rihgt/cancel` and `/Projector/right/cancel`, get no reply.
- Cancel-and-replace in a full room can leave no plan, since the cancel stands even if the
  replacement is dropped. No cancel frees a room that's full of read-backs, but a restart does.
- A stale cue overwrites a newer one from an earlier packet, since a late bundle runs at once.
- A start with the clock ahead uses up the saved cues that then seem to be due.
- A flood of the longest patterns delays the packets behind it, cancels included.
- While the disk hangs, the read-backs that wait for it can crowd out errors, which are then lost.

## What's proved, and what's tested

The rules are written out in src/wire.stet (a packet's bytes), src/meaning.stet (one message) and
src/show.stet (cues and time), and the code is proved to follow them. src/harm.stet proves that
those rules can't move a grid unasked, let a cue be early, lost or held up, or have a cancel call off
too much or too little.

The proofs cover what the server decides: which cues run, and which replies it makes. That a reply
is then sent, and how long anything takes, are only tested.

These are proved for every datagram, at any time, whatever is waiting:
- **Decoding.** A packet is accepted only if it's well formed to its last byte, and its messages,
  arguments and time tags are read as they were written. That every well-formed packet is decoded
  is only tested.
- **Patterns.** A message sets exactly the settings whose addresses its text matches, to the values
  of its arguments, and every other setting keeps its value.
- **Refusals.** A decoded packet is refused if it has a bad pattern or unsuitable arguments,
  reads back over 512 settings, or names a projector in a cancel that has arguments or is for later,
  and for no other reason. No part of a refused or malformed packet runs, waits or cancels. Earlier
  cues that have come due still run, and nothing else changes.
- **Order.** Cues run once each, whole, with their messages in order and nothing between them.
  Waiting cues that have come due run first, and then the new ones that are due. Each of those two
  groups runs by time, and ties run in the order that they arrived.
- **Time.** A bundle is due at the later of its own time and its parent's, and doesn't run before
  that. A time tag is read to the microsecond, for any time from 1970 to 2100 that's at most a year
  ahead, except the instant in February 2036 when tags wrap around. Beware that a cue for after that
  instant runs at once if it's sent before February 2035.
- **Cues for later.** However many wait, the server runs all that's due each time that it handles a
  datagram or a timer. A packet's cues for later all wait if there's room, and are all dropped if
  there isn't. One that's waiting loses only what a cancel calls off.
- **Cancels.** A cancel calls off every change for its projectors that came in an earlier packet and
  isn't due yet. The other projectors' changes run as they would have, and every read-back stays. A
  cancel moves no grid. A message with nothing left to do gives back its room in time for the
  packet's own cues. A packet whose cancels name any projector makes one `/canceled` for its sender,
  with the exact count, and no other packet makes one.
- **Read-backs.** Each cue's reply is for its own sender, and has just the settings that it asked
  for, with the values that they had at that point in the cue.
- **Waking up.** The server never asks to sleep past a cue's time, or for over 100 ms while a cue
  waits. It reads the clock again each time that it wakes.
- **Staying up.** Reading a packet and running its cues always ends, and can't crash the server, given
  enough memory and the stack for 64 nested bundles. Its counts of cues, messages and cancels are
  checked for overflow at run time. This doesn't cover saving, or sending replies.

Saving is mostly only tested, including that the right grids and cues reach the file. These parts are
proved:
- **A changed wall.** A projector gets a grid that was saved under its name, if there is one, and the
  other grids stay saved. A saved message moves only the projectors that it was saved for, as far as
  they're still there.
- **After a restart.** The server goes on from exactly the grids and cues that the start gives it,
  with their times and order. The rules above hold for those cues too, and they take the same room.
- **Waiting for the disk.** A read-back or a `/canceled` waits until all that came before it is
  saved, or else says "not saved". Two steps of that are proved: a failed save never counts as saved,
  and a reply whose save isn't known to be done leaves only with that warning. Keeping track of
  which save each reply needs, and of which are done, is only tested.
- **No files in the way.** The loop that runs cues never reads or writes a file.

The proofs stop at the socket and the disk, and trust the system's clock and timer. So these are
only tested:
- The loop waits as long as it asked to, runs the cues that are then due, and passes each datagram
  to the receiver.
- Checking one packet, whatever its patterns, delays other cues by under 30 ms, and so does a
  packet's worth of cancels in a full room.
- A burst of cancels delays the next packet by under 50 ms, or 100 ms in the two hardest kinds of
  room. Messages that were called off don't pile up.
- A `/canceled` comes ahead of its packet's read-backs.
- Every read-back is answered on a healthy network, even if 100,000 come due together. A slow
  network, or too many unsent replies, holds up no cue.
- The saver is told of every change and cancel, and its copy matches the grids and the waiting cues.
  The file reads back as it was written, or else is found to be damaged.
- A kill, a power cut, a stop and `--drop-cues` keep what this page says that they do, and a crash
  loses at most a second.
- A start reads the folder or fails, and a folder from an earlier version still opens.
- Saves keep to the server's own folder and follow a link at `wall`. A start tells of the projectors
  that lose messages.
- A slow or stuck disk holds up no cue, and nor does saving 100,000 of them.
- Replies are encoded and sent, and the largest fits in a datagram. Their size is also checked at
  run time.
- An `/error` is sent when it should be, with the right words. The limit on nesting, the rules for
  names and the exit codes are kept.

src/model.tests plays random shows against a slow model that shares no code with the rules or the
receiver, also through saves, crashes and changed walls. The tests in src/scenes/ kill the server,
cut its power, fail its disk and move its folder as it saves. test/run.py tries the built server
with real timing, the largest and deepest packets, 5,000 damaged ones, 50 painters at once, bursts
of cancels, 40 kills, and the largest show that can be saved. These commands check it all:

    stet prove --thorough
    stet test --thorough --scripts

## The fine print

NOTES.md has the smaller rules that this page leaves out.

### Cancels and sweeps

A cancel doesn't search the waiting cues. In a full room, a burst of 64 or of 500 delays the next
packet by about 5 to 15 ms. These limits are left:
- Messages that were called off stay in memory until 100,000 have gathered, few others are left, or
  they're first in line. Sweeping them away then holds up the next packet or cue once, for up to
  about 40 ms. On a disk that's slow or hangs, the unsaved cues are swept too, which adds to that.
- A burst takes 20 to 40 ms if a full room's messages are nearly all for different sets of
  projectors, or if it calls off a full room piece by piece, earliest first.

### Disks that fail

**A start fails** with exit code 1 if the saved data is damaged, the folder can't be read or written,
another server is using it, or the port is taken. What's saved is then left as it was, unless the
disk also refuses the rename that puts the old file back.

**If saving fails later,** the server says so on standard error, runs cues as usual, and tries again
five times a second. Until that works, a read-back's reply is a bundle of `/error "not saved"` and
then the values, and promises nothing. The same goes for a `/canceled`. A stop that leaves something
unsaved exits with 1.

**A disk that hangs** is waited for without limit. Cues and cancels go on, but read-backs, `/canceled`
and a stop wait until the save returns.

### The folder and its links

**The folder** has one file, `wall`, which each save replaces whole. It may be a link to another file
in the folder, and then that one is replaced and the link stays. A full room of cues takes about
5 MB. A crash may leave a hidden file or `wall.spare` beside it, which the next start removes. A
64-bit checksum finds damage to the file's contents, but there are limits:
- If `wall` has been deleted, the folder is taken for a new one.
- If it has been replaced by an older copy, or another wall's, that's taken as it is.
- A disk has to honor syncs and keep renames whole. On one with no journal, such as FAT or exFAT, a
  power cut during a save can lose the file.

**A server keeps to the folder that it started with.** Links on the way to it are followed at the
start, so turning one later changes nothing. If the folder is moved, deleted or replaced, even by a
copy, saving fails until it's back. A swap in the middle of a save changes nothing in the new folder,
and that save counts as failed, though the server's own folder may have got it. A swap just after a
save isn't noticed until the next one, so a reply that was waiting for that save has no error.
