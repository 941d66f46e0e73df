# Reviews

## 2027-01-06, at 3b4672c
One bug, which takes an unusual step by whoever runs the server. None was found in patterns,
bundles, timing or cancels.

### Bug: two servers can share a data folder that was replaced while in use, and one loses its wall
1. Start A with `--data D left`.
2. While it runs, `rm -r D`. Or put a copy in its place: `mv D D.old; cp -r D.old D`.
3. Start B on another port, with `--data D right`.
4. On B, set right's scale to 50 and read it back. Then on A, set left's scale to 6 and read it back.
5. Stop both with SIGTERM. Start B again, and read right's scale.

**The right answer:** B's start fails, or else one of the two says "not saved". README.md says that a
start fails if another server is using the folder, and that what's been read back is saved. The
ticket settles a deleted or replaced *file*, but here two live servers go on writing to one folder.

**What it did:** B started, and both saved to D. Both read-backs came without an error, nothing went
to standard error, and both stops exited with 0. Right's scale then read 1, and not 50.

### Known gaps that could hurt, for the owner to decide
Each was tried, and each follows from something that README.md or NOTES.md says.
- **Cancels in a full room hold up other packets.** With 100,000 waiting cues for all of 64
  projectors, canceling them one by one delayed the next packet by 0.5 s. With 99,000 waiting for
  another projector, a burst of 500 cancel-and-replace packets delayed it by 2.3 s, and 300 a second
  fell 0.4 s behind in 5 s. README.md says that this takes new cues to call off, but 500 packets of a
  cancel and an immediate move, with nothing to call off, took 0.45 s (the moves alone took 2 ms).
- **A cue for after 7 February 2036 moves the grid at once,** with no warning, until February 2035. The
  ticket says that a cue may be any distance ahead, and a mistyped year is enough.
- **One start with a mistyped name erases that projector's cues for good,** and says nothing. After
  a start with `lfet`, and another with `left`, left's cue was gone.
- **No cancel frees a room that's full of read-backs.** After 100,000 for a year ahead, `/*/*/cancel`
  gave 0, and a new cue was dropped. Only a restart clears them.
- **A half-mistyped cancel looks like a success.** `/projector/{left,rihgt}/cancel` gets `/canceled`
  and no error, though it doesn't name right.
- **While the disk hangs, read-backs can crowd out errors.** After 2,048 of `/*/*/*` on 64
  projectors, a refused packet got no `/error`, then or later.

### What was tried, on the built server
- About 40 odd packets: empty, cut short, near misses of `cancel`, odd names and brackets, extreme
  numbers, and the server's own replies sent back to it.
- 90 random shows, of about 190,000 steps in all, against a new model, with patterns, tied times,
  cancels, kills, stops, changed walls and `--drop-cues`. Every value and count agreed.
- A full room, with and without `--data`. 100,000 cues that came due together ran in under 0.1 s.
- Folders through links, with odd names, one inside another, moved and deleted. The file cut at every
  length. One core, and IPv6.
- Slow and failing writes, syncs and renames, a stop during a 70 s hang, and failures and kills at
  the writes, syncs and renames of a start. No slow call held up a packet, and no failed start
  changed the file.
- Not tried: a real power cut, or setting the clock.

### What's called proved
In a scratch copy, all of these slips together left every claim proved: the outbox lets a reply leave
before its save, the saver says that there's nothing to wait for, a cue is saved with its messages
reversed, passing changes to the saver panics, and `/canceled` is never sent. The committed code has
none of them. README.md called some of that proved, and is corrected in the next commit.

## 2027-01-06, a second look, at b7e77ae
The code is the same as above. One small bug, which takes both a link and a failing disk. None was
found in patterns, bundles, timing or cancels.

### Bug: if `wall` is a link, a failed start removes the link, and can erase the cues that it led to
1. Start with `--data D left`. Send left's scale 5 for an hour ahead, and stop.
2. `mv D/wall D/north; ln -s north D/wall`, as one might to switch among walls. The server works
   through such a link, and a good start or save keeps it.
3. Start with `--data D --drop-cues left`, and fail the start's last sync, by running it under
   `strace -f -e inject=fsync:error=EIO:when=5`. It exits with 1.

**The right answer:** `wall` still leads to `north`, which still has the cue. README.md and NOTES.md
say that a start that fails leaves what's saved as it was.

**What it did:** `north` had lost the cue, and `wall` had become a plain file with the old contents.
The error mentioned neither. The next start looked right, but its saves no longer reached `north`.
Left's scale was set to 9 and read back. After a stop and `ln -sf north D/wall`, it read 1, and a
cancel found no cue. With `when=4`, the link is lost too, but `north` keeps its cue.

### More gaps that could hurt, for the owner to decide
Each was seen on the built server.
- **A cancel that arrives in time can still miss its cue,** since a packet counts from when the server
  reads it. With 99,000 cues waiting, a cancel was sent 0.25 s before its cue's time, behind 63
  cancels for other projectors. The grid moved, and the reply was `/canceled 0`. It also moved when
  the cancel was behind 100 packets of the longest patterns.
- **One server can overwrite another wall's folder.** With `--data current`, the link `current` was
  turned from the folder `north` to `south` while the server ran. Its next change replaced south's
  wall with north's, and never reached `north`, with no warning. The ticket's ruling on a replaced file
  may cover that. It's close to the first review's bug, but needs no second server.
- **Another program can take a share of the cues.** Run by the same user, a socket with `SO_REUSEPORT`
  bound the live server's port, and got the packets of 21 of 40 senders. Neither side saw an error.
  That's the library's way of listening. A second copy of this server is refused, as it should be.
- **Cancel-and-replace can leave no plan at all.** If the replacement doesn't fit in the room, it's
  dropped with an error, and the old plan is still called off.
- **A cancel in a bundle stamped "now" is refused if the sender's clock is fast,** even by 5 ms.
- **Some mistyped cancels get no reply:** `/*/lfet/cancel` and `/Projector/left/cancel`.
- **A stale cue overwrites a newer one.** A bundle for an hour ago undid one for a second ago.
- **One start with the clock ahead uses up saved cues.** With it two hours fast, a cue for an hour
  ahead ran, and was saved as done. Nothing was printed about it.

### What was tried, on the built server
- Setting the clock, as the server alone saw it: 30,000 random steps against a new model, with jumps
  both ways, cancels, kills and stops, in 1970, 2027, 2035, 2038, 2100 and across the wrap of 2036.
  Every value and count agreed, and a cue followed a jump forward in 73 ms.
- A folder saved by the version before cancels, with its 64 names reversed. Restarts with full rooms
  of six shapes, and with -0 and the smallest float. Nothing was lost.
- About 12 million packets of six kinds, from senders that close at once. Memory stayed level.
- Packets among cues that were 20 µs or 1 ms apart. None was lost, or waited over 1 ms.
- Kills, SIGHUP and stops during a flood, with 99,000 cues waiting. A kill lost at most 0.17 s.
  Pausing the process for 45 s among cancels, and cancels in a full room while the disk hung.
- Eight kinds of error from the socket, on receiving and on sending. At worst one reply was lost.
- Two starts at once, 1,000 times on one port and 300 on one new folder. Both never started.
- `wall` as zeros, a folder, or a link out of the folder: each start failed cleanly. As a named pipe,
  the start hung and ignored SIGTERM. `--data x/.` is refused as an invalid path, though `.` works.
- Not tried: a real power cut, a disk that's really full, or any network but the loopback.
