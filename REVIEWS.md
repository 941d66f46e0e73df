# Reviews

## 2027-01-06, at 3b4672c
One bug, which takes an unusual step by whoever runs the server. None was found in patterns,
bundles, timing or cancels.

### Bug: two servers can share a data folder that was replaced while in use, and one loses its wall
1. Start A with `--data D left`.
2. While it runs, `rm -r D`. Or put a copy in its place: `mv D D.old; cp -r D.old D`.
3. Start B on another port, with `--data D right`.
4. On B, set right's scale to 50 and read it back. Then on A, set left's scale to 6 and read it back.
5. Stop both with SIGTERM. Start B again, and read right's scale.

**The right answer:** B's start fails, or else one of the two says "not saved". README.md says that a
start fails if another server is using the folder, and that what's been read back is saved. The
ticket settles a deleted or replaced *file*, but here two live servers go on writing to one folder.

**What it did:** B started, and both saved to D. Both read-backs came without an error, nothing went
to standard error, and both stops exited with 0. Right's scale then read 1, and not 50.

### Known gaps that could hurt, for the owner to decide
Each was tried, and each follows from something that README.md or NOTES.md says.
- **Cancels in a full room hold up other packets.** With 100,000 waiting cues for all of 64
  projectors, canceling them one by one delayed the next packet by 0.5 s. With 99,000 waiting for
  another projector, a burst of 500 cancel-and-replace packets delayed it by 2.3 s, and 300 a second
  fell 0.4 s behind in 5 s. README.md says that this takes new cues to call off, but 500 packets of a
  cancel and an immediate move, with nothing to call off, took 0.45 s (the moves alone took 2 ms).
- **A cue for after 7 February 2036 moves the grid at once,** with no warning, until February 2035. The
  ticket says that a cue may be any distance ahead, and a mistyped year is enough.
- **One start with a mistyped name erases that projector's cues for good,** and says nothing. After
  a start with `lfet`, and another with `left`, left's cue was gone.
- **No cancel frees a room that's full of read-backs.** After 100,000 for a year ahead, `/*/*/cancel`
  gave 0, and a new cue was dropped. Only a restart clears them.
- **A half-mistyped cancel looks like a success.** `/projector/{left,rihgt}/cancel` gets `/canceled`
  and no error, though it doesn't name right.
- **While the disk hangs, read-backs can crowd out errors.** After 2,048 of `/*/*/*` on 64
  projectors, a refused packet got no `/error`, then or later.

### What was tried, on the built server
- About 40 odd packets: empty, cut short, near misses of `cancel`, odd names and brackets, extreme
  numbers, and the server's own replies sent back to it.
- 90 random shows, of about 190,000 steps in all, against a new model, with patterns, tied times,
  cancels, kills, stops, changed walls and `--drop-cues`. Every value and count agreed.
- A full room, with and without `--data`. 100,000 cues that came due together ran in under 0.1 s.
- Folders through links, with odd names, one inside another, moved and deleted. The file cut at every
  length. One core, and IPv6.
- Slow and failing writes, syncs and renames, a stop during a 70 s hang, and failures and kills at
  the writes, syncs and renames of a start. No slow call held up a packet, and no failed start
  changed the file.
- Not tried: a real power cut, or setting the clock.

### What's called proved
In a scratch copy, all of these slips together left every claim proved: the outbox lets a reply leave
before its save, the saver says that there's nothing to wait for, a cue is saved with its messages
reversed, passing changes to the saver panics, and `/canceled` is never sent. The committed code has
none of them. README.md called some of that proved, and is corrected in the next commit.
