// All of the server's state, and what packets and passing time do to it. Nothing here waits or
// uses a port, so nothing can come between the commands of a cue.
part proofs/cancel, proofs/receiver

import ./checks { Checked, check_datagram }
import ./cues { cues_of }
import ./job { Job, requests_in, steps_in }
import ./journal { Event, Journal }
import ./meaning
import ./osc
import ./overflow { count_overflowed }
import ./reply { Reply, answers_in, receipts_in }
import ./room { Room, commands_left, job_left, jobs_left, total_load }
import ./roster { Name }
import ./saved { Saved }
import ./schedule { Timed, due_after, due_by }
import ./show {
  Request, after_cancel, after_cues, answers_to, any_cancels, are_sound_cancels, is_acceptable,
  joined_by_all, left_waiting, load_of, played, receipts_for, requests_for,
}
import ./wall { Cancel, Command, Wall, addresses_of, readings_are_those_asked }

pub type Receiver<Sender> {
  pub readonly wall: Wall,
  room: Room<Sender>,
  journal: Journal = Journal(is_on: false),
}
  claim every job in @room.waiting() { job.item.is_for(@wall.names()) }

// The cues that haven't run yet, in the order that they will.
pub spec fn Receiver.waiting(self) -> [Timed<Request<Sender>>] { as_requests(@room.waiting()) }

pub spec fn Receiver.addresses(self) -> [meaning.Address] { addresses_of(@wall.names()) }

// Whether a datagram is malformed, has a bad pattern, arguments or cancel, or reads back too much.
spec fn Receiver.refuses(self, bytes: [u8], now: Moment) -> Bool {
  not (osc.decode(bytes) returns packet
    and is_acceptable(packet, now, @addresses())
    and are_sound_cancels(cues_of(packet, now), now, @wall.names()))
}

// The projectors that a datagram's cancels name. One that's refused names none.
spec fn Receiver.named_in(self, bytes: [u8], now: Moment) -> [Name] {
  if osc.decode(bytes) returns packet and not @refuses(bytes, now) {
    @wall.names().filter(name => any_cancels(cues_of(packet, now), name))
  } else {
    []
  }
}

// The cues in a datagram. One that's refused has none.
spec fn Receiver.arrivals(
  self,
  bytes: [u8],
  sender: Sender,
  now: Moment,
) -> [Timed<Request<Sender>>] {
  if osc.decode(bytes) returns packet and not @refuses(bytes, now) {
    requests_for(cues_of(packet, now), sender, @addresses())
  } else {
    []
  }
}

pub fn Receiver.new<Sender>(take wall: Wall) -> Receiver<Sender> {
  claim identical(result.wall, old wall) and result.waiting().is_empty()

  Receiver { wall, room: Room() }
}

// Goes on from what was saved. Its cues read nothing back, so nothing is ever sent to `no_sender`.
pub fn Receiver.resume<Sender: Copy + Owned>(
  take wall: Wall,
  saved: Saved,
  no_sender: Sender,
) -> Receiver<Sender> {
  proved require saved.names() == wall.names()
  spec requests = show.requests_kept(saved.cues_by_name(), no_sender)
  claim identical(result.wall.projectors, saved.projectors)
  claim identical(result.waiting(), joined_by_all([], requests))

  wall.set_grids(saved.projectors)
  var receiver = Receiver<Sender>(wall)
  for _done, cue in saved.cues {
    invariant identical(receiver.wall.projectors, saved.projectors)
    invariant identical(receiver.waiting(), joined_by_all([], requests[.._done]))

    commands = cue.moves.map(move => receiver.wall.command_for(move))
    receiver.add(Job { due: cue.due, commands, sender: no_sender })
  }

  receiver.journal = Journal(is_on: true)
  receiver
}

// Returns what has happened since the last call. It's empty unless the receiver was resumed.
pub fn Receiver.take_journal(edit self) -> List<Event> {
  claim identical(@wall, old @wall) and identical(@waiting(), (old self).waiting())

  @journal.take_events()
}

// Takes in a datagram that arrived at `now`, and runs whatever of it is due.
pub fn Receiver.receive<Sender: Copy + Owned>(
  edit self,
  bytes: [u8],
  sender: Sender,
  now: Moment,
) -> List<Reply<Sender>> {
  // No datagram stalls or stops the server. What's let off is the stack for 64 nested bundles, and
  // the counts of the cues and their load.
  claim terminates
  claim never panics except ["deep recursion", count_overflowed, prelude.Slice.sum]

  claim not @room.has_due(now)
  claim if (old self).refuses(bytes, now) and not (old @room).has_due(now) {
    identical(self, old self)
  }

  // The grids, the replies and the waiting cues are exactly what show.stet says.
  spec start = old @wall.cells()
  spec line = (old self).waiting()
  spec arrived = (old self).arrivals(bytes, sender, now)
  spec named = (old self).named_in(bytes, now)
  spec staying = after_cancel(due_after(line, now), named, (old @wall).names())
  claim identical(@wall.cells(), after_cues(start, played(line, arrived, now)))
  claim identical(answers_in(result), answers_to(start, played(line, arrived, now)))
  claim identical(receipts_in(result), receipts_for(due_after(line, now), named, sender))
  claim identical(@waiting(), left_waiting(staying, arrived, now, @addresses()))

  // Cues that came due before the packet arrived mustn't overwrite it.
  var replies = @run_due(now)
  spec answers = answers_in(replies)
  spec has_room = has_room_for(staying, arrived, now, @addresses())
  notices = @accept(bytes, sender, now) catch bad {
    // To answer another protocol's errors with ours could go on forever.
    if osc.begins_like_packet(bytes) { [Reply.error(sender, :refused(bad.reason))] } else { [] }
  }

  replies.append(notices)
  prove identical(answers_in(replies), answers)
  proof cancel_that_affects_nothing(due_after(line, now), named, @wall.names())
  prove identical(receipts_in(replies), receipts_for(due_after(line, now), named, sender))
  prove every cue in staying { cue.due > now }
  prove identical(due_after(staying, now), staying)
  prove identical(@waiting(), joined_by_all(staying, admitted(arrived, has_room, now)))
  proof admitted_cues_part_at(staying, arrived, has_room, now)
  proof cues_run_in_two_goes(start, due_by(line, now), joined_by_all([], due_by(arrived, now)))
  replies + @run_due(now)
}

// The whole packet is checked before any of it is scheduled. Returns what its sender is told at
// once, which is an /error, a /canceled, both or neither.
fn Receiver.accept<Sender: Copy + Owned>(
  edit self,
  bytes: [u8],
  sender: Sender,
  now: Moment,
) -> List<Reply<Sender>> {
  claim fails == (old self).refuses(bytes, now)
  claim if fails { identical(self, old self) }
  claim identical(@wall, old @wall)
  spec line = (old self).waiting()
  spec named = (old self).named_in(bytes, now)
  spec arrived = (old self).arrivals(bytes, sender, now)
  claim if succeeds {
    identical(
      @waiting(),
      waiting_with(after_cancel(line, named, @wall.names()), arrived, now, @addresses()),
    )
      and identical(receipts_in(result), receipts_for(line, named, sender))
      and answers_in(result).is_empty()
  }

  Checked { jobs, cancel, unmatched } = check_datagram(@wall, bytes, sender, now)
  prove cancel.targets.is_empty() == named.is_empty()

  // The cancel comes first, so that it spares the packet's own cues, and makes room for them.
  affected = @call_off(cancel)
  has_room = @admit(jobs, now)

  var notices = List<Reply<Sender>>()
  if not has_room {
    notices.push(Reply.error(sender, :no_room))
  } else if unmatched is some(address) {
    notices.push(Reply.error(sender, :no_match(address)))
  }

  if not cancel.targets.is_empty() { notices.push(Reply.receipt(sender, affected)) }
  notices
}

// Returns how many waiting messages were affected.
fn Receiver.call_off<Sender: Copy + Owned>(edit self, cancel: Cancel) -> Int {
  proved require cancel.is_for(@wall.names())
  claim identical(@wall, old @wall)
  claim identical(@waiting(), after_cancel((old self).waiting(), cancel.named, @wall.names()))
  claim result == show.count_affected((old self).waiting(), cancel.named)

  proof jobs_follow_cancel(@room.waiting(), cancel, @wall.names())
  proof cancel_that_affects_nothing(@waiting(), cancel.named, @wall.names())
  if cancel.targets.is_empty() { return 0 }

  affected = @room.call_off(cancel)
  if affected > 0 { @journal.note_canceled(cancel.targets) }
  affected
}

// Jobs that are due need no room. Returns false if the others didn't all fit, and then drops them
// all.
fn Receiver.admit<Sender: Copy + Owned>(
  edit self,
  take jobs: List<Job<Sender>>,
  now: Moment,
) -> Bool {
  proved require every job in jobs { job.is_for(@wall.names()) }
  claim identical(@wall, old @wall)
  spec arrived = requests_in(old jobs)
  claim result == has_room_for((old self).waiting(), arrived, now, (old self).addresses())
  claim identical(@waiting(), waiting_with((old self).waiting(), arrived, now, @addresses()))

  later_load = jobs.sum(job => if job.due > now { job.load() } else { 0 })
  proof load_of_later_jobs(jobs, @wall.names(), now)
  prove later_load == jobs.sum(job => if job.due > now { job.exact_load() } else { 0 })
  proof jobs_have_their_load(@room.waiting(), @wall.names())
  has_room = @room.has_space_for(later_load)
  prove has_room == has_room_for(@waiting(), arrived, now, @addresses())
  for _done, job in take jobs {
    invariant identical(@wall, old @wall)
    invariant identical(
      @waiting(),
      joined_by_all((old self).waiting(), admitted(arrived[.._done], has_room, now)),
    )

    if has_room and job.due > now { @journal.note_joined(job) }
    if has_room or job.due <= now { @add(job) }
  }

  has_room
}

fn Receiver.add<Sender: Copy + Owned>(edit self, take job: Job<Sender>) {
  proved require job.is_for(@wall.names())
  claim identical(@wall, old @wall)
  claim identical(
    @waiting(),
    schedule.joined_by((old self).waiting(), Timed {
      due: (old job).due,
      item: (old job).request(),
    }),
  )

  proof job_joins_as_its_request(@room.waiting(), job)
  @room.add(job)
}

pub fn Receiver.next_time(self) -> Moment? {
  claim result == @waiting().first()?.due
  claim every cue in @waiting() { result is some(next) and next <= cue.due }

  @room.next_time()
}

// Runs every cue that's due, and returns a reply for each one that read something back.
pub fn Receiver.run_due<Sender: Copy + Owned>(edit self, now: Moment) -> List<Reply<Sender>> {
  claim not @room.has_due(now)
  claim never panics except [prelude.Slice.sum]
  claim (old @room).has_due(now) or identical(self, old self)

  // The cues that are due run, each whole and in its turn, and the others go on waiting.
  spec start = old @wall.cells()
  spec line = (old self).waiting()
  claim identical(@wall.cells(), after_cues(start, due_by(line, now)))
  claim identical(answers_in(result), answers_to(start, due_by(line, now)))
  claim receipts_in(result).is_empty()
  claim identical(@waiting(), due_after(line, now))
  claim @wall.names() == (old @wall).names()

  var replies = List<Reply<Sender>>()
  spec var count = 0
  while @room.take_due(now) is some(job) {
    decreases line.size - count
    invariant 0 <= count <= line.size and identical(@room.waiting(), (old @room).waiting()[count..])
    invariant every cue in line[..count] { cue.due <= now }
    invariant @wall.names() == (old @wall).names()
    invariant identical(@wall.cells(), after_cues(start, line[..count]))
    invariant identical(answers_in(replies), answers_to(start, line[..count]))
    invariant receipts_in(replies).is_empty()

    prove identical(line[count].item, job.request())
    report = job.run(edit @wall)
    @journal.note_ran(job)
    if not report.is_empty() { replies.push(Reply.read_back(job.sender, report)) }
    spec count += 1
  }

  proof schedule.splits_at(line, count, now)
  replies
}
