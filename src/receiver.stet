// All of the server's state, and what packets and passing time do to it. Nothing here waits or
// uses a port, so nothing can come between the commands of a cue.
part proofs/cancel, proofs/receiver

import ./job { Job, requests_in, steps_in }
import ./cues { cues_of }
import ./journal { Event, Journal }
import ./meaning { Step, is_valid, reaches_any }
import ./osc { Malformed, Message, Packet }
import ./overflow { count_overflowed }
import ./pattern { BadPattern }
import ./reply { Reply, answers_in, receipts_in }
import ./room { Room, commands_left, job_left, jobs_left, total_load }
import ./roster { Group, Name, max_projectors, nobody }
import ./saved { Saved }
import ./schedule { Schedule, Timed, due_after, due_by }
import ./show {
  Answer, Receipt, Request, after_cancel, after_cues, after_steps, answers_to, any_cancels,
  are_sound_cancels, as_sent, is_acceptable, joined_by_all, left_waiting, load_of, played,
  read_during, receipts_for, requests_for, total_asked,
}
import ./wall {
  BadArguments, Cancel, Command, Wall, addresses_of, is_cancel, readings_are_those_asked,
  readings_in,
}

// So many read-backs fit in one datagram, whatever the names.
const max_readings = 512

pub type Receiver<Sender> {
  pub readonly wall: Wall,
  room: Room<Sender>,
  journal: Journal = Journal(is_on: false),
}
  claim every job in @room.waiting() { job.item.is_for(@wall.names()) }

// The cues that haven't run yet, in the order that they will.
pub spec fn Receiver.waiting(self) -> [Timed<Request<Sender>>] { as_requests(@room.waiting()) }

pub spec fn Receiver.addresses(self) -> [meaning.Address] { addresses_of(@wall.names()) }

// Whether a datagram is malformed, has a bad pattern, arguments or cancel, or reads back too much.
spec fn Receiver.refuses(self, bytes: [u8], now: Moment) -> Bool {
  not (osc.decode(bytes) returns packet
    and is_acceptable(packet, now, @addresses())
    and are_sound_cancels(cues_of(packet, now), now, @wall.names()))
}

// The projectors that a datagram's cancels name. One that's refused names none.
spec fn Receiver.named_in(self, bytes: [u8], now: Moment) -> [Name] {
  if osc.decode(bytes) returns packet and not @refuses(bytes, now) {
    @wall.names().filter(name => any_cancels(cues_of(packet, now), name))
  } else {
    []
  }
}

// The cues in a datagram. One that's refused has none.
spec fn Receiver.arrivals(
  self,
  bytes: [u8],
  sender: Sender,
  now: Moment,
) -> [Timed<Request<Sender>>] {
  if osc.decode(bytes) returns packet and not @refuses(bytes, now) {
    requests_for(cues_of(packet, now), sender, @addresses())
  } else {
    []
  }
}

// A packet that has been checked.
data Checked<Sender> { jobs: List<Job<Sender>>, cancel: Cancel, unmatched: Text? }

data TooManyReadings {}

table BadCancel | reason: Str {
  has_arguments | "cancel takes no arguments"
  is_for_later  | "a cancel can't be in a bundle for later"
}

pub fn Receiver.new<Sender>(take wall: Wall) -> Receiver<Sender> {
  claim identical(result.wall, old wall) and result.waiting().is_empty()

  Receiver { wall, room: Room() }
}

// Goes on from what was saved. Its cues read nothing back, so nothing is ever sent to `no_sender`.
pub fn Receiver.resume<Sender: Copy + Owned>(
  take wall: Wall,
  saved: Saved,
  no_sender: Sender,
) -> Receiver<Sender> {
  proved require saved.names() == wall.names()
  spec requests = show.requests_kept(saved.cues_by_name(), no_sender)
  claim identical(result.wall.projectors, saved.projectors)
  claim identical(result.waiting(), joined_by_all([], requests))

  wall.set_grids(saved.projectors)
  var receiver = Receiver<Sender>(wall)
  for _done, cue in saved.cues {
    invariant identical(receiver.wall.projectors, saved.projectors)
    invariant identical(receiver.waiting(), joined_by_all([], requests[.._done]))

    commands = cue.moves.map(move => receiver.wall.command_for(move))
    receiver.add(Job { due: cue.due, commands, sender: no_sender })
  }

  receiver.journal = Journal(is_on: true)
  receiver
}

// Returns what has happened since the last call. It's empty unless the receiver was resumed.
pub fn Receiver.take_journal(edit self) -> List<Event> {
  claim identical(@wall, old @wall) and identical(@waiting(), (old self).waiting())

  @journal.take_events()
}

// Takes in a datagram that arrived at `now`, and runs whatever of it is due.
pub fn Receiver.receive<Sender: Copy + Owned>(
  edit self,
  bytes: [u8],
  sender: Sender,
  now: Moment,
) -> List<Reply<Sender>> {
  // No datagram stalls or stops the server. What's let off is the stack for 64 nested bundles, and
  // the counts of the cues and their load.
  claim terminates
  claim never panics except ["deep recursion", count_overflowed, prelude.Slice.sum]

  claim not @room.has_due(now)
  claim if (old self).refuses(bytes, now) and not (old @room).has_due(now) {
    identical(self, old self)
  }

  // The grids, the replies and the waiting cues are exactly what show.stet says.
  spec start = old @wall.cells()
  spec line = (old self).waiting()
  spec arrived = (old self).arrivals(bytes, sender, now)
  spec named = (old self).named_in(bytes, now)
  spec staying = after_cancel(due_after(line, now), named, (old @wall).names())
  claim identical(@wall.cells(), after_cues(start, played(line, arrived, now)))
  claim identical(answers_in(result), answers_to(start, played(line, arrived, now)))
  claim identical(receipts_in(result), receipts_for(due_after(line, now), named, sender))
  claim identical(@waiting(), left_waiting(staying, arrived, now, @addresses()))

  // Cues that came due before the packet arrived mustn't overwrite it.
  var replies = @run_due(now)
  spec answers = answers_in(replies)
  spec has_room = has_room_for(staying, arrived, now, @addresses())
  notices = @accept(bytes, sender, now) catch refusal {
    reason = match refusal {
      Malformed(malformed) => copy malformed.reason
      BadPattern(bad) => copy bad.reason
      BadArguments(bad) => "{bad.setting.name} takes {bad.setting.takes}"
      BadCancel(bad) => copy bad.reason
      TooManyReadings(_) => "it reads back more than {max_readings} settings"
    }

    // To answer another protocol's errors with ours could go on forever.
    if osc.begins_like_packet(bytes) { [Reply.error(sender, :refused(reason))] } else { [] }
  }

  replies.append(notices)
  prove identical(answers_in(replies), answers)
  proof cancel_that_affects_nothing(due_after(line, now), named, @wall.names())
  prove identical(receipts_in(replies), receipts_for(due_after(line, now), named, sender))
  prove every cue in staying { cue.due > now }
  prove identical(due_after(staying, now), staying)
  prove identical(@waiting(), joined_by_all(staying, admitted(arrived, has_room, now)))
  proof admitted_cues_part_at(staying, arrived, has_room, now)
  proof cues_run_in_two_goes(start, due_by(line, now), joined_by_all([], due_by(arrived, now)))
  replies + @run_due(now)
}

// The whole packet is checked before any of it is scheduled. Returns what its sender is told at
// once, which is an /error, a /canceled, both or neither.
fn Receiver.accept<Sender: Copy + Owned>(
  edit self,
  bytes: [u8],
  sender: Sender,
  now: Moment,
) -> List<Reply<Sender>> {
  claim fails == (old self).refuses(bytes, now)
  claim if fails { identical(self, old self) }
  claim identical(@wall, old @wall)
  spec line = (old self).waiting()
  spec named = (old self).named_in(bytes, now)
  spec arrived = (old self).arrivals(bytes, sender, now)
  claim if succeeds {
    identical(
      @waiting(),
      waiting_with(after_cancel(line, named, @wall.names()), arrived, now, @addresses()),
    )
      and identical(receipts_in(result), receipts_for(line, named, sender))
      and answers_in(result).is_empty()
  }

  Checked { jobs, cancel, unmatched } = check(@wall, osc.decode(bytes), sender, now)
  prove cancel.targets.is_empty() == named.is_empty()

  // The cancel comes first, so that it spares the packet's own cues, and makes room for them.
  affected = @call_off(cancel)
  has_room = @admit(jobs, now)

  var notices = List<Reply<Sender>>()
  if not has_room {
    notices.push(Reply.error(sender, :no_room))
  } else if unmatched is some(address) {
    notices.push(Reply.error(sender, :no_match(address)))
  }

  if not cancel.targets.is_empty() { notices.push(Reply.receipt(sender, affected)) }
  notices
}

fn check<Sender: Copy + Owned>(
  wall: Wall,
  packet: Packet,
  sender: Sender,
  now: Moment,
) -> Checked<Sender> {
  claim never panics except ["deep recursion"]  // which `osc.decode` keeps shallow
  spec addresses = addresses_of(wall.names())
  spec all = cues_of(packet, now)
  claim succeeds
    == (is_acceptable(packet, now, addresses) and are_sound_cancels(all, now, wall.names()))
  spec all_named = wall.names().filter(name => any_cancels(all, name))
  claim if succeeds {
    result.cancel.named == all_named and result.cancel.is_for(wall.names())
  }

  // Each cue becomes one job, with the same time and the same messages.
  claim if succeeds {
    identical(requests_in(result.jobs), requests_for(all, sender, addresses))
      and every job in result.jobs { job.is_for(wall.names()) }
  }

  var jobs = List<Job<Sender>>(), canceled = nobody, unmatched: Text? = none, readings = 0
  for _done, cue in cues.split(packet, now) {
    invariant show.are_acceptable(all[.._done], addresses)
    invariant readings == all[.._done].sum(it => total_asked(it.item, addresses))
    invariant identical(requests_in(jobs), requests_for(all[.._done], sender, addresses))
    invariant every job in jobs { job.is_for(wall.names()) }
    invariant are_sound_cancels(all[.._done], now, wall.names())
    invariant every place in 0..max_projectors {
      canceled.has(place)
        == (place < wall.names().size and any_cancels(all[.._done], wall.names()[place]))
    }

    spec earlier = readings
    spec canceled_earlier = canceled
    prove identical(all[_done].item, cue.messages) and all[_done].due == cue.due
    var commands = List<Command>()
    for _at, message in cue.messages {
      invariant every it in cue.messages[.._at] { is_valid(it, addresses) }
      invariant readings == earlier + total_asked(cue.messages[.._at], addresses)
        and readings <= 512
      invariant identical(
        steps_in(commands),
        as_sent(cue.messages[.._at].filter(it => reaches_any(it, addresses))),
      )
      invariant every command in commands { command.is_for(wall.names()) }
      invariant every it in cue.messages[.._at] {
        show.is_sound_cancel(it, cue.due <= now, wall.names())
      }

      invariant every place in 0..max_projectors {
        canceled.has(place)
          == (canceled_earlier.has(place)
            or (place < wall.names().size
              and any it in cue.messages[.._at] { meaning.cancels(it, wall.names()[place]) }))
      }

      proof asked_so_far(all, _done, _at, addresses)
      if is_cancel(message) {
        named = wall.canceled_by(message)
        if not named.is_empty() {
          if not message.arguments.is_empty() { fail BadCancel.has_arguments }
          if cue.due > now { fail BadCancel.is_for_later }
          canceled = canceled.plus(named)
          continue
        }
      } else if wall.command(message) is some(command) {
        proof readings_are_those_asked(command, wall.names())
        readings += command.readings()
        if readings > max_readings { fail TooManyReadings {} }
        commands.push(command)
        continue
      }

      if unmatched is none and is_meant_for_us(message) { unmatched = message.address }
    }

    if not commands.is_empty() { jobs.push(Job { due: cue.due, commands, sender }) }
  }

  Checked { jobs, cancel: Cancel { targets: canceled, named: proof_only(all_named) }, unmatched }
}

// Returns how many waiting messages were affected.
fn Receiver.call_off<Sender: Copy + Owned>(edit self, cancel: Cancel) -> Int {
  proved require cancel.is_for(@wall.names())
  claim identical(@wall, old @wall)
  claim identical(@waiting(), after_cancel((old self).waiting(), cancel.named, @wall.names()))
  claim result == show.count_affected((old self).waiting(), cancel.named)

  proof jobs_follow_cancel(@room.waiting(), cancel, @wall.names())
  proof cancel_that_affects_nothing(@waiting(), cancel.named, @wall.names())
  if cancel.targets.is_empty() { return 0 }

  affected = @room.call_off(cancel)
  if affected > 0 { @journal.note_canceled(cancel.targets) }
  affected
}

// Jobs that are due need no room. Returns false if the others didn't all fit, and then drops them
// all.
fn Receiver.admit<Sender: Copy + Owned>(
  edit self,
  take jobs: List<Job<Sender>>,
  now: Moment,
) -> Bool {
  proved require every job in jobs { job.is_for(@wall.names()) }
  claim identical(@wall, old @wall)
  spec arrived = requests_in(old jobs)
  claim result == has_room_for((old self).waiting(), arrived, now, (old self).addresses())
  claim identical(@waiting(), waiting_with((old self).waiting(), arrived, now, @addresses()))

  later_load = jobs.sum(job => if job.due > now { job.load() } else { 0 })
  proof load_of_later_jobs(jobs, @wall.names(), now)
  prove later_load == jobs.sum(job => if job.due > now { job.exact_load() } else { 0 })
  proof jobs_have_their_load(@room.waiting(), @wall.names())
  has_room = @room.has_space_for(later_load)
  prove has_room == has_room_for(@waiting(), arrived, now, @addresses())
  for _done, job in take jobs {
    invariant identical(@wall, old @wall)
    invariant identical(
      @waiting(),
      joined_by_all((old self).waiting(), admitted(arrived[.._done], has_room, now)),
    )

    if has_room and job.due > now { @journal.note_joined(job) }
    if has_room or job.due <= now { @add(job) }
  }

  has_room
}

fn Receiver.add<Sender: Copy + Owned>(edit self, take job: Job<Sender>) {
  proved require job.is_for(@wall.names())
  claim identical(@wall, old @wall)
  claim identical(
    @waiting(),
    schedule.joined_by((old self).waiting(), Timed {
      due: (old job).due,
      item: (old job).request(),
    }),
  )

  proof job_joins_as_its_request(@room.waiting(), job)
  @room.add(job)
}

// Other addresses get no warning. They belong to other devices, or are replies to our own errors.
fn is_meant_for_us(message: Message) -> Bool { message.address.starts_with("/projector") }

pub fn Receiver.next_time(self) -> Moment? {
  claim result == @waiting().first()?.due
  claim every cue in @waiting() { result is some(next) and next <= cue.due }

  @room.next_time()
}

// Runs every cue that's due, and returns a reply for each one that read something back.
pub fn Receiver.run_due<Sender: Copy + Owned>(edit self, now: Moment) -> List<Reply<Sender>> {
  claim not @room.has_due(now)
  claim never panics except [prelude.Slice.sum]
  claim (old @room).has_due(now) or identical(self, old self)

  // The cues that are due run, each whole and in its turn, and the others go on waiting.
  spec start = old @wall.cells()
  spec line = (old self).waiting()
  claim identical(@wall.cells(), after_cues(start, due_by(line, now)))
  claim identical(answers_in(result), answers_to(start, due_by(line, now)))
  claim receipts_in(result).is_empty()
  claim identical(@waiting(), due_after(line, now))
  claim @wall.names() == (old @wall).names()

  var replies = List<Reply<Sender>>()
  spec var count = 0
  while @room.take_due(now) is some(job) {
    decreases line.size - count
    invariant 0 <= count <= line.size and identical(@room.waiting(), (old @room).waiting()[count..])
    invariant every cue in line[..count] { cue.due <= now }
    invariant @wall.names() == (old @wall).names()
    invariant identical(@wall.cells(), after_cues(start, line[..count]))
    invariant identical(answers_in(replies), answers_to(start, line[..count]))
    invariant receipts_in(replies).is_empty()

    prove identical(line[count].item, job.request())
    report = job.run(edit @wall)
    @journal.note_ran(job)
    if not report.is_empty() { replies.push(Reply.read_back(job.sender, report)) }
    spec count += 1
  }

  proof schedule.splits_at(line, count, now)
  replies
}
