// The jobs that wait. A cancel is only noted here, and gets its counts from the tally. A job loses
// what was called off when it comes due, or at a sweep.
part proofs/room

import ./job { Job }
import ./marks { Marked, Marks }
import ./overflow { count_overflowed }
import ./roster { Group, nobody }
import ./schedule { Schedule, Timed, due_after, due_by }
import ./tally { Tally }
import ./wall { Cancel, Command }

// It's counted by `Command.load`.
const max_waiting_load = 100_000

pub type Room<Sender> {
  schedule: Schedule<Marked<Job<Sender>>>,  // The first job always has something left to do.
  pub readonly load: Int = 0,               // of what the cancels have left
  marks: Marks = Marks(),
  tally: Tally = Tally(),
  ended: Int = 0,  // how many messages have been called off since the last sweep
  history: ProofOnly<List<Cancel>> = proof_only([]),  // every cancel so far, which `marks` sums up
}
  claim @load == total_load(jobs_after(@schedule.waiting(), @history))
  claim follows(@marks, @history) and are_marked_within(@schedule.waiting(), @history)
  claim begins_with_work(@schedule.waiting(), @history)
  claim every group: Group {
    @tally.reaching(group) == count_reaching(jobs_after(@schedule.waiting(), @history), group)
  }

// What the cancels have left of the jobs, in the order that they'll run.
pub spec fn Room.waiting(self) -> [Timed<Job<Sender>>] { jobs_after(@schedule.waiting(), @history) }

pub spec fn Room.has_due(self, now: Moment) -> Bool {
  any job in @waiting() { job.due <= now }
}

pub spec fn total_load<Sender>(line: [Timed<Job<Sender>>]) -> Int {
  claim result >= 0

  line.sum(job => job.item.exact_load())
}

// What a cancel would leave, if it visited every job.
pub spec fn commands_left(commands: [Command], cancel: Cancel) -> [Command] {
  commands.filter(command => not cancel.ends(command)).map(command => command.sparing(cancel))
}

pub spec fn job_left<Sender>(job: Job<Sender>, cancel: Cancel) -> Job<Sender>? {
  opaque

  if not job.commands.any(command => cancel.affects(command)) { return job }
  commands = commands_left(job.commands, cancel)
  if commands.is_empty() { none } else { Job { ..job, commands } }
}

pub spec fn jobs_left<Sender>(line: [Timed<Job<Sender>>], cancel: Cancel) -> [Timed<Job<Sender>>] {
  schedule.revised_by(line, job => job_left(job, cancel))
}

pub fn Room.new<Sender>() -> Room<Sender> {
  claim result.waiting().is_empty()

  Room { schedule: Schedule() }
}

pub fn Room.has_space_for(self, load: Int) -> Bool {
  claim result == (total_load(@waiting()) + load <= 100_000)

  load <= max_waiting_load - @load
}

// This doesn't ask whether there's space, since a job that's due needs none.
pub fn Room.add(edit self, take job: Job<Sender>) {
  claim identical(
    @waiting(),
    schedule.joined_by((old self).waiting(), Timed { due: (old job).due, item: old job }),
  )

  @load = @load.checked_add(job.load()) else count_overflowed()
  count_in(edit @tally, job.commands)
  due = job.due
  marked = Marked { item: job, mark: @marks.latest }
  proof job_joins_whole(@schedule.waiting(), marked, @history)
  @schedule.add(due, marked)
}

fn count_in(edit tally: Tally, commands: [Command]) {
  claim every group: Group {
    tally.reaching(group) == (old tally).reaching(group) + count_changing(commands, group)
  }

  for command in commands { tally.add(command.changed()) }
}

fn count_out(edit tally: Tally, commands: [Command]) {
  claim every group: Group {
    tally.reaching(group) == (old tally).reaching(group) - count_changing(commands, group)
  }

  for command in commands { tally.remove(command.changed()) }
}

pub fn Room.next_time(self) -> Moment? {
  claim result == @waiting().first()?.due
  claim every job in @waiting() { result is some(next) and next <= job.due }

  proof first_job_comes_first(@schedule.waiting(), @history)
  @schedule.next_time()
}

// Removes the earliest job, if it's due.
pub fn Room.take_due(edit self, now: Moment) -> Job<Sender>? {
  claim (result is not none) == (old self).has_due(now)
  claim result is not none or identical(self, old self)
  claim if result is some(job) {
    (old self).waiting().first() is some(first)
      and first.due <= now
      and identical(first.item, job)
      and identical(@waiting(), (old self).waiting()[1..])
  }

  proof first_job_comes_first(@schedule.waiting(), @history)
  job = try caught_up(try @schedule.take_due(now), @marks, @history)
  @load -= job.load()
  count_out(edit @tally, job.commands)
  drop_ended_from_front(edit @schedule, @marks, @history)
  job
}

// A sweep holds up the cues while it visits every job, so it waits for one of two things:
// - A roomful of messages has ended. That keeps memory to about two roomfuls.
// - Those that have ended outnumber the rest 16 to 1. Each such sweep keeps under a sixteenth of
//   what it visits, so they shrink quickly when a burst empties the room piece by piece.
//   The 16 needn't be exact. A smaller number would free memory sooner, and sweep more often.
// A Backlog has no tally to say how many have ended, so it goes by another rule.
fn is_time_to_sweep(ended: Int, load_left: Int) -> Bool {
  ended > max_waiting_load or ended / 16 > load_left
}

// Returns how many waiting messages were affected.
pub fn Room.call_off<Sender: Copy + Owned>(edit self, cancel: Cancel) -> Int {
  spec line = (old self).waiting()
  claim identical(@waiting(), jobs_left(line, cancel))
  claim result == line.sum(job => job.item.commands.count(command => cancel.affects(command)))

  prove every group: Group {
    count_reaching(jobs_left(line, cancel), group)
      == count_reaching(line, group.minus(cancel.targets))
  } by {
    tally_follows_cancel(line, cancel, group)
  }

  proof jobs_meet_one_more_cancel(@schedule.waiting(), @history, cancel)
  proof load_follows_cancel(line, cancel)
  toll = @tally.cancel(cancel.targets)
  @marks.note_cancel(cancel.targets)
  @history = proof_only(@history + [cancel])
  @ended = @ended.checked_add(toll.ended) else count_overflowed()
  @load -= toll.ended  // Only changes end, and each had a load of 1.
  if is_time_to_sweep(@ended, @load) {
    sweep(edit @schedule, @marks, @history)
    @ended = 0
  }

  drop_ended_from_front(edit @schedule, @marks, @history)
  toll.affected
}

fn sweep<Sender: Copy + Owned>(
  edit jobs: Schedule<Marked<Job<Sender>>>,
  marks: Marks,
  history: ProofOnly<List<Cancel>>,
) {
  proved require follows(marks, history), are_marked_within(jobs.waiting(), history)
  claim are_marked_within(jobs.waiting(), history)
  claim identical(jobs_after(jobs.waiting(), history), jobs_after((old jobs).waiting(), history))

  proof sweep_changes_nothing(jobs.waiting(), marks, history)
  jobs.revise(job => marked_afresh(job, marks, history))
}

fn marked_afresh<Sender>(
  take job: Marked<Job<Sender>>,
  marks: Marks,
  history: ProofOnly<List<Cancel>>,
) -> Marked<Job<Sender>>? {
  claim never panics
  claim terminates

  Marked { item: try caught_up(job, marks, history), mark: marks.latest }
}

fn drop_ended_from_front<Sender>(
  edit jobs: Schedule<Marked<Job<Sender>>>,
  marks: Marks,
  history: ProofOnly<List<Cancel>>,
) {
  proved require follows(marks, history), are_marked_within(jobs.waiting(), history)
  claim are_marked_within(jobs.waiting(), history) and begins_with_work(jobs.waiting(), history)
  claim identical(jobs_after(jobs.waiting(), history), jobs_after((old jobs).waiting(), history))

  while jobs.next_time() is some(due)
      and jobs.first() is some(first)
      and first.item.is_ended_by(marks.canceled_since(first.mark)) {
    decreases jobs.waiting().size

    proof first_job_comes_first(jobs.waiting(), history)
    _ = jobs.take_due(due)
  }
}

// Returns what the cancels since the job joined have left of it, if anything.
fn caught_up<Sender>(
  take marked: Marked<Job<Sender>>,
  marks: Marks,
  history: ProofOnly<List<Cancel>>,
) -> Job<Sender>? {
  claim never panics
  claim terminates
  claim if follows(marks, history) { identical(result, job_after(old marked, history)) }

  spec missed = missed_since(marked.mark, history)
  canceled = marks.canceled_since(marked.mark)
  var job = take marked.item
  if job.is_ended_by(canceled) { return none }
  job.commands.retain(command => not command.is_ended_by(canceled))
  for edit command in job.commands {
    command.step = proof_only(command_after(command, missed).step)
    if command.action is :change(_) { command.targets = command.targets.minus(canceled) }
  }

  job
}
