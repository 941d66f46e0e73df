// The jobs that wait. A cancel is only noted here, and gets its counts from the tally. A job loses
// what was called off when it comes due, or at a sweep.
part of receiver

type Room<Sender> {
  jobs: Schedule<Marked<Job<Sender>>>,  // The first always has something left to do.
  cancels: Cancels = Cancels(),
  tally: Tally = Tally(),
  ended: Int = 0,  // how many messages have been called off since the last sweep
}

fn Room.new<Sender>() -> Room<Sender> { Room { jobs: Schedule() } }

fn Room.add(edit self, take job: Job<Sender>) {
  count_in(edit @tally, job.commands, 1)
  @jobs.add(job.due, Marked { item: job, mark: @cancels.count })
}

fn count_in(edit tally: Tally, commands: [Command], count: Int) {
  for command in commands { tally.add(command.changed(), count) }
}

fn Room.next_time(self) -> Moment? { @jobs.next_time() }

// Removes the earliest job, if it's due.
fn Room.take_due(edit self, now: Moment) -> Job<Sender>? {
  job = try caught_up(try @jobs.take_due(now), @cancels)
  count_in(edit @tally, job.commands, -1)
  drop_ended_from_front(edit @jobs, @cancels)
  job
}

// A sweep visits every job, so it waits until nearly all of the load has ended, or a roomful has.
fn is_time_to_sweep(ended: Int, load_left: Int) -> Bool {
  ended > max_waiting_load or ended / 16 > load_left
}

// `load` is that of all the jobs.
fn Room.call_off<Sender: Copy + Owned>(edit self, cancel: Cancel, load: Int) -> Toll {
  toll = @tally.cancel(cancel.targets)
  @cancels.note(cancel.targets)
  @ended = @ended.checked_add(toll.ended) else count_overflowed()
  if is_time_to_sweep(@ended, load - toll.ended) {
    @jobs.revise(job => Marked { item: try caught_up(job, @cancels), mark: @cancels.count })
    @ended = 0
  }

  drop_ended_from_front(edit @jobs, @cancels)
  toll
}

fn drop_ended_from_front<Sender>(edit jobs: Schedule<Marked<Job<Sender>>>, cancels: Cancels) {
  while jobs.first() is some(first) and first.item.is_ended_by(cancels.since(first.mark)) {
    _ = jobs.take_due(first.item.due)
  }
}

fn Job.is_ended_by(self, canceled: Group) -> Bool {
  not @commands.is_empty() and @commands.all(command => command.is_ended_by(canceled))
}

// Returns what the cancels since the job joined have left of it, if anything.
fn caught_up<Sender>(take marked: Marked<Job<Sender>>, cancels: Cancels) -> Job<Sender>? {
  canceled = cancels.since(marked.mark)
  var job = take marked.item
  if job.is_ended_by(canceled) { return none }
  job.commands.retain(command => not command.is_ended_by(canceled))
  for edit command in job.commands {
    if command.action is :change(_) { command.targets = command.targets.minus(canceled) }
  }

  job
}

spec fn Room.waiting(self) -> [Timed<Job<Sender>>] {
  @jobs.waiting().map(job => Timed { due: job.due, item: job.item.item })
}

spec fn Room.has_due(self, now: Moment) -> Bool {
  any job in @waiting() { job.due <= now }
}

spec fn Room.count_due(self, now: Moment) -> Int { @waiting().count(job => job.due <= now) }
