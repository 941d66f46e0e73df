// Why a job that meets all of its cancels at once ends up as if each had visited it.
part of room

spec fn missed_since(mark: Int, history: [Cancel]) -> [Cancel] {
  history[min(max(mark, 0), history.size)..]
}

spec fn named_by_any(history: [Cancel]) -> Group {
  last = history.last() else return nobody
  named_by_any(history[..history.size - 1]).plus(last.targets)
}

spec fn follows(marks: Marks, history: [Cancel]) -> Bool {
  marks.latest == history.size and every mark: Int {
    marks.canceled_since(mark) == named_by_any(missed_since(mark, history))
  }
}

spec fn command_after(command: Command, history: [Cancel]) -> Command {
  claim identical(result.action, command.action)
  claim result.targets
    == if command.action is :change(_) {
      command.targets.minus(named_by_any(history))
    } else {
      command.targets
    }

  last = history.last() else return command
  command_after(command, history[..history.size - 1]).sparing(last)
}

spec fn commands_after(commands: [Command], history: [Cancel]) -> [Command] {
  commands
    .filter(command => not command.is_ended_by(named_by_any(history)))
    .map(command => command_after(command, history))
}

spec fn job_after<Sender>(job: Marked<Job<Sender>>, history: [Cancel]) -> Job<Sender>? {
  opaque

  missed = missed_since(job.mark, history)
  if job.item.is_ended_by(named_by_any(missed)) { return none }
  Job { ..job.item, commands: commands_after(job.item.commands, missed) }
}

spec fn jobs_after<Sender>(
  line: [Timed<Marked<Job<Sender>>>],
  history: [Cancel],
) -> [Timed<Job<Sender>>] {
  opaque

  claim every job in result {
    any it in line { it.due == job.due }
  }

  line.flat_map(job => if job_after(job.item, history) is some(item) {
    [Timed { due: job.due, item }]
  } else {
    []
  })
}

spec fn are_marked_within<Sender>(line: [Timed<Marked<Job<Sender>>>], history: [Cancel]) -> Bool {
  every job in line { job.item.mark <= history.size }
}

spec fn begins_with_work<Sender>(line: [Timed<Marked<Job<Sender>>>], history: [Cancel]) -> Bool {
  line.is_empty() or job_after(line[0].item, history) is not none
}

spec fn count_changing(commands: [Command], group: Group) -> Int {
  commands.count(command => command.changed().meets(group))
}

spec fn count_reaching<Sender>(line: [Timed<Job<Sender>>], group: Group) -> Int {
  line.sum(job => count_changing(job.item.commands, group))
}

proof fn first_job_comes_first<Sender>(line: [Timed<Marked<Job<Sender>>>], history: [Cancel]) {
  claim if line.first() is some(first) {
    if job_after(first.item, history) is some(item) {
      identical(
        jobs_after(line, history),
        [Timed { due: first.due, item }] + jobs_after(line[1..], history),
      )
    } else {
      identical(jobs_after(line, history), jobs_after(line[1..], history))
    }
  }
}

proof fn new_job_is_whole<Sender>(job: Marked<Job<Sender>>, history: [Cancel]) {
  require job.mark == history.size
  claim identical(job_after(job, history), some(job.item))

  prove identical(commands_after(job.item.commands, []), job.item.commands)
}

proof fn jobs_part_at<Sender>(line: [Timed<Marked<Job<Sender>>>], history: [Cancel], due: Moment) {
  claim identical(jobs_after(due_by(line, due), history), due_by(jobs_after(line, history), due))
  claim identical(
    jobs_after(due_after(line, due), history),
    due_after(jobs_after(line, history), due),
  )

  if line.size > 0 { jobs_part_at(line[..line.size - 1], history, due) }
}

proof fn job_joins_whole<Sender>(
  line: [Timed<Marked<Job<Sender>>>],
  job: Marked<Job<Sender>>,
  history: [Cancel],
) {
  require job.mark == history.size

  spec due = job.item.due
  claim job_after(job, history) is not none
  spec joined = schedule.joined_by(jobs_after(line, history), Timed { due, item: job.item })
  claim identical(jobs_after(schedule.joined_by(line, Timed { due, item: job }), history), joined)
  claim total_load(joined) == total_load(jobs_after(line, history)) + job.item.exact_load()
  claim every group: Group {
    count_reaching(joined, group)
      == count_reaching(jobs_after(line, history), group) + count_changing(job.item.commands, group)
  }

  new_job_is_whole(job, history)
  jobs_part_at(line, history, due)
}

proof fn commands_meet_one_more_cancel(commands: [Command], history: [Cancel], cancel: Cancel) {
  claim identical(
    commands_after(commands, history + [cancel]),
    commands_left(commands_after(commands, history), cancel),
  )

  if commands.last() is some(last) {
    commands_meet_one_more_cancel(commands[..commands.size - 1], history, cancel)
    prove named_by_any(history + [cancel]) == named_by_any(history).plus(cancel.targets)
    prove identical(
      command_after(last, history + [cancel]),
      command_after(last, history).sparing(cancel),
    )
    prove last.is_ended_by(named_by_any(history + [cancel]))
      == (last.is_ended_by(named_by_any(history)) or cancel.ends(command_after(last, history)))
  }
}

proof fn job_meets_one_more_cancel<Sender>(
  job: Marked<Job<Sender>>,
  history: [Cancel],
  cancel: Cancel,
) {
  require job.mark <= history.size
  claim identical(
    job_after(job, history + [cancel]),
    if job_after(job, history) is some(left) { job_left(left, cancel) } else { none },
  )

  missed = missed_since(job.mark, history)
  left = commands_after(job.item.commands, missed)
  prove identical(missed_since(job.mark, history + [cancel]), missed + [cancel])
  commands_meet_one_more_cancel(job.item.commands, missed, cancel)
  prove left.any(command => cancel.affects(command)) or identical(commands_left(left, cancel), left)
}

proof fn jobs_meet_one_more_cancel<Sender>(
  line: [Timed<Marked<Job<Sender>>>],
  history: [Cancel],
  cancel: Cancel,
) {
  require are_marked_within(line, history)
  claim identical(
    jobs_after(line, history + [cancel]),
    jobs_left(jobs_after(line, history), cancel),
  )

  if line.last() is some(last) {
    jobs_meet_one_more_cancel(line[..line.size - 1], history, cancel)
    job_meets_one_more_cancel(last.item, history, cancel)
  }
}

proof fn sweep_changes_nothing<Sender: Copy + Owned>(
  line: [Timed<Marked<Job<Sender>>>],
  marks: Marks,
  history: ProofOnly<List<Cancel>>,
) {
  require follows(marks, history)

  spec swept = schedule.revised_by(line, job => marked_afresh(job, marks, history))
  claim identical(jobs_after(swept, history), jobs_after(line, history))
  claim are_marked_within(swept, history)

  if line.last() is some(last) {
    sweep_changes_nothing(line[..line.size - 1], marks, history)
    if marked_afresh(last.item, marks, history) is some(job) { new_job_is_whole(job, history) }
  }
}

proof fn counts_follow_cancel(commands: [Command], cancel: Cancel, group: Group) {
  claim count_changing(commands_left(commands, cancel), group)
    == count_changing(commands, group.minus(cancel.targets))
  claim commands.count(command => cancel.ends(command))
    == count_changing(commands, roster.everybody)
      - count_changing(commands, roster.everybody.minus(cancel.targets))
  claim commands.any(command => cancel.affects(command))
    or identical(commands_left(commands, cancel), commands)

  if commands.size > 0 {
    counts_follow_cancel(commands[..commands.size - 1], cancel, group)
  }
}

proof fn tally_follows_cancel<Sender>(line: [Timed<Job<Sender>>], cancel: Cancel, group: Group) {
  claim count_reaching(jobs_left(line, cancel), group)
    == count_reaching(line, group.minus(cancel.targets))
  claim line.sum(job => job.item.commands.count(command => cancel.affects(command)))
    == count_reaching(line, cancel.targets)
  claim line.sum(job => job.item.commands.count(command => cancel.ends(command)))
    == count_reaching(line, roster.everybody)
      - count_reaching(line, roster.everybody.minus(cancel.targets))

  if line.last() is some(last) {
    tally_follows_cancel(line[..line.size - 1], cancel, group)
    counts_follow_cancel(last.item.commands, cancel, group)
  }
}

proof fn commands_lose_their_load(commands: [Command], cancel: Cancel) {
  claim commands_left(commands, cancel).sum(command => command.load())
    == commands.sum(command => command.load()) - commands.count(command => cancel.ends(command))

  if commands.size > 0 {
    commands_lose_their_load(commands[..commands.size - 1], cancel)
  }
}

proof fn load_follows_cancel<Sender>(line: [Timed<Job<Sender>>], cancel: Cancel) {
  claim total_load(jobs_left(line, cancel))
    == total_load(line) - line.sum(job => job.item.commands.count(command => cancel.ends(command)))

  if line.last() is some(last) {
    load_follows_cancel(line[..line.size - 1], cancel)
    commands_lose_their_load(last.item.commands, cancel)
  }
}
