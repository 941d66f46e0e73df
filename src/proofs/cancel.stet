// Why a cancel does to the receiver's jobs what show.stet says that it does to their requests.
part of receiver

spec fn commands_left(commands: [Command], cancel: Cancel) -> [Command] {
  commands.filter(command => not cancel.ends(command)).map(command => command.sparing(cancel))
}

spec fn job_left<Sender>(job: Job<Sender>, cancel: Cancel) -> Job<Sender>? {
  opaque

  if not job.commands.any(command => cancel.affects(command)) { return job }
  commands = commands_left(job.commands, cancel)
  if commands.is_empty() { none } else { Job { ..job, commands } }
}

spec fn jobs_left<Sender>(line: [Timed<Job<Sender>>], cancel: Cancel) -> [Timed<Job<Sender>>] {
  schedule.revised_by(line, job => job_left(job, cancel))
}

proof fn commands_follow_cancel(commands: [Command], cancel: Cancel, names: [Name]) {
  require cancel.is_for(names), every command in commands { command.is_for(names) }

  spec steps = steps_in(commands)
  spec left = commands_left(commands, cancel)
  claim identical(steps_in(left), show.steps_left(steps, cancel.named, names))
  claim every command in left { command.is_for(names) }
  claim commands.count(command => cancel.affects(command))
    == steps.count(step => step.changes_any(cancel.named))
  claim commands.count(command => cancel.ends(command))
    == show.room_for(steps, addresses_of(names))
      - show.room_for(steps_in(left), addresses_of(names))

  if commands.last() is some(last) {
    commands_follow_cancel(commands[..commands.size - 1], cancel, names)
    wall.cancel_goes_by_names(cancel, last, names)
    readings_are_those_asked(last, names)
    readings_are_those_asked(last.sparing(cancel), names)
  }
}

proof fn job_follows_cancel<Sender>(job: Job<Sender>, cancel: Cancel, names: [Name]) {
  require cancel.is_for(names), job.is_for(names)

  spec steps = steps_in(job.commands)
  spec request = show.request_left(job.request(), cancel.named, names)
  spec room =
    show.room_for(steps, addresses_of(names)) - job.commands.count(command => cancel.ends(command))
  claim job.commands.count(command => cancel.affects(command))
    == steps.count(step => step.changes_any(cancel.named))
  claim if job_left(job, cancel) is some(left) {
    left.is_for(names)
      and identical(request, some(left.request()))
      and room == show.room_for(steps_in(left.commands), addresses_of(names))
  } else {
    request is none and room == 0
  }

  commands_follow_cancel(job.commands, cancel, names)
  prove job.commands.any(command => cancel.affects(command))
    == steps.any(step => step.changes_any(cancel.named))
}

proof fn jobs_follow_cancel<Sender>(line: [Timed<Job<Sender>>], cancel: Cancel, names: [Name]) {
  require cancel.is_for(names), every job in line { job.item.is_for(names) }

  spec requests = as_requests(line)
  spec left = jobs_left(line, cancel)
  claim identical(as_requests(left), after_cancel(requests, cancel.named, names))
  claim every job in left { job.item.is_for(names) }
  claim line.sum(job => job.item.commands.count(command => cancel.affects(command)))
    == show.count_affected(requests, cancel.named)
  claim line.sum(job => job.item.commands.count(command => cancel.ends(command)))
    == load_of(requests, addresses_of(names)) - load_of(as_requests(left), addresses_of(names))

  if line.last() is some(last) {
    jobs_follow_cancel(line[..line.size - 1], cancel, names)
    job_follows_cancel(last.item, cancel, names)
  }
}

proof fn cancel_that_affects_nothing<Sender>(
  line: [Timed<Request<Sender>>],
  named: [Name],
  names: [Name],
) {
  claim if named.is_empty() or show.count_affected(line, named) == 0 {
    identical(after_cancel(line, named, names), line)
  }

  if line.size > 0 {
    cancel_that_affects_nothing(line[..line.size - 1], named, names)
  }
}
