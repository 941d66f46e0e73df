// Why a cancel does to the receiver's jobs what show.stet says that it does to their requests.
part of receiver

proof fn commands_follow_cancel(commands: [Command], cancel: Cancel, names: [Name]) {
  require cancel.is_for(names), every command in commands { command.is_for(names) }

  spec steps = steps_in(commands)
  spec left = commands_left(commands, cancel)
  claim identical(steps_in(left), show.steps_left(steps, cancel.named, names))
  claim every command in left { command.is_for(names) }
  claim commands.count(command => cancel.affects(command))
    == steps.count(step => step.changes_any(cancel.named))

  if commands.last() is some(last) {
    commands_follow_cancel(commands[..commands.size - 1], cancel, names)
    wall.cancel_goes_by_names(cancel, last, names)
  }
}

proof fn job_follows_cancel<Sender>(job: Job<Sender>, cancel: Cancel, names: [Name]) {
  require cancel.is_for(names), job.is_for(names)

  spec steps = steps_in(job.commands)
  spec request = show.request_left(job.request(), cancel.named, names)
  claim job.commands.count(command => cancel.affects(command))
    == steps.count(step => step.changes_any(cancel.named))
  claim if job_left(job, cancel) is some(left) {
    left.is_for(names) and identical(request, some(left.request()))
  } else {
    request is none
  }

  commands_follow_cancel(job.commands, cancel, names)
  prove job.commands.any(command => cancel.affects(command))
    == steps.any(step => step.changes_any(cancel.named))
}

proof fn jobs_follow_cancel<Sender>(line: [Timed<Job<Sender>>], cancel: Cancel, names: [Name]) {
  require cancel.is_for(names), every job in line { job.item.is_for(names) }

  spec requests = as_requests(line)
  spec left = jobs_left(line, cancel)
  claim identical(as_requests(left), after_cancel(requests, cancel.named, names))
  claim every job in left { job.item.is_for(names) }
  claim line.sum(job => job.item.commands.count(command => cancel.affects(command)))
    == show.count_affected(requests, cancel.named)

  if line.last() is some(last) {
    jobs_follow_cancel(line[..line.size - 1], cancel, names)
    job_follows_cancel(last.item, cancel, names)
  }
}

proof fn cancel_that_affects_nothing<Sender>(
  line: [Timed<Request<Sender>>],
  named: [Name],
  names: [Name],
) {
  claim if named.is_empty() or show.count_affected(line, named) == 0 {
    identical(after_cancel(line, named, names), line)
  }

  if line.size > 0 {
    cancel_that_affects_nothing(line[..line.size - 1], named, names)
  }
}
