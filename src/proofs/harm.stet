// Why the rules of harm.stet hold, a cue or a step at a time.
part of harm

proof fn cues_leave_alone<Sender>(cells: [Cell], at: Int, line: [Timed<Request<Sender>>]) {
  require 0 <= at < cells.size
  require every cue in line {
    every step in cue.item.steps { not step.sets(cells[at].address) }
  }

  claim identical(after_cues(cells, line)[at], cells[at])

  if line.last() is some(last) {
    cues_leave_alone(cells, at, line[..line.size - 1])
    steps_leave_alone(after_cues(cells, line[..line.size - 1]), at, last.item.steps)
  }
}

proof fn steps_leave_alone(cells: [Cell], at: Int, steps: [Step]) {
  require 0 <= at < cells.size, every step in steps { not step.sets(cells[at].address) }
  claim identical(after_steps(cells, steps)[at], cells[at])

  if steps.size > 0 { steps_leave_alone(cells, at, steps[..steps.size - 1]) }
}

proof fn request_keeps_the_steps_left<Sender>(
  request: Request<Sender>,
  named: [Name],
  names: [Name],
) {
  spec steps = show.steps_left(request.steps, named, names)
  claim if show.request_left(request, named, names) is some(left) {
    identical(left, Request { ..request, steps })
  } else {
    steps.is_empty()
  }
}

proof fn steps_left_ask_the_same(steps: [Step], named: [Name], names: [Name]) {
  claim identical(asking(show.steps_left(steps, named, names)), asking(steps))

  if steps.size > 0 {
    steps_left_ask_the_same(steps[..steps.size - 1], named, names)
  }
}

// `usual` is the wall as it would be without the cancel.
proof fn steps_left_do_the_rest(
  cells: [Cell],
  usual: [Cell],
  at: Int,
  steps: [Step],
  named: [Name],
  names: [Name],
) {
  require 0 <= at < cells.size, at < usual.size, names.has(cells[at].address.name)
  require named.has(cells[at].address.name) or identical(cells[at], usual[at])
  claim identical(
    after_steps(cells, show.steps_left(steps, named, names))[at],
    if named.has(cells[at].address.name) { cells[at] } else { after_steps(usual, steps)[at] },
  )

  if steps.last() is some(last) {
    earlier = steps[..steps.size - 1]
    steps_left_do_the_rest(cells, usual, at, earlier, named, names)
    left = show.steps_left(earlier, named, names)
    prove identical(
      show.steps_left(steps, named, names),
      if last.changes_only(named, names) { left } else { left + [last.sparing(named)] },
    )
    step_does_the_rest(after_steps(cells, left), after_steps(usual, earlier), at, last, named)
  }
}

proof fn step_does_the_rest(cells: [Cell], usual: [Cell], at: Int, step: Step, named: [Name]) {
  require 0 <= at < cells.size, at < usual.size
  require named.has(cells[at].address.name) or identical(cells[at], usual[at])
  claim step.changes(usual[at].address.name)
    or identical(meaning.after_step(usual, step)[at], usual[at])
  claim identical(
    meaning.after_step(cells, step.sparing(named))[at],
    if named.has(cells[at].address.name) { cells[at] } else { meaning.after_step(usual, step)[at] },
  )
}
