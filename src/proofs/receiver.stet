// How the receiver's jobs stand for the requests of show.stet.
part of receiver

spec fn as_requests<Sender>(line: [Timed<Job<Sender>>]) -> [Timed<Request<Sender>>] {
  line.map(job => Timed { due: job.due, item: job.item.request() })
}

spec fn has_room_for<Sender>(
  line: [Timed<Request<Sender>>],
  arrived: [Timed<Request<Sender>>],
  now: Moment,
  addresses: [meaning.Address],
) -> Bool {
  load_of(line, addresses) + load_of(due_after(arrived, now), addresses) <= 100_000
}

spec fn admitted<T: Exact>(arrived: [Timed<T>], has_room: Bool, now: Moment) -> [Timed<T>] {
  arrived.filter(cue => has_room or cue.due <= now)
}

spec fn waiting_with<Sender>(
  line: [Timed<Request<Sender>>],
  arrived: [Timed<Request<Sender>>],
  now: Moment,
  addresses: [meaning.Address],
) -> [Timed<Request<Sender>>] {
  joined_by_all(line, admitted(arrived, has_room_for(line, arrived, now, addresses), now))
}

proof fn job_has_its_load<Sender>(job: Job<Sender>, names: [Name]) {
  require job.is_for(names)
  claim job.exact_load() == show.room_for(steps_in(job.commands), addresses_of(names))

  prove every command in job.commands {
    command.load() == max(meaning.count_read(command.step, addresses_of(names)), 1)
  } by {
    readings_are_those_asked(command, names)
  }
}

proof fn load_of_later_jobs<Sender>(jobs: [Job<Sender>], names: [Name], now: Moment) {
  require every job in jobs { job.is_for(names) }
  claim jobs.sum(job => if job.due > now { job.exact_load() } else { 0 })
    == load_of(due_after(requests_in(jobs), now), addresses_of(names))

  if jobs.last() is some(last) {
    load_of_later_jobs(jobs[..jobs.size - 1], names, now)
    job_has_its_load(last, names)
  }
}

proof fn jobs_have_their_load<Sender>(line: [Timed<Job<Sender>>], names: [Name]) {
  require every job in line { job.item.is_for(names) }
  claim total_load(line) == load_of(as_requests(line), addresses_of(names))

  if line.last() is some(last) {
    jobs_have_their_load(line[..line.size - 1], names)
    job_has_its_load(last.item, names)
  }
}

proof fn job_joins_as_its_request<Sender>(line: [Timed<Job<Sender>>], job: Job<Sender>) {
  claim identical(
    as_requests(schedule.joined_by(line, Timed { due: job.due, item: job })),
    schedule.joined_by(as_requests(line), Timed { due: job.due, item: job.request() }),
  )

  prove identical(as_requests(due_by(line, job.due)), due_by(as_requests(line), job.due))
  prove identical(as_requests(due_after(line, job.due)), due_after(as_requests(line), job.due))
}

proof fn one_newcomer_parts_at<T: Exact>(line: [Timed<T>], cue: Timed<T>, now: Moment) {
  spec joined = schedule.joined_by(line, cue)
  claim identical(
    due_by(joined, now),
    if cue.due <= now { schedule.joined_by(due_by(line, now), cue) } else { due_by(line, now) },
  )
  claim identical(
    due_after(joined, now),
    if cue.due > now {
      schedule.joined_by(due_after(line, now), cue)
    } else {
      due_after(line, now)
    },
  )

  prove identical(due_by(due_by(line, cue.due), now), due_by(due_by(line, now), cue.due))
  prove identical(due_by(due_after(line, cue.due), now), due_after(due_by(line, now), cue.due))
  prove identical(due_after(due_by(line, cue.due), now), due_by(due_after(line, now), cue.due))
  prove identical(
    due_after(due_after(line, cue.due), now),
    due_after(due_after(line, now), cue.due),
  )
}

proof fn newcomers_part_at<T: Exact>(line: [Timed<T>], cues: [Timed<T>], now: Moment) {
  claim identical(
    due_by(joined_by_all(line, cues), now),
    joined_by_all(due_by(line, now), due_by(cues, now)),
  )
  claim identical(
    due_after(joined_by_all(line, cues), now),
    joined_by_all(due_after(line, now), due_after(cues, now)),
  )

  if cues.last() is some(last) {
    newcomers_part_at(line, cues[..cues.size - 1], now)
    one_newcomer_parts_at(joined_by_all(line, cues[..cues.size - 1]), last, now)
  }
}

// The code passes the new cues that are due through the schedule, among those for later.
proof fn admitted_cues_part_at<T: Exact>(
  line: [Timed<T>],
  arrived: [Timed<T>],
  has_room: Bool,
  now: Moment,
) {
  spec staying = due_after(line, now)
  spec all = joined_by_all(staying, admitted(arrived, has_room, now))
  claim identical(due_by(all, now), joined_by_all([], due_by(arrived, now)))
  claim identical(
    due_after(all, now),
    if has_room { joined_by_all(staying, due_after(arrived, now)) } else { staying },
  )

  newcomers_part_at(staying, admitted(arrived, has_room, now), now)
  prove due_by(staying, now).is_empty() and identical(due_after(staying, now), staying)
  prove identical(due_by(admitted(arrived, has_room, now), now), due_by(arrived, now))
  prove identical(
    due_after(admitted(arrived, has_room, now), now),
    if has_room { due_after(arrived, now) } else { [] },
  )
}

proof fn cues_run_in_two_goes<Sender>(
  cells: [meaning.Cell],
  first: [Timed<Request<Sender>>],
  second: [Timed<Request<Sender>>],
) {
  claim identical(after_cues(cells, first + second), after_cues(after_cues(cells, first), second))
  claim identical(
    answers_to(cells, first + second),
    answers_to(cells, first) + answers_to(after_cues(cells, first), second),
  )

  if second.size > 0 {
    cues_run_in_two_goes(cells, first, second[..second.size - 1])
  }
}
