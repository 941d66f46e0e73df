// What must never happen to a painter. The receiver is proved to follow show.stet, and these check
// show.stet itself, in case a rule there is wrong.
import ./cues { cues_of, tag_time }
import ./meaning { Address, Cell, Step, sets }
import ./osc { Bundle, Message }
import ./schedule { Timed, due_after, due_by }
import ./show {
  Request, after_cues, after_steps, joined_by_all, left_waiting, played, requests_for,
}

// A setting keeps its value, unless a cue whose time has come has a step that sets it.
pub proof fn nothing_moves_unasked<Sender>(
  cells: [Cell],
  at: Int,
  waiting: [Timed<Request<Sender>>],
  arrived: [Timed<Request<Sender>>],
  now: Moment,
) {
  require 0 <= at < cells.size
  require every cue in waiting + arrived {
    cue.due > now or every step in cue.item.steps { not step.sets(cells[at].address) }
  }

  claim identical(after_cues(cells, played(waiting, arrived, now))[at], cells[at])

  no_cue_is_lost_or_repeated([], due_by(arrived, now))
  cues_leave_alone(cells, at, played(waiting, arrived, now))
}

// Nothing inside a bundle runs before the bundle's time, whatever the tags inside it say.
pub proof fn a_bundle_is_never_early<Sender>(
  bundle: Bundle,
  sender: Sender,
  addresses: [Address],
  now: Moment,
) {
  claim every cue in requests_for(cues_of(:bundle(bundle), now), sender, addresses) {
    cue.due >= tag_time(bundle.time_tag, now)
  }
}

// A lone message takes effect at once and has the last word, whatever is waiting.
pub proof fn a_message_is_never_held_up<Sender>(
  cells: [Cell],
  at: Int,
  waiting: [Timed<Request<Sender>>],
  message: Message,
  sender: Sender,
  now: Moment,
) {
  require 0 <= at < cells.size, sets(message, cells[at].address), now >= Moment.epoch()

  spec arrived =
    requests_for(cues_of(:message(message), now), sender, cells.map(cell => cell.address))
  claim identical(
    after_cues(cells, played(waiting, arrived, now))[at].value,
    cells[at].address.setting.value_of(message.arguments),
  )

  prove meaning.reaches_any(message, cells.map(cell => cell.address))
  prove arrived is [cue] and cue.due <= now and identical(cue.item.steps, [Step.sent(message)])
  prove identical(played(waiting, arrived, now), due_by(waiting, now) + arrived)
}

// No packet, however large, pushes out a cue that's waiting for later.
pub proof fn a_waiting_cue_is_never_dropped<Sender>(
  waiting: [Timed<Request<Sender>>],
  arrived: [Timed<Request<Sender>>],
  addresses: [Address],
  now: Moment,
) {
  claim every cue in waiting {
    cue.due <= now
      or any kept in left_waiting(waiting, arrived, now, addresses) { identical(kept, cue) }
  }

  no_cue_is_lost_or_repeated(due_after(waiting, now), due_after(arrived, now))
}

pub proof fn no_cue_is_lost_or_repeated<T: Exact>(line: [Timed<T>], newcomers: [Timed<T>]) {
  claim is_permutation(joined_by_all(line, newcomers), line + newcomers)

  if newcomers.last() is some(last) {
    earlier = newcomers[..newcomers.size - 1]
    no_cue_is_lost_or_repeated(line, earlier)
  }
}

proof fn cues_leave_alone<Sender>(cells: [Cell], at: Int, line: [Timed<Request<Sender>>]) {
  require 0 <= at < cells.size
  require every cue in line {
    every step in cue.item.steps { not step.sets(cells[at].address) }
  }

  claim identical(after_cues(cells, line)[at], cells[at])

  if line.last() is some(last) {
    cues_leave_alone(cells, at, line[..line.size - 1])
    steps_leave_alone(after_cues(cells, line[..line.size - 1]), at, last.item.steps)
  }
}

proof fn steps_leave_alone(cells: [Cell], at: Int, steps: [Step]) {
  require 0 <= at < cells.size, every step in steps { not step.sets(cells[at].address) }
  claim identical(after_steps(cells, steps)[at], cells[at])

  if steps.size > 0 { steps_leave_alone(cells, at, steps[..steps.size - 1]) }
}
