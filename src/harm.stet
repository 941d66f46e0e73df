// What must never happen to a painter. The receiver is proved to follow show.stet, and these check
// show.stet itself, in case a rule there is wrong.
part proofs/harm

import ./cues { cues_of, tag_time }
import ./meaning { Address, Cell, Step, cancels, sets }
import ./osc { Bundle, Message }
import ./roster { Name }
import ./schedule { Timed, due_after, due_by }
import ./show {
  Request, after_cancel, after_cues, after_steps, joined_by_all, left_waiting, played, requests_for,
}

// A setting keeps its value, unless a cue whose time has come has a step that sets it.
pub proof fn nothing_moves_unasked<Sender>(
  cells: [Cell],
  at: Int,
  waiting: [Timed<Request<Sender>>],
  arrived: [Timed<Request<Sender>>],
  now: Moment,
) {
  require 0 <= at < cells.size
  require every cue in waiting + arrived {
    cue.due > now or every step in cue.item.steps { not step.sets(cells[at].address) }
  }

  claim identical(after_cues(cells, played(waiting, arrived, now))[at], cells[at])

  no_cue_is_lost_or_repeated([], due_by(arrived, now))
  cues_leave_alone(cells, at, played(waiting, arrived, now))
}

// Nothing inside a bundle runs before the bundle's time, whatever the tags inside it say.
pub proof fn a_bundle_is_never_early<Sender>(
  bundle: Bundle,
  sender: Sender,
  addresses: [Address],
  now: Moment,
) {
  claim every cue in requests_for(cues_of(:bundle(bundle), now), sender, addresses) {
    cue.due >= tag_time(bundle.time_tag, now)
  }
}

// A lone message takes effect at once and has the last word, whatever is waiting.
pub proof fn a_message_is_never_held_up<Sender>(
  cells: [Cell],
  at: Int,
  waiting: [Timed<Request<Sender>>],
  message: Message,
  sender: Sender,
  now: Moment,
) {
  require 0 <= at < cells.size, sets(message, cells[at].address), now >= Moment.epoch()

  spec arrived =
    requests_for(cues_of(:message(message), now), sender, cells.map(cell => cell.address))
  claim identical(
    after_cues(cells, played(waiting, arrived, now))[at].value,
    cells[at].address.setting.value_of(message.arguments),
  )

  prove meaning.reaches_any(message, cells.map(cell => cell.address))
  prove arrived is [cue] and cue.due <= now and identical(cue.item.steps, [Step.sent(message)])
  prove identical(played(waiting, arrived, now), due_by(waiting, now) + arrived)
}

// No packet's cues, however many, push out one that's waiting for later.
pub proof fn a_waiting_cue_is_never_dropped<Sender>(
  waiting: [Timed<Request<Sender>>],
  arrived: [Timed<Request<Sender>>],
  addresses: [Address],
  now: Moment,
) {
  claim every cue in waiting {
    cue.due <= now
      or any kept in left_waiting(waiting, arrived, now, addresses) { identical(kept, cue) }
  }

  no_cue_is_lost_or_repeated(due_after(waiting, now), due_after(arrived, now))
}

// A cancel sets nothing, so by `nothing_moves_unasked` it moves no grid.
pub proof fn a_cancel_sets_nothing(message: Message, name: Name, address: Address) {
  claim not (cancels(message, name) and sets(message, address))
}

// At any later time, the cues that a cancel left haven't touched a projector that it named, and
// have done to each of the others just what they would have anyway.
pub proof fn a_cancel_stops_its_projectors_and_no_others<Sender>(
  cells: [Cell],
  at: Int,
  waiting: [Timed<Request<Sender>>],
  named: [Name],
  names: [Name],
  later: Moment,
) {
  require 0 <= at < cells.size, names.has(cells[at].address.name)
  claim identical(
    after_cues(cells, due_by(after_cancel(waiting, named, names), later))[at],
    if named.has(cells[at].address.name) {
      cells[at]
    } else {
      after_cues(cells, due_by(waiting, later))[at]
    },
  )

  if waiting.last() is some(last) {
    earlier = waiting[..waiting.size - 1]
    a_cancel_stops_its_projectors_and_no_others(cells, at, earlier, named, names, later)
    left = due_by(after_cancel(earlier, named, names), later)
    prove identical(
      due_by(after_cancel(waiting, named, names), later),
      left + due_by(after_cancel([last], named, names), later),
    )
    request_keeps_the_steps_left(last.item, named, names)
    steps_left_do_the_rest(
      after_cues(cells, left),
      after_cues(cells, due_by(earlier, later)),
      at,
      last.item.steps,
      named,
      names,
    )
  }
}

// A waiting read-back outlasts any cancel, with its time and its sender.
pub proof fn a_cancel_drops_no_read_back<Sender>(
  waiting: [Timed<Request<Sender>>],
  named: [Name],
  names: [Name],
) {
  claim identical(read_backs_in(after_cancel(waiting, named, names)), read_backs_in(waiting))

  if waiting.last() is some(last) {
    a_cancel_drops_no_read_back(waiting[..waiting.size - 1], named, names)
    request_keeps_the_steps_left(last.item, named, names)
    steps_left_ask_the_same(last.item.steps, named, names)
  }
}

pub proof fn no_cue_is_lost_or_repeated<T: Exact>(line: [Timed<T>], newcomers: [Timed<T>]) {
  claim is_permutation(joined_by_all(line, newcomers), line + newcomers)

  if newcomers.last() is some(last) {
    earlier = newcomers[..newcomers.size - 1]
    no_cue_is_lost_or_repeated(line, earlier)
  }
}

spec fn asking(steps: [Step]) -> [Step] {
  steps.filter(step => step is :sent(message) and message.arguments.is_empty())
}

spec fn read_backs_in<Sender>(line: [Timed<Request<Sender>>]) -> [Timed<Request<Sender>>] {
  line
    .map(cue => Timed { ..cue, item: Request { ..cue.item, steps: asking(cue.item.steps) } })
    .filter(cue => not cue.item.steps.is_empty())
}
