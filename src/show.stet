// What packets and passing time mean, for claims to compare the receiver with. None of this is
// built.
import ./cues { cues_of }
import ./meaning {
  Address, Cell, Kept, Reading, Step, after_step, cancels, count_asked, count_read, is_valid,
  reaches_any, read_in,
}
import ./osc { Message, Packet }
import ./roster { Name }
import ./schedule { Timed, due_after, due_by, joined_by }

// The steps of one cue, and where its read-backs go.
pub spec data Request<Sender> { steps: List<Step>, sender: Sender }

pub spec fn as_sent(messages: [Message]) -> [Step] { messages.map(message => Step.sent(message)) }

pub spec fn total_asked(messages: [Message], addresses: [Address]) -> Int {
  claim result >= 0

  messages.sum(message => count_asked(message, addresses))
}

pub spec fn is_acceptable(packet: Packet, now: Moment, addresses: [Address]) -> Bool {
  are_acceptable(cues_of(packet, now), addresses)
}

pub spec fn are_acceptable(cues: [Timed<List<Message>>], addresses: [Address]) -> Bool {
  cues.sum(cue => total_asked(cue.item, addresses)) <= 512 and every cue in cues {
    every message in cue.item { is_valid(message, addresses) }
  }
}

// A cancel that names a projector has to be due, and have no arguments.
pub spec fn are_sound_cancels(cues: [Timed<List<Message>>], now: Moment, names: [Name]) -> Bool {
  every cue in cues {
    every message in cue.item { is_sound_cancel(message, cue.due <= now, names) }
  }
}

pub spec fn is_sound_cancel(message: Message, is_due: Bool, names: [Name]) -> Bool {
  (is_due and message.arguments.is_empty()) or every name in names { not cancels(message, name) }
}

pub spec fn any_cancels(cues: [Timed<List<Message>>], name: Name) -> Bool {
  any cue in cues {
    any message in cue.item { cancels(message, name) }
  }
}

// What's left of the waiting cues after a cancel for the `named` projectors, of a wall's `names`.
pub spec fn after_cancel<Sender>(
  line: [Timed<Request<Sender>>],
  named: [Name],
  names: [Name],
) -> [Timed<Request<Sender>>] {
  schedule.revised_by(line, request => request_left(request, named, names))
}

pub spec fn request_left<Sender>(
  request: Request<Sender>,
  named: [Name],
  names: [Name],
) -> Request<Sender>? {
  opaque

  if not request.steps.any(step => step.changes_any(named)) { return request }
  steps = steps_left(request.steps, named, names)
  if steps.is_empty() { none } else { Request { ..request, steps } }
}

pub spec fn steps_left(steps: [Step], named: [Name], names: [Name]) -> [Step] {
  steps.filter(step => not step.changes_only(named, names)).map(step => step.sparing(named))
}

pub spec fn count_affected<Sender>(line: [Timed<Request<Sender>>], named: [Name]) -> Int {
  line.sum(cue => cue.item.steps.count(step => step.changes_any(named)))
}

// What a /canceled says.
pub spec data Receipt<Sender> { to: Sender, count: Int }

pub spec fn receipts_for<Sender>(
  line: [Timed<Request<Sender>>],
  named: [Name],
  sender: Sender,
) -> [Receipt<Sender>] {
  if named.is_empty() { [] } else { [Receipt { to: sender, count: count_affected(line, named) }] }
}

// Messages that match nothing are left out, and so are the cues that have no others.
pub spec fn requests_for<Sender>(
  cues: [Timed<List<Message>>],
  sender: Sender,
  addresses: [Address],
) -> [Timed<Request<Sender>>] {
  cues.flat_map(cue => {
    messages = cue.item.filter(message => reaches_any(message, addresses))
    if messages.is_empty() {
      []
    } else {
      [Timed { due: cue.due, item: Request { steps: as_sent(messages), sender } }]
    }
  })
}

// The cues that a restart kept.
pub spec fn requests_kept<Sender>(
  cues: [Timed<List<Kept>>],
  sender: Sender,
) -> [Timed<Request<Sender>>] {
  cues.map(cue => Timed {
    due: cue.due,
    item: Request { steps: cue.item.map(kept => Step.kept(kept)), sender },
  })
}

// What one cue reads back.
pub spec data Answer<Sender> { to: Sender, readings: List<Reading> }

pub spec fn after_steps(cells: [Cell], steps: [Step]) -> [Cell] {
  claim result.size == cells.size
  claim every at, cell in cells { result[at].address == cell.address }

  last = steps.last() else return cells
  after_step(after_steps(cells, steps[..steps.size - 1]), last)
}

// Each step reads the wall as the step before it left it.
pub spec fn read_during(cells: [Cell], steps: [Step]) -> [Reading] {
  last = steps.last() else return []
  earlier = steps[..steps.size - 1]
  read_during(cells, earlier) + read_in(after_steps(cells, earlier), last)
}

// Each cue runs whole, before the next begins.
pub spec fn after_cues<Sender>(cells: [Cell], line: [Timed<Request<Sender>>]) -> [Cell] {
  claim result.size == cells.size
  claim every at, cell in cells { result[at].address == cell.address }

  last = line.last() else return cells
  after_steps(after_cues(cells, line[..line.size - 1]), last.item.steps)
}

pub spec fn answers_to<Sender>(cells: [Cell], line: [Timed<Request<Sender>>]) -> [Answer<Sender>] {
  last = line.last() else return []
  earlier = line[..line.size - 1]
  readings = read_during(after_cues(cells, earlier), last.item.steps)
  answers_to(cells, earlier)
    + if readings.is_empty() { [] } else { [Answer { to: last.item.sender, readings }] }
}

pub spec fn joined_by_all<T: Exact>(line: [Timed<T>], newcomers: [Timed<T>]) -> [Timed<T>] {
  last = newcomers.last() else return line
  joined_by(joined_by_all(line, newcomers[..newcomers.size - 1]), last)
}

// What runs when some cues arrive: the waiting ones that are due, and then the new ones that are
// due, in order of time. Cues for later play no part in it.
pub spec fn played<T: Exact>(waiting: [Timed<T>], arrived: [Timed<T>], now: Moment) -> [Timed<T>] {
  due_by(waiting, now) + joined_by_all([], due_by(arrived, now))
}

// What waits afterward. The new cues for later all join the line, or if there isn't room, none do.
pub spec fn left_waiting<Sender>(
  waiting: [Timed<Request<Sender>>],
  arrived: [Timed<Request<Sender>>],
  now: Moment,
  addresses: [Address],
) -> [Timed<Request<Sender>>] {
  staying = due_after(waiting, now)
  joining = due_after(arrived, now)
  if load_of(staying, addresses) + load_of(joining, addresses) <= 100_000 {
    joined_by_all(staying, joining)
  } else {
    staying
  }
}

pub spec fn load_of<Sender>(line: [Timed<Request<Sender>>], addresses: [Address]) -> Int {
  claim result >= 0

  line.sum(cue => room_for(cue.item.steps, addresses))
}

// A step takes the room of one, or of as many as it reads back.
pub spec fn room_for(steps: [Step], addresses: [Address]) -> Int {
  claim result >= 0

  steps.sum(step => max(count_read(step, addresses), 1))
}
