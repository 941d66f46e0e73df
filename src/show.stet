// What packets and passing time mean, for claims to compare the receiver with. None of this is
// built.
import ./cues { cues_of }
import ./meaning {
  Address, Cell, Reading, after_message, count_asked, is_valid, reaches_any, read_back,
}
import ./osc { Message, Packet }
import ./schedule { Timed }

// The messages of one cue, and where its read-backs go.
pub spec data Request<Sender: Exact> { messages: List<Message>, sender: Sender }

pub spec fn total_asked(messages: [Message], addresses: [Address]) -> Int {
  claim result >= 0

  messages.sum(message => count_asked(message, addresses))
}

pub spec fn is_acceptable(packet: Packet, now: Moment, addresses: [Address]) -> Bool {
  are_acceptable(cues_of(packet, now), addresses)
}

pub spec fn are_acceptable(cues: [Timed<List<Message>>], addresses: [Address]) -> Bool {
  cues.sum(cue => total_asked(cue.item, addresses)) <= 512 and every cue in cues {
    every message in cue.item { is_valid(message, addresses) }
  }
}

// Messages that match nothing are left out, and so are the cues that have no others.
pub spec fn requests_for<Sender: Exact>(
  cues: [Timed<List<Message>>],
  sender: Sender,
  addresses: [Address],
) -> [Timed<Request<Sender>>] {
  cues.flat_map(cue => {
    messages = cue.item.filter(message => reaches_any(message, addresses))
    if messages.is_empty() {
      []
    } else {
      [Timed { due: cue.due, item: Request { messages, sender } }]
    }
  })
}

// What one cue reads back.
pub spec data Answer<Sender: Exact> { to: Sender, readings: List<Reading> }

pub spec fn after_messages(cells: [Cell], messages: [Message]) -> [Cell] {
  last = messages.last() else return cells
  after_message(after_messages(cells, messages[..messages.size - 1]), last)
}

// Each message reads the wall as the message before it left it.
pub spec fn read_during(cells: [Cell], messages: [Message]) -> [Reading] {
  last = messages.last() else return []
  earlier = messages[..messages.size - 1]
  read_during(cells, earlier) + read_back(after_messages(cells, earlier), last)
}

// Each cue runs whole, before the next begins.
pub spec fn after_cues<Sender: Exact>(cells: [Cell], line: [Timed<Request<Sender>>]) -> [Cell] {
  last = line.last() else return cells
  after_messages(after_cues(cells, line[..line.size - 1]), last.item.messages)
}

pub spec fn answers_to<Sender: Exact>(
  cells: [Cell],
  line: [Timed<Request<Sender>>],
) -> [Answer<Sender>] {
  last = line.last() else return []
  earlier = line[..line.size - 1]
  readings = read_during(after_cues(cells, earlier), last.item.messages)
  answers_to(cells, earlier)
    + if readings.is_empty() { [] } else { [Answer { to: last.item.sender, readings }] }
}
