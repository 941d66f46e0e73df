// What packets and passing time mean, for claims to compare the receiver with. None of this is
// built.
import ./cues { cues_of }
import ./meaning { Address, count_asked, is_valid, reaches_any }
import ./osc { Message, Packet }
import ./schedule { Timed }

// The messages of one cue, and where its read-backs go.
pub spec data Request<Sender: Exact> { messages: List<Message>, sender: Sender }

pub spec fn total_asked(messages: [Message], addresses: [Address]) -> Int {
  claim result >= 0

  messages.sum(message => count_asked(message, addresses))
}

pub spec fn is_acceptable(packet: Packet, now: Moment, addresses: [Address]) -> Bool {
  are_acceptable(cues_of(packet, now), addresses)
}

pub spec fn are_acceptable(cues: [Timed<List<Message>>], addresses: [Address]) -> Bool {
  cues.sum(cue => total_asked(cue.item, addresses)) <= 512 and every cue in cues {
    every message in cue.item { is_valid(message, addresses) }
  }
}

// Messages that match nothing are left out, and so are the cues that have no others.
pub spec fn requests_for<Sender: Exact>(
  cues: [Timed<List<Message>>],
  sender: Sender,
  addresses: [Address],
) -> [Timed<Request<Sender>>] {
  cues.flat_map(cue => {
    messages = cue.item.filter(message => reaches_any(message, addresses))
    if messages.is_empty() {
      []
    } else {
      [Timed { due: cue.due, item: Request { messages, sender } }]
    }
  })
}
