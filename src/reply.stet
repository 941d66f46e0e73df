// What the server says to painters, and which of it waits for the disk.
import ./osc { Message }
import ./overflow { count_overflowed }
import ./show { Answer, Receipt }
import ./wall { readings_in }

const max_quoted_size = 100

// A read-back or a /canceled vouches for all that came before it, so it waits until that's saved.
pub type Reply<Sender> {
  pub readonly to: Sender,
  pub readonly messages: List<Message>,
  pub readonly waits_for_disk: Bool,
}
  claim @waits_for_disk or is_lone_error(@messages)

pub spec fn is_lone_error(messages: [Message]) -> Bool {
  messages is [only] and only.address == "/error"
}

// The read-backs among some replies, which leaves out /error and /canceled.
pub spec fn answers_in<Sender>(replies: [Reply<Sender>]) -> [Answer<Sender>] {
  replies.flat_map(
    reply => if reply.messages is [only]
        and (only.address == "/error" or only.address == "/canceled") {
      []
    } else {
      [Answer { to: reply.to, readings: readings_in(reply.messages) }]
    }
  )
}

pub spec fn receipts_in<Sender>(replies: [Reply<Sender>]) -> [Receipt<Sender>] {
  replies.flat_map(
    reply => if reply.messages is [only]
        and only.address == "/canceled"
        and only.arguments is [:int(count)] {
      [Receipt { to: reply.to, count: Int(count) }]
    } else {
      []
    }
  )
}

// All that an /error can say.
pub type Problem = refused(reason: Text) | no_match(address: Text) | no_room | not_saved

pub fn Problem.explain(self) -> Text {
  match self {
    :refused(reason) => "packet refused: {reason}"
    :no_match(address) => "nothing matches {address.first_bytes(max_quoted_size)}"
    :no_room => "too many cues are waiting, so this packet's bundles for later were dropped"
    :not_saved => "not saved"
  }
}

fn Problem.message(self) -> Message {
  Message { address: "/error", arguments: [:string(@explain())] }
}

pub fn Reply.error<Sender: Copy + Owned>(to: Sender, problem: Problem) -> Reply<Sender> {
  Reply { to, messages: [problem.message()], waits_for_disk: false }
}

pub fn Reply.receipt<Sender: Copy + Owned>(to: Sender, affected: Int) -> Reply<Sender> {
  count = i32.of(affected) else count_overflowed()
  message = Message { address: "/canceled", arguments: [:int(count)] }
  Reply { to, messages: [message], waits_for_disk: true }
}

pub fn Reply.read_back<Sender>(take to: Sender, take report: List<Message>) -> Reply<Sender> {
  Reply { to, messages: report, waits_for_disk: true }
}

// Puts a warning ahead of the reply's messages.
pub fn Reply.as_unsaved(take self) -> Reply<Sender> {
  Reply { to: @to, messages: [Problem.not_saved.message()] + @messages, waits_for_disk: true }
}
