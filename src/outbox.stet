// Replies that wait to be sent, oldest first.
import ./receiver { Reply }

// The room is counted in messages, since those take the memory.
pub type Outbox<Sender> { replies: Deque<Reply<Sender>>, room_left: Size, room: ProofOnly<Size> }
  // A reply that leaves gives back all of its room.
  claim @room_left + @replies.items().sum(reply => reply.messages.size) == @room

pub fn Outbox.new<Sender>(room: Size) -> Outbox<Sender> {
  Outbox { replies: Deque(), room_left: room, room: proof_only(room) }
}

// Drops the reply if there's no room for it.
pub fn Outbox.post(edit self, take reply: Reply<Sender>) {
  claim never panics

  if reply.messages.size > @room_left { return }
  @room_left -= reply.messages.size
  @replies.push_back(reply)
}

pub fn Outbox.take_oldest(edit self) -> Reply<Sender>? {
  claim never panics

  reply = try @replies.pop_front()
  @room_left += reply.messages.size
  reply
}
