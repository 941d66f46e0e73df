// Replies that wait to be sent, oldest first. One that waits for the disk lets the others pass.
import ./reply { Reply }
import ./saver { Progress }

// The reply waits until this revision is saved, if there is one.
data Entry<Sender> { reply: Reply<Sender>, revision: Int? }

// The room is counted in messages, since those take the memory.
pub type Outbox<Sender> {
  entries: Deque<Entry<Sender>>,
  held: Deque<Entry<Sender>>,  // older than those, and set aside until they're saved
  room_left: Size,
  room: ProofOnly<Size>,
}
  // A reply that leaves gives back all of its room.
  claim @room_left
      + @entries.items().sum(entry => entry.reply.messages.size)
      + @held.items().sum(entry => entry.reply.messages.size)
    == @room

pub fn Outbox.new<Sender>(room: Size) -> Outbox<Sender> {
  Outbox { entries: Deque(), held: Deque(), room_left: room, room: proof_only(room) }
}

// Drops the reply if there's no room for it.
pub fn Outbox.post(edit self, take reply: Reply<Sender>, revision: Int?) {
  claim never panics

  if reply.messages.size > @room_left { return }
  @room_left -= reply.messages.size
  @entries.push_back(Entry { reply, revision })
}

// Returns the oldest reply that doesn't have to wait for the disk.
pub fn Outbox.take_oldest(edit self, progress: Progress) -> Reply<Sender>? {
  claim never panics

  // A reply that has a revision leaves without the warning only if that's saved.
  claim if result is some(sent) {
    any entry in (old @held).items() + (old @entries).items() {
      if entry.revision is some(revision) and revision > progress.saved {
        progress.is_failing
          and sent.messages.first()?.address == "/error"
          and identical(sent.messages[1..], entry.reply.messages)
      } else {
        identical(sent, entry.reply)
      }
    }
  }

  entry = try @take_ready(progress)
  if entry.is_unsaved(progress) { entry.reply.as_unsaved() } else { entry.reply }
}

fn Outbox.take_ready(edit self, progress: Progress) -> Entry<Sender>? {
  claim if result is some(entry) {
    entry.is_ready(progress)
      and any it in (old @held).items() + (old @entries).items() { identical(it, entry) }
  }

  if @held.first() is some(first) and first.is_ready(progress) {
    entry = try @held.pop_front()
    @room_left += entry.reply.messages.size
    return entry
  }

  while @entries.pop_front() is some(entry) {
    if entry.is_ready(progress) {
      @room_left += entry.reply.messages.size
      return entry
    }

    @held.push_back(entry)
  }

  none
}

fn Entry.is_unsaved(self, progress: Progress) -> Bool {
  @revision is some(revision) and revision > progress.saved
}

fn Entry.is_ready(self, progress: Progress) -> Bool {
  not @is_unsaved(progress) or progress.is_failing
}
