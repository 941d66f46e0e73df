// All of the server's state, and what packets and passing time do to it. Nothing here waits or
// uses a port, so nothing can come between the commands of a cue.
import ./cues
import ./osc { Malformed, Message }
import ./pattern { BadPattern }
import ./schedule { Schedule }
import ./wall { BadArguments, Command, Wall }

// A cue whose messages have been checked. A `Sender` says where its read-backs go.
data Job<Sender> { due: Moment, commands: List<Command>, sender: Sender }

pub data Reply<Sender> { to: Sender, messages: List<Message> }

pub type Receiver<Sender> { pub readonly wall: Wall, jobs: Schedule<Job<Sender>> }

pub fn Receiver.new<Sender>(take wall: Wall) -> Receiver<Sender> {
  Receiver { wall, jobs: Schedule() }
}

// Takes in a datagram that arrived at `now`, and runs whatever of it is due.
pub fn Receiver.receive<Sender: Copy + Owned>(
  edit self,
  bytes: [u8],
  sender: Sender,
  now: Moment,
) -> List<Reply<Sender>> {
  // Cues that came due before the packet arrived mustn't overwrite it.
  earlier = @run_due(now)
  _ = @accept(bytes, sender, now) catch _ {}
  earlier + @run_due(now)
}

// The whole packet is checked before any of it is scheduled.
fn Receiver.accept<Sender: Copy + Owned>(edit self, bytes: [u8], sender: Sender, now: Moment)
    fails Malformed | BadPattern | BadArguments {
  jobs = cues.split(osc.decode(bytes), now).map(cue => {
    Job { due: cue.due, commands: cue.messages.filter_map(it => @wall.command(it)), sender }
  })

  for job in take jobs {
    if not job.commands.is_empty() { @jobs.add(job.due, job) }
  }
}

pub fn Receiver.next_time(self) -> Moment? { @jobs.next_time() }

// Runs every cue that's due, and returns a reply for each one that read something back.
pub fn Receiver.run_due<Sender: Copy + Owned>(edit self, now: Moment) -> List<Reply<Sender>> {
  var replies = List<Reply<Sender>>()
  while @jobs.take_due(now) is some(job) {
    var report = List<Message>()
    for command in job.commands { @wall.run(command, edit report) }
    if not report.is_empty() { replies.push(Reply { to: job.sender, messages: report }) }
  }

  replies
}
