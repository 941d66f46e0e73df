// How the receiver's jobs stand for the requests of show.stet.
part of receiver

spec fn messages_in(commands: [Command]) -> [Message] { commands.map(command => command.message) }

spec fn Job.request(self) -> Request<Sender> {
  Request { messages: messages_in(@commands), sender: @sender }
}

spec fn Job.is_for(self, names: [Name]) -> Bool {
  every command in @commands { command.is_for(names) }
}

spec fn requests_in<Sender>(jobs: [Job<Sender>]) -> [Timed<Request<Sender>>] {
  jobs.map(job => Timed { due: job.due, item: job.request() })
}

// Once the count of read-backs is over a limit, it stays over.
proof fn asked_so_far(
  all: [Timed<List<Message>>],
  done: Int,
  at: Int,
  addresses: [meaning.Address],
) {
  require 0 <= done < all.size, 0 <= at < all[done].item.size
  claim all[..done].sum(cue => total_asked(cue.item, addresses))
      + total_asked(all[done].item[..at + 1], addresses)
    <= all.sum(cue => total_asked(cue.item, addresses))
}

spec fn as_requests<Sender>(line: [Timed<Job<Sender>>]) -> [Timed<Request<Sender>>] {
  line.map(job => Timed { due: job.due, item: job.item.request() })
}

proof fn readings_are_not_errors(cells: [meaning.Cell], messages: [Message]) {
  claim every reading in read_during(cells, messages) { reading.address.size > "/error".size }
}
