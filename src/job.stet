// A cue that's ready to run.
part proofs/job

import ./meaning { Step }
import ./osc { Message }
import ./roster { Group, Name }
import ./schedule { Timed }
import ./show { Request, after_steps, read_during }
import ./wall { Command, Wall, readings_in }

// A cue whose messages have been checked. A `Sender` says where its read-backs go.
pub data Job<Sender> { due: Moment, commands: List<Command>, sender: Sender }

pub spec fn steps_in(commands: [Command]) -> [Step] { commands.map(command => command.step) }

pub spec fn Job.request(self) -> Request<Sender> {
  Request { steps: steps_in(@commands), sender: @sender }
}

pub spec fn Job.is_for(self, names: [Name]) -> Bool {
  every command in @commands { command.is_for(names) }
}

pub spec fn requests_in<Sender>(jobs: [Job<Sender>]) -> [Timed<Request<Sender>>] {
  jobs.map(job => Timed { due: job.due, item: job.request() })
}

pub spec fn Job.exact_load(self) -> Int { @commands.sum(command => command.load()) }

// The room that the job takes while it waits.
pub fn Job.load(self) -> Int {
  claim result == @exact_load()

  @commands.sum(command => command.load())
}

pub fn Job.is_ended_by(self, canceled: Group) -> Bool {
  not @commands.is_empty() and @commands.all(command => command.is_ended_by(canceled))
}

// Returns whatever the job reads back.
pub fn Job.run(self, edit wall: Wall) -> List<Message> {
  proved require @is_for(wall.names())
  spec start = (old wall).cells()
  claim identical(wall.cells(), after_steps(start, steps_in(@commands)))
  claim identical(readings_in(result), read_during(start, steps_in(@commands)))
  claim every message in result {
    message.address != "/error" and message.address != "/canceled"
  }

  claim wall.names() == (old wall).names()

  var report = List<Message>()
  for _done, command in @commands {
    // So far, the wall is just what the messages before this one make of it.
    invariant identical(wall.cells(), after_steps(start, steps_in(@commands)[.._done]))

    // The report is just what they read back.
    invariant identical(readings_in(report), read_during(start, steps_in(@commands)[.._done]))

    wall.run(command, edit report)
  }

  proof readings_are_not_errors(start, steps_in(@commands))
  report
}
