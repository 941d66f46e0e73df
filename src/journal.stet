// What the saver has yet to be told. Read-backs aren't saved, so they leave nothing here.
import ./job { Job }
import ./roster { Group }
import ./saved { SavedCue }

pub type Event =
  | joined(SavedCue)  // It began to wait.
  | ran(Moment)       // A cue for this time set something. Every cue due by then ran with it.
  | canceled(Group)   // These projectors lost their share of the cues that were waiting.

// Without a data folder the journal is off, and notes nothing.
pub type Journal { is_on: Bool, events: List<Event> = [] }

pub fn Journal.new(is_on: Bool) -> Journal { Journal { is_on } }

pub fn Journal.note_joined<Sender>(edit self, job: Job<Sender>) {
  if not @is_on { return }
  moves = job.commands.filter_map(command => command.to_move())
  if not moves.is_empty() { @events.push(:joined(SavedCue { due: job.due, moves })) }
}

pub fn Journal.note_ran<Sender>(edit self, job: Job<Sender>) {
  if @is_on and job.commands.any(command => command.action is :change(_)) {
    @events.push(:ran(job.due))
  }
}

pub fn Journal.note_canceled(edit self, projectors: Group) {
  if @is_on { @events.push(:canceled(projectors)) }
}

pub fn Journal.take_events(edit self) -> List<Event> { replace(edit @events, []) }
