// What has happened since the saver last looked. The saver has its own copy of the waiting cues, so
// the loop that runs them only ever passes on what's new, however many wait.
import ./grid { Grid }
import ./saved { Saved, SavedCue }
import ./schedule { Schedule }

pub type Event =
  | joined(SavedCue)  // It began to wait.
  | ran(Moment)       // A cue for this time set something. Every cue due by then ran with it.

// A cue that joins and runs leaves nothing here, so this doesn't grow while the disk is stuck.
pub type Backlog {
  grids: List<Grid> = [],     // in the wall's order, or empty if nothing has happened
  ran_until: Moment? = none,  // The saver's cues that were due by then have run.
  joined: Schedule<SavedCue> = Schedule(),
}

pub fn Backlog.new() -> Backlog { Backlog {} }

// `grids` are as the events left them.
pub fn Backlog.note(edit self, take events: List<Event>, take grids: List<Grid>) {
  @grids = grids
  for event in take events {
    match take event {
      :joined(cue) => @joined.add(cue.due, cue)
      :ran(due) => {
        @ran_until = max(@ran_until else due, due)
        while @joined.take_due(due) is not none {}
      }
    }
  }
}

pub fn Backlog.apply_to(take self, edit saved: Saved) {
  for place, grid in @grids { saved.projectors[place].grid = grid }

  // This comes first, since a cue that joined after the clock was set back may be due earlier.
  if @ran_until is some(until) { saved.cues.retain(cue => cue.due > until) }
  while @joined.next_time() is some(due) and @joined.take_due(due) is some(cue) {
    saved.cues.push(cue)
  }
}
