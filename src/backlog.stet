// What has happened since the saver last looked. The saver has its own copy of the waiting cues, so
// the loop that runs them only ever passes on what's new, however many wait.
import ./grid { Grid }
import ./roster { Group, nobody }
import ./saved { Saved, SavedCue }
import ./schedule { Schedule }

pub type Event =
  | joined(SavedCue)  // It began to wait.
  | ran(Moment)       // A cue for this time set something. Every cue due by then ran with it.
  | canceled(Group)   // These projectors lost their share of the cues that were waiting.

// A cue that joins and then runs or is called off leaves nothing here, so this doesn't grow while
// the disk is stuck.
pub type Backlog {
  grids: List<Grid> = [],     // in the wall's order, or empty if nothing has happened
  ran_until: Moment? = none,  // The saver's cues that were due by then have run.
  canceled: Group = nobody,   // These projectors have lost their share of the saver's cues.
  joined: Schedule<SavedCue> = Schedule(),
}

pub fn Backlog.new() -> Backlog { Backlog {} }

// `grids` are as the events left them.
pub fn Backlog.note(edit self, take events: List<Event>, take grids: List<Grid>) {
  @grids = grids
  for event in take events {
    match take event {
      :joined(cue) => @joined.add(cue.due, cue)
      :ran(due) => {
        @ran_until = max(@ran_until else due, due)
        while @joined.take_due(due) is not none {}
      }
      :canceled(group) => {
        @canceled = @canceled.plus(group)
        @joined.revise(cue => cue.without(group))
      }
    }
  }
}

pub fn Backlog.apply_to(take self, edit saved: Saved) {
  for place, grid in @grids { saved.projectors[place].grid = grid }

  // These come first, since a cue may have joined after a cancel, or after the clock was set back.
  if @ran_until is some(until) { saved.cues.retain(cue => cue.due > until) }
  if not @canceled.is_empty() {
    saved.cues = saved.cues.filter_map(cue => cue.without(@canceled))
  }

  while @joined.next_time() is some(due) and @joined.take_due(due) is some(cue) {
    saved.cues.push(cue)
  }
}
