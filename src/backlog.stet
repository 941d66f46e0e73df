// What has happened since the saver last looked. The saver has its own copy of the waiting cues, so
// the loop that runs them only ever passes on what's new, however many wait.
import ./marks { Marks, Marked }
import ./grid { Grid }
import ./journal { Event }
import ./saved { Saved, SavedCue }
import ./schedule { Schedule }

// A cue that joins and then runs leaves nothing here, and one that's called off only stays until
// the next sweep. So this doesn't keep growing while the disk is stuck.
pub type Backlog {
  grids: List<Grid> = [],     // in the wall's order, or empty if nothing has happened
  ran_until: Moment? = none,  // The saver's cues that were due by then have run.
  marks: Marks = Marks(),     // The saver's own cues all have the mark 0.
  joined: Schedule<Marked<SavedCue>> = Schedule(),
  moves_until_sweep: Int = 0,
}

pub fn Backlog.new() -> Backlog { Backlog {} }

// `grids` are as the events left them.
pub fn Backlog.note(edit self, take events: List<Event>, take grids: List<Grid>) {
  @grids = grids
  for event in take events {
    match take event {
      :joined(cue) => {
        @moves_until_sweep -= cue.moves.size
        @joined.add(cue.due, Marked { item: cue, mark: @marks.latest })
      }
      :ran(due) => {
        @ran_until = max(@ran_until else due, due)
        while @joined.take_due(due) is not none {}
      }
      :canceled(group) => {
        @marks.note_cancel(group)
        if @moves_until_sweep < 0 { @sweep() }
      }
    }
  }
}

// Clears away what's been called off. Unlike the Room, a backlog has no tally to say how much that
// is, so it goes by how much has joined. The next sweep waits for as many new moves as this one
// keeps, so a burst of cancels can't repeat it.
fn Backlog.sweep(edit self) {
  @joined.revise(cue => Marked {
    item: try cue.item.without(@marks.canceled_since(cue.mark)),
    mark: @marks.latest,
  })

  @moves_until_sweep = @joined.sum(cue => cue.item.moves.size)
}

pub fn Backlog.apply_to(take self, edit saved: Saved) {
  for place, grid in @grids { saved.projectors[place].grid = grid }

  // These come first, since a cue may have joined after a cancel, or after the clock was set back.
  if @ran_until is some(until) { saved.cues.retain(cue => cue.due > until) }
  canceled = @marks.canceled_since(0)
  if not canceled.is_empty() {
    saved.cues = saved.cues.filter_map(cue => cue.without(canceled))
  }

  while @joined.next_time() is some(due) and @joined.take_due(due) is some(cue) {
    if cue.item.without(@marks.canceled_since(cue.mark)) is some(left) { saved.cues.push(left) }
  }
}
