import ./saved { nothing_saved }

fn at(second: Int) -> Moment { Moment.from_seconds(second) }
fn cue(second: Int) -> SavedCue { SavedCue { due: at(second), moves: [] } }

test "a cue that joins after the clock is set back isn't taken to have run" {
  var backlog = Backlog(), saved = Saved { ..nothing_saved, cues: [cue(9), cue(5), cue(4)] }
  backlog.note([:ran(at(4)), :ran(at(5))], [])
  backlog.note([:joined(cue(3)), :joined(cue(1)), :ran(at(1))], [])
  backlog.apply_to(edit saved)
  expect saved.cues == [cue(9), cue(3)]
}

test "cues that have come and gone take no room" {
  var backlog = Backlog()
  for second in 0..10 { backlog.note([:joined(cue(second)), :ran(at(second))], []) }
  expect backlog.joined.next_time() is none
}
