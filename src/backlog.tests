import ./saved { nothing_saved }
import ./wall { Move }

fn at(second: Int) -> Moment { Moment.from_seconds(second) }
fn cue(second: Int) -> SavedCue { SavedCue { due: at(second), moves: [] } }

test "a cue that joins after the clock is set back isn't taken to have run" {
  var backlog = Backlog(), saved = Saved { ..nothing_saved, cues: [cue(9), cue(5), cue(4)] }
  backlog.note([:ran(at(4)), :ran(at(5))], [])
  backlog.note([:joined(cue(3)), :joined(cue(1)), :ran(at(1))], [])
  backlog.apply_to(edit saved)
  expect saved.cues == [cue(9), cue(3)]
}

test "cues that have come and gone take no room" {
  var backlog = Backlog()
  for second in 0..10 { backlog.note([:joined(cue(second)), :ran(at(second))], []) }
  expect backlog.joined.next_time() is none
}

// A cue with one move for each group of projectors.
fn turns(second: Int, groups: [u64]) -> SavedCue {
  moves = groups.map(bits => Move { targets: Group { bits }, changes: [:rotation(1.0)] })
  SavedCue { due: at(second), moves }
}

test "a cancel reaches the cues that came before it, saved or not, and none that came after" {
  var backlog = Backlog()
  var saved = Saved { ..nothing_saved, cues: [turns(1, [0b001, 0b111]), turns(2, [0b011])] }
  backlog.note([:joined(turns(3, [0b101, 0b010])), :canceled(Group { bits: 0b001 })], [])
  backlog.note([:joined(turns(4, [0b011])), :canceled(Group { bits: 0b010 })], [])
  backlog.note([:joined(turns(5, [0b011]))], [])
  backlog.apply_to(edit saved)
  expect saved.cues == [turns(1, [0b100]), turns(3, [0b100]), turns(4, [0b001]), turns(5, [0b011])]
}

test "cues that were called off take no room" {
  var backlog = Backlog()
  backlog.note([:joined(turns(1, [0b01, 0b11])), :canceled(Group { bits: 0b11 })], [])
  expect backlog.joined.next_time() is none
}

// A search for each cancel would take minutes, and so run out of time.
test "cancels stay quick while a stuck disk leaves a full room in the backlog" {
  var backlog = Backlog(), saved = copy nothing_saved
  for second in 0..99_000 { backlog.note([:joined(turns(second, [0b10]))], []) }
  for _ in 0..200_000 {
    backlog.note([:canceled(Group { bits: 0b01 }), :joined(turns(0, [0b01]))], [])
  }

  expect backlog.joined.sum(_ => 1) < 200_000
  backlog.apply_to(edit saved)
  expect saved.cues.size == 99_001
}
