import ./roster { Group }
import ./samples { at, saved_cue, shift }
import ./saved { nothing_saved }

test "a cue that joins after the clock is set back isn't taken to have run" {
  var backlog = Backlog()
  var saved = Saved {
    ..nothing_saved,
    cues: [saved_cue(at(9)), saved_cue(at(5)), saved_cue(at(4))],
  }

  backlog.note([:ran(at(4)), :ran(at(5))], [])
  backlog.note([:joined(saved_cue(at(3))), :joined(saved_cue(at(1))), :ran(at(1))], [])
  backlog.apply_to(edit saved)
  expect saved.cues == [saved_cue(at(9)), saved_cue(at(3))]
}

test "cues that have come and gone take no room" {
  var backlog = Backlog()
  for second in 0..10 {
    backlog.note([:joined(saved_cue(at(second))), :ran(at(second))], [])
  }

  expect backlog.joined.next_time() is none
}

test "a cancel reaches the cues that came before it, saved or not, and none that came after" {
  var backlog = Backlog()
  var saved = Saved {
    ..nothing_saved,
    cues: [saved_cue(at(1), [shift(0b001), shift(0b111)]), saved_cue(at(2), [shift(0b011)])],
  }

  backlog.note(
    [:joined(saved_cue(at(3), [shift(0b101), shift(0b010)])), :canceled(Group { bits: 0b001 })],
    [],
  )
  backlog.note([:joined(saved_cue(at(4), [shift(0b011)])), :canceled(Group { bits: 0b010 })], [])
  backlog.note([:joined(saved_cue(at(5), [shift(0b011)]))], [])
  backlog.apply_to(edit saved)
  expect saved.cues == [
    saved_cue(at(1), [shift(0b100)]),
    saved_cue(at(3), [shift(0b100)]),
    saved_cue(at(4), [shift(0b001)]),
    saved_cue(at(5), [shift(0b011)]),
  ]
}

test "cues that were called off take no room" {
  var backlog = Backlog()
  backlog.note(
    [:joined(saved_cue(at(1), [shift(0b01), shift(0b11)])), :canceled(Group { bits: 0b11 })],
    [],
  )
  expect backlog.joined.next_time() is none
}

// A search for each cancel would take minutes, and so run out of time.
test "cancels stay quick while a stuck disk leaves a full room in the backlog" {
  var backlog = Backlog(), saved = copy nothing_saved
  for second in 0..99_000 {
    backlog.note([:joined(saved_cue(at(second), [shift(0b10)]))], [])
  }

  for _ in 0..200_000 {
    backlog.note([:canceled(Group { bits: 0b01 }), :joined(saved_cue(at(0), [shift(0b01)]))], [])
  }

  expect backlog.joined.sum(_ => 1) < 200_000
  backlog.apply_to(edit saved)
  expect saved.cues.size == 99_001
}
