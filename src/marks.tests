test "each mark gives the projectors of all the cancels after it" (groups: List<Group>) {
  var marks = Marks(), later = nobody
  for group in groups { marks.note_cancel(group) }
  expect marks.canceled_since(groups.size) == nobody
  for mark, group in reverse groups {
    later = later.plus(group)
    expect marks.canceled_since(mark) == later
  }
}
