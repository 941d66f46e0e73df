test "each mark gives the projectors of all the cancels after it" (groups: List<Group>) {
  var cancels = Cancels(), later = nobody
  for group in groups { cancels.note(group) }
  expect cancels.since(groups.size) == nobody
  for mark, group in reverse groups {
    later = later.plus(group)
    expect cancels.since(mark) == later
  }
}
