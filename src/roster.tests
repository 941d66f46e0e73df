test "a group can be cut down to any number of places" {
  count = each(0..=64)
  group = everybody.among_first(count)
  expect group.count() == count and group.is_empty() == (count == 0)
  expect not group.has(count)
}
