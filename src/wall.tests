test "projectors need different names that an address can hold" {
  expect Wall(["left", "2", "top-left_1.a!", "n".repeat(32)]).projectors.size == 4
  expect Wall([each("", "a b", "a/b", "*", "a,b", "\{a", "é", "n".repeat(33))]) fails BadNames {
    ..,
  }

  expect Wall(["left", "right", "left"]) fails BadNames { .. }
}

test "a wall has 1 to 64 projectors" {
  expect Wall(List.filled_by(64, i => "{i}")).projectors.size == 64
  expect Wall(List.filled_by(each(0, 65), i => "{i}")) fails BadNames { .. }
}
