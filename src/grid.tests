const start = Grid { x: 1.0, y: 2.0, scale: 3.0, rotation: 4.0, is_visible: true }

fn after(setting: Setting, arguments: [Argument]) -> Grid? {
  start.changed(try setting.parse(arguments))
}

test "each setting changes its own part of a grid, by an integer or a float" {
  expect after(:position, [:int(-7), :float(0.5)]) == Grid { ..start, x: -7.0, y: 0.5 }
  expect after(:scale, [:float(0.25)]) == Grid { ..start, scale: 0.25 }
  expect after(:rotation, [:int(-450)]) == Grid { ..start, rotation: -450.0 }
  expect after(:visible, [:int(0)]) == Grid { ..start, is_visible: false }
}

test "visibility is a number or a word" {
  expect Setting.visible.parse([each(:int(1), :float(1.0), :string("on"))]) == :visible(true)
  expect Setting.visible.parse([each(:int(0), :float(0.0), :string("off"))]) == :visible(false)
  expect Setting.visible.parse([each(:int(2), :int(-1), :float(0.5), :string("On"))]) is none
}

test "a setting refuses what isn't a finite number" {
  bad: Argument =
    each(:float(F32.nan()), :float(F32.infinity()), :float(-F32.infinity()), :string("1"))
  expect after(each(:scale, :rotation, :visible), [bad]) is none
  expect after(:position, [bad, :int(1)]) is none and after(:position, [:int(1), bad]) is none
}

test "a scale is above zero" {
  expect after(:scale, [each(:int(0), :int(-1), :float(-0.0))]) is none
}

test "a setting refuses too many or too few arguments" {
  setting = each(Setting.all)
  count = each(0..4)
  wanted = if setting is :position { 2 } else { 1 }
  expect (after(setting, List.filled(count, Argument.int(1))) is not none) == (count == wanted)
}

test "what's read back from a grid restores it" (saved: Grid, other: Grid) {
  var grid = other
  for setting in Setting.all {
    grid = grid.changed(setting.parse(saved.arguments(setting)) else panic("it was refused"))
  }

  expect grid == saved
}
