import ./osc { Argument }

test "projectors need different names that an address can hold" {
  expect Wall(["left", "2", "top-left_1.a!", "n".repeat(32)]).projectors.size == 4
  expect Wall([each("", "a b", "a/b", "*", "a,b", "\{a", "é", "n".repeat(33))]) fails BadNames {
    ..,
  }

  expect Wall(["left", "right", "left"]) fails BadNames { .. }
}

test "a wall has 1 to 64 projectors" {
  expect Wall(List.filled_by(64, i => "{i}")).projectors.size == 64
  expect Wall(List.filled_by(each(0, 65), i => "{i}")) fails BadNames { .. }
}

fn four_projectors() -> Wall { Wall(["left", "right", "top1", "top2"]) }

fn Wall.send(edit self, address: Str, arguments: [Argument] = []) -> List<Message> {
  var report = List<Message>()
  if @command(Message { address, arguments }) is some(command) { @run(command, edit report) }
  report
}

fn changed_by(address: Str) -> Text {
  var wall = four_projectors()
  _ = wall.send(address, [:int(2)])
  wall.projectors
    .filter(projector => projector.grid != Grid {})
    .map(projector => projector.name)
    .join(" ")
}

test "a pattern changes the grids that it matches, and no others" {
  expect changed_by("/projector/left/scale") == "left"
  expect changed_by("/projector/*/scale") == "left right top1 top2"
  expect changed_by("/*/top?/rot*") == "top1 top2"
  expect changed_by("/projector/top[!1]/scale") == "top2"
  expect changed_by(`/projector/{right,top1,right}/scale`) == "right top1"
}

test "a pattern has to match all three parts of an address" {
  address = each(
    "/",
    "/*",
    "/*/*",
    "/*/*/*/*",
    "//scale",
    "/projector/left/scale/",
    "/projector//scale",
    "/lamp/left/scale",
    "/projector/top/scale",
    "/projector/left/size",
  )
  expect four_projectors().command(Message { address, arguments: [:int(2)] }) is none
}

test "a pattern may change several settings, if its arguments suit them all" {
  var wall = four_projectors()
  _ = wall.send(`/projector/left/{scale,rotation}`, [:int(2)])
  expect wall.projectors[0].grid == Grid { scale: 2.0, rotation: 2.0 }
  expect wall.send("/projector/left/*", [:int(1)]) fails BadArguments { setting: :position }
}

test "a message with no arguments reads back what it matches" {
  var wall = four_projectors()
  expect wall.send("/projector/top2/visible", [:string("off")]).is_empty()
  expect wall.send("/projector/top?/[sv]*") == [
    Message { address: "/projector/top1/scale", arguments: [:float(1.0)] },
    Message { address: "/projector/top1/visible", arguments: [:int(1)] },
    Message { address: "/projector/top2/scale", arguments: [:float(1.0)] },
    Message { address: "/projector/top2/visible", arguments: [:int(0)] },
  ]
}
