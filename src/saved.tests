import ./grid { Grid }
import ./samples { at, saved_cue, shift }

fn scaled(name: Name, scale: grid.Scale) -> Projector { Projector { name, grid: Grid { scale } } }

fn sample() -> Saved {
  Saved {
    projectors: [scaled("left", 2.0), scaled("right", 3.0)],
    left_out: [scaled("top", 4.0)],
    cues: [
      saved_cue(at(2), [shift(0b11, 10.0), shift(0b10, 20.0), shift(0b01, 30.0)]),
      saved_cue(at(1), [shift(0b10, 40.0)]),
    ],
  }
}

test "what's saved reads back" (saved: Saved) { expect decode(saved.encode()) == saved }

test "a flipped bit, a missing end or an extra byte is damage" {
  contents = sample().encode()
  for place in 0..contents.size {
    expect decode(contents[..place]) is none
    for bit in 0..8 {
      var flipped = copy contents
      flipped[place] ^= 1 << bit
      expect decode(flipped) is none
    }
  }

  expect decode(contents + [0]) is none
  expect decode(List.filled(each(8, contents.size), u8(0))) is none
}

test "grids and cues go by name, and a cue reaches neither a newcomer nor one that's back" {
  expect sample().fitted_to(Wall(["top", "middle", "left"])) == Saved {
    projectors: [scaled("top", 4.0), scaled("middle", 1.0), scaled("left", 2.0)],
    left_out: [scaled("right", 3.0)],
    cues: [saved_cue(at(2), [shift(0b100, 10.0), shift(0b100, 30.0)])],
  }
}

test "a projector that was left out gets its grid back, but not its cues" {
  expect sample().fitted_to(Wall(["left"])).fitted_to(Wall(["left", "right"]))
    == Saved { ..sample(), cues: [saved_cue(at(2), [shift(0b01, 10.0), shift(0b01, 30.0)])] }
}

test "a cue follows a projector from the last of 64 places to the first" {
  names = List.filled_by(64, i => "{i}")
  saved = Saved {
    ..nothing_saved.fitted_to(Wall(names)),
    cues: [saved_cue(at(1), [shift(1 << 63, 5.0)])],
  }

  expect saved.fitted_to(Wall(names.reversed())).cues == [saved_cue(at(1), [shift(1, 5.0)])]
}
