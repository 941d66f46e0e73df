// One projector's grid, and how its settings are written as OSC arguments.
import ./osc { Argument }

pub type Finite = F32 where it.is_finite()

pub data Grid { x: Finite = 0.0, y: Finite = 0.0 }

// A setting's name is the last part of its address.
pub table Setting | takes: Str {
  position        | "two finite numbers"
}

pub type Change = position(Finite, Finite)

// Returns none if the arguments aren't what the setting takes.
pub fn Setting.parse(self, arguments: [Argument]) -> Change? {
  match (self, arguments) {
    (:position, [x, y]) => :position(try number(x), try number(y))
    else => none
  }
}

fn number(argument: Argument) -> Finite? {
  match argument {
    :int(value) => Finite.of(F32(value))
    :float(value) => Finite.of(value)
    :string(_) => none
  }
}

pub fn Grid.changed(self, change: Change) -> Grid {
  match change {
    :position(x, y) => Grid { x, y }
  }
}

// Returns the arguments that would give a setting its present value.
pub fn Grid.arguments(self, setting: Setting) -> List<Argument> {
  match setting {
    :position => [:float(@x), :float(@y)]
  }
}
