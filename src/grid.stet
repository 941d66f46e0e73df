// One projector's grid, and how its settings are written as OSC arguments.
import ./osc { Argument }

pub type Finite = F32 where it.is_finite()
pub type Scale = F32 where it.is_finite() and it > 0.0

pub data Grid {
  x: Finite = 0.0,
  y: Finite = 0.0,
  scale: Scale = 1.0,
  rotation: Finite = 0.0,  // in degrees
  is_visible: Bool = true,
}

// A setting's name is the last part of its address.
pub table Setting | takes: Str {
  position        | "two finite numbers"
  scale           | "one finite number above 0"
  rotation        | "one finite number"
  visible         | "0, 1, on or off"
}

pub type Change = position(Finite, Finite) | scale(Scale) | rotation(Finite) | visible(Bool)

// Returns none if the arguments aren't what the setting takes.
pub fn Setting.parse(self, arguments: [Argument]) -> Change? {
  match (self, arguments) {
    (:position, [x, y]) => :position(try number(x), try number(y))
    (:scale, [factor]) => :scale(try Scale.of(try number(factor)))
    (:rotation, [degrees]) => :rotation(try number(degrees))
    (:visible, [state]) => :visible(try switch(state))
    else => none
  }
}

fn number(argument: Argument) -> Finite? {
  match argument {
    :int(value) => Finite.of(F32(value))
    :float(value) => Finite.of(value)
    :string(_) => none
  }
}

// Control surfaces send a toggle as an integer or as a float.
fn switch(argument: Argument) -> Bool? {
  match argument {
    :int(0) | :string("off") => false
    :int(1) | :string("on") => true
    :float(value) if value == 0.0 or value == 1.0 => value == 1.0
    else => none
  }
}

pub fn Grid.changed(self, change: Change) -> Grid {
  match change {
    :position(x, y) => Grid { ..self, x, y }
    :scale(scale) => Grid { ..self, scale }
    :rotation(rotation) => Grid { ..self, rotation }
    :visible(is_visible) => Grid { ..self, is_visible }
  }
}

// Returns the arguments that would give a setting its present value.
pub fn Grid.arguments(self, setting: Setting) -> List<Argument> {
  match setting {
    :position => [:float(@x), :float(@y)]
    :scale => [:float(@scale)]
    :rotation => [:float(@rotation)]
    :visible => [:int(if @is_visible { 1 } else { 0 })]
  }
}
