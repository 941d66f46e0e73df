// One projector's grid, and how its settings are written as OSC arguments.
import ./osc { Argument }

pub type Finite = F32 where it.is_finite()
pub type Scale = F32 where it.is_finite() and it > 0.0

pub data Grid {
  x: Finite = 0.0,
  y: Finite = 0.0,
  scale: Scale = 1.0,
  rotation: Finite = 0.0,  // in degrees
  is_visible: Bool = true,
}

// A setting's name is the last part of its address.
pub table Setting | takes: Str {
  position        | "two finite numbers"
  scale           | "one finite number above 0"
  rotation        | "one finite number"
  visible         | "0, 1, on or off"
}

pub type Change = position(Finite, Finite) | scale(Scale) | rotation(Finite) | visible(Bool)

// What a setting holds: its numbers, or for `visible`, a 0 or a 1.
pub spec fn Grid.value(self, setting: Setting) -> [F32] {
  match setting {
    :position => [@x, @y]
    :scale => [@scale]
    :rotation => [@rotation]
    :visible => [if @is_visible { 1.0 } else { 0.0 }]
  }
}

// The settings cover the whole grid, so a claim about each of them leaves nothing out.
pub proof fn settings_are_all_of_a_grid(a: Grid, b: Grid) {
  require every setting: Setting { identical(a.value(setting), b.value(setting)) }
  claim identical(a, b)
}

// The table of addresses in README.md.
pub spec fn Setting.suits(self, arguments: [Argument]) -> Bool {
  match self {
    :position => arguments is [x, y] and is_number(x) and is_number(y)
    :scale => arguments is [factor] and is_number(factor) and amount(factor) > 0.0
    :rotation => arguments is [degrees] and is_number(degrees)
    :visible => arguments is [state] and (means(state, 0, "off") or means(state, 1, "on"))
  }
}

// The value that a setting is given by arguments that suit it.
pub spec fn Setting.value_of(self, arguments: [Argument]) -> [F32] {
  if self is :visible {
    [if arguments is [state] and means(state, 1, "on") { 1.0 } else { 0.0 }]
  } else {
    arguments.map(argument => amount(argument))
  }
}

pub spec fn amount(argument: Argument) -> F32 {
  match argument {
    :int(value) => F32(value)
    :float(value) => value
    :string(_) => F32.nan()
  }
}

spec fn is_number(argument: Argument) -> Bool { amount(argument).is_finite() }

spec fn means(argument: Argument, digit: i32, word: Str) -> Bool {
  match argument {
    :int(value) => value == digit
    :float(value) => value == F32(digit)
    :string(text) => text == word
  }
}

pub spec fn Change.setting(self) -> Setting {
  match self {
    :position(_, _) => :position
    :scale(_) => :scale
    :rotation(_) => :rotation
    :visible(_) => :visible
  }
}

pub spec fn Change.value(self) -> [F32] {
  match self {
    :position(x, y) => [x, y]
    :scale(scale) => [scale]
    :rotation(rotation) => [rotation]
    :visible(is_visible) => [if is_visible { 1.0 } else { 0.0 }]
  }
}

// Returns none if the arguments aren't what the setting takes.
pub fn Setting.parse(self, arguments: [Argument]) -> Change? {
  claim (result is not none) == @suits(arguments)
  claim if result is some(change) {
    change.setting() == self and identical(change.value(), @value_of(arguments))
  }

  match (self, arguments) {
    (:position, [x, y]) => :position(try number(x), try number(y))
    (:scale, [factor]) => :scale(try Scale.of(try number(factor)))
    (:rotation, [degrees]) => :rotation(try number(degrees))
    (:visible, [state]) => :visible(try switch(state))
    else => none
  }
}

fn number(argument: Argument) -> Finite? {
  match argument {
    :int(value) => Finite.of(F32(value))
    :float(value) => Finite.of(value)
    :string(_) => none
  }
}

// Control surfaces send a toggle as an integer or as a float.
fn switch(argument: Argument) -> Bool? {
  match argument {
    :int(0) | :string("off") => false
    :int(1) | :string("on") => true
    :float(value) if value == 0.0 or value == 1.0 => value == 1.0
    else => none
  }
}

pub fn Grid.changed(self, change: Change) -> Grid {
  claim every setting: Setting {
    identical(
      result.value(setting),
      if setting == change.setting() { change.value() } else { @value(setting) },
    )
  }

  match change {
    :position(x, y) => Grid { ..self, x, y }
    :scale(scale) => Grid { ..self, scale }
    :rotation(rotation) => Grid { ..self, rotation }
    :visible(is_visible) => Grid { ..self, is_visible }
  }
}

// Returns the arguments that would give a setting its present value.
pub fn Grid.arguments(self, setting: Setting) -> List<Argument> {
  claim setting.suits(result) and identical(setting.value_of(result), @value(setting))
  claim identical(result.map(argument => amount(argument)), @value(setting))

  match setting {
    :position => [:float(@x), :float(@y)]
    :scale => [:float(@scale)]
    :rotation => [:float(@rotation)]
    :visible => [:int(if @is_visible { 1 } else { 0 })]
  }
}
