// The projectors and their grids. Each setting has the address /projector/NAME/SETTING.
import ./grid { Grid, Setting }
import ./osc { Message }

pub const max_projectors = 64
pub const max_name_size = 32

// These are the characters that OSC 1.0 allows in an address.
const name_characters = ascii_set_where(c => c is '!'..='~' and not "#*,/?[]\{}".has(c))

pub data Projector { name: Text, grid: Grid = Grid {} }

pub type Wall { pub readonly projectors: List<Projector> }

pub data BadNames { reason: Text }

pub fn Wall.new(names: [Text]) -> Wall fails BadNames {
  if not 1 <= names.size <= max_projectors {
    fail BadNames { reason: "name 1 to {max_projectors} projectors" }
  }

  if not names.all(name => is_name(name)) {
    fail BadNames {
      reason: "a name has 1 to {max_name_size} ASCII characters, with no spaces or # * , / ? [ ] \{ }",
    }
  }

  if Set.of(names).size < names.size { fail BadNames { reason: "two projectors share a name" } }
  Wall { projectors: names.map(name => Projector { name }) }
}

fn is_name(name: Str) -> Bool {
  1 <= name.size <= max_name_size and name.bytes.all(byte => name_characters.has(byte))
}

fn Projector.address(self, setting: Setting) -> Text { "/projector/{@name}/{setting.name}" }

// A message with arguments changes a setting, and one without asks for its value, which is
// returned.
pub fn Wall.run(edit self, message: Message) -> Message? {
  for edit projector in @projectors {
    setting = Setting.all.first_where(it => projector.address(it) == message.address) else continue
    if message.arguments.is_empty() {
      return Message { ..message, arguments: projector.grid.arguments(setting) }
    }

    projector.grid = projector.grid.changed(try setting.parse(message.arguments))
  }

  none
}
