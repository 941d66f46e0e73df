// The projectors and their grids. Each setting has the address /projector/NAME/SETTING.
part proofs/wall

import ./grid { Change, Grid, Setting }
import ./meaning {
  Address, Cell, Kept, Reading, Step, after_kept, after_message, after_step, is_valid, reaches_any,
  read_back, read_in, reading_in, reading_of,
}
import ./osc { Message }
import ./pattern { BadPattern, Part }
import ./roster { Group, Name, Roster, max_name_size, max_projectors, nobody }

// These are the characters that OSC 1.0 allows in an address.
const name_characters = ascii_set_where(c => c is '!'..='~' and not "#*,/?[]\{}".has(c))

pub data Projector { name: Name, grid: Grid = Grid {} }

// Each part of an address is matched against a roster of the names that it can have.
pub type Wall {
  pub readonly projectors: List<Projector>,
  roots: Roster,
  projector_names: Roster,
  setting_names: Roster,
}
  claim @projectors.size <= max_projectors and @names().all_distinct(name => name)
  claim @roots.names == ["projector"] and @projector_names.names == @names()
  claim @setting_names.names == Setting.all.map(setting => setting.name)

pub spec fn Wall.names(self) -> [Name] { @projectors.map(projector => projector.name) }

pub spec fn addresses_of(names: [Name]) -> [Address] {
  names.flat_map(name => Setting.all.map(setting => Address { name, setting }))
}

pub spec fn Wall.cells(self) -> [Cell] { @projectors.flat_map(projector => projector.cells()) }

spec fn Projector.cells(self) -> [Cell] { Setting.all.map(setting => @cell(setting)) }

spec fn Projector.cell(self, setting: Setting) -> Cell {
  Cell { address: Address { name: @name, setting }, value: @grid.value(setting) }
}

pub spec fn readings_in(report: [Message]) -> [Reading] {
  report.map(message => reading_in(message))
}

pub data BadNames { reason: LogLine }

pub fn Wall.new(names: [Text]) -> Wall fails BadNames {
  claim if succeeds {
    result.names() == names
      and every projector in result.projectors { identical(projector.grid, Grid {}) }
  }

  if not 1 <= names.size <= max_projectors {
    fail BadNames { reason: "name 1 to {max_projectors} projectors" }
  }

  if not names.all(name => is_name(name)) {
    fail BadNames {
      reason: "a name has 1 to {max_name_size} ASCII characters, with no spaces or # * , / ? [ ] \{ }",
    }
  }

  if Set.of(names).size < names.size { fail BadNames { reason: "two projectors share a name" } }
  Wall {
    projectors: names.map(name => Projector { name }),
    roots: Roster(["projector"]),
    projector_names: Roster(names.map(name => name)),
    setting_names: Roster(Setting.all.map(setting => setting.name)),
  }
}

pub fn Wall.set_grids(edit self, projectors: [Projector]) {
  proved require projectors.map(projector => projector.name) == @names()
  claim identical(@projectors, projectors)

  @projectors = projectors
}

fn is_name(name: Str) -> Bool {
  1 <= name.size <= max_name_size and name.bytes.all(byte => name_characters.has(byte))
}

pub type Action = change(List<Change>) | report(List<Setting>)

// A message that has been matched and checked, so that running it is quick and can't fail.
pub data Command {
  targets: Group,  // by each projector's place on the wall
  action: Action,
  step: ProofOnly<Step>,
}

// Whether the command does what its step says, on a wall with these names.
pub spec fn Command.is_for(self, names: [Name]) -> Bool {
  opaque

  match @step {
    :sent(message) => @follows(message, names)
    :spared(message, named) => @spares(message, named, names)
    :kept(kept) => @resumes(kept, names)
  }
}

spec fn Command.resumes(self, kept: Kept, names: [Name]) -> Bool {
  names.size <= max_projectors
    and @action is :change(changes)
    and identical(changes, kept.changes)
    and (every at in names.size..max_projectors { not @targets.has(at) })
    and every at, name in names { @targets.has(at) == kept.names.has(name) }
}

spec fn Command.follows(self, message: Message, names: [Name]) -> Bool {
  opaque

  names.size <= max_projectors
    and @action.is_for(message)
    and not @action.settings().is_empty()
    and (every at in names.size..max_projectors { not @targets.has(at) })
    and every at, name in names {
      settings_for(message, name) == if @targets.has(at) { @action.settings() } else { [] }
    }
}

spec fn Command.spares(self, message: Message, named: [Name], names: [Name]) -> Bool {
  opaque

  names.size <= max_projectors
    and @action is :change(_)
    and @action.is_for(message)
    and not @action.settings().is_empty()
    and (every at in names.size..max_projectors { not @targets.has(at) })
    and every at, name in names {
      if named.has(name) {
        not @targets.has(at)
      } else {
        settings_for(message, name) == if @targets.has(at) { @action.settings() } else { [] }
      }
    }
}

// Returns how many settings the command reads back.
pub fn Command.readings(self) -> Int {
  match @action {
    :change(_) => 0
    :report(settings) => @targets.count() * settings.size
  }
}

// The room that the message takes while it waits: 1 for a change, or 1 for each setting that it
// reads back.
pub fn Command.load(self) -> Int { max(@readings(), 1) }

pub data BadArguments { setting: Setting }

// A message with arguments changes the settings that it matches, and one without reads them back.
// Returns none if it matches nothing.
pub fn Wall.command(self, message: Message) -> Command? fails BadPattern | BadArguments {
  claim succeeds == is_valid(message, addresses_of(@names()))
  claim if succeeds {
    (result is not none) == reaches_any(message, addresses_of(@names()))
  }

  claim if succeeds and result is some(command) {
    identical(command.step, Step.sent(message)) and command.is_for(@names())
  }

  proof every_setting_has_an_address(@names(), message)
  [root, name, last] = pattern.parse(message.address) else return none
  targets = @named_by(root, name)
  if targets.is_empty() { return none }

  chosen = last.select(@setting_names)
  settings = Setting.all.filter(setting => chosen.has(Int(setting)))
  spec texts = pattern.parts_of(message.address.bytes)
  prove every at, projector in @projectors {
    targets.has(at) == pattern.text_matches(texts[1], projector.name.bytes)
  }

  prove settings
    == Setting.all.filter(setting => pattern.text_matches(texts[2], setting.name.bytes))
  prove every at, projector in @projectors {
    settings_for(message, projector.name) == if targets.has(at) { settings } else { [] }
  }

  prove every at in @names().size..max_projectors { not targets.has(at) }
  if settings.is_empty() { return none }
  if message.arguments.is_empty() {
    return Command { targets, action: :report(settings), step: proof_only(Step.sent(message)) }
  }

  changes =
    settings.map(setting => setting.parse(message.arguments) else fail BadArguments { setting })
  prove Action.change(changes).settings() == settings
  prove Action.change(changes).is_for(message)
  Command { targets, action: :change(changes), step: proof_only(Step.sent(message)) }
}

// Returns the projectors that the first two parts of an address match.
fn Wall.named_by(self, root: Part, name: Part) -> Group {
  claim every at in 0..max_projectors {
    result.has(at)
      == (at < @projectors.size
        and root.describes("projector".bytes)
        and name.describes(@projectors[at].name.bytes))
  }

  if not root.select(@roots).has(0) { return nobody }
  name.select(@projector_names).among_first(@projectors.size)
}

// The last part has to be spelled out, so that no pattern calls cues off by accident.
pub fn is_cancel(message: Message) -> Bool {
  claim if pattern.parts_of(message.address.bytes) is [_, _, last] {
    result == (last == "cancel".bytes)
  }

  claim if result {
    every address: Address { not meaning.matches(message, address) }
  }

  message.address.ends_with("/cancel")
}

// Returns the projectors that a cancel names.
pub fn Wall.canceled_by(self, message: Message) -> Group fails BadPattern {
  proved require is_cancel(message)
  claim succeeds == is_valid(message, addresses_of(@names()))
  claim if succeeds {
    every at in 0..max_projectors {
      result.has(at) == (at < @names().size and meaning.cancels(message, @names()[at]))
    }
  }

  [root, name, _] = pattern.parse(message.address) else return nobody
  @named_by(root, name)
}

// All of one packet's cancels, as the projectors that they name.
pub data Cancel { targets: Group, named: ProofOnly<List<Name>> }

pub spec fn Cancel.is_for(self, names: [Name]) -> Bool {
  names.size <= max_projectors
    and (every name in @named { names.has(name) })
    and every at in 0..max_projectors {
      @targets.has(at) == (at < names.size and @named.has(names[at]))
    }
}

// Returns the projectors that the command changes.
pub fn Command.changed(self) -> Group {
  if @action is :change(_) { @targets } else { nobody }
}

// Whether cancels for these projectors take all that the command had to do.
pub fn Command.is_ended_by(self, canceled: Group) -> Bool {
  not @changed().is_empty() and @changed().minus(canceled).is_empty()
}

pub spec fn Cancel.affects(self, command: Command) -> Bool { command.changed().meets(@targets) }

pub spec fn Cancel.ends(self, command: Command) -> Bool { command.is_ended_by(@targets) }

pub spec fn Command.sparing(self, cancel: Cancel) -> Command {
  if not cancel.affects(self) { return self }
  Command {
    targets: @targets.minus(cancel.targets),
    step: proof_only(@step.sparing(cancel.named)),
    action: @action,
  }
}

// What's saved of a message that sets something. It has the projectors that the message matched,
// by their places on the wall, and not its pattern, which could match a newcomer.
pub data Move { targets: Group, changes: List<Change> }

// The move by name, if it was saved on a wall with the names `was`, and the wall now has `names`.
pub spec fn Move.by_name(self, was: [Name], names: [Name]) -> Kept {
  Kept { names: names.filter(name => @matched(was, name)), changes: @changes }
}

pub spec fn Move.matched(self, was: [Name], name: Name) -> Bool {
  was.find(name) is some(place) and place < max_projectors and @targets.has(place)
}

pub fn Wall.command_for(self, move: Move) -> Command {
  claim identical(result.step, Step.kept(move.by_name(@names(), @names())))
  claim result.is_for(@names())

  Command {
    targets: move.targets.among_first(@projectors.size),
    action: :change(move.changes),
    step: proof_only(Step.kept(move.by_name(@names(), @names()))),
  }
}

pub spec fn Move.stands_for(self, command: Command) -> Bool {
  command.action is :change(changes)
    and identical(@changes, changes)
    and every at in 0..max_projectors { @targets.has(at) == command.targets.has(at) }
}

// Returns none for a read-back, which isn't saved.
pub fn Command.to_move(self) -> Move? {
  claim never panics
  claim (result is none) == (@action is :report(_))
  claim if result is some(move) { move.stands_for(self) }

  :change(changes) = @action else return none
  Move { targets: @targets, changes }
}

spec fn after_changes(grid: Grid, changes: [Change]) -> Grid {
  last = changes.last() else return grid
  after_changes(grid, changes[..changes.size - 1]).changed(last)
}

// Adds whatever the command reads back to `report`.
pub fn Wall.run(edit self, command: Command, edit report: List<Message>) {
  claim never panics

  // Each setting that the message matches gets the message's value, and the others keep theirs.
  claim if command.is_for(@names()) {
    identical(@cells(), after_step((old self).cells(), command.step))
  } by {
    if command.is_for(@names()) { wall_follows_step(old @projectors, @projectors, command) }
  }

  // It reads back each setting that the message asks for, once, and in the wall's order.
  claim if command.is_for(@names()) {
    identical(
      readings_in(report),
      readings_in(old report) + read_in((old self).cells(), command.step),
    )
  } by {
    if command.is_for(@names()) { projectors_read_for_step(old @projectors, command) }
  }

  claim @names() == (old self).names()

  for at, edit projector in @projectors {
    invariant identical(
      readings_in(report),
      readings_in(old report) + read_by(command, (old @projectors)[..at]),
    )
    invariant every place, before in old @projectors {
      identical(
        @projectors[place],
        if place < at { after_command(before, place, command) } else { before },
      )
    }

    if command.targets.has(at) { projector.run(command.action, edit report) }
  }
}

fn Projector.run(edit self, action: Action, edit report: List<Message>) {
  claim match action {
    :change(changes) => identical(self, Projector {
      ..old self,
      grid: after_changes(old @grid, changes),
    }) and identical(report, old report)
    :report(settings) => identical(self, old self)
      and identical(readings_in(report), readings_in(old report) + @readings(settings))
  }

  match action {
    :change(changes) => for change in changes { @grid = @grid.changed(change) }
    :report(settings) => for setting in settings { report.push(@reading(setting)) }
  }
}

fn Projector.reading(self, setting: Setting) -> Message {
  claim identical(reading_in(result), reading_of(@cell(setting)))

  Message { address: "/projector/{@name}/{setting.name}", arguments: @grid.arguments(setting) }
}
