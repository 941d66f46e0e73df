// Why a command, which goes by places on the wall, does what its message's text says.
part of wall

spec fn settings_for(message: Message, name: Name) -> [Setting] {
  Setting.all.filter(setting => meaning.matches(message, Address { name, setting }))
}

spec fn Action.settings(self) -> [Setting] {
  match self {
    :change(changes) => changes.map(change => change.setting())
    :report(settings) => settings
  }
}

spec fn Action.is_for(self, message: Message) -> Bool {
  :change(changes) = self else return message.arguments.is_empty()
  not message.arguments.is_empty() and every change in changes {
    identical(change.value(), change.setting().value_of(message.arguments))
  }
}

proof fn every_setting_has_an_address(names: [Name], message: Message) {
  claim reaches_any(message, addresses_of(names))
    == any name in names { settings_for(message, name).size > 0 }
  claim (every address in addresses_of(names) {
    if meaning.matches(message, address) { address.setting.suits(message.arguments) }
  })
    == every name in names {
      every setting in settings_for(message, name) { setting.suits(message.arguments) }
    }

  if names.size > 0 {
    every_setting_has_an_address(names[..names.size - 1], message)
  }
}

proof fn changes_give_their_values(
  grid: Grid,
  changes: [Change],
  message: Message,
  setting: Setting,
) {
  require every change in changes {
    identical(change.value(), change.setting().value_of(message.arguments))
  }

  claim identical(
    after_changes(grid, changes).value(setting),
    if changes.any(change => change.setting() == setting) {
      setting.value_of(message.arguments)
    } else {
      grid.value(setting)
    },
  )

  if changes.size > 0 {
    changes_give_their_values(grid, changes[..changes.size - 1], message, setting)
  }
}

spec fn after_command(projector: Projector, at: Int, command: Command) -> Projector {
  if 0 <= at < max_projectors and command.targets.has(at) and command.action is :change(changes) {
    Projector { ..projector, grid: after_changes(projector.grid, changes) }
  } else {
    projector
  }
}

proof fn projector_follows_message(
  projector: Projector,
  at: Int,
  command: Command,
  message: Message,
) {
  require 0 <= at < max_projectors, command.action.is_for(message)
  require settings_for(message, projector.name)
    == if command.targets.has(at) { command.action.settings() } else { [] }
  claim identical(
    after_command(projector, at, command).cells(),
    after_message(projector.cells(), message),
  )

  prove every setting in Setting.all {
    identical(
      after_command(projector, at, command).grid.value(setting),
      if meaning.sets(message, Address { name: projector.name, setting }) {
        setting.value_of(message.arguments)
      } else {
        projector.grid.value(setting)
      },
    )
  } by {
    if command.action is :change(changes) {
      changes_give_their_values(projector.grid, changes, message, setting)
    }
  }
}

proof fn changes_give_the_last_value(projector: Projector, changes: [Change], setting: Setting) {
  claim identical(
    after_changes(projector.grid, changes).value(setting),
    meaning.value_after(projector.cell(setting), changes),
  )

  if changes.size > 0 {
    changes_give_the_last_value(projector, changes[..changes.size - 1], setting)
  }
}

proof fn projector_follows_kept(projector: Projector, at: Int, command: Command, kept: Kept) {
  require 0 <= at < max_projectors, command.targets.has(at) == kept.names.has(projector.name)
  require command.action is :change(changes) and identical(changes, kept.changes)
  claim identical(
    after_command(projector, at, command).cells(),
    after_kept(projector.cells(), kept),
  )

  prove every setting in Setting.all {
    identical(
      after_changes(projector.grid, kept.changes).value(setting),
      meaning.value_after(projector.cell(setting), kept.changes),
    )
  } by {
    changes_give_the_last_value(projector, kept.changes, setting)
  }
}

proof fn projector_follows_step(projector: Projector, at: Int, command: Command, names: [Name]) {
  require command.is_for(names), 0 <= at < names.size, names[at] == projector.name
  claim identical(
    after_command(projector, at, command).cells(),
    after_step(projector.cells(), command.step),
  )

  match command.step {
    :sent(message) => projector_follows_message(projector, at, command, message)
    :spared(message, named) => if not named.has(projector.name) {
      projector_follows_message(projector, at, command, message)
    }
    :kept(kept) => projector_follows_kept(projector, at, command, kept)
  }
}

proof fn cells_follow_projectors(before: [Projector], after: [Projector], step: Step) {
  require before.size == after.size
  require every at, projector in before {
    identical(after[at].cells(), after_step(projector.cells(), step))
  }

  claim identical(
    after.flat_map(projector => projector.cells()),
    after_step(before.flat_map(projector => projector.cells()), step),
  )

  if before.size > 0 {
    cells_follow_projectors(before[..before.size - 1], after[..after.size - 1], step)
  }
}

proof fn wall_follows_step(before: [Projector], after: [Projector], command: Command) {
  require command.is_for(before.map(projector => projector.name)), before.size == after.size
  require every at, projector in before {
    identical(after[at], after_command(projector, at, command))
  }

  claim identical(
    after.flat_map(projector => projector.cells()),
    after_step(before.flat_map(projector => projector.cells()), command.step),
  )

  prove every at, projector in before {
    identical(after[at].cells(), after_step(projector.cells(), command.step))
  } by {
    projector_follows_step(projector, at, command, before.map(it => it.name))
  }

  cells_follow_projectors(before, after, command.step)
}

spec fn Projector.readings(self, settings: [Setting]) -> [Reading] {
  settings.map(setting => reading_of(@cell(setting)))
}

spec fn settings_read(command: Command, at: Int) -> [Setting] {
  if 0 <= at < max_projectors and command.targets.has(at) and command.action is :report(settings) {
    settings
  } else {
    []
  }
}

spec fn read_by(command: Command, projectors: [Projector]) -> [Reading] {
  claim command.action is :report(_) or result.is_empty()

  last = projectors.last() else return []
  at = projectors.size - 1
  read_by(command, projectors[..at]) + last.readings(settings_read(command, at))
}

proof fn settings_read_are_those_asked(command: Command, message: Message, names: [Name], at: Int) {
  require command.follows(message, names), 0 <= at < names.size
  claim settings_read(command, at)
    == Setting.all.filter(setting => meaning.asks_for(message, Address {
      name: names[at],
      setting,
    }))
}

proof fn projector_reads_what_is_asked(
  projector: Projector,
  settings: [Setting],
  message: Message,
) {
  claim identical(
    read_back(settings.map(setting => projector.cell(setting)), message),
    projector.readings(settings.filter(setting => meaning.asks_for(message, Address {
      name: projector.name,
      setting,
    }))),
  )

  if settings.size > 0 {
    projector_reads_what_is_asked(projector, settings[..settings.size - 1], message)
  }
}

proof fn first_projectors_read_for_message(
  projectors: [Projector],
  command: Command,
  message: Message,
  count: Int,
) {
  require command.follows(message, projectors.map(projector => projector.name)),
    0 <= count <= projectors.size
  claim identical(
    read_by(command, projectors[..count]),
    read_back(projectors[..count].flat_map(projector => projector.cells()), message),
  )

  if count > 0 {
    first_projectors_read_for_message(projectors, command, message, count - 1)
    settings_read_are_those_asked(
      command,
      message,
      projectors.map(projector => projector.name),
      count - 1,
    )
    projector_reads_what_is_asked(projectors[count - 1], Setting.all, message)
  }
}

proof fn projectors_read_for_step(projectors: [Projector], command: Command) {
  require command.is_for(projectors.map(projector => projector.name))
  claim identical(
    read_by(command, projectors),
    read_in(projectors.flat_map(projector => projector.cells()), command.step),
  )

  if command.step is :sent(message) {
    first_projectors_read_for_message(projectors, command, message, projectors.size)
  }
}

proof fn asked_of_first_names(command: Command, message: Message, names: [Name], count: Int) {
  require command.follows(message, names), 0 <= count <= names.size <= max_projectors
  claim meaning.count_asked(message, addresses_of(names[..count]))
    == if command.action is :report(settings) {
      command.targets.count_below(count) * settings.size
    } else {
      0
    }

  if count > 0 {
    asked_of_first_names(command, message, names, count - 1)
    settings_read_are_those_asked(command, message, names, count - 1)
    prove meaning.count_asked(message, addresses_of([names[count - 1]]))
      == settings_read(command, count - 1).size
    prove addresses_of(names[..count])
      == addresses_of(names[..count - 1]) + addresses_of([names[count - 1]])
  }
}

proof fn no_more_are_counted(group: Group, size: Int, end: Int) {
  require 0 <= size <= end <= max_projectors, every at in size..end { not group.has(at) }
  claim group.count_below(end) == group.count_below(size)

  if end > size { no_more_are_counted(group, size, end - 1) }
}

// A cancel, which goes by places, does to a command what its names do to the command's step.
pub proof fn cancel_goes_by_names(cancel: Cancel, command: Command, names: [Name]) {
  require cancel.is_for(names), command.is_for(names)
  claim cancel.affects(command) == command.step.changes_any(cancel.named)
  claim cancel.ends(command) == command.step.changes_only(cancel.named, names)
  claim identical(command.sparing(cancel).step, command.step.sparing(cancel.named))
  claim command.sparing(cancel).is_for(names)

  prove every at in names.size..max_projectors { not command.targets.has(at) }
  prove every at, name in names {
    command.step.changes(name) == (command.action is :change(_) and command.targets.has(at))
  } by {
    targets_are_those_changed(command, names, at)
  }
}

proof fn targets_are_those_changed(command: Command, names: [Name], at: Int) {
  require command.is_for(names), 0 <= at < names.size
  claim command.step.changes(names[at])
    == (command.action is :change(_) and command.targets.has(at))
}

pub proof fn readings_are_those_asked(command: Command, names: [Name]) {
  require command.is_for(names)
  claim command.readings() == meaning.count_read(command.step, addresses_of(names))

  if command.step is :sent(message) {
    asked_of_first_names(command, message, names, names.size)
    no_more_are_counted(command.targets, names.size, max_projectors)
  }
}

// Whatever the wall becomes, a saved move sets just the settings that its message set on the wall
// that it was sent to, as far as those are still there.
pub proof fn a_saved_move_reaches_only_what_it_matched(
  command: Command,
  move: Move,
  was: [Name],
  names: [Name],
  address: Address,
) {
  require command.is_for(was), move.stands_for(command)
  claim Step.kept(move.by_name(was, names)).sets(address)
    == (command.step.sets(address) and was.has(address.name) and names.has(address.name))

  prove move.by_name(was, names).names.has(address.name)
    == (names.has(address.name) and move.matched(was, address.name))

  if was.find(address.name) is some(place)
      and command.step is (:sent(message) | :spared(message, _)) {
    prove was[place] == address.name
    prove command.step.sets(address)
        == (command.targets.has(place) and command.action.settings().has(address.setting)) by {
      prove meaning.matches(message, address)
        == settings_for(message, address.name).has(address.setting)
    }

    prove command.action.settings().has(address.setting)
      == move.changes.any(change => change.setting() == address.setting)
  }
}
