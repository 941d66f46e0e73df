// Why a command, which goes by places on the wall, does what its message's text says.
part of wall

spec fn settings_for(message: Message, name: Name) -> [Setting] {
  Setting.all.filter(setting => meaning.matches(message, Address { name, setting }))
}

spec fn Action.settings(self) -> [Setting] {
  match self {
    :change(changes) => changes.map(change => change.setting())
    :report(settings) => settings
  }
}

spec fn Action.is_for(self, message: Message) -> Bool {
  :change(changes) = self else return message.arguments.is_empty()
  not message.arguments.is_empty() and every change in changes {
    identical(change.value(), change.setting().value_of(message.arguments))
  }
}

proof fn every_setting_has_an_address(names: [Name], message: Message) {
  claim reaches_any(message, addresses_of(names))
    == any name in names { settings_for(message, name).size > 0 }
  claim (every address in addresses_of(names) {
    if meaning.matches(message, address) { address.setting.suits(message.arguments) }
  })
    == every name in names {
      every setting in settings_for(message, name) { setting.suits(message.arguments) }
    }

  if names.size > 0 {
    every_setting_has_an_address(names[..names.size - 1], message)
  }
}

proof fn changes_give_their_values(
  grid: Grid,
  changes: [Change],
  message: Message,
  setting: Setting,
) {
  require every change in changes {
    identical(change.value(), change.setting().value_of(message.arguments))
  }

  claim identical(
    after_changes(grid, changes).value(setting),
    if changes.any(change => change.setting() == setting) {
      setting.value_of(message.arguments)
    } else {
      grid.value(setting)
    },
  )

  if changes.size > 0 {
    changes_give_their_values(grid, changes[..changes.size - 1], message, setting)
  }
}

spec fn after_command(projector: Projector, at: Int, command: Command) -> Projector {
  if 0 <= at < max_projectors and command.targets[at] and command.action is :change(changes) {
    Projector { ..projector, grid: after_changes(projector.grid, changes) }
  } else {
    projector
  }
}

proof fn projector_follows_message(projector: Projector, at: Int, command: Command) {
  require 0 <= at < max_projectors, command.action.is_for(command.message)
  require settings_for(command.message, projector.name)
    == if command.targets[at] { command.action.settings() } else { [] }
  claim identical(
    after_command(projector, at, command).cells(),
    after_message(projector.cells(), command.message),
  )

  prove every setting in Setting.all {
    identical(
      after_command(projector, at, command).grid.value(setting),
      if meaning.sets(command.message, Address { name: projector.name, setting }) {
        setting.value_of(command.message.arguments)
      } else {
        projector.grid.value(setting)
      },
    )
  } by {
    prove meaning.matches(command.message, Address { name: projector.name, setting })
      == settings_for(command.message, projector.name).has(setting)
    if command.action is :change(changes) {
      changes_give_their_values(projector.grid, changes, command.message, setting)
    }
  }
}

proof fn cells_follow_projectors(before: [Projector], after: [Projector], message: Message) {
  require before.size == after.size
  require every at, projector in before {
    identical(after[at].cells(), after_message(projector.cells(), message))
  }

  claim identical(
    after.flat_map(projector => projector.cells()),
    after_message(before.flat_map(projector => projector.cells()), message),
  )

  if before.size > 0 {
    cells_follow_projectors(before[..before.size - 1], after[..after.size - 1], message)
  }
}

proof fn wall_follows_message(before: [Projector], after: [Projector], command: Command) {
  require command.is_for(before.map(projector => projector.name)), before.size == after.size
  require every at, projector in before {
    identical(after[at], after_command(projector, at, command))
  }

  claim identical(
    after.flat_map(projector => projector.cells()),
    after_message(before.flat_map(projector => projector.cells()), command.message),
  )

  prove every at, projector in before {
    identical(after[at].cells(), after_message(projector.cells(), command.message))
  } by {
    projector_follows_message(projector, at, command)
  }

  cells_follow_projectors(before, after, command.message)
}
