// What a message means, for claims to compare the code with. None of this is built.
import ./grid { Change, Setting }
import ./osc { Message }
import ./pattern { text_matches }
import ./roster { Name }

// /projector/NAME/SETTING
pub data Address { name: Name, setting: Setting }

// A wall is a list of these, one for each setting of each projector.
pub spec data Cell { address: Address, value: List<F32> }

pub spec fn matches(message: Message, address: Address) -> Bool {
  pattern.parts_of(message.address.bytes) is [root, name, last]
    and text_matches(root, "projector".bytes)
    and text_matches(name, address.name.bytes)
    and text_matches(last, address.setting.name.bytes)
}

pub spec fn reaches_any(message: Message, addresses: [Address]) -> Bool {
  any address in addresses { matches(message, address) }
}

pub spec fn sets(message: Message, address: Address) -> Bool {
  matches(message, address) and not message.arguments.is_empty()
}

pub spec fn asks_for(message: Message, address: Address) -> Bool {
  matches(message, address) and message.arguments.is_empty()
}

pub spec fn cancels(message: Message, projector: Name) -> Bool {
  pattern.parts_of(message.address.bytes) is [root, name, last]
    and text_matches(root, "projector".bytes)
    and text_matches(name, projector.bytes)
    and last == "cancel".bytes
}

pub spec fn is_valid(message: Message, addresses: [Address]) -> Bool {
  pattern.is_well_formed(message.address.bytes) and every address in addresses {
    if sets(message, address) { address.setting.suits(message.arguments) }
  }
}

pub spec fn after_message(cells: [Cell], message: Message) -> [Cell] {
  cells.map(cell => if sets(message, cell.address) {
    Cell { ..cell, value: cell.address.setting.value_of(message.arguments) }
  } else {
    cell
  })
}

pub spec fn count_asked(message: Message, addresses: [Address]) -> Int {
  addresses.count(address => asks_for(message, address))
}

// A setting's address and value, as a reply gives them.
pub spec data Reading { address: List<u8>, value: List<F32> }

pub spec fn reading_in(message: Message) -> Reading {
  Reading {
    address: message.address.bytes,
    value: message.arguments.map(argument => grid.amount(argument)),
  }
}

pub spec fn reading_of(cell: Cell) -> Reading {
  Reading {
    address: "/projector/".bytes
      + cell.address.name.bytes
      + ['/']
      + cell.address.setting.name.bytes,
    value: cell.value,
  }
}

pub spec fn read_back(cells: [Cell], message: Message) -> [Reading] {
  cells.filter(cell => asks_for(message, cell.address)).map(cell => reading_of(cell))
}

// What a restart keeps of a message: the projectors that it matched, and what it does to each.
pub spec data Kept { names: List<Name>, changes: List<Change> }

// A cue is a list of these. A message is `spared` from the projectors that cancels have named.
pub spec type Step = sent(Message) | spared(Message, List<Name>) | kept(Kept)

pub spec fn Step.sets(self, address: Address) -> Bool {
  match self {
    :sent(message) => sets(message, address)
    :spared(message, named) => sets(message, address) and not named.has(address.name)
    :kept(kept) => kept.names.has(address.name)
      and kept.changes.any(change => change.setting() == address.setting)
  }
}

pub spec fn after_step(cells: [Cell], step: Step) -> [Cell] {
  match step {
    :sent(message) => after_message(cells, message)
    :spared(message, _) => cells.map(cell => if step.sets(cell.address) {
      Cell { ..cell, value: cell.address.setting.value_of(message.arguments) }
    } else {
      cell
    })
    :kept(kept) => after_kept(cells, kept)
  }
}

pub spec fn after_kept(cells: [Cell], kept: Kept) -> [Cell] {
  cells.map(cell => if kept.names.has(cell.address.name) {
    Cell { ..cell, value: value_after(cell, kept.changes) }
  } else {
    cell
  })
}

pub spec fn value_after(cell: Cell, changes: [Change]) -> [F32] {
  claim changes.any(change => change.setting() == cell.address.setting)
    or identical(result, cell.value)

  last = changes.last() else return cell.value
  if last.setting() == cell.address.setting { return last.value() }
  value_after(cell, changes[..changes.size - 1])
}

pub spec fn Step.changes(self, name: Name) -> Bool {
  if self is :kept(kept) { return kept.names.has(name) }
  Setting.all.any(setting => @sets(Address { name, setting }))
}

pub spec fn Step.changes_any(self, named: [Name]) -> Bool {
  any name in named { @changes(name) }
}

// `names` are those of the whole wall.
pub spec fn Step.changes_only(self, named: [Name], names: [Name]) -> Bool {
  @changes_any(named) and every name in names { named.has(name) or not @changes(name) }
}

pub spec fn Step.sparing(self, named: [Name]) -> Step {
  if not @changes_any(named) { return self }
  match self {
    :sent(message) => :spared(message, named)
    :spared(message, earlier) => :spared(message, earlier + named)
    :kept(kept) => :kept(Kept { ..kept, names: kept.names.filter(name => not named.has(name)) })
  }
}

// Read-backs are neither kept nor spared.
pub spec fn read_in(cells: [Cell], step: Step) -> [Reading] {
  if step is :sent(message) { read_back(cells, message) } else { [] }
}

pub spec fn count_read(step: Step, addresses: [Address]) -> Int {
  if step is :sent(message) { count_asked(message, addresses) } else { 0 }
}
