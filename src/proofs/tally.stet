// Why a cancel may skip the entries that it doesn't meet, and what it leaves of the others.
part of tally

spec fn Entry.without(self, canceled: Group) -> Entry {
  Entry { ..self, group: @group.minus(canceled) }
}

proof fn unmet_entries_stay(entries: [Entry], canceled: Group) {
  require every entry in entries { not entry.group.meets(canceled) }
  claim reaching(entries, canceled) == 0
  claim reaching(entries, everybody) == reaching(entries, everybody.minus(canceled))

  if entries.size > 0 { unmet_entries_stay(entries[..entries.size - 1], canceled) }
}

proof fn canceled_entries_reach_less(
  before: [Entry],
  after: [Entry],
  canceled: Group,
  group: Group,
) {
  require after.size == before.size, every at, it in before { after[at] == it.without(canceled) }
  claim reaching(after, group) == reaching(before, group.minus(canceled))

  if before.size > 0 {
    canceled_entries_reach_less(before[..before.size - 1], after[..after.size - 1], canceled, group)
  }
}
