// Counts the waiting messages by the projectors that they change, so that a cancel gets its counts
// without a visit to the cues.
part proofs/tally

import ./overflow { count_overflowed }
import ./roster { Group, everybody, max_projectors }

// It isn't worth merging fewer new entries than this.
const min_unmerged = 1024

// The count is negative for messages that have left.
data Entry { group: Group, count: Int }

pub type Tally {
  entries: List<Entry> = [],
  merged_size: Size = 0,

  // No earlier entry has the projector at that place. So however many cancels name a projector,
  // they only look at each entry once between merges.
  starts: [Size; max_projectors] = [0; max_projectors],
}
  claim every place in 0..max_projectors {
    @starts[place] <= @entries.size
      and every at in 0..@starts[place] { not @entries[at].group.has(place) }
  }

// How many of the messages change any of these projectors.
pub spec fn Tally.reaching(self, group: Group) -> Int { reaching(@entries, group) }

spec fn reaching(entries: [Entry], group: Group) -> Int {
  entries.sum(entry => if entry.group.meets(group) { entry.count } else { 0 })
}

pub fn Tally.new() -> Tally {
  claim every group: Group { result.reaching(group) == 0 }

  Tally {}
}

pub fn Tally.add(edit self, group: Group) {
  claim every other: Group {
    @reaching(other) == (old self).reaching(other) + if group.meets(other) { 1 } else { 0 }
  }

  if @entries.size > 2 * @merged_size + min_unmerged { @merge() }
  @entries.push(Entry { group, count: 1 })
}

// This never merges, so that cues that are due together run without a pause.
pub fn Tally.remove(edit self, group: Group) {
  claim every other: Group {
    @reaching(other) == (old self).reaching(other) - if group.meets(other) { 1 } else { 0 }
  }

  @entries.push(Entry { group, count: -1 })
}

// Leaves one entry for each group that has any messages.
fn Tally.merge(edit self) {
  claim every group: Group { @reaching(group) == (old self).reaching(group) }

  sorted = @entries.sorted_by(entry => entry.group.bits)
  var merged = List<Entry>()
  for _done, entry in sorted {
    invariant every group: Group { reaching(merged, group) == reaching(sorted[.._done], group) }

    var count = entry.count
    if merged.last() is some(last) and last.group == entry.group {
      count = plus(count, last.count)
      merged.pop()
    }

    if count != 0 and not entry.group.is_empty() { merged.push(Entry { ..entry, count }) }
  }

  self = Tally { merged_size: merged.size, entries: merged }
}

// How many messages a cancel took any projector from, and how many of those it left with none.
pub data Toll { affected: Int, ended: Int }

pub fn Tally.cancel(edit self, canceled: Group) -> Toll {
  claim every group: Group {
    @reaching(group) == (old self).reaching(group.minus(canceled))
  }

  claim result.affected == (old self).reaching(canceled)
  claim result.ended == (old self).reaching(everybody) - @reaching(everybody)

  var start = @entries.size
  for place in 0..max_projectors {
    invariant 0 <= start <= @entries.size and every it in 0..max_projectors {
      if it < place and canceled.has(it) {
        @starts[it] == @entries.size and start <= (old @starts)[it]
      } else {
        @starts[it] == (old @starts)[it]
      }
    }

    if canceled.has(place) {
      start = min(start, replace(edit @starts[place], @entries.size))
    }
  }

  spec before = @entries
  prove every at in 0..start { not before[at].group.meets(canceled) }
  proof unmet_entries_stay(before[..start], canceled)
  var affected = 0, ended = 0
  for at in start..@entries.size {
    invariant @entries.size == before.size and every i, it in before {
      @entries[i] == if i < at { it.without(canceled) } else { it }
    }

    invariant affected == reaching(before[..at], canceled)
    invariant ended
      == reaching(before[..at], everybody) - reaching(before[..at], everybody.minus(canceled))

    edit entry = @entries[at]
    if entry.group.within(canceled).is_empty() { continue }
    entry.group = entry.group.minus(canceled)
    affected = plus(affected, entry.count)
    if entry.group.is_empty() { ended = plus(ended, entry.count) }
  }

  prove every group: Group {
    reaching(@entries, group) == reaching(before, group.minus(canceled))
  } by {
    canceled_entries_reach_less(before, @entries, canceled, group)
  }

  Toll { affected, ended }
}

fn plus(a: Int, b: Int) -> Int { a.checked_add(b) else count_overflowed() }
