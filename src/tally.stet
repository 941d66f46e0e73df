// Counts the waiting messages by the projectors that they change, so that a cancel gets its counts
// without a visit to the cues.
import ./roster { Group, max_names }
import ./schedule { count_overflowed }

// It isn't worth merging fewer new entries than this.
const min_unmerged = 1024

// The count is negative for messages that have left.
data Entry { group: Group, count: Int }

pub type Tally {
  entries: List<Entry> = [],
  merged_size: Size = 0,

  // No earlier entry has the projector at that place. So however many cancels name a projector,
  // they only look at each entry once between merges.
  starts: [Size; max_names] = [0; max_names],
}

pub fn Tally.new() -> Tally { Tally {} }

pub fn Tally.add(edit self, group: Group, count: Int) {
  if @entries.size > 2 * @merged_size + min_unmerged { @merge() }
  @entries.push(Entry { group, count })
}

// Leaves one entry for each group that has any messages.
fn Tally.merge(edit self) {
  var merged = List<Entry>()
  for entry in @entries.sorted_by(it => it.group.bits) {
    var count = entry.count
    if merged.last() is some(last) and last.group == entry.group {
      count = plus(count, last.count)
      merged.pop()
    }

    if count != 0 and not entry.group.is_empty() { merged.push(Entry { ..entry, count }) }
  }

  self = Tally { merged_size: merged.size, entries: merged }
}

// How many messages a cancel took any projector from, and how many of those it left with none.
pub data Toll { affected: Int, ended: Int }

pub fn Tally.cancel(edit self, canceled: Group) -> Toll {
  var start = @entries.size
  for place in 0..max_names {
    if canceled.has(place) {
      start = min(start, replace(edit @starts[place], @entries.size))
    }
  }

  var affected = 0, ended = 0
  for edit entry in @entries[start..] {
    if entry.group.bits & canceled.bits == 0 { continue }
    entry.group = entry.group.minus(canceled)
    affected = plus(affected, entry.count)
    if entry.group.is_empty() { ended = plus(ended, entry.count) }
  }

  Toll { affected, ended }
}

fn plus(a: Int, b: Int) -> Int { a.checked_add(b) else count_overflowed() }
