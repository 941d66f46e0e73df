type Few = u64 where it < 8
type Step = join(Few) | leave | cancel(Few) | merge

// The projectors at the places 0, 1 and 63.
fn group_of(few: Few) -> Group { Group { bits: (few & 3) | ((few >> 2) << 63) } }

test "a tally gives the counts that a search of the messages would" (steps: List<Step>) {
  var tally = Tally(), messages = List<Group>()
  for step in steps + [Step.cancel(7)] {
    match step {
      :join(few) => {
        tally.add(group_of(few))
        messages.insert(0, group_of(few))
      }
      :leave => if messages.pop() is some(oldest) { tally.remove(oldest) }
      :cancel(few) => {
        canceled = group_of(few)
        affected = messages.filter(group => not group.within(canceled).is_empty())
        ended = affected.count(group => group.minus(canceled).is_empty())
        expect tally.cancel(canceled) == Toll { affected: affected.size, ended }
        messages = messages.map(group => group.minus(canceled))
      }
      :merge => tally.merge()
    }
  }
}

test "a tally doesn't keep growing as messages leave or are called off" {
  var tally = Tally()
  is_canceled = each(true, false)
  for bits in 1..10_000 {
    group = Group { bits: u64(bits) }
    tally.add(group)
    if is_canceled { _ = tally.cancel(group) } else { tally.remove(group) }
    expect tally.entries.size < 1100
  }
}
