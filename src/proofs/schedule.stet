// Why the line of entries stays in order, and goes on matching the heap.
part of schedule

spec fn with_entry<T>(line: [Entry<T>], entry: Entry<T>) -> [Entry<T>] {
  line.filter(it => it.due <= entry.due) + [entry] + line.filter(it => it.due > entry.due)
}

proof fn with_entry_keeps_order<T>(line: [Entry<T>], entry: Entry<T>) {
  require is_in_order(line), every other in line { other.number < entry.number }
  claim is_in_order(with_entry(line, entry))
  claim is_permutation(with_entry(line, entry), line + [entry])

  prove is_in_order(line.filter(it => it.due <= entry.due))
}

proof fn with_entry_joins<T>(line: [Entry<T>], entry: Entry<T>) {
  claim identical(
    without_numbers(with_entry(line, entry)),
    joined_by(without_numbers(line), Timed { due: entry.due, item: entry.item }),
  )

  spec all = without_numbers(line)
  prove identical(without_numbers(line.filter(it => it.due <= entry.due)), due_by(all, entry.due))
  prove identical(without_numbers(line.filter(it => it.due > entry.due)), due_after(all, entry.due))
}

pub proof fn splits_at<T: Exact>(line: [Timed<T>], count: Int, now: Moment) {
  require 0 <= count <= line.size
  require every timed in line[..count] { timed.due <= now }
  require every timed in line[count..] { timed.due > now }
  claim identical(due_by(line, now), line[..count])
    and identical(due_after(line, now), line[count..])
}

spec fn entries_left<T>(line: [Entry<T>], change: fn(T) -> T?) -> [Entry<T>] {
  line.flat_map(entry => if change(entry.item) is some(item) {
    [Entry { ..entry, item }]
  } else {
    []
  })
}

proof fn one_more_is_revised<T>(
  entries: [Entry<T>],
  before: [Entry<T>],
  at: Int,
  change: fn(T) -> T?,
) {
  require 0 <= at < entries.size, at < before.size
  require is_permutation(entries[at + 1..], entries_left(before[at + 1..], change))
  claim is_permutation(
    entries.swap_removed(at)[at..] + entries_left([before[at]], change),
    entries_left(before[at..], change),
  )

  if at + 1 < entries.size {
    (middle, last) = (entries[at + 1..entries.size - 1], entries[entries.size - 1])
    prove identical(entries.swap_removed(at)[at..], [last] + middle)
  }
}

proof fn revision_keeps_order<T>(line: [Entry<T>], next_number: Int, change: fn(T) -> T?) {
  require is_in_order(line), every entry in line { entry.number < next_number }
  claim every entry in entries_left(line, change) {
    entry.number < next_number
      and any it in line { it.due == entry.due and it.number == entry.number }
  }

  claim is_in_order(entries_left(line, change))
  claim identical(
    without_numbers(entries_left(line, change)),
    revised_by(without_numbers(line), change),
  )

  if line.size > 0 {
    revision_keeps_order(line[..line.size - 1], next_number, change)
  }
}

proof fn revision_ignores_order<T>(a: [Entry<T>], b: [Entry<T>], change: fn(T) -> T?) {
  require is_permutation(a, b)
  claim is_permutation(entries_left(a, change), entries_left(b, change))

  permutation_size(a, b)
  if a.last() is some(last) {
    prove any it in b { identical(it, last) }
    if b.find_where(it => identical(it, last)) is some(at) {
      prove identical(b, b[..at] + [last] + b[at + 1..])
      revision_ignores_order(a[..a.size - 1], b[..at] + b[at + 1..], change)
    }
  }
}
