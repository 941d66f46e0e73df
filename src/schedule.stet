// Holds items until they're due. Those with the same time keep the order that they were added in.
part proofs/schedule

import ./overflow { count_overflowed }

data Entry<T> { due: Moment, number: Int, item: T }

// The code keeps a heap. For proofs, `line` has the same entries in the order that they'll leave.
pub type Schedule<T> { entries: Heap<Entry<T>>, next_number: Int, line: ProofOnly<List<Entry<T>>> }
  claim is_heap(@entries.items(), (a, b) => comes_before(a, b))
  claim every entry in @entries.items() { entry.number < @next_number }
  claim is_permutation(@line, @entries.items())
  claim is_in_order(@line)

pub spec data Timed<T: Exact> { due: Moment, item: T }

// All that the schedule holds, in the order that it will come out.
pub spec fn Schedule.waiting(self) -> [Timed<T>] { without_numbers(@line) }

pub spec fn due_by<T: Exact>(line: [Timed<T>], now: Moment) -> [Timed<T>] {
  line.filter(timed => timed.due <= now)
}

pub spec fn due_after<T: Exact>(line: [Timed<T>], now: Moment) -> [Timed<T>] {
  line.filter(timed => timed.due > now)
}

// A newcomer goes behind all that are due no later, and ahead of the rest.
pub spec fn joined_by<T: Exact>(line: [Timed<T>], newcomer: Timed<T>) -> [Timed<T>] {
  due_by(line, newcomer.due) + [newcomer] + due_after(line, newcomer.due)
}

pub spec fn revised_by<T: Exact>(line: [Timed<T>], change: fn(T) -> T?) -> [Timed<T>] {
  line.flat_map(timed => if change(timed.item) is some(item) {
    [Timed { ..timed, item }]
  } else {
    []
  })
}

pub spec fn Schedule.has_due(self, now: Moment) -> Bool {
  any timed in @waiting() { timed.due <= now }
}

pub fn Schedule.new<T>() -> Schedule<T> {
  claim result.waiting().is_empty()

  Schedule { entries: Heap(), next_number: 0, line: proof_only([]) }
}

fn comes_before<T>(a: Entry<T>, b: Entry<T>) -> Bool {
  a.due < b.due or (a.due == b.due and a.number < b.number)
}

pub fn Schedule.add(edit self, due: Moment, take item: T) {
  claim identical(@waiting(), joined_by((old self).waiting(), Timed { due, item: old item }))

  entry = Entry { due, number: @next_number, item }
  proof with_entry_keeps_order(@line, entry)
  proof with_entry_joins(@line, entry)
  @line = proof_only(with_entry(@line, entry))
  @entries.push(entry, (a, b) => comes_before(a, b))
  @next_number = @next_number.checked_add(1) else count_overflowed()
}

pub fn Schedule.next_time(self) -> Moment? {
  claim result == @waiting().first()?.due

  // Nothing is due any earlier.
  claim every timed in @waiting() { result is some(next) and next <= timed.due }

  @entries.peek()?.due
}

pub fn Schedule.first(self) -> read T? {
  claim (result is none) == @waiting().is_empty()
  claim if result is some(item) { identical(item, @waiting()[0].item) }

  entry = try @entries.peek()
  entry.item
}

// Removes the earliest item, if it's due.
pub fn Schedule.take_due(edit self, now: Moment) -> T? {
  // However many items wait for later, one that's due comes out.
  claim (result is not none) == (old self).has_due(now)
  claim result is not none or identical(self, old self)

  // It was first in line, and the others keep their order.
  claim if result is some(item) {
    (old self).waiting().first() is some(first)
      and first.due <= now
      and identical(first.item, item)
      and identical(@waiting(), (old self).waiting()[1..])
  }

  if (try @next_time()) > now { return none }
  entry = try @entries.pop((a, b) => comes_before(a, b))
  @line = proof_only(@line[1..])
  entry.item
}

pub fn Schedule.sum(self, amount: fn(T) -> Int) -> Int {
  claim result == @waiting().sum(timed => amount(timed.item))

  @entries.unordered().sum(entry => amount(entry.item))
}

// Replaces each item with what `change` leaves of it, if anything. Times and order are kept.
pub fn Schedule.revise<T: Copy>(edit self, change: fn(take T) -> T?) {
  claim identical(@waiting(), revised_by((old self).waiting(), item => change(item)))

  spec before = @entries.items()
  var entries = replace(edit @entries, Heap()).into_list()
  for at in reverse 0..entries.size {
    invariant at <= entries.size and identical(entries[..at], before[..at])
    invariant is_permutation(entries[at..], entries_left(before[at..], item => change(item)))

    proof one_more_is_revised(entries, before, at, item => change(item))
    if entries.swap_remove(at).revised(change) is some(entry) { entries.push(entry) }
  }

  spec sorted = entries.sorted_by(entry => (entry.due, entry.number))
  proof revision_keeps_order(@line, @next_number, item => change(item))
  proof revision_ignores_order(before, @line, item => change(item))
  proof permutation_sorted(
    sorted,
    entries_left(@line, item => change(item)),
    (a, b) => comes_before(a, b),
  )
  @line = proof_only(sorted)
  @entries = Heap.of(entries, (a, b) => comes_before(a, b))
}

fn Entry.revised<T: Copy>(take self, change: fn(take T) -> T?) -> Entry<T>? {
  Entry { due: @due, number: @number, item: try change(@item) }
}

spec fn without_numbers<T>(line: [Entry<T>]) -> [Timed<T>] {
  line.map(entry => Timed { due: entry.due, item: entry.item })
}

spec fn is_in_order<T>(line: [Entry<T>]) -> Bool {
  every j in 0..line.size {
    every i in 0..j { comes_before(line[i], line[j]) }
  }
}
