// Holds items until they're due. Those with the same time keep the order that they were added in.

data Entry<T> { due: Moment, number: Int, item: T }

pub type Schedule<T> { entries: Heap<Entry<T>>, next_number: Int }

pub fn Schedule.new<T>() -> Schedule<T> { Schedule { entries: Heap(), next_number: 0 } }

fn comes_before<T>(a: Entry<T>, b: Entry<T>) -> Bool {
  a.due < b.due or (a.due == b.due and a.number < b.number)
}

pub fn Schedule.add(edit self, due: Moment, take item: T) {
  @entries.push(Entry { due, number: @next_number, item }, (a, b) => comes_before(a, b))
  @next_number += 1
}

pub fn Schedule.next_time(self) -> Moment? { @entries.peek()?.due }

// Removes the earliest item, if it's due.
pub fn Schedule.take_due(edit self, now: Moment) -> T? {
  if (try @next_time()) > now { return none }
  entry = try @entries.pop((a, b) => comes_before(a, b))
  entry.item
}
