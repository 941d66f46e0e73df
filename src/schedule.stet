// Holds items until they're due. Those with the same time keep the order that they were added in.

data Entry<T> { due: Moment, number: Int, item: T }

pub type Schedule<T> { entries: Heap<Entry<T>>, next_number: Int }
  claim is_heap(@entries.items(), (a, b) => comes_before(a, b))
  claim every entry in @entries.items() { entry.number < @next_number }

pub spec fn Schedule.has_due(self, now: Moment) -> Bool {
  any entry in @entries.items() { entry.due <= now }
}

pub spec fn Schedule.count_due(self, now: Moment) -> Int {
  @entries.items().count(entry => entry.due <= now)
}

pub fn Schedule.new<T>() -> Schedule<T> { Schedule { entries: Heap(), next_number: 0 } }

fn comes_before<T>(a: Entry<T>, b: Entry<T>) -> Bool {
  a.due < b.due or (a.due == b.due and a.number < b.number)
}

pub fn Schedule.add(edit self, due: Moment, take item: T) {
  claim is_permutation(
    @entries.items(),
    (old @entries).items() + [Entry { due, number: old @next_number, item }],
  )

  @entries.push(Entry { due, number: @next_number, item }, (a, b) => comes_before(a, b))
  @next_number += 1
}

pub fn Schedule.next_time(self) -> Moment? { @entries.peek()?.due }

// Removes the earliest item, if it's due.
pub fn Schedule.take_due(edit self, now: Moment) -> T? {
  // However many items wait for later, one that's due comes out.
  claim (result is not none) == (old self).has_due(now)
  claim result is not none or identical(self, old self)

  // What comes out is due, and nothing should have come before it.
  claim if result is some(item) {
    any entry in (old @entries).items() {
      identical(entry.item, item)
        and entry.due <= now
        and is_permutation(@entries.items() + [entry], (old @entries).items())
        and every other in @entries.items() {
          (entry.due, entry.number) <= (other.due, other.number)
        }
    }
  }

  if (try @next_time()) > now { return none }
  entry = try @entries.pop((a, b) => comes_before(a, b))
  entry.item
}
